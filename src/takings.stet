// Records whose inbox a CONFIRM takes each item out of, so that they can be told. Comparing two
// inboxes wouldn't do. Between two looks an item may come and be taken, be taken and come back, or
// be uncovered before it's confirmed.
import ./mailbox
import ./names { Everyone, ItemId, Name }
import ./state { State, Taking }

// Notes that these items are about to be taken over. One that's uncovered is taken from nobody.
pub fn record(edit state: State, everyone: Everyone, ids: [ItemId], now: Moment) {
  for listed in mailbox.look_up(state, everyone, ids, now) {
    if listed.status is :offered(person) | :accepted(person) {
      times = state.takings.get((person, listed.id))?.times else 0
      state.takings.put((person, listed.id), Taking { times: times + 1 })
    }
  }
}

// Returns the items that have been taken from a person, by number.
pub fn from(state: State, person: Name) -> Map<ItemId, Taking> {
  Map.of(state.takings.all().under(person).to_list(), (((_, id), taking)) => (id, taking))
}

// Returns the items that have been taken between two results of `from`.
pub fn between(before: Map<ItemId, Taking>, after: Map<ItemId, Taking>) -> List<ItemId> {
  after.keys().filter(id => after.get(id) != before.get(id))
}
