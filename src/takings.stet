// Records whose inbox a CONFIRM takes each item out of, so that they can be told. Comparing two
// inboxes wouldn't do. Between two looks an item may come and be taken, be taken and come back, or
// be uncovered before it's confirmed.
import ./mailbox
import ./names { Everyone, ItemId, Name }
import ./state { State, Taking }

// Notes that these items are about to be taken over. One that's uncovered is taken from nobody.
pub fn record(edit state: State, everyone: Everyone, ids: [ItemId], now: Moment) {
  claim identical(state, State { ..old state, takings: state.takings })
  claim are_recorded(old state, state, everyone, ids, now)

  keys = inboxes_of(state, everyone, ids, now)
  for at, key in keys {
    invariant every other: (Name, ItemId) {
      if keys[..at].has(other) {
        state.times_taken(other.0, other.1) > (old state).times_taken(other.0, other.1)
      } else {
        state.takings.row(other) == (old state).takings.row(other)
      }
    }

    times = state.takings.get(key)?.times else 0
    state.takings.put(key, Taking {
      times: times.checked_add(1) else panic("it's never taken 2^63 times"),
    })
  }
}

fn inboxes_of(
  state: State,
  everyone: Everyone,
  ids: [ItemId],
  now: Moment,
) -> List<(Name, ItemId)> {
  claim every person: Name {
    every id: ItemId {
      result.has((person, id))
        == (ids.has(id) and mailbox.is_in_inbox(state, everyone, person, id, now))
    }
  }

  mailbox.look_up(state, everyone, ids, now).filter_map(listed => match listed.status {
    :offered(person) | :accepted(person) => (person, listed.id)
    :uncovered | :completed(_) => none
  })
}

pub spec fn are_recorded(
  before: State,
  after: State,
  everyone: Everyone,
  ids: [ItemId],
  now: Moment,
) -> Bool {
  every person: Name {
    every id: ItemId {
      if ids.has(id) and mailbox.is_in_inbox(before, everyone, person, id, now) {
        after.times_taken(person, id) > before.times_taken(person, id)
      } else {
        after.takings.row((person, id)) == before.takings.row((person, id))
      }
    }
  }
}

// Returns the items that have been taken from a person, by number.
pub fn from(state: State, person: Name) -> Map<ItemId, Taking> {
  claim every id: ItemId { result.get(id) == state.takings.row((person, id)) }

  Map.of(state.takings.all().under(person).to_list(), (((_, id), taking)) => (id, taking))
}

// Returns the items that have been taken between two results of `from`.
pub fn between(before: Map<ItemId, Taking>, after: Map<ItemId, Taking>) -> List<ItemId> {
  claim every id: ItemId {
    result.has(id) == (after.has(id) and after.get(id) != before.get(id))
  }

  after.keys().filter(id => after.get(id) != before.get(id))
}
