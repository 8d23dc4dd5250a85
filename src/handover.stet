// Carries a role's unfinished items over to its holder. The list is fixed when it's shown, so a
// person takes on only what they've seen.
import ./coverage
import ./items { Item, Takeover }
import ./mailbox
import ./names { Everyone, HandoverId, ItemId, Name }
import ./rejection { Rejection }
import ./state { Handover, State }
import ./takings

// Returns the role's open items that were left with someone else, or with nobody.
pub fn items_to_take_over(state: State, role: Name, holder: Name) -> List<ItemId> {
  claim every id: ItemId {
    result.has(id)
      == (state.items.row(id) is some(item) and item.message.role == role and item.owner != holder)
  }

  claim result.all_distinct(id => id)

  state.items
    .all_with_key(it => it.role, role)
    .to_list()
    .filter(((_, item)) => item.owner != holder)
    .map(((id, _)) => id)
}

// Builds the list for the role's holder to confirm. It replaces any other list for the role.
pub fn prepare(
  edit state: State,
  everyone: Everyone,
  person: Name,
  role: Name,
  now: Moment,
) -> Handover {
  claim succeeds
    == ((old state).roles.has(role) and coverage.holder(old state, everyone, role, now) == person)
  claim identical(state, State {
    ..old state,
    handovers: state.handovers,
    counters: state.counters,
  })

  claim state.handovers.differs_only_at(old state.handovers, role)
  claim if succeeds {
    state.handovers.row(role) == result
      and result.to == person
      and not result.is_confirmed
      and result.items == items_to_take_over(old state, role, person)
  }

  // A number that has been shown never comes to mean another list.
  claim if succeeds {
    (old state).handovers.row(role) == result or Int(result.id) > (old state).last_id(:handover)
  }

  claim if succeeds and (old state).is_valid() { state.is_valid() }

  check_holder(state, everyone, person, role, now)
  ids = items_to_take_over(state, role, person)

  // A second look at an unchanged list, perhaps from another device, doesn't spoil the first.
  if state.handovers.get(role) is some(earlier)
      and earlier.to == person
      and earlier.items == ids
      and not earlier.is_confirmed {
    return earlier
  }

  list = Handover { id: HandoverId(state.next_id(:handover)), to: person, items: ids }
  state.handovers.put(role, list)
  list
}

// Transfers the items on the list that are still open, and returns them. That also accepts them.
pub fn confirm(
  edit state: State,
  everyone: Everyone,
  person: Name,
  role: Name,
  list_id: HandoverId,
  now: Moment,
) -> List<ItemId> {
  spec saved = (old state).handovers.row(role)
  claim succeeds == can_confirm(old state, everyone, person, role, list_id, now)

  // **Rule 3.** Every open item on the list is transferred, and every other is left as it was.
  claim every id: ItemId {
    state.items.row(id)
      == if succeeds and saved is some(list) and list.items.has(id) {
        taken_over((old state).items.row(id), person, list_id)
      } else {
        (old state).items.row(id)
      }
  }

  // **Rule 8.** Each of them counts as taken from whoever had it in their inbox, and nobody else.
  claim if succeeds and saved is some(list) {
    takings.are_recorded(old state, state, everyone, list.items, now)
  }

  // It returns just the items that it transferred, in the list's order.
  claim if succeeds and saved is some(list) {
    result == list.items.filter(id => (old state).items.row(id) is not none)
  }

  claim identical(state, State {
    ..old state,
    items: state.items,
    handovers: state.handovers,
    takings: state.takings,
  })

  claim state.handovers.differs_only_at(old state.handovers, role)
  claim if succeeds and saved is some(list) {
    state.handovers.row(role) == Handover { ..list, is_confirmed: true }
  }

  // Each of those has really changed hands, and is now in the holder's inbox.
  claim if succeeds and (old state).is_valid() {
    every id in result {
      (old state).items.row(id)?.owner != person
        and state.items.row(id) is some(item)
        and item.message.role == role
        and mailbox.answers_for(state, everyone, person, item, now)
    }
  }

  claim if succeeds and (old state).is_valid() { state.is_valid() }

  check_holder(state, everyone, person, role, now)
  list = state.handovers.get(role) else fail Rejection.stale_list
  if list.id != list_id or list.to != person { fail Rejection.stale_list }
  if list.is_confirmed { fail Rejection.already_confirmed }

  takings.record(edit state, everyone, list.items, now)
  var transferred = List<ItemId>()
  for at, id in list.items {
    invariant transferred
      == list.items[..at].filter(done => (old state).items.row(done) is not none)
    invariant every other: ItemId {
      state.items.row(other)
        == if list.items[..at].has(other) {
          taken_over((old state).items.row(other), person, list_id)
        } else {
          (old state).items.row(other)
        }
    }

    item = state.items.get(id) else continue  // It was completed after the list was built.
    takeover = Takeover { list: list_id, due_at: item.due_at }
    state.items.put(id, Item { ..item, owner: person, is_accepted: true, takeover })
    transferred.push(id)
  }

  state.handovers.put(role, Handover { ..list, is_confirmed: true })
  transferred
}

pub spec fn can_confirm(
  state: State,
  everyone: Everyone,
  person: Name,
  role: Name,
  list_id: HandoverId,
  now: Moment,
) -> Bool {
  state.roles.has(role)
    and coverage.holder(state, everyone, role, now) == person
    and state.handovers.row(role) is some(list)
    and list.id == list_id
    and list.to == person
    and not list.is_confirmed
}

spec fn taken_over(row: Item?, person: Name, list_id: HandoverId) -> Item? {
  item = row else return none
  takeover = Takeover { list: list_id, due_at: item.due_at }
  Item { ..item, owner: person, is_accepted: true, takeover }
}

fn check_holder(state: State, everyone: Everyone, person: Name, role: Name, now: Moment) {
  state.check_role(role)
  if coverage.holder(state, everyone, role, now) != person { fail Rejection.not_holder }
}
