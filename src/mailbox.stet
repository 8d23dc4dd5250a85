// Takes items in, and says who is responsible for each.
import ./items { Item, Message, Status }
import ./names { ItemId, Name }
import ./rejection { Rejection }
import ./state { State }

const max_open_items = 10_000
const max_open_items_per_sender = 200

// Stores a message, and offers it to the role's holder if there is one.
pub fn send(edit state: State, message: Message, now: Moment) -> ItemId {
  claim if succeeds {
    state.items.row(result) is some(item)
      and item.message == message
      and item.owner == (old state).holder(message.role, now)
      and not item.is_accepted
  }

  state.check_role(message.role)
  if not state.is_in_catalog(message.duty) { fail Rejection.not_in_catalog }

  // Since a repeat is rejected, a client whose reply was lost can send again.
  already_sent = state.items.all_with_key(it => it.sender, message.sender).to_list()
  for (id, item) in already_sent {
    if item.message == message { fail Rejection.duplicate(Int(id)) }
  }

  if already_sent.size >= max_open_items_per_sender or state.items.size() >= max_open_items {
    fail Rejection.full
  }

  owner = state.holder(message.role, now)
  id = ItemId(state.next_id(:item))
  state.items.insert(id, Item { message, sent_at: now, owner })
  id
}

// This is the spec's word "responsible", for claims.
pub spec fn answers_for(state: State, person: Name, item: Item, now: Moment) -> Bool {
  item.owner == person and any id: names.ShiftId {
    state.shifts.row(id) is some(shift)
      and shift.role == item.message.role
      and shift.person == person
      and shift.start <= now < shift.end
  }
}

// Returns none if the item is uncovered.
pub fn responsible(state: State, item: Item, now: Moment) -> Name? {
  claim every person: Name { (result == person) == answers_for(state, person, item, now) }

  owner = try item.owner
  shifts = state.shifts.all_with_key(it => it.post, (item.message.role, owner)).values()
  if shifts.any(shift => shift.covers(now)) { owner } else { none }
}

pub fn status(state: State, item: Item, now: Moment) -> Status {
  person = responsible(state, item, now) else return :uncovered
  if item.is_accepted { :accepted(person) } else { :offered(person) }
}

// Returns the open items that a person is responsible for, oldest first.
pub fn inbox(state: State, person: Name, now: Moment) -> List<(ItemId, Item)> {
  claim every id: ItemId, item: Item {
    result.has((id, item))
      == (state.items.row(id) == item and responsible(state, item, now) == person)
  }

  state.items
    .all_with_key(it => it.owner, person)
    .to_list()
    .filter(((_, item)) => responsible(state, item, now) == person)
}

// Returns the open items that nobody is responsible for, oldest first.
pub fn uncovered(state: State, now: Moment) -> List<(ItemId, Item)> {
  claim every id: ItemId, item: Item {
    result.has((id, item))
      == (state.items.row(id) == item and responsible(state, item, now) is none)
  }

  state.items.all().to_list().filter(((_, item)) => responsible(state, item, now) is none)
}

// **Rule 1.** An open item is in exactly one inbox or on the uncovered list, and never both.
pub proof fn item_is_in_one_place(state: State, id: ItemId, item: Item, now: Moment) {
  require state.items.row(id) == item
  claim uncovered(state, now).has((id, item))
    != (item.owner is some(owner) and inbox(state, owner, now).has((id, item)))
  claim every person: Name {
    if inbox(state, person, now).has((id, item)) { answers_for(state, person, item, now) }
  }
}
