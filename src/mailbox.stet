// Takes an item from its sending to its completion, and says who is responsible for it meanwhile.
import ./items { Completed, Item, Message, Status }
import ./names { ItemId, Name }
import ./rejection { Rejection }
import ./state { State }

const max_open_items = 10_000
const max_open_items_per_sender = 200
const max_completed_items_per_sender = 200  // Older ones are forgotten.

// Stores a message, and offers it to the role's holder if there is one.
pub fn send(edit state: State, message: Message, now: Moment) -> ItemId {
  claim if succeeds {
    state.items.row(result) is some(item)
      and item.message == message
      and item.owner == (old state).holder(message.role, now)
      and not item.is_accepted
  }

  state.check_role(message.role)
  if not state.is_in_catalog(message.duty) { fail Rejection.not_in_catalog }

  // Since a repeat is rejected, a client whose reply was lost can send again.
  already_sent = state.items.all_with_key(it => it.sender, message.sender).to_list()
  for (id, item) in already_sent {
    if item.message == message { fail Rejection.duplicate(Int(id)) }
  }

  if already_sent.size >= max_open_items_per_sender or state.items.size() >= max_open_items {
    fail Rejection.full
  }

  owner = state.holder(message.role, now)
  id = ItemId(state.next_id(:item))
  state.items.insert(id, Item { message, sent_at: now, owner })
  id
}

pub fn accept(edit state: State, person: Name, id: ItemId, now: Moment) {
  claim succeeds
    == ((old state).items.row(id) is some(item) and answers_for(old state, person, item, now))
  claim if succeeds and (old state).items.row(id) is some(item) {
    state.items.row(id) == Item { ..item, is_accepted: true }
  }

  item = own_item(state, person, id, now)
  state.items.put(id, Item { ..item, is_accepted: true })
}

pub fn complete(edit state: State, person: Name, id: ItemId, now: Moment) {
  claim succeeds
    == ((old state).items.row(id) is some(item)
      and item.is_accepted
      and answers_for(old state, person, item, now))
  claim if succeeds { state.items.row(id) is none }

  item = own_item(state, person, id, now)
  if not item.is_accepted { fail Rejection.not_accepted }

  earlier = state.completed.all_by(it => it.sender).under(item.message.sender).keys()
  if earlier.size >= max_completed_items_per_sender { state.completed.remove(earlier[0]) }
  state.completed.put(id, Completed { item, at: now })
  state.items.remove(id)
}

fn own_item(state: State, person: Name, id: ItemId, now: Moment) -> Item {
  item = state.items.get(id) else {
    fail if state.completed.has(id) { Rejection.already_completed } else { Rejection.no_such_item }
  }

  if responsible(state, item, now) != person { fail Rejection.not_responsible }
  item
}

// This is the spec's word "responsible", for claims.
pub spec fn answers_for(state: State, person: Name, item: Item, now: Moment) -> Bool {
  item.owner == person and any id: names.ShiftId {
    state.shifts.row(id) is some(shift)
      and shift.role == item.message.role
      and shift.person == person
      and shift.start <= now < shift.end
  }
}

// Returns none if the item is uncovered.
pub fn responsible(state: State, item: Item, now: Moment) -> Name? {
  claim every person: Name { (result == person) == answers_for(state, person, item, now) }

  owner = try item.owner
  shifts = state.shifts.all_with_key(it => it.post, (owner, item.message.role)).values()
  if shifts.any(shift => shift.covers(now)) { owner } else { none }
}

pub fn status(state: State, item: Item, now: Moment) -> Status {
  person = responsible(state, item, now) else return :uncovered
  if item.is_accepted { :accepted(person) } else { :offered(person) }
}

// Finds an item, whether it's open or completed.
pub fn look_up(state: State, id: ItemId, now: Moment) -> (Item, Status) {
  if state.items.get(id) is some(item) { return (item, status(state, item, now)) }
  item = state.completed.get(id)?.item else fail Rejection.no_such_item
  (item, :completed(item.owner else panic("a completed item has an owner")))
}

// Returns a person's open and recently completed items, oldest first.
pub fn sent_by(state: State, sender: Name) -> List<ItemId> {
  open = state.items.all_with_key(it => it.sender, sender).keys()
  completed = state.completed.all_by(it => it.sender).under(sender).keys()
  (open + completed).sorted()
}

// Returns the open items that a person is responsible for, oldest first.
pub fn inbox(state: State, person: Name, now: Moment) -> List<ItemId> {
  claim every id: ItemId {
    result.has(id)
      == (state.items.row(id) is some(item) and responsible(state, item, now) == person)
  }

  state.items
    .all_with_key(it => it.owner, person)
    .keys()
    .filter(id => state.items.get(id) is some(item) and responsible(state, item, now) == person)
}

// Returns the open items that nobody is responsible for, oldest first.
pub fn uncovered(state: State, now: Moment) -> List<ItemId> {
  claim every id: ItemId {
    result.has(id) == (state.items.row(id) is some(item) and responsible(state, item, now) is none)
  }

  state.items.all()
    .to_list()
    .filter(((_, item)) => responsible(state, item, now) is none)
    .map(((id, _)) => id)
}

// **Rule 1.** An open item is in exactly one inbox or on the uncovered list, and never both.
pub proof fn item_is_in_one_place(state: State, id: ItemId, item: Item, now: Moment) {
  require state.items.row(id) == item
  claim uncovered(state, now).has(id)
    != (item.owner is some(owner) and inbox(state, owner, now).has(id))
  claim every person: Name {
    if inbox(state, person, now).has(id) { answers_for(state, person, item, now) }
  }
}
