// Takes an item from its sending to its completion, and says who is responsible for it meanwhile.
import ./coverage
import ./items { Completed, Deadline, Item, Listed, Message, Status }
import ./names { Everyone, ItemId, Name }
import ./rejection { Rejection }
import ./state { State }

const max_open_items = 10_000
const max_open_items_per_sender = 200
const max_completed_items_per_sender = 200  // Older ones are forgotten.
const max_time_until_due = 7 * 24h

// Stores a message, and offers it to the role's holder if there is one. If the sender gave no
// `due_at`, the item takes one from the target that its role has now.
pub fn send(
  edit state: State,
  everyone: Everyone,
  message: Message,
  due_at: Moment?,
  now: Moment,
) -> ItemId {
  claim succeeds == (can_send(old state, message) and is_allowed_due(due_at, now))
  claim if succeeds and (old state).is_valid() { state.is_valid() }
  claim if succeeds {
    (old state).items.row(result) is none
      and state.items.differs_only_at(old state.items, result)
      and state.items.row(result) is some(item)
      and item.message == message
      and item.sent_at == now
      and has_first_due_time(old state, item, due_at)
      and item.owner == coverage.holder(old state, everyone, message.role, now)
      and not item.is_accepted
  }

  // It's in the holder's inbox at once, and is uncovered only if nobody at all is on duty.
  claim if succeeds and state.items.row(result) is some(item) {
    match coverage.holder(old state, everyone, message.role, now) {
      some(holder) => answers_for(state, everyone, holder, item, now)
      none => nobody_answers_for(state, everyone, item, now)
        and not coverage.is_covered(state, everyone, message.role, now)
    }
  }

  state.check_role(message.role)
  if not state.is_in_catalog(message.duty) { fail Rejection.not_in_catalog }

  // Since a repeat is rejected, a client whose reply was lost can send again.
  already_sent = state.items.all_with_key(it => it.sender, message.sender).to_list()
  for (id, item) in already_sent {
    if item.message == message { fail Rejection.duplicate(Int(id)) }
  }

  check_due(due_at, now)
  if state.items.count_by(it => it.sender, message.sender) >= max_open_items_per_sender
      or state.items.size() >= max_open_items {
    fail Rejection.full
  }

  owner = coverage.holder(state, everyone, message.role, now)
  id = ItemId(state.next_id(:item))
  first_due_at = due_at else due_by_target(state, message.role, now)
  state.items.insert(id, Item { message, sent_at: now, owner, due_at: first_due_at })
  id
}

fn due_by_target(state: State, role: Name, sent_at: Moment) -> Moment? {
  minutes = try state.roles.get(role)?.target
  Deadline.within(minutes).moment(sent_at)
}

// Whether a new item has the due time that its sender gave, or else its role's target's, or none.
pub spec fn has_first_due_time(state: State, item: Item, given: Moment?) -> Bool {
  match (given, state.target_of(item.message.role)) {
    (none, some(minutes)) => item.due_at == item.sent_at.round_down(1s) + 1m * minutes
    else => item.due_at == given
  }
}

// The limits are those that README.md promises.
pub spec fn can_send(state: State, message: Message) -> Bool {
  state.roles.has(message.role)
    and state.is_in_catalog(message.duty)
    and every id: ItemId { state.items.row(id)?.message != message }
    and state.items.size() < 10_000
    and state.items.rows_with(it => it.sender, message.sender).size() < 200
}

pub spec fn is_allowed_due(due_at: Moment?, now: Moment) -> Bool {
  if due_at is some(moment) { now < moment and moment - now <= 168h } else { true }
}

fn check_due(due_at: Moment?, now: Moment) {
  if due_at is some(moment) and not (0s < moment - now <= max_time_until_due) {
    fail Rejection.bad_due
  }
}

pub fn accept(edit state: State, everyone: Everyone, person: Name, id: ItemId, now: Moment) {
  claim succeeds
    == ((old state).items.row(id) is some(item)
      and answers_for(old state, everyone, person, item, now))
  claim if succeeds and (old state).items.row(id) is some(item) {
    state.items.row(id) == Item { ..item, is_accepted: true }
  }

  claim if succeeds and (old state).is_valid() { state.is_valid() }

  item = own_item(state, everyone, person, id, now)
  state.items.put(id, Item { ..item, is_accepted: true })
}

pub fn complete(edit state: State, everyone: Everyone, person: Name, id: ItemId, now: Moment) {
  claim succeeds
    == ((old state).items.row(id) is some(item)
      and item.is_accepted
      and answers_for(old state, everyone, person, item, now))
  claim if succeeds { state.items.row(id) is none }
  claim if succeeds and (old state).is_valid() { state.is_valid() }

  item = own_item(state, everyone, person, id, now)
  if not item.is_accepted { fail Rejection.not_accepted }

  earlier = state.completed.all_by(it => it.sender).under(item.message.sender).keys()
  if earlier.size >= max_completed_items_per_sender { forget(edit state, earlier[0]) }
  state.completed.put(id, Completed { item, at: now })
  state.items.remove(id)
}

fn forget(edit state: State, id: ItemId) {
  claim identical(state, State { ..old state, completed: state.completed, takings: state.takings })
  claim state.completed.row(id) is none and state.completed.differs_only_at(old state.completed, id)
  claim every key: (Name, ItemId) {
    key.1 == id or state.takings.row(key) == (old state).takings.row(key)
  }

  state.completed.remove(id)
  for key in state.takings.all_with_key(it => it.item, id).keys() { state.takings.remove(key) }
}

// Sets, moves or removes an open item's due time.
pub fn set_due(edit state: State, person: Name, id: ItemId, due_at: Moment?, now: Moment) {
  claim succeeds
    == ((old state).items.row(id)?.message.sender == person and is_allowed_due(due_at, now))
  claim if succeeds and (old state).is_valid() { state.is_valid() }

  item = open_item(state, id)
  if item.message.sender != person { fail Rejection.not_sender }
  check_due(due_at, now)
  state.items.put(id, Item { ..item, due_at })
}

fn open_item(state: State, id: ItemId) -> Item {
  state.items.get(id) else {
    fail if state.completed.has(id) { Rejection.already_completed } else { Rejection.no_such_item }
  }
}

fn own_item(state: State, everyone: Everyone, person: Name, id: ItemId, now: Moment) -> Item {
  item = open_item(state, id)
  if item.owner != person
      or not coverage.is_on_duty(state, everyone, person, item.message.role, now) {
    fail Rejection.not_responsible
  }

  item
}

// This is the spec's word "responsible", for claims.
pub spec fn answers_for(
  state: State,
  everyone: Everyone,
  person: Name,
  item: Item,
  now: Moment,
) -> Bool {
  item.owner == person and coverage.is_rostered(state, everyone, person, item.message.role, now)
}

// Whether the item is this person's to work on, offered or accepted.
pub spec fn is_in_inbox(
  state: State,
  everyone: Everyone,
  person: Name,
  id: ItemId,
  now: Moment,
) -> Bool {
  state.items.row(id) is some(item) and answers_for(state, everyone, person, item, now)
}

spec fn nobody_answers_for(state: State, everyone: Everyone, item: Item, now: Moment) -> Bool {
  not (item.owner is some(owner)
    and coverage.is_rostered(state, everyone, owner, item.message.role, now))
}

// Whether the owners of some items are on duty, by person and role. With this, a long listing reads
// each owner's shifts once, and not once for every item.
type Cover { on_duty: Map<(Name, Name), Bool> }

fn cover_for(state: State, everyone: Everyone, ids: [ItemId], now: Moment) -> Cover {
  claim every id in ids {
    if state.items.row(id) is some(item) {
      result.responsible(item)
        == if nobody_answers_for(state, everyone, item, now) { none } else { item.owner }
    }
  }

  var on_duty = Map<(Name, Name), Bool>()
  for at, id in ids {
    invariant every owner_and_role, known in on_duty {
      known == coverage.is_rostered(state, everyone, owner_and_role.0, owner_and_role.1, now)
    }

    invariant every earlier in ids[..at] {
      if state.items.row(earlier) is some(item) and item.owner is some(owner) {
        on_duty.has((owner, item.message.role))
      }
    }

    item = state.items.get(id) else continue
    owner = item.owner else continue
    owner_and_role = (owner, item.message.role)
    if not on_duty.has(owner_and_role) {
      on_duty[owner_and_role] = coverage.is_on_duty(state, everyone, owner, item.message.role, now)
    }
  }

  Cover { on_duty }
}

// Returns none if the item is uncovered.
fn Cover.responsible(self, item: Item) -> Name? {
  owner = try item.owner
  if @on_duty.get((owner, item.message.role)) == true { owner } else { none }
}

fn Cover.status(self, item: Item) -> Status {
  person = @responsible(item) else return :uncovered
  if item.is_accepted { :accepted(person) } else { :offered(person) }
}

// Finds items, whether they're open or completed. It leaves out an ID that's neither.
pub fn look_up(state: State, everyone: Everyone, ids: [ItemId], now: Moment) -> List<Listed> {
  claim result.map(listed => listed.id) == ids.filter(id => is_stored(state, id))
  claim every listed in result { is_true_to_state(state, everyone, listed, now) }

  cover = cover_for(state, everyone, ids, now)
  ids.filter_map(id => {
    if state.items.get(id) is some(item) { return Listed { id, item, status: cover.status(item) } }
    item = try state.completed.get(id)?.item
    Listed { id, item, status: :completed(item.owner else panic("a completed item has an owner")) }
  })
}

pub spec fn is_stored(state: State, id: ItemId) -> Bool {
  state.items.row(id) is not none or state.completed.row(id) is not none
}

// Whether a listing has the item as it's stored, with the right status and the right person.
pub spec fn is_true_to_state(
  state: State,
  everyone: Everyone,
  listed: Listed,
  now: Moment,
) -> Bool {
  item = listed.item
  is_open = state.items.row(listed.id) == item
  match listed.status {
    :uncovered => is_open and nobody_answers_for(state, everyone, item, now)
    :offered(person) =>
      is_open and answers_for(state, everyone, person, item, now) and not item.is_accepted
    :accepted(person) =>
      is_open and answers_for(state, everyone, person, item, now) and item.is_accepted
    :completed(person) => state.items.row(listed.id) is none
      and state.completed.row(listed.id)?.item == item
      and item.owner == person
  }
}

// Returns a person's open and recently completed items, oldest first.
pub fn sent_by(state: State, sender: Name) -> List<ItemId> {
  claim every id: ItemId { result.has(id) == is_from(state, sender, id) }

  open = state.items.all_with_key(it => it.sender, sender).keys()
  completed = state.completed.all_by(it => it.sender).under(sender).keys()
  prove every id: ItemId {
    open.has(id) == (state.items.row(id)?.message.sender == sender)
  }

  prove every id: ItemId {
    completed.has(id) == (state.completed.row(id)?.item.message.sender == sender)
  }

  (open + completed).sorted()
}

pub spec fn is_from(state: State, sender: Name, id: ItemId) -> Bool {
  state.items.row(id)?.message.sender == sender
    or state.completed.row(id)?.item.message.sender == sender
}

// Returns the open items that a person is responsible for, soonest due first.
pub fn inbox(state: State, everyone: Everyone, person: Name, now: Moment) -> List<ItemId> {
  claim is_soonest_first(state, result)
  claim every id: ItemId {
    result.has(id)
      == (state.items.row(id) is some(item) and answers_for(state, everyone, person, item, now))
  }

  ids = state.items.all_with_key(it => it.owner, person).keys()
  cover = cover_for(state, everyone, ids, now)
  own = ids.filter(id => state.items.get(id) is some(item) and cover.responsible(item) == person)
  soonest_first(state, own)
}

// Returns the open items that nobody is responsible for, soonest due first.
pub fn uncovered(state: State, everyone: Everyone, now: Moment) -> List<ItemId> {
  claim is_soonest_first(state, result)
  claim every id: ItemId {
    result.has(id)
      == (state.items.row(id) is some(item) and nobody_answers_for(state, everyone, item, now))
  }

  // **Rule 1.** An open item stays off the list only if someone can attend to it.
  claim every id: ItemId {
    if state.items.row(id) is some(item) and not result.has(id) {
      item.owner is some(owner)
        and coverage.can_attend(state, everyone, owner, item.message.role, now)
    }
  }

  ids = state.items.all().keys()
  cover = cover_for(state, everyone, ids, now)
  left = ids.filter(id => state.items.get(id) is some(item) and cover.responsible(item) is none)
  soonest_first(state, left)
}

// Sorts open items by due time, and then by ID. The ones with no due time come last.
pub fn soonest_first(state: State, ids: [ItemId]) -> List<ItemId> {
  claim is_soonest_first(state, result)
  claim every id: ItemId { result.has(id) == ids.has(id) }

  ranks = ids.map(id => rank(state, id)).sorted()
  prove every id in ids { ranks.has(rank(state, id)) }
  ranks.map(((_, _, id)) => id)
}

fn rank(state: State, id: ItemId) -> (Bool, Moment, ItemId) {
  due_at = state.items.get(id)?.due_at
  (due_at is none, due_at else Moment.epoch(), id)
}

pub spec fn is_soonest_first(state: State, ids: [ItemId]) -> Bool {
  every at in 0..ids.size {
    every later in at..ids.size { may_precede(state, ids[at], ids[later]) }
  }
}

spec fn may_precede(state: State, id: ItemId, other: ItemId) -> Bool {
  match (state.items.row(id)?.due_at, state.items.row(other)?.due_at) {
    (some(due), some(other_due)) => due < other_due or (due == other_due and id <= other)
    (some(_), none) => true
    (none, some(_)) => false
    (none, none) => id <= other
  }
}

// **Rule 1.** An open item is in exactly one inbox or on the uncovered list, and never both.
pub proof fn item_is_in_one_place(
  state: State,
  everyone: Everyone,
  id: ItemId,
  item: Item,
  now: Moment,
) {
  require state.items.row(id) == item
  claim uncovered(state, everyone, now).has(id)
    != (item.owner is some(owner) and inbox(state, everyone, owner, now).has(id))
  claim every person: Name {
    if inbox(state, everyone, person, now).has(id) {
      answers_for(state, everyone, person, item, now)
    }
  }
}

// **Rule 1.** An inbox has a line for each of its items, and every line names the inbox's owner.
pub proof fn inbox_names_its_owner(state: State, everyone: Everyone, person: Name, now: Moment) {
  claim if inbox(state, everyone, person, now) returns ids
      and look_up(state, everyone, ids, now) returns lines {
    lines.map(listed => listed.id) == ids and every listed in lines {
      listed.status is :offered(named) | :accepted(named) and named == person
    }
  }
}

// **Rule 1.** The uncovered list has a line for each of its items, and no line names anyone.
pub proof fn uncovered_list_names_nobody(state: State, everyone: Everyone, now: Moment) {
  claim if uncovered(state, everyone, now) returns ids
      and look_up(state, everyone, ids, now) returns lines {
    lines.map(listed => listed.id) == ids and every listed in lines { listed.status is :uncovered }
  }
}
