// Finds the open items that are slipping. Nothing here is stored: it all follows from the items,
// the roster and the time.
import ./context { Context }
import ./coverage
import ./items { Item, Listed }
import ./mailbox
import ./names { Everyone, ItemId, Name, ShiftId }
import ./state { State }

const max_wait_for_answer = 15m

// To be late for another due time is a new reason, since a due time is always set in the future.
pub type Reason = late(due_at: Moment) | uncovered | unanswered

// A line of the chase list.
pub data Chased { reasons: List<Reason>, listed: Listed }

// Whether an open item has this reason. This is from the owner's words, for claims.
pub spec fn has_reason(
  state: State,
  everyone: Everyone,
  item: Item,
  reason: Reason,
  now: Moment,
) -> Bool {
  is_covered = item.owner is some(owner) and mailbox.answers_for(state, everyone, owner, item, now)
  match reason {
    :late(due_at) => item.due_at == due_at and due_at <= now
    :uncovered => not is_covered
    :unanswered => is_covered and not item.is_accepted and has_waited_too_long(item, now)
  }
}

spec fn has_waited_too_long(item: Item, now: Moment) -> Bool {
  sent = item.sent_at.round_down(1s)
  now >= sent + 15m
    or (item.due_at is some(due) and now >= sent + ((due - sent) / 2).round_down(1s))
}

// Whether this person's chase list should have the item, for this reason.
pub spec fn should_chase(state: State, context: Context, id: ItemId, reason: Reason) -> Bool {
  state.items.row(id) is some(item)
    and has_reason(state, context.everyone, item, reason, context.now)
    and (context.is_coordinator
      or item.message.sender == context.person
      or mailbox.answers_for(state, context.everyone, context.person, item, context.now))
}

pub spec fn gives_reason(lines: [Chased], id: ItemId, reason: Reason) -> Bool {
  any line in lines { line.listed.id == id and line.reasons.has(reason) }
}

// Returns a person's chase list, soonest due first.
pub fn list(state: State, context: Context) -> List<Chased> {
  // **Rule 9.** It has every item that they should chase, with all of its reasons, and no more.
  claim every id: ItemId {
    every reason: Reason {
      gives_reason(result, id, reason) == should_chase(state, context, id, reason)
    }
  }

  claim every line in result {
    not line.reasons.is_empty()
      and mailbox.is_true_to_state(state, context.everyone, line.listed, context.now)
  }

  claim mailbox.is_soonest_first(state, result.map(line => line.listed.id))

  ids = mailbox.soonest_first(state, candidates(state, context))
  found = mailbox.look_up(state, context.everyone, ids, context.now)
  prove found.map(listed => listed.id) == ids
  prove every id: ItemId {
    ids.has(id) == any listed in found { listed.id == id }
  }

  // The candidates are all open.
  prove every listed in found { state.items.row(listed.id) == listed.item }

  // So each one's status gives its true reasons.
  prove every listed in found {
    every reason: Reason {
      (is_shown(context, listed) and reasons_for(listed, context.now).has(reason))
        == should_chase(state, context, listed.id, reason)
    }
  }

  prove every at in 0..found.size { found[at].id == ids[at] }
  lines_for(context, found)
}

// **Rule 9.** Whatever the roster is, neither its sender nor a coordinator can miss an item that's
// overdue, that's on the uncovered list, or that nobody has accepted in a quarter of an hour.
pub proof fn no_item_slips_unseen(state: State, context: Context, id: ItemId, item: Item) {
  require state.items.row(id) == item
  require context.is_coordinator or context.person == item.message.sender
  claim if (item.due_at is some(due_at) and context.now >= due_at)
      or mailbox.uncovered(state, context.everyone, context.now).has(id)
      or (not item.is_accepted and context.now - item.sent_at >= 15m) {
    any line in list(state, context) { line.listed.id == id }
  }

  // Each of the three cases has a reason on the list.
  prove if item.due_at is some(due_at) and context.now >= due_at {
    gives_reason(list(state, context), id, :late(due_at))
  }

  // The uncovered list and the reason `uncovered` agree.
  prove if mailbox.uncovered(state, context.everyone, context.now).has(id) {
    gives_reason(list(state, context), id, :uncovered)
  }

  prove if not item.is_accepted and context.now - item.sent_at >= 15m {
    gives_reason(list(state, context), id, :uncovered)
      or gives_reason(list(state, context), id, :unanswered)
  }
}

fn lines_for(context: Context, found: [Listed]) -> List<Chased> {
  claim every at in 0..result.size {
    every later in at..result.size {
      any from in 0..found.size {
        any to in from..found.size {
          found[from] == result[at].listed and found[to] == result[later].listed
        }
      }
    }
  }

  claim every line in result {
    found.has(line.listed)
      and is_shown(context, line.listed)
      and line.reasons == reasons_for(line.listed, context.now)
      and not line.reasons.is_empty()
  }

  claim every listed in found {
    reasons = reasons_for(listed, context.now)
    if is_shown(context, listed) and not reasons.is_empty() {
      result.has(Chased { reasons, listed })
    }
  }

  found.filter_map(listed => {
    reasons = reasons_for(listed, context.now)
    if reasons.is_empty() or not is_shown(context, listed) { return none }
    Chased { reasons, listed }
  })
}

// Returns a time before which time alone can't change a person's list, or none if it never can.
pub fn steady_until(state: State, context: Context) -> Moment? {
  claim every id: ItemId {
    if state.items.row(id) is some(item) and is_candidate(context, item) {
      is_steady(state, item, context.now, result)
    }
  }

  items = candidates(state, context).filter_map(id => state.items.get(id))
  roles = Set.of(items.map(item => copy item.message.role)).keys()
  changes = items.map(answer_by)
    + items.filter_map(item => item.due_at)
    + ends_of_steady_cover(state, roles, context.now)
  changes.filter(change => context.now < change).min()
}

// Returns, for each role, a time before which its cover doesn't change.
fn ends_of_steady_cover(state: State, roles: [Name], now: Moment) -> List<Moment> {
  claim every change in result { now < change }
  claim every id: ShiftId {
    if state.shifts.row(id) is some(shift) and roles.has(shift.role) {
      shift.is_steady(now, none) or any change in result { shift.is_steady(now, change) }
    }
  }

  roles.filter_map(role => coverage.steady_until(state, role, now))
}

// Whether nothing that the item's reasons depend on falls between two times.
spec fn is_steady(state: State, item: Item, now: Moment, until: Moment?) -> Bool {
  is_outside(answer_by(item), now, until)
    and (if item.due_at is some(due_at) { is_outside(due_at, now, until) })
    and every id: ShiftId {
      if state.shifts.row(id) is some(shift) and shift.role == item.message.role {
        shift.is_steady(now, until)
      }
    }
}

spec fn is_outside(moment: Moment, now: Moment, until: Moment?) -> Bool {
  moment <= now or (until is some(limit) and limit <= moment)
}

// **Rule 9.** A watcher never sleeps through a reason.
pub proof fn no_reason_comes_early(state: State, context: Context, later: Moment) {
  require context.now <= later
  claim if steady_until(state, context) returns next
      and (next is none or (next is some(change) and later < change)) {
    every id: ItemId {
      every reason: Reason {
        should_chase(state, Context { ..context, now: later }, id, reason)
          == should_chase(state, context, id, reason)
      }
    }
  }
}

// Returns the open items that could come onto a person's list with no more changes to them.
fn candidates(state: State, context: Context) -> List<ItemId> {
  claim every id: ItemId {
    result.has(id) == (state.items.row(id) is some(item) and is_candidate(context, item))
  }

  if context.is_coordinator { return state.items.all().keys() }
  sent = state.items.all_with_key(it => it.sender, context.person).keys()
  owned = state.items.all_with_key(it => it.owner, context.person).keys()
  Set.of(sent + owned).keys()
}

spec fn is_candidate(context: Context, item: Item) -> Bool {
  context.is_coordinator or item.message.sender == context.person or item.owner == context.person
}

fn is_shown(context: Context, listed: Listed) -> Bool {
  context.is_coordinator
    or listed.item.message.sender == context.person
    or (listed.status is :offered(person) | :accepted(person) and person == context.person)
}

// Returns an open item's reasons, in the order that they're shown.
fn reasons_for(listed: Listed, now: Moment) -> List<Reason> {
  claim every reason: Reason {
    result.has(reason) == match reason {
      :late(due_at) => listed.item.due_at == due_at and due_at <= now
      :uncovered => listed.status is :uncovered
      :unanswered => listed.status is :offered(_) and has_waited_too_long(listed.item, now)
    }
  }

  var reasons = List<Reason>()
  if listed.item.due_at is some(due_at) and due_at <= now { reasons.push(:late(due_at)) }
  if listed.status is :uncovered { reasons.push(:uncovered) }
  if listed.status is :offered(_) and answer_by(listed.item) <= now { reasons.push(:unanswered) }
  reasons
}

// When an item becomes unanswered, if it's still only offered.
fn answer_by(item: Item) -> Moment {
  sent_at = item.sent_at.round_down(1s)  // as its line shows it
  due_at = item.due_at else return sent_at + max_wait_for_answer
  sent_at + min(max_wait_for_answer, ((due_at - sent_at) / 2).round_down(1s))
}
