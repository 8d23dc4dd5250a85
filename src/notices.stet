// Works out what to tell a client that has sent WATCH.
import ./handover
import ./mailbox
import ./names { ItemId, Name }
import ./replies
import ./roster
import ./state { State }

// Timers don't notice when the machine's clock is set, so a watcher looks again this often.
const max_wait = 1m

// What is waiting for a person to act on it.
pub data Waiting {
  offered: List<ItemId> = [],
  handovers: Map<Name, List<ItemId>> = Map(),  // the items that are due, by role
  next_shift_change: Moment? = none,           // in any role where they have a shift
}

pub fn waiting_for(state: State, person: Name, now: Moment) -> Waiting {
  offered =
    mailbox.inbox(state, person, now).filter(id => state.items.get(id)?.is_accepted == false)
  var waiting = Waiting { offered }
  own_shifts = state.shifts.all_by(it => it.post).under(person).values()
  for role in Set.of(own_shifts.map(shift => shift.role)) {
    shifts = state.shifts_of(role)
    if roster.holder(shifts, now) == person {
      waiting.handovers[role] = handover.items_due(state, role, person)
    }

    if roster.next_change(shifts, now) is some(change) {
      waiting.next_shift_change = min(change, waiting.next_shift_change else change)
    }
  }

  waiting
}

// How long it is until time alone could bring news.
pub fn Waiting.stays_true_for(self, now: Moment) -> Duration {
  change = @next_shift_change else return max_wait
  min(change - now, max_wait)
}

// Returns the notices that a watcher hasn't had yet, and counts them as announced.
pub fn catch_up(state: State, person: Name, edit announced: Waiting, now: Moment) -> Text {
  waiting = waiting_for(state, person, now)
  lines = announce(state, announced, waiting, now)
  announced = waiting
  lines
}

// Returns a line for each thing in `waiting` that wasn't in `announced`.
fn announce(state: State, announced: Waiting, waiting: Waiting, now: Moment) -> Text {
  var lines = ""
  for role, due in waiting.handovers {
    known = Set.of(announced.handovers.get(role) else [])
    if due.any(id => not known.has(id)) { lines.add("* HANDOVER {role} {due.size}\n") }
  }

  known = Set.of(announced.offered)
  for listed in mailbox.look_up(state, waiting.offered.filter(id => not known.has(id)), now) {
    lines.add("* ITEM {replies.item_line(listed)}\n")
  }

  lines
}
