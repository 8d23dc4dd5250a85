// Works out what to tell a client that has sent WATCH.
import ./chase { Chased, Reason }
import ./context { Context }
import ./coverage
import ./handover
import ./items { Item, Listed }
import ./mailbox
import ./names { Everyone, ItemId, Name, ShiftId }
import ./progress { Progress }
import ./shift_index
import ./state { State, Taking }
import ./takings

// Timers don't notice when the machine's clock is set, so a watcher looks again this often.
const max_wait = 1m

// What is waiting for a person to act on it.
pub data Waiting {
  inbox: List<ItemId> = [],
  handovers: Map<Name, List<ItemId>> = Map(),  // the items to take over, by role
  due_times: Map<ItemId, Moment?> = Map(),  // of the items in the inbox
  steady_until: Moment? = none,  // No shift in today's roles begins or ends before this.
}

spec fn Waiting.has_in_handover(self, role: Name, id: ItemId) -> Bool {
  @handovers.get(role) is some(left) and left.has(id)
}

// Whether it has the item, by itself or in a handover.
spec fn Waiting.has(self, id: ItemId) -> Bool {
  @inbox.has(id) or any role: Name { @has_in_handover(role, id) }
}

fn Waiting.items(self) -> Set<ItemId> {
  claim every id: ItemId { result.has(id) == @has(id) }

  var ids = Set.of(@inbox)
  for _, left in @handovers {
    invariant every id: ItemId {
      ids.has(id)
        == (@inbox.has(id) or any role: Name { not _rest.has(role) and @has_in_handover(role, id) })
    }

    ids.extend(left)
  }

  ids
}

// Whether an item's due time differs from the one that it had in this inbox, or if it wasn't there,
// from the one that it was taken over with.
fn Waiting.misses_due_time(self, state: State, id: ItemId) -> Bool {
  claim result
    == (state.items.row(id) is some(item) and match @due_times.get(id) {
      some(known) => item.due_at != known
      none => item.due_at != item.takeover?.due_at
    })

  item = state.items.get(id) else return false
  item.due_at != if @due_times.get(id) is some(known) { known } else { item.takeover?.due_at }
}

// Whether the item is this person's to take over.
spec fn is_to_take_over(
  state: State,
  everyone: Everyone,
  person: Name,
  role: Name,
  id: ItemId,
  now: Moment,
) -> Bool {
  coverage.is_holder(state, everyone, person, role, now)
    and state.items.row(id) is some(item)
    and item.message.role == role
    and item.owner != person
}

// Whether it has all that's waiting for the person, and nothing else.
spec fn Waiting.is_right_for(
  self,
  state: State,
  everyone: Everyone,
  person: Name,
  now: Moment,
) -> Bool {
  every id: ItemId {
    @inbox.has(id) == mailbox.is_in_inbox(state, everyone, person, id, now) and every role: Name {
      @has_in_handover(role, id) == is_to_take_over(state, everyone, person, role, id, now)
    }
  }
}

pub fn waiting_for(state: State, everyone: Everyone, person: Name, now: Moment) -> Waiting {
  claim result.is_right_for(state, everyone, person, now)
  claim every role, left in result.handovers {
    left == handover.items_to_take_over(state, role, person)
  }

  claim every id: ItemId {
    result.due_times.has(id) == result.inbox.has(id)
      and if result.due_times.get(id) is some(due_at) { due_at == state.items.row(id)?.due_at }
  }

  claim every id: ShiftId {
    if state.shifts.row(id) is some(shift)
        and (shift.person == person or shift_index.works_today(state, person, shift.role, now)) {
      shift.is_steady(now, result.steady_until)
    }
  }

  inbox = mailbox.inbox(state, everyone, person, now)
  var handovers = Map<Name, List<ItemId>>(), steady_until = shift_index.end_of_day(now)
  roles = shift_index.roles_today(state, person, now)
  for at, role in roles {
    invariant every other: Name {
      every id: ItemId {
        (handovers.get(other) is some(left) and left.has(id))
          == (roles[..at].has(other) and is_to_take_over(state, everyone, person, other, id, now))
      }
    }

    invariant every id: ShiftId {
      if state.shifts.row(id) is some(shift)
          and (roles[..at].has(shift.role) or not shift_index.matters_today(shift, now)) {
        shift.is_steady(now, steady_until)
      }
    }

    if coverage.holder(state, everyone, role, now) == person {
      handovers[role] = handover.items_to_take_over(state, role, person)
    }

    if coverage.steady_until(state, role, now) is some(change) {
      steady_until = min(change, steady_until else change)
    }
  }

  due_times = Map.of(inbox, id => (id, state.items.get(id)?.due_at))
  Waiting { inbox, handovers, due_times, steady_until }
}

// All that one look finds for a watcher.
pub data View {
  waiting: Waiting = Waiting {},
  taken: Map<ItemId, Taking>,
  sent: Map<ItemId, Progress>,
  chased: List<Chased> = [],
  steady_until: Moment? = none,  // Time alone brings no news before this.
}

// Returns what counts as announced when WATCH is sent. That's only what had been taken from the
// watcher and how far their own items had got, by now or by the connection's last look.
pub fn begin(state: State, person: Name, last_look: View?) -> View {
  claim result.is_fresh()

  // **Rule 8.** WATCH neither begins with old takings, nor loses any that are yet to be told.
  claim every id: ItemId {
    result.taken.get(id)
      == if last_look is some(seen) { seen.taken.get(id) } else { state.takings.row((person, id)) }
  }

  if last_look is some(seen) { return View { taken: seen.taken, sent: seen.sent } }
  View { taken: takings.from(state, person), sent: progress.of_items_from(state, person) }
}

pub spec fn View.is_fresh(self) -> Bool { identical(self, View { taken: @taken, sent: @sent }) }

pub fn view_for(state: State, context: Context) -> View {
  claim identical(result.waiting, waiting_for(state, context.everyone, context.person, context.now))
  claim identical(result.taken, takings.from(state, context.person))
  claim identical(result.sent, progress.of_items_from(state, context.person))
  claim result.chased == chase.list(state, context)
  claim if result.waiting.steady_until is some(change) { result.ends_by(change) }
  claim if chase.steady_until(state, context) is some(change) { result.ends_by(change) }

  waiting = waiting_for(state, context.everyone, context.person, context.now)
  changes = [waiting.steady_until, chase.steady_until(state, context)]
  steady_until = changes.filter_map(change => change).min()
  taken = takings.from(state, context.person)
  sent = progress.of_items_from(state, context.person)
  View { waiting, taken, sent, chased: chase.list(state, context), steady_until }
}

spec fn View.ends_by(self, moment: Moment) -> Bool {
  @steady_until is some(change) and change <= moment
}

// How long it is until time alone could bring news.
pub fn View.stays_true_for(self, now: Moment) -> Duration {
  claim result <= 1m
  claim if @steady_until is some(change) { result <= change - now }
  claim result == 1m or (@steady_until is some(change) and result == change - now)

  change = @steady_until else return max_wait
  min(change - now, max_wait)
}

pub type Notice = handover(role: Name, count: Int) | item(News, Listed) | chase(Chased)

// What a notice with an item's line says of it. These are `* ITEM`, `* TAKEN` and `* SENT`.
pub type News = in_inbox | taken | sent

// Returns the notices that a watcher hasn't had yet, after what will then count as announced.
pub fn catch_up(state: State, context: Context, announced: View) -> (View, List<Notice>) {
  spec everyone = context.everyone
  spec person = context.person
  spec now = context.now
  spec known = announced.waiting
  claim identical(result.0, view_for(state, context))
  claim every notice in result.1 {
    match notice {
      :handover(role, count) => count == handover.items_to_take_over(state, role, person).size
      :item(_, listed) => mailbox.is_true_to_state(state, everyone, listed, now)
      :chase(line) => chase.list(state, context).has(line)
    }
  }

  // An item is announced exactly when it's in the watcher's inbox, and either they haven't heard
  // of it or its due time has changed. So one that they confirm from an announced handover brings
  // no more news.
  claim every id: ItemId {
    announces_item(result.1, :in_inbox, id)
      == (mailbox.is_in_inbox(state, everyone, person, id, now)
        and (not known.has(id) or known.misses_due_time(state, id)))
  }

  // A handover is announced exactly when it has an item that they haven't heard of.
  claim every role: Name {
    announces_handover(result.1, role) == any id: ItemId {
      is_to_take_over(state, everyone, person, role, id, now)
        and not known.has_in_handover(role, id)
    }
  }

  // **Rule 8.** Every item in the inbox counts as announced, and no item comes to count as that
  // without a notice, of itself or of a handover that has it.
  claim every id: ItemId {
    if state.items.row(id) is some(item)
        and mailbox.answers_for(state, everyone, person, item, now) {
      result.0.waiting.has(id)
    }
  }

  claim every id: ItemId {
    if result.0.waiting.has(id) and not known.has(id) {
      announces_item(result.1, :in_inbox, id) or any role: Name {
        announces_handover(result.1, role)
          and is_to_take_over(state, everyone, person, role, id, now)
      }
    }
  }

  // **Rule 8.** A watcher is told of exactly the items that were taken from them since the last
  // look, unless they've been forgotten.
  claim every id: ItemId {
    announces_item(result.1, :taken, id)
      == (state.takings.row((person, id)) is some(taking)
        and announced.taken.get(id) != taking
        and mailbox.is_stored(state, id))
  }

  // A sender is told of exactly those of their items that have got further since the last look.
  claim every id: ItemId {
    announces_item(result.1, :sent, id)
      == (mailbox.is_from(state, person, id)
        and progress.of(state, id) != (announced.sent.get(id) else Progress {}))
  }

  // **Rule 9.** Each reason to chase is in a notice now, or the last look found it too.
  claim every id: ItemId {
    every reason: Reason {
      if chase.should_chase(state, context, id, reason) {
        announces_reason(result.1, id, reason) or chase.gives_reason(announced.chased, id, reason)
      }
    }
  }

  // An item is chased again only for a new reason.
  claim every notice in result.1 {
    if notice is :chase(line) { has_new_reason(line, announced.chased) }
  }

  view = view_for(state, context)
  found = handover_notices(announced.waiting, view.waiting)
    + item_notices(state, context, :in_inbox, new_in_inbox(state, announced.waiting, view.waiting))
    + item_notices(state, context, :taken, takings.between(announced.taken, view.taken))
    + item_notices(state, context, :sent, progress.advanced(announced.sent, view.sent))
    + chase_notices(announced.chased, view.chased)
  (view, found)
}

spec fn announces_handover(notices: [Notice], role: Name) -> Bool {
  any notice in notices { notice is :handover(named, _) and named == role }
}

spec fn announces_item(notices: [Notice], news: News, id: ItemId) -> Bool {
  any notice in notices {
    notice is :item(given, listed) and given == news and listed.id == id
  }
}

spec fn announces_reason(notices: [Notice], id: ItemId, reason: Reason) -> Bool {
  any notice in notices {
    notice is :chase(line) and line.listed.id == id and line.reasons.has(reason)
  }
}

spec fn has_new_reason(line: Chased, earlier: [Chased]) -> Bool {
  any reason in line.reasons { not chase.gives_reason(earlier, line.listed.id, reason) }
}

fn handover_notices(announced: Waiting, waiting: Waiting) -> List<Notice> {
  claim every notice in result {
    notice is :handover(role, count) and waiting.handovers.get(role)?.size == count
  }

  claim every role: Name {
    announces_handover(result, role) == any id: ItemId {
      waiting.has_in_handover(role, id) and not announced.has_in_handover(role, id)
    }
  }

  var found = List<Notice>()
  for role, left in waiting.handovers {
    known = Set.of(announced.handovers.get(role) else [])
    if left.any(id => not known.has(id)) { found.push(:handover(role, left.size)) }
  }

  found
}

// Returns the items in the inbox that haven't been announced, or not with their present due time.
fn new_in_inbox(state: State, announced: Waiting, waiting: Waiting) -> List<ItemId> {
  claim every id: ItemId {
    result.has(id)
      == (waiting.inbox.has(id) and (not announced.has(id) or announced.misses_due_time(state, id)))
  }

  known = announced.items()
  waiting.inbox.filter(id => not known.has(id) or announced.misses_due_time(state, id))
}

fn item_notices(state: State, context: Context, news: News, ids: [ItemId]) -> List<Notice> {
  claim every notice in result {
    notice is :item(given, listed)
      and given == news
      and mailbox.is_true_to_state(state, context.everyone, listed, context.now)
  }

  claim every id: ItemId {
    announces_item(result, news, id) == (ids.has(id) and mailbox.is_stored(state, id))
  }

  mailbox.look_up(state, context.everyone, ids, context.now)
    .map(listed => Notice.item(news, listed))
}

fn chase_notices(announced: [Chased], chased: [Chased]) -> List<Notice> {
  claim every notice in result {
    notice is :chase(line) and chased.has(line) and has_new_reason(line, announced)
  }

  claim every line in chased {
    if has_new_reason(line, announced) { result.has(:chase(line)) }
  }

  known = reasons_in(announced)
  chased
    .filter(line => line.reasons.any(reason => not known.has((line.listed.id, reason))))
    .map(line => Notice.chase(line))
}

fn reasons_in(lines: [Chased]) -> Set<(ItemId, Reason)> {
  claim every id: ItemId {
    every reason: Reason {
      result.has((id, reason)) == chase.gives_reason(lines, id, reason)
    }
  }

  var found = Set<(ItemId, Reason)>()
  for line in lines {
    found.extend(line.reasons.map(reason => (line.listed.id, reason)))
  }

  found
}

// While anyone is on duty in its role, an open item is waiting for the holder, who is told of it
// on sending WATCH.
pub proof fn no_item_waits_unseen(
  state: State,
  everyone: Everyone,
  id: ItemId,
  item: Item,
  holder: Name,
  now: Moment,
) {
  require state.items.row(id) == item
  claim if coverage.holder(state, everyone, item.message.role, now) == holder
      and waiting_for(state, everyone, holder, now) returns waiting {
    waiting.inbox.has(id) or waiting.has_in_handover(item.message.role, id)
  }
}

// A watcher never sleeps through news: before `steady_until`, time alone brings none.
pub proof fn nothing_is_missed_while_asleep(
  state: State,
  everyone: Everyone,
  person: Name,
  now: Moment,
  later: Moment,
) {
  require now <= later
  claim if waiting_for(state, everyone, person, now) returns waiting
      and (waiting.steady_until is none
        or (waiting.steady_until is some(change) and later < change)) {
    waiting.is_right_for(state, everyone, person, later)
  }
}
