// Carries out a request. Nothing here waits.
import ./catalog
import ./chase
import ./context { Context }
import ./coverage
import ./handover
import ./items { Item, Message }
import ./mailbox
import ./names { ItemId, Name, ShiftId }
import ./protocol { AdminCommand, Command, Query }
import ./rejection { Rejection }
import ./replies { listing }
import ./scheduling
import ./state { State }

fn check_person(context: Context, person: Name) {
  if not context.everyone.has(person) { fail Rejection.no_such_person }
}

// `state` is a draft, which the caller discards if the command is rejected.
pub fn run(edit state: State, context: Context, command: Command) -> Text {
  claim if succeeds and (old state).is_valid() { state.is_valid() }

  // **Rule 7.** Only a coordinator changes the roles, the roster or the catalog.
  claim if not context.is_coordinator {
    identical(state.roles, old state.roles)
      and identical(state.shifts, old state.shifts)
      and identical(state.catalog, old state.catalog)
  }

  // **Rule 2.** Only COMPLETE closes an item, and only for the person who is responsible for it.
  claim every id: ItemId {
    if (old state).items.row(id) is some(item) and state.items.row(id) is none {
      command == :complete(id)
        and item.is_accepted
        and mailbox.answers_for(old state, context.everyone, context.person, item, context.now)
    }
  }

  // **Rule 3.** An item changes hands only when its new owner confirms a list that has it.
  claim every id: ItemId {
    if (old state).items.row(id) is some(was)
        and state.items.row(id) is some(item)
        and item.owner != was.owner {
      item.owner == context.person and confirms(old state, context, command, id)
    }
  }

  // **Rule 8.** An item counts as taken from a person exactly when it goes from their inbox to
  // someone else, and that's remembered as long as the item is.
  claim if succeeds and (old state).is_valid() {
    every person: Name {
      every id: ItemId {
        if mailbox.is_in_inbox(old state, context.everyone, person, id, context.now)
            and state.items.row(id) is some(item)
            and item.owner != person {
          state.times_taken(person, id) > (old state).times_taken(person, id)
        } else if mailbox.is_stored(state, id) {
          state.takings.row((person, id)) == (old state).takings.row((person, id))
        }
      }
    }
  }

  // **Rule 3.** A list's items are fixed. Only HANDOVER makes a new list, with a new number.
  claim every role: Name {
    if succeeds and state.handovers.row(role) is some(list) {
      ((old state).handovers.row(role) is some(was)
          and was.id == list.id
          and was.items == list.items)
        or (command == :prepare_handover(role) and Int(list.id) > (old state).last_id(:handover))
    }
  }

  // **Rule 2.** An item is accepted only by its own ACCEPT, or by a CONFIRM of a list that has it.
  claim every id: ItemId {
    if (old state).items.row(id) is some(was)
        and state.items.row(id) is some(item)
        and item.is_accepted != was.is_accepted {
      item.is_accepted
        and item.owner == context.person
        and ((command == :accept(id)
            and mailbox.answers_for(old state, context.everyone, context.person, was, context.now))
          or confirms(old state, context, command, id))
    }
  }

  // **Rule 10.** A due time changes only by a DUE from the item's sender.
  claim every id: ItemId {
    if (old state).items.row(id) is some(was)
        and state.items.row(id) is some(item)
        and item.due_at != was.due_at {
      command == :set_due(id, item.due_at) and context.person == was.message.sender
    }
  }

  // **Rule 6.** Only SEND makes an item. It's in the caller's name, and has to be accepted.
  claim every id: ItemId {
    if (old state).items.row(id) is none and state.items.row(id) is some(item) {
      command is :send(role, duty, deadline)
        and item.message == Message { role, sender: context.person, duty }
        and item.sent_at == context.now
        and mailbox.has_first_due_time(
          old state,
          item,
          deadline.map(given => given.moment(context.now)),
        )
        and not item.is_accepted
    }
  }

  // **Rule 11.** An item for a role with a target begins neither late nor unable to become late.
  claim every id: ItemId {
    if (old state).items.row(id) is none
        and state.items.row(id) is some(item)
        and (old state).target_of(item.message.role) is not none {
      is_end_of_time = context.now + 1s == context.now  // A Moment stops in the year 20237.
      item.due_at is some(due_at)
        and (context.now < due_at or is_end_of_time)
        and due_at - context.now <= 168h
    }
  }

  // **Rule 7.** A target changes only by a coordinator's TARGET for its role, or goes with the
  // role.
  claim every role: Name {
    if state.target_of(role) != (old state).target_of(role) {
      context.is_coordinator
        and (command == :admin(:set_target(role, state.target_of(role)))
          or (command == :admin(:retire_role(role)) and state.target_of(role) is none))
    }
  }

  // A coordinator can always change a role's target, and that changes nothing but the roles.
  claim if command is :admin(:set_target(role, target)) {
    succeeds == (context.is_coordinator and (old state).roles.has(role))
      and identical(state, State { ..old state, roles: state.roles })
      and if succeeds { state.target_of(role) == target }
  }

  claim if succeeds and command is :admin(:retire_role(role)) { state.target_of(role) is none }

  // Until it ends, a shift goes only by its own CANCEL, and changes only by a SWAP that names it.
  claim every id: ShiftId {
    if (old state).shifts.row(id) is some(was) and context.now < was.end {
      match state.shifts.row(id) {
        none => command == :admin(:cancel_shift(id))
        some(shift) => shift == was
          or (command is :admin(:swap_shifts(first, second))
            and (first.shift == id or second.shift == id))
      }
    }
  }

  // Nobody is given a shift unless they can sign in to work it.
  claim every id: ShiftId {
    if state.shifts.row(id) is some(shift) and (old state).shifts.row(id) != shift {
      context.everyone.has(shift.person)
    }
  }

  // **Rule 1.** Nor is anyone given an item.
  claim every id: ItemId {
    if state.items.row(id)?.owner is some(owner) and (old state).items.row(id)?.owner != owner {
      context.everyone.has(owner)
    }
  }

  // An OK to SHIFT, CANCEL or SWAP means that the roster is as it was asked to be.
  claim if succeeds and command is :admin(change) {
    match change {
      :add_shift(shift) => any id: ShiftId { state.shifts.row(id) == shift and result == "OK {id}" }
      :cancel_shift(id) => state.shifts.row(id) is none
      :swap_shifts(first, second) => state.shifts.row(first.shift)?.person == second.person
        and state.shifts.row(second.shift)?.person == first.person
      else => true
    }
  }

  // A swap never opens a gap.
  claim if command is :admin(:swap_shifts(_, _)) {
    every role: Name {
      every moment: Moment {
        coverage.is_covered(state, context.everyone, role, moment)
          == coverage.is_covered(old state, context.everyone, role, moment)
      }
    }
  }

  // SEND takes every valid message, and its reply says who has it.
  claim if command is :send(role, duty, deadline) {
    succeeds
        == (mailbox.can_send(old state, Message { role, sender: context.person, duty })
          and mailbox.is_allowed_due(deadline.map(given => given.moment(context.now)), context.now))
      and if succeeds {
        any id: ItemId {
          (old state).items.row(id) is none
            and state.items.row(id) is some(item)
            and item.owner == coverage.holder(old state, context.everyone, role, context.now)
            and result == replies.receipt(id, item.owner)
        }
      }
  }

  // The sender can always change an open item's due time, and that changes nothing else.
  claim if command is :set_due(id, due_at) and (old state).items.row(id) is some(item) {
    succeeds
        == (item.message.sender == context.person and mailbox.is_allowed_due(due_at, context.now))
      and if succeeds {
        state.items.row(id) == Item { ..item, due_at }
          and state.items.differs_only_at(old state.items, id)
          and identical(state, State { ..old state, items: state.items })
      }
  }

  // **Rule 3.** HANDOVER shows the holder the list that CONFIRM will use, with its number.
  claim if command is :prepare_handover(role) {
    succeeds
        == ((old state).roles.has(role)
          and coverage.holder(old state, context.everyone, role, context.now) == context.person)
      and if succeeds {
        state.handovers.row(role) is some(list)
          and list.items == handover.items_to_take_over(old state, role, context.person)
          and result == replies.handover_listing(
            list.id,
            mailbox.look_up(state, context.everyone, list.items, context.now),
          )
      }
  }

  // The responsible person can always accept an item, and then complete it.
  claim if command is :accept(id) and (old state).items.row(id) is some(item) {
    succeeds == mailbox.answers_for(old state, context.everyone, context.person, item, context.now)
      and if succeeds { state.items.row(id)?.is_accepted == true }
  }

  claim if command is :complete(id) and (old state).items.row(id) is some(item) {
    succeeds
        == (item.is_accepted
          and mailbox.answers_for(old state, context.everyone, context.person, item, context.now))
      and if succeeds { state.items.row(id) is none }
  }

  // The holder can always confirm their list.
  claim if command is :confirm_handover(role, list_id) {
    succeeds == handover.can_confirm(
      old state,
      context.everyone,
      context.person,
      role,
      list_id,
      context.now,
    )
  }

  // **Rule 3.** CONFIRM's reply lists exactly the items that changed hands.
  claim if succeeds and command is :confirm_handover(role, _) and (old state).is_valid() {
    (old state).handovers.row(role) is some(list) and {
      moved = list.items.filter(id => (old state).items.row(id) is not none)
      result == replies.item_listing(mailbox.look_up(state, context.everyone, moved, context.now))
        and every id: ItemId {
          moved.has(id) == (state.items.row(id)?.owner != (old state).items.row(id)?.owner)
        }
    }
  }

  match command {
    :admin(admin_command) => {
      if not context.is_coordinator { fail Rejection.not_coordinator }
      run_admin(edit state, context, admin_command)
    }
    :send(role, duty, deadline) => {
      id = mailbox.send(
        edit state,
        context.everyone,
        Message { role, sender: context.person, duty },
        deadline.map(given => given.moment(context.now)),
        context.now,
      )
      replies.receipt(id, state.items.get(id)?.owner)
    }
    :set_due(id, due_at) => {
      mailbox.set_due(edit state, context.person, id, due_at, context.now)
      "OK"
    }
    :accept(id) => {
      mailbox.accept(edit state, context.everyone, context.person, id, context.now)
      "OK"
    }
    :complete(id) => {
      mailbox.complete(edit state, context.everyone, context.person, id, context.now)
      "OK"
    }
    :prepare_handover(role) => {
      list = handover.prepare(edit state, context.everyone, context.person, role, context.now)
      replies.handover_listing(
        list.id,
        mailbox.look_up(state, context.everyone, list.items, context.now),
      )
    }
    :confirm_handover(role, list_id) => {
      transferred =
        handover.confirm(edit state, context.everyone, context.person, role, list_id, context.now)

      // In valid data, no item on an unconfirmed list was its person's already.
      prove if (old state).is_valid() {
        every id: ItemId {
          transferred.has(id) == (state.items.row(id)?.owner != (old state).items.row(id)?.owner)
        }
      }

      item_listing(state, context, transferred)
    }
  }
}

// Whether the role's holder is confirming their own list, and it has this item.
spec fn confirms(state: State, context: Context, command: Command, id: ItemId) -> Bool {
  command is :confirm_handover(role, list_id)
    and handover.can_confirm(state, context.everyone, context.person, role, list_id, context.now)
    and state.handovers.row(role) is some(list)
    and list.items.has(id)
}

fn run_admin(edit state: State, context: Context, command: AdminCommand) -> Text {
  claim if succeeds and (old state).is_valid() { state.is_valid() }

  match command {
    :add_role(role) => scheduling.add_role(edit state, role)
    :retire_role(role) => scheduling.retire_role(edit state, role, context.now)
    :set_target(role, target) => scheduling.set_target(edit state, role, target)
    :add_shift(shift) => {
      check_person(context, shift.person)
      return "OK {scheduling.add_shift(edit state, shift, context.now)}"
    }
    :cancel_shift(id) => scheduling.cancel_shift(edit state, id, context.now)
    :swap_shifts(first, second) => {
      check_person(context, first.person)
      check_person(context, second.person)
      scheduling.swap_shifts(edit state, first, second, context.now)
    }
    :add_entry(name, kind) => catalog.add(edit state, name, kind)
    :remove_entry(name) => catalog.remove(edit state, name)
  }

  "OK"
}

pub fn answer(state: State, context: Context, query: Query) -> Text {
  // **Rule 1.** INBOX and UNCOVERED reply with their whole lists, and READ with its item.
  claim if query is :inbox {
    succeeds
      and result == replies.item_listing(
        mailbox.look_up(
          state,
          context.everyone,
          mailbox.inbox(state, context.everyone, context.person, context.now),
          context.now,
        )
      )
  }

  claim if query is :uncovered {
    succeeds
      and result == replies.item_listing(
        mailbox.look_up(
          state,
          context.everyone,
          mailbox.uncovered(state, context.everyone, context.now),
          context.now,
        )
      )
  }

  // **Rule 9.** CHASE replies with the whole of the caller's list.
  claim if query is :chase {
    succeeds and result == replies.chase_listing(chase.list(state, context))
  }

  claim if query is :read(id) {
    succeeds == mailbox.is_stored(state, id)
      and if succeeds {
        result == replies.item_listing(mailbox.look_up(state, context.everyone, [id], context.now))
      }
  }

  // **Rule 4.** GAPS replies with all the gaps in the hours that were asked for.
  claim if query is :gaps(hours, only) {
    from = context.now.round_down(1s)
    if scheduling.gaps(state, context.everyone, only, from, from + 1h * hours) returns gaps {
      succeeds and result == replies.gap_listing(gaps)
    }
  }

  now = context.now
  match query {
    :roles => listing(
      state.roles.all()
        .keys()
        .map(role => replies.role_line(role, coverage.holder(state, context.everyone, role, now)))
    )
    :targets => listing(scheduling.targets(state).map(((role, minutes)) => "{role} {minutes}"))
    :roster(role) => listing(
      scheduling.upcoming_shifts(state, role, now)
        .map(((id, shift)) => replies.shift_line(id, shift))
    )
    :catalog => listing(state.catalog.all().map(row => "{row.value().kind.name} {row.key()}"))
    :inbox =>
      item_listing(state, context, mailbox.inbox(state, context.everyone, context.person, now))
    :uncovered => item_listing(state, context, mailbox.uncovered(state, context.everyone, now))
    :chase => replies.chase_listing(chase.list(state, context))
    :read(id) => {
      found = mailbox.look_up(state, context.everyone, [id], now)
      if found.is_empty() { fail Rejection.no_such_item }
      replies.item_listing(found)
    }
    :sent => item_listing(state, context, mailbox.sent_by(state, context.person))
    :gaps(hours, only) => {
      from = now.round_down(1s)
      replies.gap_listing(scheduling.gaps(state, context.everyone, only, from, from + 1h * hours))
    }
  }
}

fn item_listing(state: State, context: Context, ids: [ItemId]) -> Text {
  replies.item_listing(mailbox.look_up(state, context.everyone, ids, context.now))
}
