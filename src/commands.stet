// Carries out a request. Nothing here waits.
import ./catalog
import ./chase
import ./context { Context }
import ./coverage
import ./handover
import ./items { Message }
import ./mailbox
import ./names { ItemId, Name }
import ./promises
import ./protocol { AdminCommand, Command, Query }
import ./rejection { Rejection }
import ./replies { listing }
import ./scheduling
import ./state { State }

// `state` is a draft, which the caller discards if the command is rejected. promises.stet spells
// out these claims, in the same order.
pub fn run(edit state: State, context: Context, command: Command) -> Text {
  spec reply = if succeeds { some(result) } else { none }
  claim if succeeds and (old state).is_valid() { state.is_valid() }

  // **Rule 1.**
  claim promises.gives_items_only_to_staff(old state, state, context)

  // **Rule 2.**
  claim promises.accepts_only_by_accept_or_confirm(old state, state, context, command)
  claim promises.closes_only_by_complete(old state, state, context, command)

  // **Rule 3.**
  claim promises.moves_items_only_by_confirm(old state, state, context, command)
  claim promises.keeps_lists_fixed(old state, state, command, reply)

  // **Rule 4.**
  claim promises.gives_shifts_only_to_staff(old state, state, context)

  // **Rule 6.**
  claim promises.makes_items_only_by_send(old state, state, context, command)

  // **Rule 7.**
  claim promises.administers_only_for_coordinator(old state, state, context)
  claim promises.changes_targets_only_when_asked(old state, state, context, command)

  // **Rule 8.**
  claim promises.records_takings(old state, state, context, reply)

  // **Rule 10.**
  claim promises.changes_due_times_only_by_due(old state, state, context, command)

  // **Rule 11.**
  claim promises.applies_targets(old state, state, context)

  // These say when each command succeeds, and what it does then.
  claim promises.send_makes_item(old state, state, context, command, reply)
  claim promises.due_sets_due_time(old state, state, context, command, reply)
  claim promises.accept_accepts_item(old state, state, context, command, reply)
  claim promises.complete_closes_item(old state, state, context, command, reply)
  claim promises.handover_shows_list(old state, state, context, command, reply)
  claim promises.confirm_succeeds_for_holder(old state, context, command, reply)
  claim promises.confirm_lists_what_moved(old state, state, context, command, reply)
  claim promises.retire_removes_target(state, command, reply)
  claim promises.target_sets_target(old state, state, context, command, reply)
  claim promises.roster_is_as_asked(state, command, reply)
  claim promises.keeps_other_shifts(old state, state, context, command)
  claim promises.swap_opens_no_gap(old state, state, context, command)

  match command {
    :admin(admin_command) => {
      if not context.is_coordinator { fail Rejection.not_coordinator }
      run_admin(edit state, context, admin_command)
    }
    :send(role, duty, deadline) => {
      id = mailbox.send(
        edit state,
        context.everyone,
        Message { role, sender: context.person, duty },
        deadline.map(given => given.moment(context.now)),
        context.now,
      )
      replies.receipt(id, state.items.get(id)?.owner)
    }
    :set_due(id, due_at) => {
      mailbox.set_due(edit state, context.person, id, due_at, context.now)
      "OK"
    }
    :accept(id) => {
      mailbox.accept(edit state, context.everyone, context.person, id, context.now)
      "OK"
    }
    :complete(id) => {
      mailbox.complete(edit state, context.everyone, context.person, id, context.now)
      "OK"
    }
    :prepare_handover(role) => {
      list = handover.prepare(edit state, context.everyone, context.person, role, context.now)
      replies.handover_listing(
        list.id,
        mailbox.look_up(state, context.everyone, list.items, context.now),
      )
    }
    :confirm_handover(role, list_id) => {
      transferred =
        handover.confirm(edit state, context.everyone, context.person, role, list_id, context.now)

      // In valid data, no item on an unconfirmed list was its person's already.
      prove if (old state).is_valid() {
        every id: ItemId {
          transferred.has(id) == (state.items.row(id)?.owner != (old state).items.row(id)?.owner)
        }
      }

      list_items(state, context, transferred)
    }
  }
}

fn run_admin(edit state: State, context: Context, command: AdminCommand) -> Text {
  claim if succeeds and (old state).is_valid() { state.is_valid() }

  match command {
    :add_role(role) => scheduling.add_role(edit state, role)
    :retire_role(role) => scheduling.retire_role(edit state, role, context.now)
    :set_target(role, target) => scheduling.set_target(edit state, role, target)
    :add_shift(shift) => {
      check_person(context, shift.person)
      return "OK {scheduling.add_shift(edit state, shift, context.now)}"
    }
    :cancel_shift(id) => scheduling.cancel_shift(edit state, id, context.now)
    :swap_shifts(first, second) => {
      check_person(context, first.person)
      check_person(context, second.person)
      scheduling.swap_shifts(edit state, first, second, context.now)
    }
    :add_entry(name, kind) => catalog.add(edit state, name, kind)
    :remove_entry(name) => catalog.remove(edit state, name)
  }

  "OK"
}

fn check_person(context: Context, person: Name) {
  if not context.everyone.has(person) { fail Rejection.no_such_person }
}

pub fn answer(state: State, context: Context, query: Query) -> Text {
  // **Rule 1.** INBOX and UNCOVERED reply with their whole lists, and READ with its item.
  claim if query is :inbox {
    succeeds
      and result == replies.item_listing(
        mailbox.look_up(
          state,
          context.everyone,
          mailbox.inbox(state, context.everyone, context.person, context.now),
          context.now,
        )
      )
  }

  claim if query is :uncovered {
    succeeds
      and result == replies.item_listing(
        mailbox.look_up(
          state,
          context.everyone,
          mailbox.uncovered(state, context.everyone, context.now),
          context.now,
        )
      )
  }

  claim if query is :read(id) {
    succeeds == mailbox.is_stored(state, id)
      and if succeeds {
        result == replies.item_listing(mailbox.look_up(state, context.everyone, [id], context.now))
      }
  }

  // **Rule 4.** GAPS replies with all the gaps in the hours that were asked for.
  claim if query is :gaps(hours, only) {
    from = context.now.round_down(1s)
    if scheduling.gaps(state, context.everyone, only, from, from + 1h * hours) returns gaps {
      succeeds and result == replies.gap_listing(gaps)
    }
  }

  // **Rule 9.** CHASE replies with the whole of the caller's list.
  claim if query is :chase {
    succeeds and result == replies.chase_listing(chase.list(state, context))
  }

  now = context.now
  match query {
    :roles => listing(
      state.roles.all()
        .keys()
        .map(role => replies.role_line(role, coverage.holder(state, context.everyone, role, now)))
    )
    :targets => listing(
      scheduling.targets(state).map(((role, minutes)) => replies.target_line(role, minutes))
    )
    :roster(role) => listing(
      scheduling.upcoming_shifts(state, role, now)
        .map(((id, shift)) => replies.shift_line(id, shift))
    )
    :catalog =>
      listing(state.catalog.all().map(row => replies.entry_line(row.key(), row.value().kind)))
    :inbox =>
      list_items(state, context, mailbox.inbox(state, context.everyone, context.person, now))
    :uncovered => list_items(state, context, mailbox.uncovered(state, context.everyone, now))
    :chase => replies.chase_listing(chase.list(state, context))
    :read(id) => {
      found = mailbox.look_up(state, context.everyone, [id], now)
      if found.is_empty() { fail Rejection.no_such_item }
      replies.item_listing(found)
    }
    :sent => list_items(state, context, mailbox.sent_by(state, context.person))
    :gaps(hours, only) => {
      from = now.round_down(1s)
      replies.gap_listing(scheduling.gaps(state, context.everyone, only, from, from + 1h * hours))
    }
  }
}

fn list_items(state: State, context: Context, ids: [ItemId]) -> Text {
  replies.item_listing(mailbox.look_up(state, context.everyone, ids, context.now))
}
