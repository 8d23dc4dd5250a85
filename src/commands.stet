// Carries out a request. Nothing here waits.
import ./catalog
import ./handover
import ./items { Message }
import ./mailbox
import ./names { ItemId, Name }
import ./protocol { AdminCommand, Command, Query }
import ./rejection { Rejection }
import ./replies { listing }
import ./scheduling
import ./state { State }

// Who is asking, and when.
pub data Context {
  person: Name,
  is_coordinator: Bool,
  everyone: Frozen<Set<Text>>,  // all who can sign in
  now: Moment,
}

// `state` is a draft, which the caller discards if the command is rejected.
pub fn run(edit state: State, context: Context, command: Command) -> Text {
  claim if succeeds and (old state).is_valid() { state.is_valid() }

  // Only a coordinator changes the roles, the roster or the catalog.
  claim if not context.is_coordinator {
    identical(state.roles, old state.roles)
      and identical(state.shifts, old state.shifts)
      and identical(state.catalog, old state.catalog)
  }

  // **Rule 2.** Only COMPLETE closes an item, and only for the person who is responsible for it.
  claim every id: ItemId {
    if (old state).items.row(id) is some(item) and state.items.row(id) is none {
      command == :complete(id)
        and item.is_accepted
        and mailbox.answers_for(old state, context.person, item, context.now)
    }
  }

  // **Rule 3.** An item changes hands only when its new owner confirms a list that has it.
  claim every id: ItemId {
    if (old state).items.row(id) is some(was)
        and state.items.row(id) is some(item)
        and item.owner != was.owner {
      item.owner == context.person
        and command is :confirm_handover(role, list_id)
        and (old state).handovers.row(role) is some(list)
        and list.id == list_id
        and list.items.has(id)
    }
  }

  match command {
    :admin(admin_command) => {
      if not context.is_coordinator { fail Rejection.not_coordinator }
      run_admin(edit state, context, admin_command)
    }
    :send(role, duty) => {
      id = mailbox.send(edit state, Message { role, sender: context.person, duty }, context.now)
      "OK {id} {replies.person_word(state.items.get(id)?.owner)}"
    }
    :accept(id) => {
      mailbox.accept(edit state, context.person, id, context.now)
      "OK"
    }
    :complete(id) => {
      mailbox.complete(edit state, context.person, id, context.now)
      "OK"
    }
    :prepare_handover(role) => {
      list = handover.prepare(edit state, context.person, role, context.now)
      replies.handover_listing(list.id, mailbox.look_up(state, list.items, context.now))
    }
    :confirm_handover(role, list_id) => {
      transferred = handover.confirm(edit state, context.person, role, list_id, context.now)
      item_listing(state, transferred, context.now)
    }
  }
}

fn run_admin(edit state: State, context: Context, command: AdminCommand) -> Text {
  claim if succeeds and (old state).is_valid() { state.is_valid() }

  match command {
    :add_role(role) => scheduling.add_role(edit state, role)
    :retire_role(role) => scheduling.retire_role(edit state, role, context.now)
    :add_shift(shift) => {
      if not context.everyone.has(shift.person) { fail Rejection.no_such_person }
      return "OK {scheduling.add_shift(edit state, shift, context.now)}"
    }
    :cancel_shift(id) => scheduling.cancel_shift(edit state, id, context.now)
    :swap_shifts(first, second) => scheduling.swap_shifts(edit state, first, second, context.now)
    :add_entry(name, kind) => catalog.add(edit state, name, kind)
    :remove_entry(name) => catalog.remove(edit state, name)
  }

  "OK"
}

pub fn answer(state: State, context: Context, query: Query) -> Text {
  // **Rule 1.** INBOX and UNCOVERED reply with their whole lists, and READ with its item.
  claim if query is :inbox {
    succeeds
      and result == replies.item_listing(
        mailbox.look_up(state, mailbox.inbox(state, context.person, context.now), context.now)
      )
  }

  claim if query is :uncovered {
    succeeds
      and result == replies.item_listing(
        mailbox.look_up(state, mailbox.uncovered(state, context.now), context.now)
      )
  }

  claim if query is :read(id) {
    succeeds == mailbox.is_stored(state, id)
      and if succeeds {
        result == replies.item_listing(mailbox.look_up(state, [id], context.now))
      }
  }

  // **Rule 4.** GAPS replies with all the gaps in the hours that were asked for.
  claim if query is :gaps(hours, only) {
    from = context.now.round_down(1s)
    if scheduling.gaps(state, only, from, from + 1h * hours) returns gaps {
      succeeds and result == replies.gap_listing(gaps)
    }
  }

  now = context.now
  match query {
    :roles => listing(
      state.roles.all().keys().map(role => replies.role_line(role, state.holder(role, now)))
    )
    :roster(role) => listing(
      scheduling.upcoming_shifts(state, role, now)
        .map(((id, shift)) => replies.shift_line(id, shift))
    )
    :catalog => listing(state.catalog.all().map(row => "{row.value().kind.name} {row.key()}"))
    :inbox => item_listing(state, mailbox.inbox(state, context.person, now), now)
    :uncovered => item_listing(state, mailbox.uncovered(state, now), now)
    :read(id) => {
      found = mailbox.look_up(state, [id], now)
      if found.is_empty() { fail Rejection.no_such_item }
      replies.item_listing(found)
    }
    :sent => item_listing(state, mailbox.sent_by(state, context.person), now)
    :gaps(hours, only) => {
      from = now.round_down(1s)
      replies.gap_listing(scheduling.gaps(state, only, from, from + 1h * hours))
    }
  }
}

fn item_listing(state: State, ids: [ItemId], now: Moment) -> Text {
  replies.item_listing(mailbox.look_up(state, ids, now))
}
