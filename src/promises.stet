// What `commands.run` is proved to do. First come the promises that hold for every command, in the
// order of NOTES.md's rules. Those on a single command follow, in the order of README.md's
// protocol. `before` and `after` are the data on either side of the command, and `reply` is none if
// it was rejected.
import ./context { Context }
import ./coverage
import ./handover
import ./items { Item, Message }
import ./mailbox
import ./names { ItemId, Name, ShiftId }
import ./protocol { Command }
import ./replies
import ./state { State }

// ## Rule 1: who is responsible

// Nobody is given an item unless they can sign in.
pub spec fn gives_items_only_to_staff(before: State, after: State, context: Context) -> Bool {
  every id: ItemId {
    if after.items.row(id)?.owner is some(owner) and before.items.row(id)?.owner != owner {
      context.everyone.has(owner)
    }
  }
}

// ## Rule 2: accepting and closing

// An item is accepted only by its own ACCEPT, or by a CONFIRM of a list that has it.
pub spec fn accepts_only_by_accept_or_confirm(
  before: State,
  after: State,
  context: Context,
  command: Command,
) -> Bool {
  every id: ItemId {
    if before.items.row(id) is some(was)
        and after.items.row(id) is some(item)
        and item.is_accepted != was.is_accepted {
      item.is_accepted
        and item.owner == context.person
        and ((command == :accept(id)
            and mailbox.answers_for(before, context.everyone, context.person, was, context.now))
          or confirms(before, context, command, id))
    }
  }
}

// Only COMPLETE closes an item, and only for the person who is responsible for it.
pub spec fn closes_only_by_complete(
  before: State,
  after: State,
  context: Context,
  command: Command,
) -> Bool {
  every id: ItemId {
    if before.items.row(id) is some(item) and after.items.row(id) is none {
      command == :complete(id)
        and item.is_accepted
        and mailbox.answers_for(before, context.everyone, context.person, item, context.now)
    }
  }
}

// ## Rule 3: changing hands (see also HANDOVER and CONFIRM)

// An item changes hands only when its new owner confirms a list that has it.
pub spec fn moves_items_only_by_confirm(
  before: State,
  after: State,
  context: Context,
  command: Command,
) -> Bool {
  every id: ItemId {
    if before.items.row(id) is some(was)
        and after.items.row(id) is some(item)
        and item.owner != was.owner {
      item.owner == context.person and confirms(before, context, command, id)
    }
  }
}

// A list's items are fixed. Only HANDOVER makes a new list, with a new number.
pub spec fn keeps_lists_fixed(before: State, after: State, command: Command, reply: Text?) -> Bool {
  every role: Name {
    if reply is not none and after.handovers.row(role) is some(list) {
      (before.handovers.row(role) is some(was) and was.id == list.id and was.items == list.items)
        or (command == :prepare_handover(role) and Int(list.id) > before.last_id(:handover))
    }
  }
}

// Whether the role's holder is confirming their own list, and it has this item.
spec fn confirms(before: State, context: Context, command: Command, id: ItemId) -> Bool {
  command is :confirm_handover(role, list_id)
    and handover.can_confirm(before, context.everyone, context.person, role, list_id, context.now)
    and before.handovers.row(role) is some(list)
    and list.items.has(id)
}

// ## Rule 4: cover

// Nobody is given a shift unless they can sign in to work it.
pub spec fn gives_shifts_only_to_staff(before: State, after: State, context: Context) -> Bool {
  every id: ShiftId {
    if after.shifts.row(id) is some(shift) and before.shifts.row(id) != shift {
      context.everyone.has(shift.person)
    }
  }
}

// ## Rule 6: what's stored

// Only SEND makes an item. It's in the caller's name, and has to be accepted.
pub spec fn makes_items_only_by_send(
  before: State,
  after: State,
  context: Context,
  command: Command,
) -> Bool {
  every id: ItemId {
    if before.items.row(id) is none and after.items.row(id) is some(item) {
      command is :send(role, duty, deadline)
        and item.message == Message { role, sender: context.person, duty }
        and item.sent_at == context.now
        and mailbox.has_first_due_time(
          before,
          item,
          deadline.map(given => given.moment(context.now)),
        )
        and not item.is_accepted
    }
  }
}

// ## Rule 7: coordinators

// Only a coordinator changes the roles, the roster or the catalog.
pub spec fn administers_only_for_coordinator(
  before: State,
  after: State,
  context: Context,
) -> Bool {
  if not context.is_coordinator {
    identical(after.roles, before.roles)
      and identical(after.shifts, before.shifts)
      and identical(after.catalog, before.catalog)
  }
}

// A target changes only by a coordinator's TARGET for its role, or goes with the role.
pub spec fn changes_targets_only_when_asked(
  before: State,
  after: State,
  context: Context,
  command: Command,
) -> Bool {
  every role: Name {
    if after.target_of(role) != before.target_of(role) {
      context.is_coordinator
        and (command == :admin(:set_target(role, after.target_of(role)))
          or (command == :admin(:retire_role(role)) and after.target_of(role) is none))
    }
  }
}

// ## Rule 8: items that are taken

// An item counts as taken from a person exactly when it goes from their inbox to someone else, and
// that's remembered as long as the item is.
pub spec fn records_takings(before: State, after: State, context: Context, reply: Text?) -> Bool {
  if reply is not none and before.is_valid() {
    every person: Name {
      every id: ItemId {
        if mailbox.is_in_inbox(before, context.everyone, person, id, context.now)
            and after.items.row(id) is some(item)
            and item.owner != person {
          after.times_taken(person, id) > before.times_taken(person, id)
        } else if mailbox.is_stored(after, id) {
          after.takings.row((person, id)) == before.takings.row((person, id))
        }
      }
    }
  }
}

// ## Rule 10: due times

// A due time changes only by a DUE from the item's sender.
pub spec fn changes_due_times_only_by_due(
  before: State,
  after: State,
  context: Context,
  command: Command,
) -> Bool {
  every id: ItemId {
    if before.items.row(id) is some(was)
        and after.items.row(id) is some(item)
        and item.due_at != was.due_at {
      command == :set_due(id, item.due_at) and context.person == was.message.sender
    }
  }
}

// ## Rule 11: targets

// An item for a role with a target begins neither late nor unable to become late.
pub spec fn applies_targets(before: State, after: State, context: Context) -> Bool {
  every id: ItemId {
    if before.items.row(id) is none
        and after.items.row(id) is some(item)
        and before.target_of(item.message.role) is not none {
      is_end_of_time = context.now + 1s == context.now  // A Moment stops in the year 20237.
      item.due_at is some(due_at)
        and (context.now < due_at or is_end_of_time)
        and due_at - context.now <= 168h
    }
  }
}

// ## SEND (see also rules 1, 6 and 11)

// SEND takes every valid message, and its reply says who has it.
pub spec fn send_makes_item(
  before: State,
  after: State,
  context: Context,
  command: Command,
  reply: Text?,
) -> Bool {
  if command is :send(role, duty, deadline) {
    (reply is not none)
        == (mailbox.can_send(before, Message { role, sender: context.person, duty })
          and mailbox.is_allowed_due(deadline.map(given => given.moment(context.now)), context.now))
      and if reply is not none {
        any id: ItemId {
          before.items.row(id) is none
            and after.items.row(id) is some(item)
            and item.owner == coverage.holder(before, context.everyone, role, context.now)
            and reply == replies.receipt(id, item.owner)
        }
      }
  }
}

// ## DUE (see also rule 10)

// The sender can always change an open item's due time, and that changes nothing else.
pub spec fn due_sets_due_time(
  before: State,
  after: State,
  context: Context,
  command: Command,
  reply: Text?,
) -> Bool {
  if command is :set_due(id, due_at) and before.items.row(id) is some(item) {
    (reply is not none)
        == (item.message.sender == context.person and mailbox.is_allowed_due(due_at, context.now))
      and if reply is not none {
        after.items.row(id) == Item { ..item, due_at }
          and after.items.differs_only_at(before.items, id)
          and identical(after, State { ..before, items: after.items })
      }
  }
}

// ## ACCEPT (see also rule 2)

// The responsible person can always accept an item, and nobody else can.
pub spec fn accept_accepts_item(
  before: State,
  after: State,
  context: Context,
  command: Command,
  reply: Text?,
) -> Bool {
  if command is :accept(id) and before.items.row(id) is some(item) {
    (reply is not none)
        == mailbox.answers_for(before, context.everyone, context.person, item, context.now)
      and if reply is not none { after.items.row(id)?.is_accepted == true }
  }
}

// ## COMPLETE (see also rule 2)

// The responsible person can always complete an item that has been accepted, and nobody else can.
pub spec fn complete_closes_item(
  before: State,
  after: State,
  context: Context,
  command: Command,
  reply: Text?,
) -> Bool {
  if command is :complete(id) and before.items.row(id) is some(item) {
    (reply is not none)
        == (item.is_accepted
          and mailbox.answers_for(before, context.everyone, context.person, item, context.now))
      and if reply is not none { after.items.row(id) is none }
  }
}

// ## HANDOVER (see also rule 3)

// HANDOVER shows the holder the list that CONFIRM will use, with its number.
pub spec fn handover_shows_list(
  before: State,
  after: State,
  context: Context,
  command: Command,
  reply: Text?,
) -> Bool {
  if command is :prepare_handover(role) {
    (reply is not none)
        == (before.roles.has(role)
          and coverage.holder(before, context.everyone, role, context.now) == context.person)
      and if reply is not none {
        after.handovers.row(role) is some(list)
          and list.items == handover.items_to_take_over(before, role, context.person)
          and reply == replies.handover_listing(
            list.id,
            mailbox.look_up(after, context.everyone, list.items, context.now),
          )
      }
  }
}

// ## CONFIRM (see also rules 1, 2, 3 and 8)

// The holder can always confirm their list.
pub spec fn confirm_succeeds_for_holder(
  before: State,
  context: Context,
  command: Command,
  reply: Text?,
) -> Bool {
  if command is :confirm_handover(role, list_id) {
    (reply is not none)
      == handover.can_confirm(before, context.everyone, context.person, role, list_id, context.now)
  }
}

// CONFIRM's reply lists exactly the items that changed hands.
pub spec fn confirm_lists_what_moved(
  before: State,
  after: State,
  context: Context,
  command: Command,
  reply: Text?,
) -> Bool {
  if reply is not none and command is :confirm_handover(role, _) and before.is_valid() {
    before.handovers.row(role) is some(list) and {
      moved = list.items.filter(id => before.items.row(id) is not none)
      reply == replies.item_listing(mailbox.look_up(after, context.everyone, moved, context.now))
        and every id: ItemId {
          moved.has(id) == (after.items.row(id)?.owner != before.items.row(id)?.owner)
        }
    }
  }
}

// ## RETIRE (see also rule 7)

// A role's target goes with it.
pub spec fn retire_removes_target(after: State, command: Command, reply: Text?) -> Bool {
  if reply is not none and command is :admin(:retire_role(role)) { after.target_of(role) is none }
}

// ## TARGET (see also rules 7 and 10)

// A coordinator can always change a role's target, and that changes nothing but the roles.
pub spec fn target_sets_target(
  before: State,
  after: State,
  context: Context,
  command: Command,
  reply: Text?,
) -> Bool {
  if command is :admin(:set_target(role, target)) {
    (reply is not none) == (context.is_coordinator and before.roles.has(role))
      and identical(after, State { ..before, roles: after.roles })
      and if reply is not none { after.target_of(role) == target }
  }
}

// ## SHIFT, CANCEL and SWAP (see also rules 4 and 7)

// An OK to SHIFT, CANCEL or SWAP means that the roster is as it was asked to be.
pub spec fn roster_is_as_asked(after: State, command: Command, reply: Text?) -> Bool {
  if reply is not none and command is :admin(change) {
    match change {
      :add_shift(shift) => any id: ShiftId { after.shifts.row(id) == shift and reply == "OK {id}" }
      :cancel_shift(id) => after.shifts.row(id) is none
      :swap_shifts(first, second) => after.shifts.row(first.shift)?.person == second.person
        and after.shifts.row(second.shift)?.person == first.person
      else => true
    }
  }
}

// Until it ends, a shift goes only by its own CANCEL, and changes only by a SWAP that names it.
pub spec fn keeps_other_shifts(
  before: State,
  after: State,
  context: Context,
  command: Command,
) -> Bool {
  every id: ShiftId {
    if before.shifts.row(id) is some(was) and context.now < was.end {
      match after.shifts.row(id) {
        none => command == :admin(:cancel_shift(id))
        some(shift) => shift == was
          or (command is :admin(:swap_shifts(first, second))
            and (first.shift == id or second.shift == id))
      }
    }
  }
}

// A swap never opens a gap.
pub spec fn swap_opens_no_gap(
  before: State,
  after: State,
  context: Context,
  command: Command,
) -> Bool {
  if command is :admin(:swap_shifts(_, _)) {
    every role: Name {
      every moment: Moment {
        coverage.is_covered(after, context.everyone, role, moment)
          == coverage.is_covered(before, context.everyone, role, moment)
      }
    }
  }
}
