// Keeps the roles and their rosters.
import ./coverage
import ./items { Minutes }
import ./names { Everyone, Name, ShiftId }
import ./rejection { Rejection }
import ./roster { Gap, Shift }
import ./shift_index
import ./state { Role, State }

const max_roles = 1_000
const max_shifts = 50_000
const max_shifts_per_role = 2_000

pub fn add_role(edit state: State, role: Name) {
  if state.roles.has(role) { fail Rejection.exists }
  if state.roles.size() >= max_roles { fail Rejection.full }
  state.roles.insert(role, Role {})
}

// Removes a role that's no longer needed, which would otherwise show as a gap forever.
pub fn retire_role(edit state: State, role: Name, now: Moment) {
  // No open item is left without a role.
  claim if succeeds {
    every id: names.ItemId { state.items.row(id)?.message.role != role }
  }

  has_shifts = not upcoming_shifts(state, role, now).is_empty()
  if has_shifts or state.items.count_by(it => it.role, role) > 0 { fail Rejection.in_use }
  state.roles.remove(role)
  state.handovers.remove(role)
}

// Sets, changes or removes a role's target. Its open items keep the due times that they have.
pub fn set_target(edit state: State, role: Name, target: Minutes?) {
  if not state.roles.update(role, stored => { stored.target = target }) {
    fail Rejection.no_such_role
  }
}

// Returns the roles that have a target, in the order of their names.
pub fn targets(state: State) -> List<(Name, Minutes)> {
  state.roles.all().to_list().filter_map(((role, stored)) => (role, try stored.target))
}

pub fn add_shift(edit state: State, shift: Shift, now: Moment) -> ShiftId {
  spec is_valid =
    (old state).roles.has(shift.role) and now < shift.end and not has_shift(old state, shift)
  claim if succeeds { is_valid and state.shifts.row(result) == shift }
  claim if is_valid and has_room_for_shift(old state, shift.role) { succeeds }

  // A tie for holder goes to the highest ID, so that has to be the shift that was added last.
  claim if succeeds and (old state).is_valid() {
    every id: ShiftId { (old state).shifts.row(id) is none or id < result }
  }

  // No shift that has yet to end is dropped or changed, and no other is added.
  claim every id: ShiftId {
    if upcoming_row(old state, id, now) is some(kept) { state.shifts.row(id) == kept }
  }

  claim every id: ShiftId {
    if state.shifts.row(id) is some(stored) {
      (old state).shifts.row(id) == stored or (succeeds and id == result)
    }
  }

  state.check_role(shift.role)
  if shift.end <= now { fail Rejection.already_ended }
  forget_ended_shifts(edit state, now)
  check_no_duplicate(state, shift)

  in_role = state.shifts.count_by(it => it.role, shift.role)
  if in_role >= max_shifts_per_role or state.shifts.size() >= max_shifts { fail Rejection.full }
  id = ShiftId(state.next_id(:shift))
  state.shifts.insert(id, shift)
  id
}

spec fn has_shift(state: State, shift: Shift) -> Bool {
  any id: ShiftId { state.shifts.row(id) == shift }
}

// These are the limits that README.md promises.
spec fn has_room_for_shift(state: State, role: Name) -> Bool {
  state.shifts.size() < 50_000 and count_in_role(state, role) < 2_000
}

spec fn count_in_role(state: State, role: Name) -> Int {
  state.shifts.rows_with(it => it.role, role).size()
}

// The stored shift, unless it has ended.
spec fn upcoming_row(state: State, id: ShiftId, now: Moment) -> Shift? {
  shift = state.shifts.row(id) else return none
  if now < shift.end { shift } else { none }
}

fn forget_ended_shifts(edit state: State, now: Moment) {
  claim every id: ShiftId { state.shifts.row(id) == upcoming_row(old state, id, now) }
  claim state.shifts.size() <= (old state).shifts.size()
  claim every role: Name { count_in_role(state, role) <= count_in_role(old state, role) }

  ended = state.shifts.all_by(it => it.end).through(now).keys()
  prove every id: ShiftId {
    ended.has(id) == (state.shifts.row(id) is some(shift) and shift.end <= now)
  }

  for at, gone in ended {
    invariant every id: ShiftId {
      state.shifts.row(id) == if ended[..at].has(id) { none } else { (old state).shifts.row(id) }
    }

    invariant state.shifts.size() <= (old state).shifts.size()
    invariant every role: Name { count_in_role(state, role) <= count_in_role(old state, role) }

    state.shifts.remove(gone)
  }
}

pub fn cancel_shift(edit state: State, id: ShiftId, now: Moment) {
  claim succeeds == (upcoming_row(old state, id, now) is not none)
  claim if succeeds { state.shifts.row(id) is none }
  claim state.shifts.differs_only_at(old state.shifts, id)
  claim identical(state, State { ..old state, shifts: state.shifts })

  _ = upcoming_shift(state, id, now)
  state.shifts.remove(id)
}

// One side of a swap: a shift, and the person who has it now.
pub data Side { shift: ShiftId, person: Name }

// Exchanges the people of two shifts. Since the caller says who has each one, a request that's sent
// again is rejected, and doesn't swap them back.
pub fn swap_shifts(edit state: State, first: Side, second: Side, now: Moment) {
  claim succeeds
    == (first.person != second.person
      and can_give_up(old state, first, second, now)
      and can_give_up(old state, second, first, now))

  // The two people change places, and nothing else changes.
  claim every id: ShiftId {
    state.shifts.row(id)
      == if succeeds and id == first.shift {
        given_to((old state).shifts.row(id), second.person)
      } else if succeeds and id == second.shift {
        given_to((old state).shifts.row(id), first.person)
      } else {
        (old state).shifts.row(id)
      }
  }

  claim identical(state, State { ..old state, shifts: state.shifts })

  if first.person == second.person { fail Rejection.bad_arguments }
  first_shift = upcoming_shift(state, first.shift, now)
  second_shift = upcoming_shift(state, second.shift, now)
  if first_shift.person != first.person or second_shift.person != second.person {
    fail Rejection.roster_changed
  }

  new_first = Shift { ..first_shift, person: second.person }
  new_second = Shift { ..second_shift, person: first.person }
  check_no_duplicate(state, new_first, except: second.shift)
  check_no_duplicate(state, new_second, except: first.shift)
  state.shifts.put(first.shift, new_first)
  state.shifts.put(second.shift, new_second)
}

// Whether the giver has their shift, and the taker wouldn't then have it twice.
spec fn can_give_up(state: State, giver: Side, taker: Side, now: Moment) -> Bool {
  shift = upcoming_row(state, giver.shift, now) else return false
  shift.person == giver.person and every id: ShiftId {
    id == taker.shift or state.shifts.row(id) != given_to(shift, taker.person)
  }
}

spec fn given_to(row: Shift?, person: Name) -> Shift? {
  shift = row else return none
  Shift { ..shift, person }
}

// With a shift on the roster twice, canceling it would leave its person on duty.
fn check_no_duplicate(state: State, shift: Shift, except: ShiftId? = none) {
  claim succeeds == every id: ShiftId { id == except or state.shifts.row(id) != shift }

  if shift_index.find_copy(state, shift, except) is some(id) { fail Rejection.duplicate(Int(id)) }
}

// A shift that has ended counts as gone, whether or not it has been removed yet.
fn upcoming_shift(state: State, id: ShiftId, now: Moment) -> Shift {
  shift = state.shifts.get(id) else fail Rejection.no_such_shift
  if shift.end <= now { fail Rejection.no_such_shift }
  shift
}

// Returns the shifts that haven't ended, in the order that they begin.
pub fn upcoming_shifts(state: State, role: Name, now: Moment) -> List<(ShiftId, Shift)> {
  claim succeeds == state.roles.has(role)
  claim if succeeds {
    every (id, shift) in result { upcoming_row(state, id, now) == shift and shift.role == role }
  }

  claim if succeeds {
    every id: ShiftId {
      if upcoming_row(state, id, now) is some(shift) and shift.role == role {
        result.has((id, shift))
      }
    }
  }

  state.check_role(role)
  shifts_with_leavers(state, role)
    .filter(((_, shift)) => now < shift.end)
    .sorted_by(((_, shift)) => shift.start)
}

// Returns all of a role's stored shifts, in the order that they were added.
fn shifts_with_leavers(state: State, role: Name) -> List<(ShiftId, Shift)> {
  claim every (id, shift) in result { state.shifts.row(id) == shift and shift.role == role }
  claim every id: ShiftId {
    if state.shifts.row(id) is some(shift) and shift.role == role { result.has((id, shift)) }
  }

  claim every at in 0..result.size {
    every later in at..result.size { result[at].0 <= result[later].0 }
  }

  state.shifts.all_with_key(it => it.role, role).to_list()
}

// Returns the gaps of one role or of all of them, with the earliest first.
pub fn gaps(
  state: State,
  everyone: Everyone,
  only: Name?,
  from: Moment,
  until: Moment,
) -> List<(Name, Gap)> {
  claim fails == (only is some(role) and not state.roles.has(role))

  // **Rule 4.** The gaps are exactly the times when nobody who can sign in is on the stored roster.
  claim if succeeds {
    every role: Name {
      every moment: Moment {
        shows_gap(result, role, moment)
          == (state.roles.has(role)
            and (only is none or only == role)
            and from <= moment < until
            and not coverage.is_covered(state, everyone, role, moment))
      }
    }
  }

  // **Rule 4.** A time is shown as a gap exactly when nobody could attend to the role.
  claim if succeeds {
    every role: Name {
      every moment: Moment {
        if state.roles.has(role) and (only is none or only == role) and from <= moment < until {
          shows_gap(result, role, moment)
            != any person: Name { coverage.can_attend(state, everyone, person, role, moment) }
        }
      }
    }
  }

  claim if succeeds {
    every (_, gap) in result { gap.start < gap.end }
  }

  claim if succeeds {
    every at in 1..result.size { result[at - 1].1.start <= result[at].1.start }
  }

  roles: List<Name> = if only is some(role) { [role] } else { state.roles.all().keys() }
  var found = List<(Name, Gap)>()
  for at, role in roles {
    invariant every other: Name {
      every moment: Moment {
        shows_gap(found, other, moment)
          == (roles[..at].has(other)
            and from <= moment < until
            and not coverage.is_covered(state, everyone, other, moment))
      }
    }

    state.check_role(role)
    found.append(gaps_of_role(state, everyone, role, from, until))
  }

  found.sort_by(((_, gap)) => gap.start)
  found
}

fn gaps_of_role(
  state: State,
  everyone: Everyone,
  role: Name,
  from: Moment,
  until: Moment,
) -> List<(Name, Gap)> {
  claim every (named, gap) in result { named == role and gap.start < gap.end }
  claim every moment: Moment {
    shows_gap(result, role, moment)
      == (from <= moment < until and not coverage.is_covered(state, everyone, role, moment))
  }

  roster.gaps(shifts_without_leavers(state, everyone, role), from, until).map(gap => (role, gap))
}

// Returns the role's shifts that count as cover.
fn shifts_without_leavers(state: State, everyone: Everyone, role: Name) -> List<Shift> {
  claim every shift in result {
    shift.role == role
      and everyone.has(shift.person)
      and any id: ShiftId { state.shifts.row(id) == shift }
  }

  claim every id: ShiftId {
    if state.shifts.row(id) is some(shift) and shift.role == role and everyone.has(shift.person) {
      result.has(shift)
    }
  }

  state.shifts
    .all_with_key(it => it.role, role)
    .values()
    .filter(shift => everyone.has(shift.person))
}

spec fn shows_gap(gaps: [(Name, Gap)], role: Name, moment: Moment) -> Bool {
  any (named, gap) in gaps { named == role and gap.start <= moment < gap.end }
}
