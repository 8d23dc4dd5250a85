// Who is on duty in a role, by the stored roster. A leaver's shift puts nobody on duty.
import ./names { Everyone, Name, ShiftId }
import ./roster { Shift }
import ./shift_index
import ./state { State }

pub fn is_on_duty(state: State, everyone: Everyone, person: Name, role: Name, now: Moment) -> Bool {
  claim result == is_rostered(state, everyone, person, role, now)

  everyone.has(person) and shift_index.has_shift_at(state, person, role, now)
}

// Returns the person whom the role's new items go to.
pub fn holder(state: State, everyone: Everyone, role: Name, now: Moment) -> Name? {
  // A role has a holder whenever anyone is on duty in it, and the holder is on duty.
  claim (result is not none) == is_covered(state, everyone, role, now)
  claim if result is some(person) { is_rostered(state, everyone, person, role, now) }
  claim every person: Name {
    (result == person) == is_holder(state, everyone, person, role, now)
  }

  roster.holder(shift_index.today_in_role(state, role, now), everyone, now)
}

// Returns a time before which no shift begins or ends in the role. Only today's shifts are read, so
// it's midnight unless one of them begins or ends sooner.
pub fn steady_until(state: State, role: Name, now: Moment) -> Moment? {
  claim if result is some(change) { now < change }
  claim every id: ShiftId {
    if state.shifts.row(id) is some(shift) and shift.role == role { shift.is_steady(now, result) }
  }

  today = shift_index.today_in_role(state, role, now)
  [roster.next_change(today, now), shift_index.end_of_day(now)].filter_map(change => change).min()
}

// ## Terms for claims, which go by the whole roster and never by its index

// Whether a stored shift has this person on duty in this role.
pub spec fn is_rostered(
  state: State,
  everyone: Everyone,
  person: Name,
  role: Name,
  moment: Moment,
) -> Bool {
  any id: ShiftId {
    state.shifts.row(id) is some(shift)
      and shift.person == person
      and staffs(shift, everyone, role, moment)
  }
}

// Whether a stored shift has anyone on duty in this role.
pub spec fn is_covered(state: State, everyone: Everyone, role: Name, moment: Moment) -> Bool {
  any id: ShiftId {
    state.shifts.row(id) is some(shift) and staffs(shift, everyone, role, moment)
  }
}

spec fn staffs(shift: Shift, everyone: Everyone, role: Name, moment: Moment) -> Bool {
  shift.role == role and everyone.has(shift.person) and shift.start <= moment < shift.end
}

// Whether the person can sign in, and has a shift then. This is from the owner's words, and shares
// nothing with the code or the other claims on who is on duty.
pub spec fn can_attend(
  state: State,
  everyone: Everyone,
  person: Name,
  role: Name,
  moment: Moment,
) -> Bool {
  everyone.has(person) and any id: ShiftId {
    state.shifts.row(id) is some(shift)
      and shift.person == person
      and shift.role == role
      and shift.start <= moment < shift.end
  }
}

pub spec fn is_holder(
  state: State,
  everyone: Everyone,
  person: Name,
  role: Name,
  now: Moment,
) -> Bool {
  any id: ShiftId {
    state.shifts.row(id)?.person == person and holds_role(state, everyone, id, role, now)
  }
}

// Of the shifts that staff the role now, this one began last, and in a tie it was added last.
spec fn holds_role(state: State, everyone: Everyone, id: ShiftId, role: Name, now: Moment) -> Bool {
  own = state.shifts.row(id) else return false
  staffs(own, everyone, role, now) and every other_id: ShiftId {
    if state.shifts.row(other_id) is some(other) and staffs(other, everyone, role, now) {
      other.start < own.start or (other.start == own.start and other_id <= id)
    }
  }
}
