// Files shifts by when they are, so that today's can be found without reading the rest of a roster.
// No other module knows how they're filed.
//
// A shift may be of any length, so periods come in several sizes. A shift is filed under the one or
// two periods that it touches, of the smallest size that's enough, and a day is in one period of
// each size. A period is looked up by its exact key, since a watch on a range of times would also
// be woken by saves that are outside it.
import server/store
import ./names { Name, ShiftId }
import ./roster { Shift }
import ./state { State }

// ## Periods

// Its size in days, and its number. Periods of one size are numbered from 1970, in UTC.
pub type Period = (Int, Int)

const longest = 1 << 24  // That's more days than there are between any two Moments.
const sizes = [1, 8, 64, 512, longest]
const micros_per_day = 86_400_000_000

fn day_of(moment: Moment) -> Int { moment.micros().floor_div(micros_per_day) }

// Returns the next midnight, unless a Moment can't hold it.
pub fn end_of_day(now: Moment) -> Moment? {
  claim if result is some(midnight) { now < midnight }

  Moment.checked_from_micros((day_of(now) + 1) * micros_per_day)
}

// Returns the periods in which a shift begins and ends, which may be the same.
fn periods_of(shift: Shift) -> (Period, Period) {
  (first, last) = (day_of(shift.start), day_of(shift.end))
  size = sizes.first_where(days => last - first <= days) else longest
  ((size, first.floor_div(size)), (size, last.floor_div(size)))
}

spec fn is_filed_under(shift: Shift, period: Period) -> Bool {
  periods_of(shift).0 == period or periods_of(shift).1 == period
}

// Returns the periods that a moment is in.
fn periods_around(now: Moment) -> List<Period> {
  // **Rule 12.** No shift that matters today is missed by reading just these.
  claim every shift: Shift {
    if matters_today(shift, now) {
      any period in result { is_filed_under(shift, period) }
    }
  }

  sizes.map(size => (size, day_of(now).floor_div(size)))
}

// Whether a shift is under way, or begins before midnight.
pub spec fn matters_today(shift: Shift, now: Moment) -> Bool {
  shift.covers(now) or not shift.is_steady(now, end_of_day(now))
}

// ## The index

pub data ShiftIndexes {
  role: store.Index<Text>,
  role_period: store.Index<(Text, Period)>,
  person_period_role: store.Index<(Text, Period, Text)>,
  end: store.Index<Moment>,
}

pub ShiftIndexes is store.Indexes<ShiftId, Shift> {
  fn add_keys(edit self, _id: ShiftId, shift: Shift) {
    @role.add(shift.role)
    (first, last) = periods_of(shift)
    @role_period.add((shift.role, first))
    @role_period.add((shift.role, last))
    @person_period_role.add((shift.person, first, shift.role))
    @person_period_role.add((shift.person, last, shift.role))
    @end.add(shift.end)
  }
}

// ## Lookups

// Returns all of a role's shifts that are under way today, and perhaps some that are near it, in
// the order that they were added.
pub fn today_in_role(state: State, role: Name, now: Moment) -> List<(ShiftId, Shift)> {
  claim every (id, shift) in result { state.shifts.row(id) == shift and shift.role == role }
  claim every id: ShiftId {
    if state.shifts.row(id) is some(shift) and shift.role == role and matters_today(shift, now) {
      result.has((id, shift))
    }
  }

  claim every at in 0..result.size {
    every later in at..result.size { result[at].0 <= result[later].0 }
  }

  periods_around(now)
    .flat_map(period => filed_in_role(state, role, period))
    .sorted_by(((id, _)) => id)
}

fn filed_in_role(state: State, role: Name, period: Period) -> List<(ShiftId, Shift)> {
  claim every (id, shift) in result { state.shifts.row(id) == shift and shift.role == role }
  claim every id: ShiftId {
    if state.shifts.row(id) is some(shift)
        and shift.role == role
        and is_filed_under(shift, period) {
      result.has((id, shift))
    }
  }

  state.shifts.all_with_key(it => it.role_period, (role, period)).to_list()
}

// Whether one of the person's shifts in the role is under way, even if they're a leaver.
pub fn has_shift_at(state: State, person: Name, role: Name, now: Moment) -> Bool {
  claim result == any id: ShiftId {
    state.shifts.row(id) is some(shift)
      and shift.person == person
      and shift.role == role
      and shift.covers(now)
  }

  periods_around(now).any(period => has_filed_shift_at(state, person, period, role, now))
}

fn has_filed_shift_at(state: State, person: Name, period: Period, role: Name, now: Moment) -> Bool {
  claim result == any id: ShiftId {
    state.shifts.row(id) is some(shift)
      and shift.person == person
      and shift.role == role
      and is_filed_under(shift, period)
      and shift.covers(now)
  }

  state.shifts
    .all_with_key(it => it.person_period_role, (person, period, role))
    .values()
    .any(shift => shift.covers(now))
}

pub spec fn works_today(state: State, person: Name, role: Name, now: Moment) -> Bool {
  any id: ShiftId {
    state.shifts.row(id) is some(shift)
      and shift.person == person
      and shift.role == role
      and matters_today(shift, now)
  }
}

// Returns each role in which the person has a shift today, and perhaps others of theirs, by name.
pub fn roles_today(state: State, person: Name, now: Moment) -> List<Name> {
  claim every role: Name {
    if works_today(state, person, role, now) { result.has(role) }
  }

  Set.of(periods_around(now).flat_map(period => filed_roles(state, person, period))).keys().sorted()
}

fn filed_roles(state: State, person: Name, period: Period) -> List<Name> {
  claim every id: ShiftId {
    if state.shifts.row(id) is some(shift)
        and shift.person == person
        and is_filed_under(shift, period) {
      result.has(shift.role)
    }
  }

  state.shifts
    .all_by(it => it.person_period_role)
    .under((person, period))
    .values()
    .map(shift => shift.role)
}

// Finds a stored shift, other than `except`, with just this role, person and hours.
pub fn find_copy(state: State, shift: Shift, except: ShiftId?) -> ShiftId? {
  claim (result is none) == every id: ShiftId { id == except or state.shifts.row(id) != shift }

  key = (shift.person, periods_of(shift).0, shift.role)
  for (id, other) in state.shifts.all_with_key(it => it.person_period_role, key).to_list() {
    if other == shift and id != except { return id }
  }

  none
}
