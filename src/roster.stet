// What a list of shifts says about who is covering a role.
import ./names { Everyone, Name, ShiftId }

// A shift includes its start, but not its end.
pub data Shift { role: Name, person: Name, start: Moment, end: Moment } where start < end

pub fn Shift.covers(self, moment: Moment) -> Bool { @start <= moment < @end }

// Returns the person whom new items go to. Of those on duty, it's the one whose shift began last,
// and in a tie, the one whose shift is later in the list.
pub fn holder(shifts: [(ShiftId, Shift)], everyone: Everyone, now: Moment) -> Name? {
  claim (result is none) == every (_, shift) in shifts {
    now < shift.start or shift.end <= now or not everyone.has(shift.person)
  }

  claim if result is some(person) {
    any at, (_, own) in shifts {
      own.person == person and began_last(shifts, everyone, at, now)
    }
  }

  var latest: Shift? = none
  spec var latest_at = 0
  for at, (_, shift) in shifts {
    invariant if latest is some(best) {
      0 <= latest_at < at
        and best == shifts[latest_at].1
        and began_last(shifts[..at], everyone, latest_at, now)
    } else {
      every (_, other) in shifts[..at] { not other.covers(now) or not everyone.has(other.person) }
    }

    if not shift.covers(now) or not everyone.has(shift.person) { continue }
    if latest is some(best) and shift.start < best.start { continue }
    latest = shift
    spec latest_at = at
  }

  latest?.person
}

// Whether the shift at this position has its person on duty, and comes after every other that does.
pub spec fn began_last(
  shifts: [(ShiftId, Shift)],
  everyone: Everyone,
  at: Int,
  now: Moment,
) -> Bool {
  shifts.get(at) is some((_, own))
    and own.start <= now < own.end
    and everyone.has(own.person)
    and every other_at, (_, other) in shifts {
      if other.start <= now < other.end and everyone.has(other.person) {
        other.start < own.start or (other.start == own.start and other_at <= at)
      }
    }
}

// Whether the shift neither begins nor ends between two times. With no `until`, that's for ever.
pub spec fn Shift.is_steady(self, now: Moment, until: Moment?) -> Bool {
  (@start <= now or (until is some(limit) and limit <= @start))
    and (@end <= now or (until is some(limit) and limit <= @end))
}

// Returns the next time that a shift begins or ends.
pub fn next_change(shifts: [(ShiftId, Shift)], now: Moment) -> Moment? {
  claim if result is some(change) { now < change }
  claim every (_, shift) in shifts { shift.is_steady(now, result) }

  shifts
    .filter(((_, shift)) => now < shift.end)
    .map(((_, shift)) => if now < shift.start { shift.start } else { shift.end })
    .min()
}

// A time when nobody is on duty. It includes its start, but not its end.
pub data Gap { start: Moment, end: Moment }

spec fn is_covered(shifts: [Shift], moment: Moment) -> Bool {
  any shift in shifts { shift.start <= moment < shift.end }
}

spec fn is_in_gap(gaps: [Gap], moment: Moment) -> Bool {
  any gap in gaps { gap.start <= moment < gap.end }
}

// Returns the gaps between two times, in order.
pub fn gaps(shifts: [Shift], from: Moment, until: Moment) -> List<Gap> {
  // No gap is missed, and no covered time is called a gap.
  claim every moment: Moment {
    is_in_gap(result, moment) == (from <= moment < until and not is_covered(shifts, moment))
  }

  claim every gap in result { gap.start < gap.end }

  sorted = shifts.sorted_by(shift => shift.start)
  var found = List<Gap>(), reached = from
  for at, shift in sorted {
    invariant from <= reached
    invariant every earlier in sorted[..at] { earlier.end <= reached }
    invariant every moment: Moment {
      is_in_gap(found, moment)
        == (from <= moment < min(reached, until) and not is_covered(sorted, moment))
    }

    end = min(shift.start, until)
    if reached < end { found.push(Gap { start: reached, end }) }
    reached = max(reached, shift.end)
  }

  if reached < until { found.push(Gap { start: reached, end: until }) }
  found
}
