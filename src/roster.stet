// What a list of shifts says about who is covering a role.
import ./names { Name }

// A shift includes its start, but not its end.
pub data Shift { role: Name, person: Name, start: Moment, end: Moment } where start < end

pub fn Shift.covers(self, moment: Moment) -> Bool { @start <= moment < @end }

// Returns the person whom new items go to. Of those on duty, it's the one whose shift began last,
// and in a tie, the one whose shift is later in the list.
pub fn holder(shifts: [Shift], now: Moment) -> Name? {
  claim (result is none) == every shift in shifts { now < shift.start or shift.end <= now }
  claim if result is some(person) {
    any own in shifts {
      own.person == person and own.start <= now < own.end and every other in shifts {
        if other.covers(now) { other.start <= own.start }
      }
    }
  }

  var latest: Shift? = none
  for at, shift in shifts {
    invariant if latest is some(best) {
      best.covers(now) and shifts.has(best) and every other in shifts[..at] {
        if other.covers(now) { other.start <= best.start }
      }
    } else {
      every other in shifts[..at] { not other.covers(now) }
    }

    if not shift.covers(now) { continue }
    if latest is some(best) and shift.start < best.start { continue }
    latest = shift
  }

  latest?.person
}
