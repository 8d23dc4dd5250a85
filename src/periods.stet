// Files shifts by when they are, so that today's can be found without reading the rest of a roster.
//
// A shift may be of any length, so periods come in several sizes. A shift is filed under the one or
// two periods that it touches, of the smallest size that's enough, and a day is in one period of
// each size. A period is looked up by its exact key, since a watch on a range of times would also
// be woken by saves that are outside it.
import ./roster { Shift }

// Its size in days, and its number. Periods of one size are numbered from 1970, in UTC.
pub type Period = (Int, Int)

const longest = 1 << 24  // That's more days than there are between any two Moments.
const sizes = [1, 8, 64, 512, longest]
const micros_per_day = 86_400_000_000

fn day_of(moment: Moment) -> Int { moment.micros().floor_div(micros_per_day) }

// Returns the next midnight, unless a Moment can't hold it.
pub fn end_of_day(now: Moment) -> Moment? {
  claim if result is some(midnight) { now < midnight }

  Moment.checked_from_micros((day_of(now) + 1) * micros_per_day)
}

// Returns the periods in which a shift begins and ends, which may be the same.
pub fn of_shift(shift: Shift) -> (Period, Period) {
  (first, last) = (day_of(shift.start), day_of(shift.end))
  size = sizes.first_where(days => last - first <= days) else longest
  ((size, first.floor_div(size)), (size, last.floor_div(size)))
}

pub spec fn is_filed_under(shift: Shift, period: Period) -> Bool {
  of_shift(shift).0 == period or of_shift(shift).1 == period
}

// Returns the periods that a moment is in.
pub fn around(now: Moment) -> List<Period> {
  // **Rule 12.** No shift that matters today is missed by reading just these.
  claim every shift: Shift {
    if matters_today(shift, now) {
      any period in result { is_filed_under(shift, period) }
    }
  }

  sizes.map(size => (size, day_of(now).floor_div(size)))
}

// Whether a shift is under way, or begins before midnight.
pub spec fn matters_today(shift: Shift, now: Moment) -> Bool {
  shift.covers(now) or not shift.is_steady(now, end_of_day(now))
}
