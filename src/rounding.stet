// Rounds a time for showing: down to the nanosecond, or to the nearest of a few decimal places.
part proofs/rounding

import big { Integer }
import ./calendars { Calendar }
import ./clocks { Instant }
import ./dates { Date }
import ./exact { Fraction }
import ./search { Search }

const nanoseconds_per_second = 1_000_000_000

pub type Places = Int where 0 <= it <= 9

// `units` have passed since the date's midnight, and each is a 1 in the last of the decimal places.
// `added` is the nanoseconds that rounding added, so it's negative if the time was rounded down.
pub data RoundedTime { date: Date, units: Int, places: Places, added: Fraction }

pub spec fn RoundedTime.is_within_its_day(self) -> Bool {
  0 <= @units < 86_400 * Int(10).power(@places)
}

// Whether the time is the instant in whole nanoseconds, and `added` takes off just the rest.
pub spec fn RoundedTime.is_rounded_down_from(self, instant: Instant) -> Bool {
  above = instant.seconds.numerator.value() * 1_000_000_000
  below = instant.seconds.denominator.value()
  @date == instant.date
    and @is_within_its_day()
    and @units * 1_000_000_000 == above.floor_div(below) * Int(10).power(@places)
    and @added.denominator.value() == below
    and @added.numerator.value() == -above.floor_mod(below)
}

// The result has only the places that it needs. Rounding down keeps a time on its own day, and so
// in its year and on its side of a fictitious day.
pub fn down_to_nanosecond(instant: Instant) -> RoundedTime {
  claim result.is_rounded_down_from(instant)

  nanoseconds = instant.seconds.mul_int(nanoseconds_per_second)
  rounded = nanoseconds.round_down()
  proof exact.rounding_is_unique(
    rounded,
    nanoseconds.numerator.value(),
    nanoseconds.denominator.value(),
  )
  whole = rounded.whole.to_int() else panic("a day's nanoseconds fit in an Int")
  (units, places) = in_fewest_places(whole)
  RoundedTime { date: instant.date, units, places, added: rounded.dropped.neg() }
}

// The same time in the largest units that can hold it, and how many places those take.
fn in_fewest_places(nanoseconds: Int) -> (Int, Places) {
  claim result.0 * 1_000_000_000 == nanoseconds * Int(10).power(result.1)

  var units = nanoseconds, places: Places = 9
  while places > 0 and units % 10 == 0 {
    invariant units * 1_000_000_000 == nanoseconds * Int(10).power(places)
    decreases places

    units /= 10
    places -= 1
  }

  (units, places)
}

// A time may be carried past midnight just if both days are real, and the next is in the years.
spec fn may_carry(search: Search, date: Date, next: Date) -> Bool {
  search.clock.calendar.leads_to(date, next)
    and date.exists()
    and next.exists()
    and search.years.include_day(next)
}

fn day_to_carry_into(search: Search, date: Date) -> Date? {
  claim if result is some(day) { may_carry(search, date, day) }
  claim every day: Date {
    if may_carry(search, date, day) { result == some(day) }
  }

  next = search.clock.calendar.day_after(date)
  prove every day: Date {
    if search.clock.calendar.leads_to(date, day) { day == next }
  } by {
    calendars.positions_follow_dates(search.clock.calendar, day, next)
  }

  if date.is_real() and next.is_real() and search.years.has(next) { next } else { none }
}

// Whether the time is the nearest that may be shown, and `added` is exactly how far it is from the
// instant. Half a unit may be added but not dropped, so a tie goes to the later time. Only a day's
// last time may be further off, and only if nothing may be carried out of that day.
pub spec fn RoundedTime.is_nearest_to(
  self,
  instant: Instant,
  places: Places,
  search: Search,
) -> Bool {
  per_second = Int(10).power(places)
  (above, below) = (instant.seconds.numerator.value(), instant.seconds.denominator.value())
  carried = if @date == instant.date { 0 } else { 86_400 * per_second }
  excess = (carried + @units) * below - above * per_second
  is_held_back = @units == 86_400 * per_second - 1
    and every next: Date { not may_carry(search, instant.date, next) }
  (@date == instant.date or (may_carry(search, instant.date, @date) and @units == 0))
    and @places == places
    and @is_within_its_day()
    and @added.denominator.value() == per_second * below
    and @added.numerator.value() == excess * 1_000_000_000
    and 2 * excess <= below
    and (-below < 2 * excess or is_held_back)
}

pub fn to_nearest(instant: Instant, places: Places, search: Search) -> RoundedTime {
  claim result.is_nearest_to(instant, places, search)

  // The date stays in the years, and the instant's flag for a fictitious day is true of it too.
  claim if search.years.include(instant) { search.years.include_day(result.date) }
  claim result.date.exists() == instant.date.exists()

  per_second = Int(10).pow(places)
  nearest = instant.seconds.mul_int(per_second).nearest()
  units = nearest.to_int() else panic("a day's nanoseconds fit in an Int")
  proof nearest_is_at_most_midnight(instant, units, per_second)
  if units < 24 * 60 * 60 * per_second {
    moved_to(instant, units, places)
  } else if day_to_carry_into(search, instant.date) is some(date) {
    RoundedTime { ..moved_to(instant, units, places), date, units: 0 }
  } else {
    moved_to(instant, units - 1, places)
  }
}

// Moves the instant to this many units after its own day began.
fn moved_to(instant: Instant, units: Int, places: Places) -> RoundedTime {
  per_second = Integer.from_int(Int(10).pow(places))
  time = Fraction { numerator: Integer.from_int(units), denominator: per_second }
  added = time.sub(instant.seconds).mul_int(nanoseconds_per_second)
  RoundedTime { date: instant.date, units, places, added }
}

// No two moments are rounded to the same time by the same amount. So that time and the amount
// together give the exact time.
pub proof fn rounding_loses_nothing(a: Instant, b: Instant, places: Places, search: Search) {
  spec calendar = search.clock.calendar
  spec x = to_nearest(a, places, search)
  spec y = to_nearest(b, places, search)

  require calendar.counts(a.date), calendar.counts(b.date)
  require x.date == y.date, x.units == y.units, x.added.excess_over(y.added) == 0

  claim a.coincides(b)

  spec a_days = Int(x.date != a.date)
  spec b_days = Int(y.date != b.date)
  same_amount_means_same_time(a, a_days, b, b_days, x.units, Int(10).power(places))
  calendars.positions_follow_dates(calendar, a.date, b.date)
}

// The earlier of two moments is never rounded to the later time.
pub proof fn rounding_keeps_order(a: Instant, b: Instant, places: Places, search: Search) {
  spec calendar = search.clock.calendar
  spec x = to_nearest(a, places, search)
  spec y = to_nearest(b, places, search)

  require calendar.counts(a.date), calendar.counts(b.date), a.precedes(b)

  claim x.date.precedes(y.date) or (x.date == y.date and x.units <= y.units)

  nearest_times_keep_order(a, x, b, y, places, search)
}
