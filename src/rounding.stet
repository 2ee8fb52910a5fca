// Rounds a time to a few decimal places of a second.
part proofs/rounding

import big { Integer }
import ./calendars { Calendar }
import ./clocks { Instant }
import ./dates { Date }
import ./exact { Fraction }
import ./search { Search }

pub type Places = Int where 0 <= it <= 9

// `units` have passed since the date's midnight, and each is a 1 in the last decimal place.
// `added` is the seconds that rounding added, so it's negative if the time was rounded down.
pub data RoundedTime { date: Date, units: Int, added: Fraction }

// Whether the time is within half a unit of the instant, and `added` is exactly how far it is from
// it. Half a unit may be added but not dropped, so a tie goes to the later time.
pub spec fn RoundedTime.is_nearest_to(
  self,
  instant: Instant,
  places: Places,
  calendar: Calendar,
) -> Bool {
  per_second = Int(10).power(places)
  (above, below) = (instant.seconds.numerator.value(), instant.seconds.denominator.value())
  carried = if @date == instant.date { 0 } else { 86_400 * per_second }
  (@date == instant.date or calendar.leads_to(instant.date, @date))
    and 0 <= @units < 86_400 * per_second
    and @added.denominator.value() == per_second * below
    and @added.numerator.value() == (carried + @units) * below - above * per_second
    and -below < 2 * @added.numerator.value() <= below
}

pub fn to_nearest(instant: Instant, places: Places, search: Search) -> RoundedTime {
  claim result.is_nearest_to(instant, places, search.clock.calendar)

  // The date stays in the years, and the instant's flag for a fictitious day is true of it too.
  claim if search.years.include(instant) { search.years.include_day(result.date) }
  claim result.date.exists() == instant.date.exists()

  proof power_grows_with_exponent(10, places, 9)
  per_second = Int(10).pow(places)
  scale = Integer.from_int(per_second)
  nearest = instant.seconds.mul(Fraction.whole(scale)).nearest()
  added = Fraction { numerator: nearest, denominator: scale }.sub(instant.seconds)
  units = nearest.to_int() else panic("a day's nanoseconds fit in an Int")
  if units == 24 * 60 * 60 * per_second {
    RoundedTime { date: search.clock.calendar.day_after(instant.date), units: 0, added }
  } else {
    RoundedTime { date: instant.date, units, added }
  }
}

// No two moments are rounded to the same time by the same amount. So that time and the amount
// together give the exact time.
pub proof fn rounding_loses_nothing(a: Instant, b: Instant, places: Places, search: Search) {
  spec calendar = search.clock.calendar
  spec x = to_nearest(a, places, search)
  spec y = to_nearest(b, places, search)

  require calendar.counts(a.date), calendar.counts(b.date)
  require x.date == y.date, x.units == y.units, x.added.excess_over(y.added) == 0

  claim a.coincides(b)

  spec a_days = Int(x.date != a.date)
  spec b_days = Int(y.date != b.date)
  same_amount_means_same_time(a, a_days, b, b_days, x.units, Int(10).power(places))
  if a_days == 1 {
    calendars.day_before_is_unique(calendar, a.date, b.date, x.date)
  }
}

// The earlier of two moments is never rounded to the later time.
pub proof fn rounding_keeps_order(a: Instant, b: Instant, places: Places, search: Search) {
  spec calendar = search.clock.calendar
  spec x = to_nearest(a, places, search)
  spec y = to_nearest(b, places, search)

  require calendar.counts(a.date), calendar.counts(b.date), a.precedes(b)

  claim x.date.precedes(y.date) or (x.date == y.date and x.units <= y.units)
}
