// Rounds a time to a few decimal places of a second.
import big { Integer }
import ./calendars { Calendar }
import ./clocks { Instant }
import ./dates { Date }
import ./exact { Fraction }

pub type Places = Int where 0 <= it <= 9

// `units` have passed since the date's midnight, and each is a 1 in the last decimal place.
// `added` is the seconds that rounding added, so it's negative if the time was rounded down.
pub data RoundedTime { date: Date, units: Int, added: Fraction }

// A tie goes to the later time.
pub fn to_nearest(instant: Instant, places: Places, calendar: Calendar) -> RoundedTime {
  per_second = Int(10).pow(places)
  scale = Integer.from_int(per_second)
  nearest = instant.seconds.mul(Fraction.whole(scale)).nearest()
  added = Fraction { numerator: nearest, denominator: scale }.sub(instant.seconds)
  units = nearest.to_int() else panic("a day's nanoseconds fit in an Int")
  if units == 24 * 60 * 60 * per_second {
    RoundedTime { date: calendar.day_after(instant.date), units: 0, added }
  } else {
    RoundedTime { date: instant.date, units, added }
  }
}
