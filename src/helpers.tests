// Short ways to write the values that tests need.
import big { Integer }
import ./calendars { Calendar }
import ./clocks { LegacyClock }
import ./dates { Date }
import ./exact { Fraction }

pub const unix = "epoch=1970-01-01 rate=1 wrap=none"
pub const unix_32_bit = "epoch=1970-01-01 rate=1 wrap=2^32"

pub fn whole(n: Int) -> Integer { Integer.from_int(n) }

pub fn date(year: Int, month: Int, day: Int) -> Date { Date { year: whole(year), month, day } }

pub fn fraction(numerator: Int, denominator: Int) -> Fraction {
  Fraction { numerator: whole(numerator), denominator: whole(denominator) }
}

// A clock whose epoch is a midnight, and which ticks `rate.0` times in `rate.1` seconds.
pub fn clock(
  epoch: Date,
  rate: (Int, Int),
  wrap: Int? = none,
  fictitious: [Date] = [],
) -> LegacyClock {
  LegacyClock {
    calendar: Calendar(fictitious),
    epoch: clocks.midnight(epoch),
    rate: clocks.Rate { ticks: whole(rate.0), seconds: whole(rate.1) },
    wrap: wrap.map(value => whole(value)),
  }
}
