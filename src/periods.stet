// What's known of when something happened, and which of a clock's ticks that allows.
import big { Integer }
import ./chains { Range }
import ./clocks { Instant, LegacyClock }
import ./dates { Date }
import ./exact

// A period ends at an instant, or with the whole of a day.
pub type End = instant(Instant) | day(Date)

pub fn End.date(self) -> Date {
  match self {
    :instant(last) => last.date
    :day(date) => date
  }
}

pub fn End.is_before(self, instant: Instant) -> Bool {
  match self {
    :instant(last) => last.is_before(instant)
    :day(date) => date.is_before(instant.date)
  }
}

// Both ends are included, and one that's none sets no limit.
pub data Period { first: Instant? = none, last: End? = none }

// Those of the ticks that fall in the period. The clock has to count the days of both ends.
pub fn Period.narrow(self, clock: LegacyClock, ticks: Range) -> Range {
  ticks.overlap(Range {
    first: if @first is some(first) { first_tick_from(clock, first) } else { ticks.first },
    last: if @last is some(last) { last_tick_until(clock, last) } else { ticks.last },
  })
}

fn first_tick_from(clock: LegacyClock, start: Instant) -> Integer {
  ticks = clock.ticks_at(start)
  exact.divide_rounding_up(ticks.numerator, ticks.denominator)
}

fn last_tick_until(clock: LegacyClock, end: End) -> Integer {
  match end {
    :instant(last) => clock.ticks_at(last).round_down().whole
    :day(date) => {
      next_day = clock.calendar.date_at(clock.calendar.days_before(date).add_int(1))
      first_tick_from(clock, clocks.midnight(next_day)).sub_int(1)
    }
  }
}
