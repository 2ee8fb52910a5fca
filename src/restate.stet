// Restates an instant as a count on another clock.
import big { Integer }
import ./clocks { Instant, LegacyClock }
import ./exact { Rounded }

// What a counter shows, how often it has wrapped, and the ticks in all that those stand for.
pub data RestatedCount { count: Integer, wraps: Integer, ticks: Rounded }

// A counter shows the last tick that it reached, so the count is rounded down. Returns none for a
// fictitious day that this clock doesn't count.
pub fn count_at(clock: LegacyClock, instant: Instant) -> RestatedCount? {
  claim (result is not none) == clock.calendar.counts(instant.date)
  claim if result is some(restated) {
    restated.ticks.accounts_for(clock.tick_parts(instant), clock.parts_per_tick(instant))
      and clock.shows(restated.count.value(), restated.wraps.value(), restated.ticks.whole.value())
  }

  claim if result is some(restated) and clock.wrap is some(wrap) {
    0 <= restated.count.value() < wrap.value()
  }

  if not clock.calendar.has(instant.date) { return none }
  ticks = clock.ticks_at(instant).round_down()
  wrap = clock.wrap
    else return RestatedCount { count: ticks.whole, wraps: Integer.from_int(0), ticks }
  division = exact.divide(ticks.whole, wrap)
  RestatedCount { count: division.remainder, wraps: division.quotient, ticks }
}

// No tick is lost on the way to a date and back.
pub proof fn round_trip_is_exact(clock: LegacyClock, ticks: Integer) {
  claim count_at(clock, clock.instant_at(ticks)) is some(restated)
    and restated.ticks.whole.value() == ticks.value()
    and restated.ticks.dropped.numerator.value() == 0
}
