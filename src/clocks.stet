// An old system's clock, and how its ticks relate to dates and times.
part proofs/clocks

import big { Integer }
import ./calendars { Calendar }
import ./dates { Date }
import ./exact { Fraction, Positive, Whole }

const seconds_per_day = 86_400

// A date, and the exact number of seconds since its midnight.
pub data Instant { date: Date, seconds: Fraction } where is_within_a_day(seconds)

pub fn is_within_a_day(seconds: Fraction) -> Bool {
  claim result == (0 <= seconds.numerator.value() < seconds.denominator.value() * seconds_per_day)

  seconds.numerator.compare(Integer.from_int(0)) >= 0
    and seconds.numerator.compare(seconds.denominator.mul_int(seconds_per_day)) < 0
}

// Earlier by the date and the time of day that are written, with no clock or count involved.
pub spec fn Instant.precedes(self, other: Instant) -> Bool {
  @date.precedes(other.date) or (@date == other.date and @seconds.excess_over(other.seconds) < 0)
}

pub fn Instant.is_before(self, other: Instant) -> Bool {
  claim result == @precedes(other)

  proof @date.year.equals_by_value(other.date.year)
  if @date != other.date { return @date.is_before(other.date) }
  @seconds.sub(other.seconds).numerator.sign() < 0
}

// The same date and time of day, even if the two fractions have different denominators.
pub spec fn Instant.coincides(self, other: Instant) -> Bool {
  @date == other.date and @seconds.excess_over(other.seconds) == 0
}

// The seconds from `b` until `a`, multiplied by both of their denominators.
pub spec fn lead(calendar: Calendar, a: Instant, b: Instant) -> Int {
  days = calendar.position(a.date) - calendar.position(b.date)
  days * seconds_per_day * a.seconds.denominator.value() * b.seconds.denominator.value()
    + a.seconds.excess_over(b.seconds)
}

pub fn midnight(take date: Date) -> Instant {
  Instant { date, seconds: Fraction.whole(Integer.from_int(0)) }
}

// This many ticks take this many seconds.
pub data Rate { ticks: Positive, seconds: Positive }

// `wrap` is the value at which the counter goes back to zero, if it ever does.
pub data LegacyClock { calendar: Calendar, epoch: Instant, rate: Rate, wrap: Positive? }
  where calendar.has(epoch.date)

// What a clock means: from its epoch until an instant, it ticks `tick_parts / parts_per_tick`
// times. That's the days that it counts in between, and the difference in the time of day, at its
// rate.
pub spec fn LegacyClock.tick_parts(self, instant: Instant) -> Int {
  (now, then) = (instant.seconds, @epoch.seconds)
  days = @calendar.position(instant.date) - @calendar.position(@epoch.date)
  second_parts = days * seconds_per_day * now.denominator.value() * then.denominator.value()
    + now.numerator.value() * then.denominator.value()
    - then.numerator.value() * now.denominator.value()
  second_parts * @rate.ticks.value()
}

pub spec fn LegacyClock.parts_per_tick(self, instant: Instant) -> Int {
  instant.seconds.denominator.value() * @epoch.seconds.denominator.value() * @rate.seconds.value()
}

// Whether the clock has ticked exactly this many times at the instant.
pub spec fn LegacyClock.reaches(self, ticks: Int, instant: Instant) -> Bool {
  @calendar.counts(instant.date) and @tick_parts(instant) == ticks * @parts_per_tick(instant)
}

// How far a number of ticks is past an instant, in parts of a tick. It's negative if it's earlier.
pub spec fn LegacyClock.overshoot(self, ticks: Int, instant: Instant) -> Int {
  ticks * @parts_per_tick(instant) - @tick_parts(instant)
}

// Whether a number of ticks ends before the day at this position in the calendar begins.
pub spec fn LegacyClock.is_before_day(self, ticks: Int, position: Int) -> Bool {
  then = @epoch.seconds
  days = position - @calendar.position(@epoch.date)
  ticks * (then.denominator.value() * @rate.seconds.value())
    < (days * seconds_per_day * then.denominator.value() - then.numerator.value())
      * @rate.ticks.value()
}

// Whether this many ticks in all are the same as `count`, after `wraps` wraps.
pub spec fn LegacyClock.shows(self, count: Int, wraps: Int, ticks: Int) -> Bool {
  if @wrap is some(wrap) {
    ticks == count + wraps * wrap.value()
  } else {
    ticks == count and wraps == 0
  }
}

pub spec fn LegacyClock.can_wrap(self, wraps: Int) -> Bool { @wrap is not none or wraps == 0 }

// The ticks in all that `count` stands for, after `wraps` wraps.
pub spec fn LegacyClock.unwrapped(self, count: Int, wraps: Int) -> Int {
  if @wrap is some(wrap) { count + wraps * wrap.value() } else { count }
}

// The seconds that the clock's calendar counts from the start of the year 0 until the instant.
fn LegacyClock.seconds_until(self, instant: Instant) -> Fraction {
  Fraction.whole(@calendar.days_before(instant.date).mul_int(seconds_per_day)).add(instant.seconds)
}

// The ticks from the epoch until the instant. A day that the clock doesn't count is placed at the
// next one that it does.
pub fn LegacyClock.ticks_at(self, instant: Instant) -> Fraction {
  claim result.numerator.value() == @tick_parts(instant)
  claim result.denominator.value() == @parts_per_tick(instant)

  elapsed = @seconds_until(instant).sub(@seconds_until(@epoch))
  elapsed.mul(Fraction { numerator: @rate.ticks, denominator: @rate.seconds })
}

// The first whole tick that's at the instant or after it.
pub fn LegacyClock.first_tick_from(self, start: Instant) -> Integer {
  claim every tick: Whole {
    (tick.value >= result.value()) == (@overshoot(tick.value, start) >= 0)
  }

  ticks = @ticks_at(start)
  exact.divide_rounding_up(ticks.numerator, ticks.denominator)
}

pub fn LegacyClock.instant_at(self, ticks: Integer) -> Instant {
  claim @reaches(ticks.value(), result)

  elapsed = Fraction { numerator: ticks.mul(@rate.seconds), denominator: @rate.ticks }
  total = @seconds_until(@epoch).add(elapsed)
  days = exact.divide(total.numerator, total.denominator.mul_int(seconds_per_day))
  Instant {
    date: @calendar.date_at(days.quotient),
    seconds: Fraction { numerator: days.remainder, denominator: total.denominator },
  }
}

// More ticks always mean a later date and time, and a number of ticks has only one of those.
pub proof fn ticks_follow_time(
  clock: LegacyClock,
  a_ticks: Int,
  a: Instant,
  b_ticks: Int,
  b: Instant,
) {
  require clock.reaches(a_ticks, a), clock.reaches(b_ticks, b)
  claim (a_ticks < b_ticks) == a.precedes(b)
  claim (a_ticks == b_ticks) == a.coincides(b)

  ticks_measure_seconds(clock, a_ticks, a, b_ticks, b)
  scaled_numbers_share_a_sign(
    a_ticks - b_ticks,
    clock.rate.seconds.value() * (a.seconds.denominator.value() * b.seconds.denominator.value()),
    lead(clock.calendar, a, b),
    clock.rate.ticks.value(),
  )
  seconds_follow_time(clock.calendar, a, b)
}

// The ticks between two instants are the seconds between them, at the clock's rate.
pub proof fn ticks_measure_seconds(
  clock: LegacyClock,
  a_ticks: Int,
  a: Instant,
  b_ticks: Int,
  b: Instant,
) {
  require clock.reaches(a_ticks, a), clock.reaches(b_ticks, b)

  spec parts = a.seconds.denominator.value() * b.seconds.denominator.value()
  claim (a_ticks - b_ticks) * clock.rate.seconds.value() * parts
    == lead(clock.calendar, a, b) * clock.rate.ticks.value()

  spec epoch_parts = clock.epoch.seconds.denominator.value()
  spec difference = clock.tick_parts(a) * b.seconds.denominator.value()
    - clock.tick_parts(b) * a.seconds.denominator.value()
  spec by_ticks = (a_ticks - b_ticks) * clock.rate.seconds.value() * parts
  spec by_seconds = lead(clock.calendar, a, b) * clock.rate.ticks.value()
  prove difference == by_seconds * epoch_parts

  // The same difference, in terms of the ticks.
  prove difference == by_ticks * epoch_parts
  scaled_numbers_share_a_sign(by_ticks - by_seconds, epoch_parts, 0, 1)
}

// Ticks fall short of an instant just when they're earlier by the date and time, and so on.
pub proof fn overshoot_follows_time(
  clock: LegacyClock,
  ticks: Int,
  instant: Instant,
  mark: Instant,
) {
  require clock.reaches(ticks, instant), clock.calendar.counts(mark.date)
  claim (clock.overshoot(ticks, mark) < 0) == instant.precedes(mark)
  claim (clock.overshoot(ticks, mark) > 0) == mark.precedes(instant)

  overshoot_follows_seconds(clock, ticks, instant, mark)
  seconds_follow_time(clock.calendar, instant, mark)
  seconds_follow_time(clock.calendar, mark, instant)
}

pub proof fn ticks_fall_on_their_day(
  clock: LegacyClock,
  ticks: Int,
  instant: Instant,
  position: Int,
) {
  require clock.reaches(ticks, instant)
  claim clock.is_before_day(ticks, position) == (clock.calendar.position(instant.date) < position)

  spec (now, then) = (instant.seconds, clock.epoch.seconds)
  spec days = position - clock.calendar.position(clock.epoch.date)
  spec ticks_ahead = ticks * (then.denominator.value() * clock.rate.seconds.value())
    - (days * seconds_per_day * then.denominator.value() - then.numerator.value())
      * clock.rate.ticks.value()
  spec seconds_ahead = (clock.calendar.position(instant.date) - position) * seconds_per_day
      * now.denominator.value()
    + now.numerator.value()
  spec scale = then.denominator.value() * clock.rate.ticks.value()

  // Both measure the time from the start of that day, in different units.
  prove ticks_ahead * now.denominator.value() == seconds_ahead * scale
  prove (seconds_ahead < 0) == (clock.calendar.position(instant.date) < position)
  scaled_numbers_share_a_sign(ticks_ahead, now.denominator.value(), seconds_ahead, scale)
}

// The number of ticks is negative exactly at the dates and times that are before the epoch.
pub proof fn negative_ticks_precede_epoch(clock: LegacyClock, ticks: Int, instant: Instant) {
  require clock.reaches(ticks, instant)
  claim (ticks < 0) == instant.precedes(clock.epoch)

  ticks_follow_time(clock, ticks, instant, 0, clock.epoch)
}
