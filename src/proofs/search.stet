part of search

proof fn scaling_keeps_sign(n: Int, factor: Int) {
  require factor > 0
  claim (n * factor >= 0) == (n >= 0)
}

// An instant has at least as many ticks as a midnight exactly when it's on that day or later.
proof fn ticks_follow_days(clock: LegacyClock, midnight: Instant, instant: Instant, ticks: Int) {
  require midnight.seconds.numerator.value() == 0, midnight.seconds.denominator.value() == 1
  require clock.reaches(ticks, instant)

  spec days = clock.calendar.position(instant.date) - clock.calendar.position(midnight.date)
  claim (ticks * clock.parts_per_tick(midnight) >= clock.tick_parts(midnight)) == (days >= 0)

  spec denominator = instant.seconds.denominator.value()
  spec seconds_ahead = days * 86_400 * denominator + instant.seconds.numerator.value()
  spec ticks_ahead = ticks * clock.parts_per_tick(midnight) - clock.tick_parts(midnight)
  spec scale = clock.epoch.seconds.denominator.value() * clock.rate.ticks.value()
  prove ticks_ahead * denominator == seconds_ahead * scale
  prove (seconds_ahead >= 0) == (days >= 0)
  scaling_keeps_sign(ticks_ahead, denominator)
  scaling_keeps_sign(seconds_ahead, scale)
}

proof fn year_starts_at_first_tick(
  clock: LegacyClock,
  start: Instant,
  first: Int,
  instant: Instant,
  ticks: Int,
) {
  spec parts_per_tick = clock.parts_per_tick(start)

  require start.date.month == 1, start.date.day == 0
  require start.seconds.numerator.value() == 0, start.seconds.denominator.value() == 1
  require 0 <= first * parts_per_tick - clock.tick_parts(start) < parts_per_tick
  require clock.reaches(ticks, instant)

  claim (ticks >= first) == (instant.date.year.value() >= start.date.year.value())

  ticks_follow_days(clock, start, instant, ticks)
  scaling_keeps_order(ticks, first, parts_per_tick)
  if instant.date.precedes(start.date) {
    calendars.positions_are_in_order(clock.calendar, instant.date, start.date)
  } else if start.date.precedes(instant.date) {
    calendars.positions_are_in_order(clock.calendar, start.date, instant.date)
  } else {
    start.date.year.equals_by_value(instant.date.year)
  }
}
