part of search

// Ticks reach the midnight that begins January 0 just when they're in that year or a later one.
proof fn year_starts_on_january_0(
  clock: LegacyClock,
  start: Instant,
  instant: Instant,
  ticks: Int,
) {
  require start.date.month == 1, start.date.day == 0
  require start.seconds.numerator.value() == 0, start.seconds.denominator.value() == 1
  require clock.reaches(ticks, instant)

  claim (clock.overshoot(ticks, start) >= 0)
    == (instant.date.year.value() >= start.date.year.value())

  clocks.ticks_fall_on_their_day(clock, ticks, instant, clock.calendar.position(start.date))
  if instant.date.precedes(start.date) {
    calendars.positions_are_in_order(clock.calendar, instant.date, start.date)
  } else if start.date.precedes(instant.date) {
    calendars.positions_are_in_order(clock.calendar, start.date, instant.date)
  } else {
    start.date.year.equals_by_value(instant.date.year)
  }
}
