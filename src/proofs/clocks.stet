part of clocks

proof fn scaled_numbers_share_a_sign(a: Int, a_factor: Int, b: Int, b_factor: Int) {
  require a_factor > 0, b_factor > 0, a * a_factor == b * b_factor
  claim (a < 0) == (b < 0), (a == 0) == (b == 0)
}

proof fn overshoot_follows_seconds(
  clock: LegacyClock,
  ticks: Int,
  instant: Instant,
  mark: Instant,
) {
  require clock.reaches(ticks, instant)
  claim (clock.overshoot(ticks, mark) < 0) == (lead(clock.calendar, instant, mark) < 0)
  claim (clock.overshoot(ticks, mark) == 0) == (lead(clock.calendar, instant, mark) == 0)

  spec parts = instant.seconds.denominator.value()
  spec mark_parts = mark.seconds.denominator.value()
  spec scale = clock.epoch.seconds.denominator.value() * clock.rate.ticks.value()
  prove clock.tick_parts(instant) * mark_parts - clock.tick_parts(mark) * parts
    == clock.overshoot(ticks, mark) * parts
  scaled_numbers_share_a_sign(
    clock.overshoot(ticks, mark),
    parts,
    lead(clock.calendar, instant, mark),
    scale,
  )
}

proof fn a_day_outweighs_its_seconds(calendar: Calendar, a: Instant, b: Instant) {
  require calendar.position(a.date) < calendar.position(b.date)
  claim lead(calendar, a, b) < 0, lead(calendar, b, a) > 0

  spec a_parts = a.seconds.denominator.value()
  spec b_parts = b.seconds.denominator.value()
  scaling_keeps_order(a.seconds.numerator.value(), a_parts * seconds_per_day, b_parts)
  scaling_keeps_order(calendar.position(a.date), calendar.position(b.date), a_parts * b_parts)
}

proof fn seconds_follow_time(calendar: Calendar, a: Instant, b: Instant) {
  require calendar.counts(a.date), calendar.counts(b.date)
  claim (lead(calendar, a, b) < 0) == a.precedes(b)
  claim (lead(calendar, a, b) == 0) == a.coincides(b)

  if a.date.precedes(b.date) {
    calendars.positions_are_in_order(calendar, a.date, b.date)
    a_day_outweighs_its_seconds(calendar, a, b)
  } else if b.date.precedes(a.date) {
    calendars.positions_are_in_order(calendar, b.date, a.date)

    // This mirrors the case above.
    a_day_outweighs_its_seconds(calendar, b, a)
  } else {
    a.date.year.equals_by_value(b.date.year)
  }
}
