part of rounding

proof fn nearest_is_at_most_midnight(instant: Instant, units: Int, per_second: Int) {
  spec (above, below) = (instant.seconds.numerator.value(), instant.seconds.denominator.value())

  require per_second > 0, 2 * (units * below - above * per_second) <= below

  claim units <= 86_400 * per_second
}

// If the same amount takes two times of day to the same units, then both or neither were carried.
proof fn same_amount_means_same_time(
  a: Instant,
  a_days: Int,
  b: Instant,
  b_days: Int,
  units: Int,
  per_second: Int,
) {
  spec a_parts = a.seconds.denominator.value()
  spec b_parts = b.seconds.denominator.value()
  spec a_added =
    (a_days * 86_400 * per_second + units) * a_parts - a.seconds.numerator.value() * per_second
  spec b_added =
    (b_days * 86_400 * per_second + units) * b_parts - b.seconds.numerator.value() * per_second

  require per_second > 0, 0 <= a_days <= 1, 0 <= b_days <= 1
  require a_added * (per_second * b_parts) == b_added * (per_second * a_parts)

  claim a_days == b_days, a.seconds.excess_over(b.seconds) == 0

  spec gap = (a_days - b_days) * 86_400 * a_parts * b_parts - a.seconds.excess_over(b.seconds)
  prove gap * (per_second * per_second) == 0
  prove gap == 0
  scaling_keeps_order(a.seconds.numerator.value(), a_parts * 86_400, b_parts)
  scaling_keeps_order(b.seconds.numerator.value(), b_parts * 86_400, a_parts)
}

// If at most half a unit is added to a time, and less than half is dropped from a later one, then
// they don't change places.
proof fn units_keep_order(a: Fraction, a_units: Int, b: Fraction, b_units: Int, per_second: Int) {
  spec (a_parts, b_parts) = (a.denominator.value(), b.denominator.value())
  spec a_added = a_units * a_parts - a.numerator.value() * per_second
  spec b_added = b_units * b_parts - b.numerator.value() * per_second

  require per_second > 0, a.excess_over(b) < 0, 2 * a_added <= a_parts, -b_parts < 2 * b_added

  claim a_units <= b_units

  scaling_keeps_order(-b_parts, 2 * b_added, a_parts)
  scaling_keeps_order(a.excess_over(b), 0, per_second)
}

proof fn nearest_times_keep_order(
  a: Instant,
  x: RoundedTime,
  b: Instant,
  y: RoundedTime,
  places: Places,
  search: Search,
) {
  spec calendar = search.clock.calendar

  require calendar.counts(a.date), calendar.counts(b.date), a.precedes(b)
  require x.is_nearest_to(a, places, search), y.is_nearest_to(b, places, search)

  claim x.date.precedes(y.date) or (x.date == y.date and x.units <= y.units)

  calendars.positions_follow_dates(calendar, a.date, b.date)
  calendars.positions_follow_dates(calendar, x.date, y.date)
  if a.date == b.date
      and -b.seconds.denominator.value() * 1_000_000_000 < 2 * y.added.numerator.value() {
    per_second = Int(10).power(places)
    a_units = (if x.date == a.date { 0 } else { 86_400 * per_second }) + x.units
    b_units = (if y.date == b.date { 0 } else { 86_400 * per_second }) + y.units
    units_keep_order(a.seconds, a_units, b.seconds, b_units, per_second)
  }
}
