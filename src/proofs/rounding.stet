part of rounding

// If the same amount takes two times of day to the same units, then both or neither were carried.
proof fn same_amount_means_same_time(
  a: Instant,
  a_days: Int,
  b: Instant,
  b_days: Int,
  units: Int,
  per_second: Int,
) {
  spec a_parts = a.seconds.denominator.value()
  spec b_parts = b.seconds.denominator.value()
  spec a_added =
    (a_days * 86_400 * per_second + units) * a_parts - a.seconds.numerator.value() * per_second
  spec b_added =
    (b_days * 86_400 * per_second + units) * b_parts - b.seconds.numerator.value() * per_second

  require per_second > 0, 0 <= a_days <= 1, 0 <= b_days <= 1
  require a_added * (per_second * b_parts) == b_added * (per_second * a_parts)

  claim a_days == b_days, a.seconds.excess_over(b.seconds) == 0

  spec gap = (a_days - b_days) * 86_400 * a_parts * b_parts - a.seconds.excess_over(b.seconds)
  prove gap * (per_second * per_second) == 0
  prove gap == 0
  scaling_keeps_order(a.seconds.numerator.value(), a_parts * 86_400, b_parts)
  scaling_keeps_order(b.seconds.numerator.value(), b_parts * 86_400, a_parts)
}
