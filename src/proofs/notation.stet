part of notation

proof fn equal_ratios_compare_alike(
  a: spelling.Ratio,
  x: Fraction,
  b: spelling.Ratio,
  y: Fraction,
) {
  require a.equals(x.numerator.value(), x.denominator.value())
  require b.equals(y.numerator.value(), y.denominator.value())
  claim (a.numerator * b.denominator > b.numerator * a.denominator) == (y.excess_over(x) < 0)

  spec excess = b.numerator * a.denominator - a.numerator * b.denominator
  spec parts = x.denominator.value() * y.denominator.value()
  prove excess * parts == y.excess_over(x) * (a.denominator * b.denominator)
  scaling_keeps_order(excess, 0, parts)
  scaling_keeps_order(y.excess_over(x), 0, a.denominator * b.denominator)
}

proof fn order_is_as_written(first: [u8], start: Instant, last: [u8], end: End) {
  require descriptions.names_instant(first, start), descriptions.names_end(last, end)
  claim descriptions.is_reversed(first, last) == end.precedes(start)

  start.date.year.equals_by_value(end.date().year)
  if end is :instant(instant)
      and spelling.time_value(first.cut('T').1 else "") is some(a)
      and spelling.time_value(last.cut('T').1 else "") is some(b) {
    equal_ratios_compare_alike(a, start.seconds, b, instant.seconds)
  }
}
