part of notation

proof fn order_is_as_written(first: [u8], start: Instant, last: [u8], end: End) {
  require descriptions.names_instant(first, start), descriptions.names_end(last, end)
  claim descriptions.is_reversed(first, last) == end.precedes(start)

  start.date.year.equals_by_value(end.date().year)
}
