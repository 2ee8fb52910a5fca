part of logs

// An instant is less than one last digit after its time in whole nanoseconds. That digit is worth
// `unit` of them.
proof fn last_digit_covers_what_was_dropped(instant: Instant, time: spelling.Ratio, unit: Int) {
  spec (above, below) = (instant.seconds.numerator.value(), instant.seconds.denominator.value())
  spec nanoseconds = (above * 1_000_000_000).floor_div(below)

  require unit * time.denominator == 1_000_000_000, time.equals(nanoseconds, 1_000_000_000)

  claim time.numerator * below <= above * time.denominator < (time.numerator + 1) * below

  prove unit >= 1
  prove nanoseconds == time.numerator * unit
  prove nanoseconds * below <= above * time.denominator * unit < (nanoseconds + unit) * below
}
