part of readings

// Whether the range holds just the steps that may be taken between wraps that fit the two entries.
spec fn Limits.is_step(self, earlier: Entry, later: Entry, step: Range) -> Bool {
  every from: Whole, to: Whole {
    if @fits(earlier, from.value) and @fits(later, to.value) {
      step.has(to.value - from.value) == @may_pass(
        @ticks_of(later, to.value) - @ticks_of(earlier, from.value),
        later.position - earlier.position,
      )
    }
  }
}

// The same time passes in `ticks` at this rate as in `lead / parts` seconds.
proof fn gaps_agree(
  ticks: Int,
  rate: clocks.Rate,
  lead: Int,
  parts: Int,
  gap: Fraction,
  gaps: Int,
) {
  spec (above, below) = (gap.numerator.value(), gap.denominator.value())

  require parts > 0, ticks * rate.seconds.value() * parts == lead * rate.ticks.value()

  claim (ticks * (below * rate.seconds.value()) <= above * gaps * rate.ticks.value())
    == (lead * below <= gaps * above * parts)

  spec spare_ticks = above * gaps * rate.ticks.value() - ticks * (below * rate.seconds.value())
  spec spare_seconds = gaps * above * parts - lead * below
  prove spare_ticks * parts == spare_seconds * rate.ticks.value()
  scaling_keeps_order(spare_ticks, 0, parts)
}
