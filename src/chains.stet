// A chain is a row of whole numbers, each within a range, and each a limited step from the one
// before. This finds the values that each of them can have, without trying any one by one.
import big { Integer }

// Both ends are included. It's empty if `last` is less than `first`.
pub data Range { first: Integer, last: Integer }

pub spec fn Range.has(self, number: Int) -> Bool { @first.value() <= number <= @last.value() }

pub fn Range.is_empty(self) -> Bool { @first.compare(@last) > 0 }

pub fn Range.size(self) -> Integer {
  if @is_empty() { Integer.from_int(0) } else { @last.sub(@first).add_int(1) }
}

// The numbers that are in both ranges.
pub fn Range.overlap(self, other: Range) -> Range {
  Range {
    first: if @first.compare(other.first) >= 0 { @first } else { other.first },
    last: if @last.compare(other.last) <= 0 { @last } else { other.last },
  }
}

// Where a step can lead to from this range, if neither is empty.
fn Range.plus(self, step: Range) -> Range {
  Range { first: @first.add(step.first), last: @last.add(step.last) }
}

// Where a step into this range can come from, if neither is empty.
fn Range.minus(self, step: Range) -> Range {
  Range { first: @first.sub(step.last), last: @last.sub(step.first) }
}

// Number i is in `ranges[i]`, and the next one exceeds it by an amount that's in `steps[i]`.
pub data Chain { ranges: List<Range>, steps: List<Range> }
  where steps.size == max(ranges.size - 1, 0)

// `at` is the first position such that the numbers up to and including it have no solution.
pub data Unsolvable { at: Size }

// For each number, the values that the numbers before it allow.
fn Chain.reachable(self) -> List<Range> {
  var reached = List<Range>()
  for at, range in @ranges {
    if at > 0 and @steps[at - 1].is_empty() { fail Unsolvable { at } }
    values = if at > 0 { range.overlap(reached[at - 1].plus(@steps[at - 1])) } else { range }
    if values.is_empty() { fail Unsolvable { at } }
    reached.push(values)
  }

  reached
}

// For each number, the values that it has in some solution of the whole chain. A number only
// depends on the others through its two neighbors, so one pass in each direction is enough.
pub fn Chain.solve(self) -> List<Range> {
  var values = @reachable()
  for at in reverse 0..@steps.size {
    values[at] = values[at].overlap(values[at + 1].minus(@steps[at]))
  }

  values
}
