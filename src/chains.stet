// A chain is a row of whole numbers, each within a range, and each a limited step from the one
// before. This finds the values that each of them can have, without trying any one by one.
part proofs/chains

import big { Integer }

// Both ends are included. It's empty if `last` is less than `first`.
pub data Range { first: Integer, last: Integer }

pub spec fn Range.has(self, number: Int) -> Bool { @first.value() <= number <= @last.value() }

pub spec fn Range.count(self) -> Int { max(@last.value() - @first.value() + 1, 0) }

pub fn Range.is_empty(self) -> Bool { @first.compare(@last) > 0 }

pub fn Range.size(self) -> Integer {
  claim result.value() == @count()

  if @is_empty() { Integer.from_int(0) } else { @last.sub(@first).add_int(1) }
}

// The numbers that are in both ranges.
pub fn Range.overlap(self, other: Range) -> Range {
  claim result.first.value() == max(@first.value(), other.first.value())
  claim result.last.value() == min(@last.value(), other.last.value())

  Range {
    first: if @first.compare(other.first) >= 0 { @first } else { other.first },
    last: if @last.compare(other.last) <= 0 { @last } else { other.last },
  }
}

// Where a step can lead to from this range, if neither is empty.
fn Range.plus(self, step: Range) -> Range {
  Range { first: @first.add(step.first), last: @last.add(step.last) }
}

// Where a step into this range can come from, if neither is empty.
fn Range.minus(self, step: Range) -> Range {
  Range { first: @first.sub(step.last), last: @last.sub(step.first) }
}

// Number i is in `ranges[i]`, and the next one exceeds it by an amount that's in `steps[i]`.
pub data Chain { ranges: List<Range>, steps: List<Range> }
  where steps.size == max(ranges.size - 1, 0)

// Values for the numbers at the start of a chain, or for all of them. They have no limit.
pub spec data Row { values: List<Int> }

// Whether the first numbers can have these values, whatever comes after them.
pub spec fn Chain.allows(self, values: [Int]) -> Bool {
  values.size <= @ranges.size
    and (every i in 0..values.size { @ranges[i].has(values[i]) })
    and every i in 1..values.size { @steps[i - 1].has(values[i] - values[i - 1]) }
}

// Whether this many numbers at the start have a solution.
pub spec fn Chain.is_solvable(self, size: Int) -> Bool {
  any row: Row { @allows(row.values) and row.values.size == size }
}

// Whether the number has this value in some solution of the whole chain.
pub spec fn Chain.uses(self, at: Int, value: Int) -> Bool {
  any row: Row {
    @allows(row.values) and row.values.size == @ranges.size and row.values.get(at) == some(value)
  }
}

pub data Unsolvable { at: Size }

// For each number, the values that the numbers before it allow. It stops short at the first number
// that has none.
fn Chain.reachable(self) -> List<Range> {
  claim @leads_to(result)
  claim every row: Row {
    if @allows(row.values) { row.values.size <= result.size and holds(result, row.values) }
  }

  var reached = List<Range>()
  for at, range in @ranges {
    // Each value that's kept can be reached, and none that can be reached is dropped.
    invariant reached.size == at and @leads_to(reached)
    invariant every row: Row {
      if @allows(row.values) { holds(reached, row.values) }
    }

    if at > 0 and @steps[at - 1].is_empty() { break }
    values = if at > 0 { range.overlap(reached[at - 1].plus(@steps[at - 1])) } else { range }
    if values.is_empty() { break }
    reached.push(values)
  }

  reached
}

// For each number, the values that it has in some solution of the whole chain. A number only
// depends on the others through its two neighbors, so one pass in each direction is enough.
pub fn Chain.solve(self) -> List<Range> {
  claim succeeds == @is_solvable(@ranges.size)
  claim if succeeds { result.size == @ranges.size }
  claim if succeeds {
    every values in result { values.first.value() <= values.last.value() }
  }

  claim if succeeds {
    every at in 0..result.size {
      every value: Integer { result[at].has(value.value()) == @uses(at, value.value()) }
    }
  }

  // A failure gives the first position such that the numbers up to and including it have no
  // solution.
  claim if fails Unsolvable { at } {
    at < @ranges.size and @is_solvable(at) and not @is_solvable(at + 1)
  }

  var values = @reachable()
  proof reached_numbers_are_solvable(self, values)
  if values.size < @ranges.size { fail Unsolvable { at: values.size } }
  for at in reverse 0..@steps.size {
    // Each value can still be reached, and from `at` on, each also leads to the end.
    invariant values.size == @ranges.size and @leads_to(values)
    invariant every i in at..@steps.size { @leads_on(values, i) }
    invariant every row: Row {
      if @allows(row.values) and row.values.size == @ranges.size { holds(values, row.values) }
    }

    values[at] = values[at].overlap(values[at + 1].minus(@steps[at]))
  }

  prove every at in 0..values.size {
    every value: Integer {
      if values[at].has(value.value()) { @uses(at, value.value()) }
    }
  } by {
    every_value_is_used(self, values, at, value.value())
  }

  values
}
