part of chains

// Whether each value is in its range, as far as both lists go.
spec fn holds(ranges: [Range], values: [Int]) -> Bool {
  every i in 0..min(ranges.size, values.size) { ranges[i].has(values[i]) }
}

// Whether each range has values, all of them allowed, and each a step from some value before it.
spec fn Chain.leads_to(self, ranges: [Range]) -> Bool {
  ranges.size <= @ranges.size
    and (every i in 0..ranges.size {
      @ranges[i].first.value()
        <= ranges[i].first.value()
        <= ranges[i].last.value()
        <= @ranges[i].last.value()
    })
    and every i in 1..ranges.size {
      (before, step) = (ranges[i - 1], @steps[i - 1])
      step.first.value() <= step.last.value()
        and before.first.value() + step.first.value() <= ranges[i].first.value()
        and ranges[i].last.value() <= before.last.value() + step.last.value()
    }
}

// Whether each value in this range is a step from some value in the next.
spec fn Chain.leads_on(self, ranges: [Range], at: Int) -> Bool {
  0 <= at < min(@steps.size, ranges.size - 1)
    and ranges[at + 1].first.value() - @steps[at].last.value() <= ranges[at].first.value()
    and ranges[at].last.value() <= ranges[at + 1].last.value() - @steps[at].first.value()
}

// A solution up to this value, which takes the least possible value at each number before it.
spec fn Chain.row_up_to(self, ranges: [Range], at: Int, value: Int) -> [Int] {
  require @leads_to(ranges), 0 <= at < ranges.size, ranges[at].has(value)
  decreases at
  claim result.size == at + 1 and result[at] == value and @allows(result)

  if at == 0 { return [value] }
  before = max(ranges[at - 1].first.value(), value - @steps[at - 1].last.value())
  @row_up_to(ranges, at - 1, before) + [value]
}

// The same for the numbers after the ones that have values.
spec fn Chain.completed(self, ranges: [Range], values: [Int]) -> [Int] {
  require @leads_to(ranges), ranges.size == @ranges.size
  require every i in 0..@steps.size { @leads_on(ranges, i) }
  require values.size > 0, @allows(values), ranges[values.size - 1].has(values[values.size - 1])
  decreases ranges.size - values.size
  claim result.size == ranges.size and @allows(result) and values.is_prefix_of(result)

  at = values.size
  if at == ranges.size { return values }
  next = max(ranges[at].first.value(), values[at - 1] + @steps[at - 1].first.value())
  @completed(ranges, values + [next])
}

proof fn row_is_a_solution(chain: Chain, row: Row) {
  require chain.allows(row.values)
  claim chain.is_solvable(row.values.size)
}

proof fn reached_numbers_are_solvable(chain: Chain, ranges: [Range]) {
  require chain.leads_to(ranges)
  claim chain.is_solvable(ranges.size)

  if ranges.last() is some(last) {
    row_is_a_solution(chain, Row {
      values: chain.row_up_to(ranges, ranges.size - 1, last.first.value()),
    })
  } else {
    row_is_a_solution(chain, Row { values: [] })
  }
}

proof fn every_value_is_used(chain: Chain, ranges: [Range], at: Int, value: Int) {
  require chain.leads_to(ranges), ranges.size == chain.ranges.size
  require every i in 0..chain.steps.size { chain.leads_on(ranges, i) }
  require 0 <= at < ranges.size, ranges[at].has(value)
  claim chain.uses(at, value)

  row = Row { values: chain.completed(ranges, chain.row_up_to(ranges, at, value)) }
  prove chain.allows(row.values) and row.values.get(at) == some(value)
}
