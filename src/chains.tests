import ./helpers { whole }

fn range(first: Int, last: Int) -> Range { Range { first: whole(first), last: whole(last) } }

test "a number is narrowed by those before it and by those after it" {
  chain = Chain {
    ranges: [range(3, 100), range(0, 100), range(0, 6)],
    steps: [range(1, 2), range(0, 1)],
  }

  expect chain.solve() == [range(3, 5), range(4, 6), range(4, 6)]
}

test "a chain may have no numbers" { expect Chain { ranges: [], steps: [] }.solve() == [] }

test "no step can be taken from an empty range of steps" {
  chain = Chain { ranges: [range(0, 9), range(0, 9)], steps: [range(1, 0)] }
  expect chain.solve() fails Unsolvable { at: 1 }
}

type Start = Int where -2 <= it <= 1
type Width = Int where 0 <= it <= 4
data Link { first: Start, values: Width, least_step: Start, steps: Width }
type Links = List<Link> where it.size <= 5

test "the values are those of every solution, when all are written out" (links: Links) {
  chain = Chain {
    ranges: links.map(link => range(link.first, link.first + link.values - 1)),
    steps: links[min(1, links.size)..].map(
      link => range(link.least_step, link.least_step + link.steps - 1)
    ),
  }

  var solutions: List<List<Int>> = [[]]
  for at, link in links {
    var longer = List<List<Int>>()
    for solution in solutions {
      for value in link.first..link.first + link.values {
        if at == 0 or 0 <= value - solution[at - 1] - link.least_step < link.steps {
          longer.push(solution + [value])
        }
      }
    }

    if longer.is_empty() {
      expect chain.solve() fails Unsolvable { at }
      return
    }

    solutions = longer
  }

  solved = chain.solve()
  expect solved.size == links.size
  for at, values in solved {
    used = Set.of(solutions.map(solution => solution[at])).keys().sorted()
    expect values == range(used[0], used[used.size - 1]) and values.size() == whole(used.size)
  }
}
