// Finds the candidates that some reading of a whole log uses.
//
// A reading comes down to a number of wraps for each entry. The years and the known dates limit
// each number, and the order and the gap limit the step from one to the next. So they form a chain.
import big { Integer }
import ./chains { Chain, Range }
import ./exact { Fraction }
import ./logs { Entry }
import ./search { Search }

// `max_gap` is the most seconds from one entry until the next, if there's a limit.
pub data Limits { search: read Search, max_gap: Fraction? }

// The entries up to and including this line have no reading, and those before it have one.
pub data NoReading { line_number: Int }

// The entry's wraps, whatever the other entries say.
fn Limits.own_wraps(self, entry: Entry) -> Range {
  ticks = entry.fields.known.narrow(@search.clock, @search.ticks)
  search.wraps_into(@search.clock, entry.fields.count, ticks)
}

// The most ticks that may pass in this many gaps. It's rounded only once, since the refused entries
// in between needn't be on ticks.
fn Limits.most_ticks(self, gaps: Int) -> Integer {
  seconds = @max_gap else return @search.ticks.last.sub(@search.ticks.first)
  rate = @search.clock.rate
  exact.divide(
    seconds.numerator.mul_int(gaps).mul(rate.ticks),
    seconds.denominator.mul(rate.seconds),
  ).quotient
}

// How many more wraps an entry may have than the one before it.
fn Limits.step(self, earlier: Entry, later: Entry) -> Range {
  ticks = Range { first: Integer.from_int(0), last: @most_ticks(later.position - earlier.position) }
  search.wraps_into(@search.clock, later.fields.count.sub(earlier.fields.count), ticks)
}

// For each entry, the wraps of the candidates that some reading uses.
pub fn Limits.resolve(self, entries: [Entry]) -> List<Range> {
  chain = Chain {
    ranges: entries.map(entry => @own_wraps(entry)),
    steps: List.filled_by(max(entries.size - 1, 0), at => @step(entries[at], entries[at + 1])),
  }

  chain.solve() catch e { fail NoReading { line_number: entries[e.at].line_number } }
}
