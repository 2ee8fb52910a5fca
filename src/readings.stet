// Finds the candidates that some reading of a whole log uses.
//
// A reading comes down to a number of wraps for each entry. The years and the known dates limit
// each number, and the order and the gap limit the step from one to the next. So they form a chain.
part proofs/readings

import big { Integer }
import ./chains { Chain, Range, Row }
import ./clocks
import ./exact { Fraction, Whole }
import ./logs { Entry }
import ./periods
import ./search { Candidate, Search }

// `max_gap` is the most seconds from one entry until the next, if there's a limit.
pub data Limits { search: read Search, max_gap: Fraction? }

spec fn Limits.ticks_of(self, entry: Entry, wraps: Int) -> Int {
  @search.clock.unwrapped(entry.fields.count.value(), wraps)
}

// Whether this many wraps put the entry within the years and its known dates.
pub spec fn Limits.fits(self, entry: Entry, wraps: Int) -> Bool {
  @search.clock.can_wrap(wraps)
    and @search.ticks.has(@ticks_of(entry, wraps))
    and entry.fields.known.admits(@search.clock, @ticks_of(entry, wraps))
}

// Whether this many ticks may pass in this many gaps.
pub spec fn Limits.may_pass(self, ticks: Int, gaps: Int) -> Bool {
  rate = @search.clock.rate
  ticks >= 0
    and if @max_gap is some(seconds) {
      ticks * (seconds.denominator.value() * rate.seconds.value())
        <= seconds.numerator.value() * gaps * rate.ticks.value()
    }
}

// Whether these wraps are a reading of the first entries, with one number for each.
pub spec fn Limits.is_reading(self, entries: [Entry], wraps: [Int]) -> Bool {
  wraps.size <= entries.size
    and (every i in 0..wraps.size { @fits(entries[i], wraps[i]) })
    and every i in 1..wraps.size {
      @may_pass(
        @ticks_of(entries[i], wraps[i]) - @ticks_of(entries[i - 1], wraps[i - 1]),
        entries[i].position - entries[i - 1].position,
      )
    }
}

// Whether this many entries at the start have a reading.
pub spec fn Limits.has_reading(self, entries: [Entry], size: Int) -> Bool {
  any row: Row { @is_reading(entries, row.values) and row.values.size == size }
}

// Whether some reading of the whole log gives this entry this many wraps.
pub spec fn Limits.uses(self, entries: [Entry], at: Int, wraps: Int) -> Bool {
  any row: Row {
    @is_reading(entries, row.values)
      and row.values.size == entries.size
      and row.values.get(at) == some(wraps)
  }
}

// A reading is defined by ticks. These two say that it's the same by dates and times.
pub proof fn fitting_follows_dates(limits: Limits, entry: Entry, candidate: Candidate) {
  require entry.fields.known.is_counted_by(limits.search.clock.calendar)
  require search.could_mean(limits.search.clock, entry.fields.count, candidate)
  claim limits.fits(entry, candidate.wraps.value())
    == (limits.search.years.include(candidate.instant)
      and entry.fields.known.includes(candidate.instant))

  periods.ticks_agree_with_dates(
    entry.fields.known,
    limits.search.clock,
    candidate.ticks.value(),
    candidate.instant,
  )
}

pub proof fn passing_follows_times(
  limits: Limits,
  earlier: Candidate,
  later: Candidate,
  gaps: Int,
) {
  spec clock = limits.search.clock
  spec (a, b) = (earlier.instant, later.instant)
  spec parts = b.seconds.denominator.value() * a.seconds.denominator.value()

  require clock.reaches(earlier.ticks.value(), a), clock.reaches(later.ticks.value(), b)

  claim limits.may_pass(later.ticks.value() - earlier.ticks.value(), gaps)
    == (not b.precedes(a)
      and if limits.max_gap is some(seconds) {
        clocks.lead(clock.calendar, b, a) * seconds.denominator.value()
          <= gaps * seconds.numerator.value() * parts
      })

  clocks.ticks_follow_time(clock, later.ticks.value(), b, earlier.ticks.value(), a)
  clocks.ticks_measure_seconds(clock, later.ticks.value(), b, earlier.ticks.value(), a)
  if limits.max_gap is some(seconds) {
    gaps_agree(
      later.ticks.value() - earlier.ticks.value(),
      clock.rate,
      clocks.lead(clock.calendar, b, a),
      parts,
      seconds,
      gaps,
    )
  }
}

// The entry's wraps, whatever the other entries say.
fn Limits.own_wraps(self, entry: Entry) -> Range {
  claim every wraps: Whole { result.has(wraps.value) == @fits(entry, wraps.value) }

  ticks = entry.fields.known.narrow(@search.clock, @search.ticks)
  search.wraps_into(@search.clock, entry.fields.count, ticks)
}

// The most ticks that may pass in this many gaps. It's rounded only once, since the refused entries
// in between needn't be on ticks. With no limit, it's all that the years have room for.
fn Limits.most_ticks(self, gaps: Int) -> Integer {
  claim every ticks: Whole {
    if ticks.value <= @search.ticks.last.value() - @search.ticks.first.value() {
      (0 <= ticks.value <= result.value()) == @may_pass(ticks.value, gaps)
    }
  }

  seconds = @max_gap else return @search.ticks.last.sub(@search.ticks.first)
  rate = @search.clock.rate
  exact.divide(
    seconds.numerator.mul_int(gaps).mul(rate.ticks),
    seconds.denominator.mul(rate.seconds),
  ).quotient
}

// How many more wraps an entry may have than the one before it.
fn Limits.step(self, earlier: Entry, later: Entry) -> Range {
  claim @is_step(earlier, later, result)

  ticks = Range { first: Integer.from_int(0), last: @most_ticks(later.position - earlier.position) }
  search.wraps_into(@search.clock, later.fields.count.sub(earlier.fields.count), ticks)
}

fn Limits.chain(self, entries: [Entry]) -> Chain {
  claim result.ranges.size == entries.size
  claim every row: Row {
    result.allows(row.values) == @is_reading(entries, row.values)
  }

  Chain {
    ranges: entries.map(entry => @own_wraps(entry)),
    steps: List.filled_by(max(entries.size - 1, 0), at => @step(entries[at], entries[at + 1])),
  }
}

pub data NoReading { line_number: Int }

// For each entry, the wraps of the candidates that some reading uses.
pub fn Limits.resolve(self, entries: [Entry]) -> List<Range> {
  claim succeeds == @has_reading(entries, entries.size)
  claim if succeeds { result.size == entries.size }
  claim if succeeds {
    every at in 0..result.size {
      every wraps: Integer {
        result[at].has(wraps.value()) == @uses(entries, at, wraps.value())
      }
    }
  }

  // No entry goes without a candidate, or gets one that goes against its own line.
  claim if succeeds {
    every at, wraps in result {
      wraps.first.value() <= wraps.last.value()
        and search.are_possible(@search.clock, wraps)
        and @fits(entries[at], wraps.first.value())
        and @fits(entries[at], wraps.last.value())
    }
  }

  // A failure gives the first line such that the entries up to and including it have no reading.
  claim if fails NoReading { line_number } {
    any at, entry in entries {
      entry.line_number == line_number
        and @has_reading(entries, at)
        and not @has_reading(entries, at + 1)
    }
  }

  @chain(entries).solve() catch e { fail NoReading { line_number: entries[e.at].line_number } }
}
