// Finds every time that a count could mean, within a range of years.
part proofs/search

import big { Integer }
import ./calendars
import ./chains { Range }
import ./clocks { Instant, LegacyClock }
import ./dates { Date }
import ./exact { Whole }

// Both ends are included.
pub data Years { first: Integer, last: Integer } where first.compare(last) <= 0

pub spec fn Years.include_day(self, date: Date) -> Bool {
  @first.value() <= date.year.value() <= @last.value()
}

pub spec fn Years.include(self, instant: Instant) -> Bool { @include_day(instant.date) }

pub fn Years.has(self, date: Date) -> Bool {
  claim result == @include_day(date)

  @first.compare(date.year) <= 0 and date.year.compare(@last) <= 0
}

// One meaning of a count: the counter had wrapped `wraps` times, after `ticks` ticks in all.
pub data Candidate { wraps: Integer, ticks: Integer, instant: Instant }

pub spec fn could_mean(clock: LegacyClock, count: Integer, candidate: Candidate) -> Bool {
  clock.reaches(candidate.ticks.value(), candidate.instant)
    and clock.shows(count.value(), candidate.wraps.value(), candidate.ticks.value())
}

// More wraps always mean a later date and time, and a number of wraps has only one of those.
pub proof fn wraps_follow_time(clock: LegacyClock, count: Integer, a: Candidate, b: Candidate) {
  require could_mean(clock, count, a), could_mean(clock, count, b)
  claim (a.wraps.value() < b.wraps.value()) == a.instant.precedes(b.instant)
  claim (a.wraps.value() == b.wraps.value()) == a.instant.coincides(b.instant)

  clocks.ticks_follow_time(clock, a.ticks.value(), a.instant, b.ticks.value(), b.instant)
  if clock.wrap is some(wrap) {
    scaling_keeps_order(a.wraps.value(), b.wraps.value(), wrap.value())
  }
}

// `ticks` are the ones that fall in the years.
pub type Search {
  pub readonly clock: LegacyClock,
  pub readonly years: Years,
  pub readonly ticks: Range,
}
  claim every ticks: Integer, instant: Instant {
    if @clock.reaches(ticks.value(), instant) {
      @years.include(instant) == @ticks.has(ticks.value())
    }
  }

// Whether this is one of the count's candidates: a time that it could mean, within the years.
pub spec fn Search.admits(self, count: Integer, candidate: Candidate) -> Bool {
  could_mean(@clock, count, candidate) and @years.include(candidate.instant)
}

pub fn Search.new(clock: LegacyClock, years: Years) -> Search {
  claim result.clock == clock and result.years == years

  first = first_tick_of_year(clock, years.first)
  last = first_tick_of_year(clock, years.last.add_int(1)).sub_int(1)
  Search { clock, years, ticks: Range { first, last } }
}

fn first_tick_of_year(clock: LegacyClock, year: Integer) -> Integer {
  claim every ticks: Integer, instant: Instant {
    if clock.reaches(ticks.value(), instant) {
      (ticks.value() >= result.value()) == (instant.date.year.value() >= year.value())
    }
  }

  // A clock may count a fictitious January 0, so that's where a year starts.
  start = clocks.midnight(Date { year, month: 1, day: 0 })
  first = clock.first_tick_from(start)
  prove every ticks: Integer, instant: Instant {
    if clock.reaches(ticks.value(), instant) {
      (ticks.value() >= first.value()) == (instant.date.year.value() >= year.value())
    }
  } by {
    year_starts_on_january_0(clock, start, instant, ticks.value())
  }

  first
}

// A count's candidates, oldest first. There may be too many to hold, so they're made one by one.
pub type Candidates {
  pub readonly clock: read LegacyClock,
  pub readonly count: Integer,
  pub readonly wraps: Range,
}
  claim are_possible(@clock, @wraps)

pub spec fn are_possible(clock: LegacyClock, wraps: Range) -> Bool {
  if clock.wrap is none { 0 <= wraps.first.value() and wraps.last.value() <= 0 }
}

// Whether the candidate with this many wraps is still to come.
pub spec fn Candidates.will_give(self, wraps: Integer) -> Bool { @wraps.has(wraps.value()) }

pub fn Candidates.new(clock: LegacyClock, count: Integer, take wraps: Range) -> Candidates {
  proved require are_possible(clock, wraps)

  Candidates { clock, count, wraps }
}

pub fn Search.candidates(self, count: Integer) -> Candidates {
  // No candidate in the years is missed, and none outside them is given.
  claim every candidate: Candidate {
    if could_mean(@clock, count, candidate) {
      result.will_give(candidate.wraps) == @years.include(candidate.instant)
    }
  }

  claim result.clock == @clock and result.count == count

  wraps = wraps_into(@clock, count, @ticks)

  // This names the number to apply wraps_into's claim to, which saves a long search.
  prove every candidate: Candidate {
    if could_mean(@clock, count, candidate) {
      wraps.has(candidate.wraps.value()) == @ticks.has(candidate.ticks.value())
    }
  } by {
    spec number = Whole { value: candidate.wraps.value() }
    prove wraps.has(number.value) == @ticks.has(@clock.unwrapped(count.value(), number.value))
  }

  Candidates(@clock, count, wraps)
}

// The numbers of wraps that bring the count into a range of ticks.
pub fn wraps_into(clock: LegacyClock, count: Integer, ticks: Range) -> Range {
  claim every wraps: Whole {
    result.has(wraps.value)
      == (clock.can_wrap(wraps.value) and ticks.has(clock.unwrapped(count.value(), wraps.value)))
  }

  if clock.wrap is some(wrap) {
    Range {
      first: exact.divide_rounding_up(ticks.first.sub(count), wrap),
      last: exact.divide(ticks.last.sub(count), wrap).quotient,
    }
  } else {
    is_in_range = ticks.first.compare(count) <= 0 and count.compare(ticks.last) <= 0
    Range { first: Integer.from_int(0), last: Integer.from_int(if is_in_range { 0 } else { -1 }) }
  }
}

pub Candidates is Iterator {
  fn next(edit self) -> Candidate? {
    claim @clock == old @clock and @count == old @count
    claim if result is none {
      every wraps: Integer { not (old self).will_give(wraps) }
    }

    // The candidate is right, and is the earliest that was left. All the later ones are still left.
    claim if result is some(candidate) {
      could_mean(@clock, @count, candidate) and (old self).will_give(candidate.wraps)
    }

    claim if result is some(candidate) {
      every wraps: Integer {
        (old self).will_give(wraps)
            == (wraps.value() == candidate.wraps.value() or @will_give(wraps))
          and if @will_give(wraps) { wraps.value() > candidate.wraps.value() }
      }
    }

    // Each one that's left is later by its date and time, and not only by its wraps.
    claim every later: Candidate {
      if result is some(candidate)
          and could_mean(@clock, @count, later)
          and @will_give(later.wraps) {
        candidate.instant.precedes(later.instant)
      }
    } by {
      if result is some(candidate) { wraps_follow_time(@clock, @count, candidate, later) }
    }

    if @wraps.is_empty() { return none }
    following = @wraps.first.add_int(1)
    wraps = replace(edit @wraps.first, following)
    ticks = if @clock.wrap is some(wrap) { @count.add(wraps.mul(wrap)) } else { @count }
    Candidate { wraps, ticks, instant: @clock.instant_at(ticks) }
  }
}
