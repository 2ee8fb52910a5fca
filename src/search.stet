// Finds every time that a count could mean, within a range of years.
part proofs/search

import big { Integer }
import ./calendars
import ./clocks { Instant, LegacyClock }
import ./dates { Date }
import ./exact

// Both ends are included.
pub data Years { first: Integer, last: Integer } where first.compare(last) <= 0

pub spec fn Years.include(self, instant: Instant) -> Bool {
  @first.value() <= instant.date.year.value() <= @last.value()
}

// One meaning of a count: the counter had wrapped `wraps` times, after `ticks` ticks in all.
pub data Candidate { wraps: Integer, ticks: Integer, instant: Instant }

pub spec fn could_mean(clock: LegacyClock, count: Integer, candidate: Candidate) -> Bool {
  clock.reaches(candidate.ticks.value(), candidate.instant)
    and clock.shows(count.value(), candidate.wraps.value(), candidate.ticks.value())
}

// More wraps always mean a later date and time, and a number of wraps has only one of those.
pub proof fn wraps_follow_time(clock: LegacyClock, count: Integer, a: Candidate, b: Candidate) {
  require could_mean(clock, count, a), could_mean(clock, count, b)
  claim (a.wraps.value() < b.wraps.value()) == a.instant.precedes(b.instant)
  claim (a.wraps.value() == b.wraps.value()) == a.instant.coincides(b.instant)

  clocks.ticks_follow_time(clock, a.ticks.value(), a.instant, b.ticks.value(), b.instant)
  if clock.wrap is some(wrap) {
    scaling_keeps_order(a.wraps.value(), b.wraps.value(), wrap.value())
  }
}

// The ticks from `first_tick` up to `end_tick` are the ones that fall in the years.
pub type Search {
  pub readonly clock: LegacyClock,
  pub readonly years: Years,
  first_tick: Integer,
  end_tick: Integer,
}
  claim every ticks: Integer, instant: Instant {
    if @clock.reaches(ticks.value(), instant) {
      @years.include(instant) == (@first_tick.value() <= ticks.value() < @end_tick.value())
    }
  }

// Whether this is one of the count's candidates: a time that it could mean, within the years.
pub spec fn Search.admits(self, count: Integer, candidate: Candidate) -> Bool {
  could_mean(@clock, count, candidate) and @years.include(candidate.instant)
}

pub fn Search.new(clock: LegacyClock, years: Years) -> Search {
  claim result.clock == clock and result.years == years

  first_tick = first_tick_from(clock, years.first)
  end_tick = first_tick_from(clock, years.last.add_int(1))
  Search { clock, years, first_tick, end_tick }
}

fn first_tick_from(clock: LegacyClock, year: Integer) -> Integer {
  claim every ticks: Integer, instant: Instant {
    if clock.reaches(ticks.value(), instant) {
      (ticks.value() >= result.value()) == (instant.date.year.value() >= year.value())
    }
  }

  // A clock may count a fictitious January 0, so that's where a year starts.
  start = clocks.midnight(Date { year, month: 1, day: 0 })
  exact_ticks = clock.ticks_at(start)
  first = exact.divide_rounding_up(exact_ticks.numerator, exact_ticks.denominator)
  prove every ticks: Integer, instant: Instant {
    if clock.reaches(ticks.value(), instant) {
      (ticks.value() >= first.value()) == (instant.date.year.value() >= year.value())
    }
  } by {
    year_starts_at_first_tick(clock, start, first.value(), instant, ticks.value())
  }

  first
}

// A count's candidates, oldest first. There may be too many to hold, so they're made one by one.
pub type Candidates {
  pub readonly clock: read LegacyClock,
  pub readonly count: Integer,
  next_wraps: Integer,
  end_wraps: Integer,
}
  claim if @clock.wrap is none { 0 <= @next_wraps.value() and @end_wraps.value() <= 1 }

// Whether the candidate with this many wraps is still to come.
pub spec fn Candidates.will_give(self, wraps: Integer) -> Bool {
  @next_wraps.value() <= wraps.value() < @end_wraps.value()
}

pub fn Search.candidates(self, count: Integer) -> Candidates {
  // No candidate in the years is missed, and none outside them is given.
  claim every candidate: Candidate {
    if could_mean(@clock, count, candidate) {
      result.will_give(candidate.wraps) == @years.include(candidate.instant)
    }
  }

  claim result.clock == @clock and result.count == count

  (next_wraps, end_wraps) = if @clock.wrap is some(wrap) {
    (wraps_to_reach(@first_tick, count, wrap), wraps_to_reach(@end_tick, count, wrap))
  } else {
    is_in_range = @first_tick.compare(count) <= 0 and count.compare(@end_tick) < 0
    (Integer.from_int(0), Integer.from_int(if is_in_range { 1 } else { 0 }))
  }

  Candidates { clock: @clock, count, next_wraps, end_wraps }
}

// The fewest wraps that bring the count to at least `ticks`.
fn wraps_to_reach(ticks: Integer, count: Integer, wrap: exact.Positive) -> Integer {
  claim every wraps: Integer {
    (wraps.value() >= result.value())
      == (count.value() + wraps.value() * wrap.value() >= ticks.value())
  }

  exact.divide_rounding_up(ticks.sub(count), wrap)
}

pub Candidates is Iterator {
  fn next(edit self) -> Candidate? {
    claim @clock == old @clock and @count == old @count
    claim if result is none {
      every wraps: Integer { not (old self).will_give(wraps) }
    }

    // The candidate is right, and is the earliest that was left. All the later ones are still left.
    claim if result is some(candidate) {
      could_mean(@clock, @count, candidate) and (old self).will_give(candidate.wraps)
    }

    claim if result is some(candidate) {
      every wraps: Integer {
        (old self).will_give(wraps)
            == (wraps.value() == candidate.wraps.value() or @will_give(wraps))
          and if @will_give(wraps) { wraps.value() > candidate.wraps.value() }
      }
    }

    // Each one that's left is later by its date and time, and not only by its wraps.
    claim every later: Candidate {
      if result is some(candidate)
          and could_mean(@clock, @count, later)
          and @will_give(later.wraps) {
        candidate.instant.precedes(later.instant)
      }
    } by {
      if result is some(candidate) { wraps_follow_time(@clock, @count, candidate, later) }
    }

    if @next_wraps.compare(@end_wraps) >= 0 { return none }
    following = @next_wraps.add_int(1)
    wraps = replace(edit @next_wraps, following)
    ticks = if @clock.wrap is some(wrap) { @count.add(wraps.mul(wrap)) } else { @count }
    Candidate { wraps, ticks, instant: @clock.instant_at(ticks) }
  }
}
