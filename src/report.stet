// Writes the header, and a line for each candidate of a count or of a log's entry.
import big { Integer }
import ./chains { Range }
import ./clocks { Instant, LegacyClock }
import ./columns
import ./lines { Column, Line }
import ./logs { Entry }
import ./rounding { Places, RoundedTime }
import ./search { Candidate, Candidates, Search }

// `target` is the clock to restate the candidates on, if there is one. Without `places`, times are
// rounded down to the nanosecond.
pub data Report { search: Search, target: LegacyClock?, places: Places? = none }

pub fn Report.write_header<E>(self, leading_titles: [Text], write: fn([u8]) fails E) {
  claim before columns.header(titles, target) { titles == leading_titles and target == @target }
  claim columns.header.calls.size == 1

  write(columns.header(leading_titles, @target))
}

fn Report.shown_time(self, instant: Instant) -> RoundedTime {
  claim match @places {
    none => result.is_rounded_down_from(instant)
    some(places) => result == rounding.to_nearest(instant, places, @search)
  }

  places = @places else return rounding.down_to_nanosecond(instant)
  rounding.to_nearest(instant, places, @search)
}

// Claims can't see the calls of `write`, so they speak of the calls of these two, and of
// Line.write_to.
fn Report.write_candidate<E>(
  self,
  leading: [Column],
  candidate: Candidate,
  write: fn([u8]) fails E,
) {
  claim before columns.candidate_line(_, _, time, _) {
    Report.shown_time(self, candidate.instant) returned time
  }

  claim before Line.write_to(line, _) {
    columns.candidate_line(leading, candidate, _, @target) returned line
  }

  claim Line.write_to.calls.size == 1 and succeeds == Line.write_to returned _

  shown = @shown_time(candidate.instant)
  columns.candidate_line(leading, candidate, shown, @target).write_to(write)
}

fn Report.write_no_candidate<E>(self, count_text: Str, write: fn([u8]) fails E) {
  claim before Line.write_to(line, _) {
    columns.line_without_candidate(count_text, @target) returned line
  }

  claim Line.write_to.calls.size == 1 and succeeds == Line.write_to returned _

  columns.line_without_candidate(count_text, @target).write_to(write)
}

// Writes a line for each candidate, or one to say that there's none. `count_text` is the count as
// the user wrote it.
pub fn Report.write_count<E>(self, count_text: Str, count: Integer, write: fn([u8]) fails E) {
  // Only a time in the years that the count could mean gets a line.
  claim before Report.write_candidate(report, given, candidate, _) {
    report == self and given == [count_text] and @search.admits(count, candidate)
  }

  // Each line has a later date and time than all those before it, so none is listed twice.
  claim before Report.write_candidate(_, _, candidate, _) {
    every Report.write_candidate(_, _, earlier, _) returned _ {
      earlier.instant.precedes(candidate.instant)
    }
  }

  // None is missed, unless writing fails.
  claim if succeeds {
    every wanted: Candidate {
      if @search.admits(count, wanted) {
        any Report.write_candidate(_, _, listed, _) returned _ {
          listed.instant.coincides(wanted.instant)
        }
      }
    }
  }

  // The line that says there's none is true, and a count always gets one kind of line.
  claim before Report.write_no_candidate(report, text, _) {
    report == self
      and text == count_text
      and every wanted: Candidate { not @search.admits(count, wanted) }
  }

  claim if succeeds {
    Report.write_no_candidate.calls.size == Int(not Report.write_candidate called)
  }

  claim if succeeds {
    Report.write_candidate never failed and Report.write_no_candidate never failed
  }

  // The search goes on after the last candidate too, so main.stet's rule on `next` covers them all.
  claim if succeeds {
    after Report.write_candidate returned _ { search.Candidates.next called }
  }

  leading: [Column; 1] = [count_text.bytes]
  var has_candidate = false
  spec all = @search.candidates(count)
  for candidate in @search.candidates(count) {
    invariant has_candidate == Report.write_candidate called
    invariant every wraps: Integer {
      if _rest.will_give(wraps) { all.will_give(wraps) }
    }

    invariant every wanted: Candidate {
      if @search.admits(count, wanted) and not _rest.will_give(wanted.wraps) {
        any Report.write_candidate(_, _, listed, _) returned _ {
          listed.instant.coincides(wanted.instant)
        }
      }
    }

    invariant every Report.write_candidate(_, _, earlier, _) returned _ {
      every later: Candidate {
        if search.could_mean(@search.clock, count, later) and _rest.will_give(later.wraps) {
          earlier.instant.precedes(later.instant)
        }
      }
    }

    prove every wanted: Candidate {
      if @search.admits(count, wanted) and wanted.wraps.value() == candidate.wraps.value() {
        candidate.instant.coincides(wanted.instant)
      }
    } by {
      search.wraps_follow_time(@search.clock, count, candidate, wanted)
    }

    @write_candidate(leading, candidate, write)
    has_candidate = true
  }

  if not has_candidate { @write_no_candidate(count_text, write) }
}

// Writes a line for each of the entry's candidates that has one of these numbers of wraps.
pub fn Report.write_entry<E>(self, entry: Entry, wraps: Range, write: fn([u8]) fails E) {
  proved require search.are_possible(@search.clock, wraps)

  // Each number of wraps gets one line, in order, unless writing fails.
  claim before Report.write_candidate(report, given, candidate, _) {
    report == self
      and columns.of_entry(entry, wraps) returned given
      and search.could_mean(@search.clock, entry.fields.count, candidate)
      and wraps.has(candidate.wraps.value())
      and candidate.wraps.value() == wraps.first.value() + Report.write_candidate.calls.size
  }

  claim if succeeds {
    Report.write_candidate.calls.size == wraps.count() and Report.write_candidate never failed
  }

  // As in write_count, this lets main.stet's rule on `next` cover the last line too.
  claim if succeeds {
    after Report.write_candidate returned _ { search.Candidates.next called }
  }

  leading = columns.of_entry(entry, wraps)
  for candidate in Candidates(@search.clock, entry.fields.count, wraps) {
    invariant _rest.wraps.first.value() == wraps.first.value() + Report.write_candidate.calls.size
    invariant _rest.wraps.last == wraps.last and Report.write_candidate.calls.size <= wraps.count()

    @write_candidate(leading, candidate, write)
  }
}
