// Writes candidates as lines of tab-separated columns.
part proofs/report

import big { Integer }
import ./calendars { Calendar }
import ./chains { Range }
import ./clocks { Instant, LegacyClock }
import ./descriptions
import ./exact { Fraction }
import ./logs { Entry }
import ./periods { Period }
import ./restate
import ./rounding { Places, RoundedTime }
import ./search { Candidate, Candidates, Search }
import ./spelling

// `target` is the clock to restate the candidates on, if there is one. Without `places`, times are
// rounded down to the nanosecond.
pub data Report {
  search: Search,
  target: LegacyClock?,
  is_log: Bool = false,
  places: Places? = none,
}

fn Report.header(self) -> Text {
  entry = if @is_log { "entry\tcandidates\t" } else { "" }
  "{entry}count\twraps\ttime{if @target is none { "" } else { "\tto_count\tto_wraps" }}\tnotes\n"
}

pub fn Report.write_header<E>(self, write: fn([u8]) fails E) {
  claim before Report.header(report) { report == self }
  claim Report.header.calls.size == 1

  write(@header())
}

fn whole_time_of_day(seconds: Int) -> Text {
  proved require 0 <= seconds < 24 * 60 * 60
  claim spelling.whole_seconds_value(result) == some(seconds)

  (hour, minute, second) = (seconds / 3600, seconds / 60 % 60, seconds % 60)
  proof spelling.whole_seconds_read_back(hour, minute, second)
  "{hour.zero_pad(2)}:{minute.zero_pad(2)}:{second.zero_pad(2)}"
}

// Whether the text is a time of day with just this many places, and this many units of the last.
spec fn is_time_of_day(text: [u8], units: Int, places: Places) -> Bool {
  text.size == (if places == 0 { 8 } else { 9 + places })
    and spelling.time_value(text) is some(seconds)
    and seconds.equals(units, Int(10).power(places))
}

fn time_of_day(units: Int, places: Places) -> Text {
  proved require 0 <= units < 24 * 60 * 60 * Int(10).power(places)
  claim is_time_of_day(result, units, places)

  per_second = Int(10).pow(places)
  whole = whole_time_of_day(units / per_second)
  proof if places > 0 { spelling.places_read_back(units % per_second, places) }
  if places == 0 { whole } else { "{whole}.{(units % per_second).zero_pad(places)}" }
}

// Whether the text is the date, a T, and the time of day.
spec fn is_timestamp(text: [u8], time: RoundedTime) -> Bool {
  (date, some(rest)) = text.cut('T') else return false
  time.date.is_written_as(date) and is_time_of_day(rest, time.units, time.places)
}

fn timestamp(time: RoundedTime) -> Text {
  proved require time.is_within_its_day()
  claim is_timestamp(result, time)

  (date_text, time_text) = ("{time.date}", time_of_day(time.units, time.places))
  proof spelling.date_ends_before_t(date_text, time_text)
  "{date_text}T{time_text}"
}

// A note on rounding holds the nanoseconds, or the part of a tick, that were dropped or added.
type Note =
  | fictitious_day
  | before_the_epoch
  | time_rounded_down(Fraction)
  | time_rounded_up(Fraction)
  | count_rounded(Fraction)
  | no_such_day
  | no_candidate

spec fn has_amount(text: [u8], before: [u8], amount: Fraction, after: [u8]) -> Bool {
  text.size >= before.size + after.size
    and text.starts_with(before)
    and amount.is_written_as(text[before.size..text.size - after.size])
    and text.ends_with(after)
}

fn Note.text(self) -> Text {
  claim match self {
    :fictitious_day => result == "fictitious day"
    :before_the_epoch => result == "before the epoch"
    :time_rounded_down(dropped) =>
      dropped.numerator.value() < 0 or has_amount(result, "time rounded down by ", dropped, " ns")
    :time_rounded_up(added) =>
      added.numerator.value() < 0 or has_amount(result, "time rounded up by ", added, " ns")
    :count_rounded(dropped) => dropped.numerator.value() < 0
      or has_amount(result, "to_count rounded down by ", dropped, " tick")
    :no_such_day => result == "the other clock has no such day"
    :no_candidate => result == "no candidate in these years"
  }

  match self {
    :fictitious_day => "fictitious day"
    :before_the_epoch => "before the epoch"
    :time_rounded_down(dropped) => "time rounded down by {dropped} ns"
    :time_rounded_up(added) => "time rounded up by {added} ns"
    :count_rounded(dropped) => "to_count rounded down by {dropped} tick"
    :no_such_day => "the other clock has no such day"
    :no_candidate => "no candidate in these years"
  }
}

// A line, or a part of one. The notes come last. A column that has nothing to say holds a dash.
// Columns are bytes, since an entry's name needn't be UTF-8.
type Line { columns: List<List<u8>>, notes: List<Note> = [] }

fn Line.append(edit self, take more: Line) {
  @columns.append(more.columns)
  @notes.append(more.notes)
}

fn Line.text(self) -> List<u8> {
  spec notes = if @notes.is_empty() { "-" } else { @notes.map(note => note.text()).join("; ") }
  claim result == @columns.join("\t") + "\t" + notes + "\n"

  last = if @notes.is_empty() { "-" } else { @notes.map(note => note.text()).join("; ") }
  @columns.join("\t") + "\t{last}\n".bytes
}

// Whether the amount is just what rounding `numerator / denominator` down takes off it.
spec fn is_dropped_from(amount: Fraction, numerator: Int, denominator: Int) -> Bool {
  amount.denominator.value() == denominator
    and amount.numerator.value() == numerator.floor_mod(denominator)
    and amount.numerator.value() > 0
}

// A time that's shown without places may be given back as a FIRST, a LAST or both. That KNOWN is
// accepted, and includes the exact time.
pub proof fn shown_time_keeps_its_candidate(
  instant: Instant,
  calendar: Calendar,
  known: [u8],
  period: Period,
) {
  spec shown = timestamp(rounding.down_to_nanosecond(instant))
  spec (first, last) = (descriptions.ends(known).0, descriptions.ends(known).1)

  require calendar.counts(instant.date), first.size + last.size > 0
  require first == shown or first.size == 0, last == shown or last.size == 0

  claim descriptions.is_period(known, calendar)
  claim if descriptions.names_period(known, period) { period.includes(instant) }

  if spelling.time_value(shown.bytes.cut('T').1 else "") is some(time) {
    places = max((shown.bytes.cut('T').1 else "").size - 9, 0)
    power_of_sum(10, places, 9 - places)
    last_digit_covers_what_was_dropped(instant, time, Int(10).power(9 - places))
  }

  if period.last is some(end) { end.date().year.equals_by_value(instant.date.year) }
}

spec fn is_amount(amount: Fraction, numerator: Int, denominator: Int) -> Bool {
  numerator > 0
    and amount.numerator.value() == numerator
    and amount.denominator.value() == denominator
}

// Says which way the time was rounded, and by how much, unless it's exact.
fn rounding_note(time: RoundedTime) -> Note? {
  spec added = time.added.numerator.value()
  spec parts = time.added.denominator.value()
  claim match result {
    none => added == 0
    some(:time_rounded_up(amount)) => is_amount(amount, added, parts)
    some(:time_rounded_down(amount)) => is_amount(amount, -added, parts)
    else => false
  }

  if time.added.numerator.is_zero() {
    none
  } else if time.added.numerator.negative {
    :time_rounded_down(time.added.neg())
  } else {
    :time_rounded_up(time.added)
  }
}

fn Report.shown_time(self, instant: Instant) -> RoundedTime {
  claim match @places {
    none => result.is_rounded_down_from(instant)
    some(places) => result == rounding.to_nearest(instant, places, @search)
  }

  places = @places else return rounding.down_to_nanosecond(instant)
  rounding.to_nearest(instant, places, @search)
}

// The columns `wraps` and `time`, and their notes. The flags go by the exact time.
fn Report.time_part(self, candidate: Candidate) -> Line {
  spec shown = @shown_time(candidate.instant)

  claim result.columns.size == 2
  claim result.columns[0] == signed_decimal(candidate.wraps.value())
  claim result.columns[1] == timestamp(shown)

  // Each note is there exactly when it's due, and there are no others.
  claim result.notes.has(:fictitious_day) == not candidate.instant.date.exists()
  claim result.notes.has(:before_the_epoch) == (candidate.ticks.value() < 0)
  claim result.notes.filter(note => note is not (:fictitious_day | :before_the_epoch))
    == if rounding_note(shown) is some(note) { [note] } else { [] }

  time = @shown_time(candidate.instant)
  var notes = List<Note>()
  if not candidate.instant.date.is_real() { notes.push(:fictitious_day) }
  if candidate.ticks.sign() < 0 { notes.push(:before_the_epoch) }
  if rounding_note(time) is some(rounded) { notes.push(rounded) }
  Line { columns: ["{candidate.wraps}".into_bytes(), timestamp(time).into_bytes()], notes }
}

// Whether the columns are what the counter shows after this many ticks, and how often it wrapped.
spec fn is_reading(columns: [List<u8>], clock: LegacyClock, ticks: Int) -> Bool {
  (count, wraps) = match clock.wrap {
    some(wrap) => (ticks.floor_mod(wrap.value()), ticks.floor_div(wrap.value()))
    none => (ticks, 0)
  }

  columns.size == 2 and columns[0] == signed_decimal(count) and columns[1] == signed_decimal(wraps)
}

// The columns `to_count` and `to_wraps`, and their notes.
fn reading_part(target: LegacyClock, instant: Instant) -> Line {
  spec parts = target.tick_parts(instant)
  spec parts_per_tick = target.parts_per_tick(instant)

  claim if not target.calendar.counts(instant.date) {
    result.columns == ["-", "-"] and result.notes == [:no_such_day]
  }

  claim if target.calendar.counts(instant.date) {
    is_reading(result.columns, target, parts.floor_div(parts_per_tick))
      and if parts.floor_mod(parts_per_tick) == 0 {
        result.notes.is_empty()
      } else {
        result.notes is [:count_rounded(amount)] and is_dropped_from(amount, parts, parts_per_tick)
      }
  }

  reading = restate.reading_at(target, instant)
    else return Line { columns: ["-", "-"], notes: [:no_such_day] }
  proof exact.rounding_is_unique(reading.ticks, parts, parts_per_tick)
  proof if target.wrap is some(wrap) {
    exact.division_is_unique(
      reading.ticks.whole.value(),
      wrap.value(),
      reading.wraps.value(),
      reading.count.value(),
    )
  }

  dropped = reading.ticks.dropped
  Line {
    columns: ["{reading.count}".into_bytes(), "{reading.wraps}".into_bytes()],
    notes: if dropped.numerator.is_zero() { [] } else { [:count_rounded(dropped)] },
  }
}

// `label` is all that comes before the column `wraps`.
fn Report.candidate_line(self, label: [u8], candidate: Candidate) -> Line {
  spec time = @time_part(candidate)
  claim result.columns.size > 0 and result.columns[0] == label
  claim if @target is some(target) {
    reading = reading_part(target, candidate.instant)
    result.columns[1..] == time.columns + reading.columns
      and result.notes == time.notes + reading.notes
  } else {
    result.columns[1..] == time.columns and result.notes == time.notes
  }

  var line = Line { columns: [label] }
  line.append(@time_part(candidate))
  if @target is some(target) { line.append(reading_part(target, candidate.instant)) }
  line
}

fn Report.line_without_candidate(self, label: Str) -> Line {
  claim result.columns == [label, "-", "-"] + if @target is none { [] } else { ["-", "-"] }
  claim result.notes == [:no_candidate]

  var line = Line { columns: [label.bytes, "-", "-"], notes: [:no_candidate] }
  if @target is not none { line.columns += ["-", "-"] }
  line
}

// Claims can't see the calls of `write`, so they speak of the calls of these three.
fn Line.write_to<E>(self, write: fn([u8]) fails E) {
  claim before Line.text(line) { line == self }
  claim Line.text.calls.size == 1

  write(@text())
}

fn Report.write_candidate<E>(self, label: [u8], candidate: Candidate, write: fn([u8]) fails E) {
  claim before Line.write_to(line, _) {
    Report.candidate_line(self, label, candidate) returned line
  }

  claim Line.write_to.calls.size == 1 and succeeds == Line.write_to returned _

  @candidate_line(label, candidate).write_to(write)
}

fn Report.write_no_candidate<E>(self, label: Str, write: fn([u8]) fails E) {
  claim before Line.write_to(line, _) { Report.line_without_candidate(self, label) returned line }
  claim Line.write_to.calls.size == 1 and succeeds == Line.write_to returned _

  @line_without_candidate(label).write_to(write)
}

// Writes a line for each candidate, or one to say that there's none. `label` is the count as the
// user wrote it.
pub fn Report.write_count<E>(self, label: Str, count: Integer, write: fn([u8]) fails E) {
  // Only a time in the years that the count could mean gets a line.
  claim before Report.write_candidate(report, text, candidate, _) {
    report == self and text == label and @search.admits(count, candidate)
  }

  // Each line has a later date and time than all those before it, so none is listed twice.
  claim before Report.write_candidate(_, _, candidate, _) {
    every Report.write_candidate(_, _, earlier, _) returned _ {
      earlier.instant.precedes(candidate.instant)
    }
  }

  // None is missed, unless writing fails.
  claim if succeeds {
    every wanted: Candidate {
      if @search.admits(count, wanted) {
        any Report.write_candidate(_, _, listed, _) returned _ {
          listed.instant.coincides(wanted.instant)
        }
      }
    }
  }

  // The line that says there's none is true, and a count always gets one kind of line.
  claim before Report.write_no_candidate(report, text, _) {
    report == self
      and text == label
      and every wanted: Candidate { not @search.admits(count, wanted) }
  }

  claim if succeeds {
    Report.write_no_candidate.calls.size == Int(not Report.write_candidate called)
  }

  claim if succeeds {
    Report.write_candidate never failed and Report.write_no_candidate never failed
  }

  // The search goes on after the last candidate too, so main.stet's rule on `next` covers them all.
  claim if succeeds {
    after Report.write_candidate returned _ { search.Candidates.next called }
  }

  var has_candidate = false
  spec all = @search.candidates(count)
  for candidate in @search.candidates(count) {
    invariant has_candidate == Report.write_candidate called
    invariant every wraps: Integer {
      if _rest.will_give(wraps) { all.will_give(wraps) }
    }

    invariant every wanted: Candidate {
      if @search.admits(count, wanted) and not _rest.will_give(wanted.wraps) {
        any Report.write_candidate(_, _, listed, _) returned _ {
          listed.instant.coincides(wanted.instant)
        }
      }
    }

    invariant every Report.write_candidate(_, _, earlier, _) returned _ {
      every later: Candidate {
        if search.could_mean(@search.clock, count, later) and _rest.will_give(later.wraps) {
          earlier.instant.precedes(later.instant)
        }
      }
    }

    prove every wanted: Candidate {
      if @search.admits(count, wanted) and wanted.wraps.value() == candidate.wraps.value() {
        candidate.instant.coincides(wanted.instant)
      }
    } by {
      search.wraps_follow_time(@search.clock, count, candidate, wanted)
    }

    @write_candidate(label, candidate, write)
    has_candidate = true
  }

  if not has_candidate { @write_no_candidate(label, write) }
}

// The columns `entry`, `candidates` and `count`.
fn entry_label(entry: Entry, wraps: Range) -> List<u8> {
  spec name = if entry.fields.name.is_empty() {
    signed_decimal(entry.line_number)
  } else {
    entry.fields.name
  }

  claim result == name + "\t" + signed_decimal(wraps.count()) + "\t" + entry.fields.label

  rest = "\t{wraps.size()}\t{entry.fields.label}"
  if entry.fields.name.is_empty() {
    concat(["{entry.line_number}", rest])
  } else {
    concat([entry.fields.name, rest])
  }
}

// Writes a line for each of the entry's candidates that has one of these numbers of wraps.
pub fn Report.write_entry<E>(self, entry: Entry, wraps: Range, write: fn([u8]) fails E) {
  proved require search.are_possible(@search.clock, wraps)

  // Each number of wraps gets one line, in order, unless writing fails.
  claim before Report.write_candidate(report, text, candidate, _) {
    report == self
      and entry_label(entry, wraps) returned text
      and search.could_mean(@search.clock, entry.fields.count, candidate)
      and wraps.has(candidate.wraps.value())
      and candidate.wraps.value() == wraps.first.value() + Report.write_candidate.calls.size
  }

  claim if succeeds {
    Report.write_candidate.calls.size == wraps.count() and Report.write_candidate never failed
  }

  // As in write_count, this lets main.stet's rule on `next` cover the last line too.
  claim if succeeds {
    after Report.write_candidate returned _ { search.Candidates.next called }
  }

  label = entry_label(entry, wraps)
  for candidate in Candidates(@search.clock, entry.fields.count, wraps) {
    invariant _rest.wraps.first.value() == wraps.first.value() + Report.write_candidate.calls.size
    invariant _rest.wraps.last == wraps.last and Report.write_candidate.calls.size <= wraps.count()

    @write_candidate(label, candidate, write)
  }
}
