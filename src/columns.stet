// What the header and each line have in their columns and notes.
import ./chains { Range }
import ./clocks { Instant, LegacyClock }
import ./exact { Fraction }
import ./lines { Column, Line, Note }
import ./logs { Entry }
import ./restate
import ./rounding { RoundedTime }
import ./search { Candidate }
import ./timestamps { timestamp }

// A line's leading columns say whose candidate it has: a count's, or a log entry's.
pub const count_titles: List<Text> = ["count"]
pub const entry_titles: List<Text> = ["entry", "candidates", "count"]

pub fn header(leading_titles: [Text], target: LegacyClock?) -> Text {
  restated = if target is none { "" } else { "\tto_count\tto_wraps" }
  "{leading_titles.join("\t")}\twraps\ttime{restated}\tnotes\n"
}

// The leading columns for an entry that has a candidate for each of these numbers of wraps.
pub fn of_entry(entry: Entry, wraps: Range) -> List<Column> {
  claim result.size == 3
  claim result[0]
    == if entry.fields.name.is_empty() {
      signed_decimal(entry.line_number)
    } else {
      entry.fields.name
    }

  claim result[1] == signed_decimal(wraps.count()) and result[2] == entry.fields.count_text

  name = if entry.fields.name.is_empty() {
    "{entry.line_number}".into_bytes()
  } else {
    entry.fields.name
  }

  [name, "{wraps.size()}".into_bytes(), entry.fields.count_text.bytes]
}

spec fn is_amount(amount: Fraction, numerator: Int, denominator: Int) -> Bool {
  numerator > 0
    and amount.numerator.value() == numerator
    and amount.denominator.value() == denominator
}

// Says which way the time was rounded, and by how much, unless it's exact.
fn rounding_note(time: RoundedTime) -> Note? {
  spec added = time.added.numerator.value()
  spec parts = time.added.denominator.value()
  claim match result {
    none => added == 0
    some(:time_rounded_up(amount)) => is_amount(amount, added, parts)
    some(:time_rounded_down(amount)) => is_amount(amount, -added, parts)
    else => false
  }

  if time.added.numerator.is_zero() {
    none
  } else if time.added.numerator.negative {
    :time_rounded_down(time.added.neg())
  } else {
    :time_rounded_up(time.added)
  }
}

// The columns `wraps` and `time`, and their notes. The flags go by the exact time.
fn time_part(candidate: Candidate, shown: RoundedTime) -> Line {
  proved require shown.is_within_its_day()

  claim result.columns.size == 2
  claim result.columns[0] == signed_decimal(candidate.wraps.value())
  claim result.columns[1] == timestamp(shown)

  // Each note is there exactly when it's due, and there are no others.
  claim result.notes.has(:fictitious_day) == not candidate.instant.date.exists()
  claim result.notes.has(:before_the_epoch) == (candidate.ticks.value() < 0)
  claim result.notes.filter(note => note is not (:fictitious_day | :before_the_epoch))
    == if rounding_note(shown) is some(note) { [note] } else { [] }

  var notes = List<Note>()
  if not candidate.instant.date.is_real() { notes.push(:fictitious_day) }
  if candidate.ticks.sign() < 0 { notes.push(:before_the_epoch) }
  if rounding_note(shown) is some(rounded) { notes.push(rounded) }
  Line { columns: ["{candidate.wraps}".into_bytes(), timestamp(shown).into_bytes()], notes }
}

// Whether the columns are what the counter shows after this many ticks, and how often it wrapped.
spec fn are_count_and_wraps(columns: [List<u8>], clock: LegacyClock, ticks: Int) -> Bool {
  (count, wraps) = match clock.wrap {
    some(wrap) => (ticks.floor_mod(wrap.value()), ticks.floor_div(wrap.value()))
    none => (ticks, 0)
  }

  columns.size == 2 and columns[0] == signed_decimal(count) and columns[1] == signed_decimal(wraps)
}

// Whether the amount is just what rounding `numerator / denominator` down takes off it.
spec fn is_dropped_from(amount: Fraction, numerator: Int, denominator: Int) -> Bool {
  amount.denominator.value() == denominator
    and amount.numerator.value() == numerator.floor_mod(denominator)
    and amount.numerator.value() > 0
}

// The columns `to_count` and `to_wraps`, and their notes.
fn restated_part(target: LegacyClock, instant: Instant) -> Line {
  spec parts = target.tick_parts(instant)
  spec parts_per_tick = target.parts_per_tick(instant)

  claim if not target.calendar.counts(instant.date) {
    result.columns == ["-", "-"] and result.notes == [:no_such_day]
  }

  claim if target.calendar.counts(instant.date) {
    are_count_and_wraps(result.columns, target, parts.floor_div(parts_per_tick))
      and if parts.floor_mod(parts_per_tick) == 0 {
        result.notes.is_empty()
      } else {
        result.notes is [:count_rounded(amount)] and is_dropped_from(amount, parts, parts_per_tick)
      }
  }

  restated = restate.count_at(target, instant)
    else return Line { columns: ["-", "-"], notes: [:no_such_day] }
  proof exact.rounding_is_unique(restated.ticks, parts, parts_per_tick)
  proof if target.wrap is some(wrap) {
    exact.division_is_unique(
      restated.ticks.whole.value(),
      wrap.value(),
      restated.wraps.value(),
      restated.count.value(),
    )
  }

  dropped = restated.ticks.dropped
  Line {
    columns: ["{restated.count}".into_bytes(), "{restated.wraps}".into_bytes()],
    notes: if dropped.numerator.is_zero() { [] } else { [:count_rounded(dropped)] },
  }
}

// `shown` is the candidate's time, once it's been rounded.
pub fn candidate_line(
  leading: [Column],
  candidate: Candidate,
  shown: RoundedTime,
  target: LegacyClock?,
) -> Line {
  proved require shown.is_within_its_day()

  spec time = time_part(candidate, shown)
  claim if target is some(clock) {
    restated = restated_part(clock, candidate.instant)
    result.columns == leading + time.columns + restated.columns
      and result.notes == time.notes + restated.notes
  } else {
    result.columns == leading + time.columns and result.notes == time.notes
  }

  var line = Line { columns: leading }
  line.append(time_part(candidate, shown))
  if target is some(clock) { line.append(restated_part(clock, candidate.instant)) }
  line
}

pub fn line_without_candidate(count_text: Str, target: LegacyClock?) -> Line {
  claim result.columns == [count_text, "-", "-"] + if target is none { [] } else { ["-", "-"] }
  claim result.notes == [:no_candidate]

  var line = Line { columns: [count_text.bytes, "-", "-"], notes: [:no_candidate] }
  if target is not none { line.columns += ["-", "-"] }
  line
}
