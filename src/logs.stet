// Reads the lines of a log.
part proofs/logs

import big { Integer }
import ./calendars { Calendar }
import ./clocks { Instant, LegacyClock }
import ./descriptions
import ./notation { Mistake }
import ./periods { Period }
import ./rounding
import ./spelling
import ./timestamps { timestamp }

// What one line says. `count_text` is the count as it was written, and `name` may be empty.
pub data Fields { count_text: Text, count: Integer, name: List<u8>, known: Period }

// `position` is how many entries came before this one, including those that were refused.
pub data Entry { line_number: Int, position: Size, fields: Fields }

pub data Refusal { line_number: Int, message: Text }

// Each line that isn't blank is in one of these lists.
pub data Log { entries: List<Entry> = [], refusals: List<Refusal> = [] }

// One of a line's fields, with any spaces around it. One that's absent is empty.
spec fn field(line: [u8], at: Int) -> [u8] { line.parts('\t').get(at) else [] }

// Whether the line is one that has to be accepted. No other may be.
pub spec fn is_entry(line: [u8], clock: LegacyClock) -> Bool {
  opaque
  known = field(line, 2).trim().utf8_lossy()
  line.parts('\t').size <= 3
    and not field(line, 1).has('\r')
    and notation.is_count(field(line, 0).trim().utf8_lossy(), clock)
    and (known.size == 0 or descriptions.is_period(known, clock.calendar))
}

pub spec fn Fields.are_written_as(self, line: [u8]) -> Bool {
  opaque
  known = field(line, 2).trim().utf8_lossy()
  @count_text == field(line, 0).trim().utf8_lossy()
    and spelling.count_value(@count_text) == some(@count.value())
    and @name == field(line, 1).trim_chars(" ")
    and descriptions.names_period(known, @known)
}

spec fn is_blank(line: [u8]) -> Bool { line.trim().size == 0 }

// The numbers of the lines that aren't blank and are accepted, or else of those that are refused.
spec fn line_numbers(lines: [List<u8>], clock: LegacyClock, is_accepted: Bool) -> [Int] {
  last = lines.last() else return []
  before = line_numbers(lines[..lines.size - 1], clock, is_accepted)
  if not is_blank(last) and is_entry(last, clock) == is_accepted {
    before + [lines.size]
  } else {
    before
  }
}

// Whether the log has each line that isn't blank, once and in order, as an entry or a refusal.
pub spec fn Log.is_read_from(self, lines: [List<u8>], clock: LegacyClock) -> Bool {
  @entries.map(entry => entry.line_number) == line_numbers(lines, clock, true)
    and @refusals.map(refusal => refusal.line_number) == line_numbers(lines, clock, false)
    and every entry in @entries {
      1 <= entry.line_number <= lines.size
        and entry.fields.are_written_as(lines[entry.line_number - 1])
        and entry.fields.known.is_counted_by(clock.calendar)
        and entry.position == lines[..entry.line_number - 1].count(line => not is_blank(line))
    }
}

fn read_fields(line: [u8], clock: LegacyClock) -> Fields {
  claim succeeds == is_entry(line, clock)
  claim if succeeds {
    result.are_written_as(line) and result.known.is_counted_by(clock.calendar)
  }

  fields = line.split('\t').list()
  name = fields.get(1) else ""

  // This comes first, since lines that ran together may also seem to have too many fields.
  if name.has('\r') {
    fail Mistake { message: "the name has a CR in it, and lines must end with LF or CR LF" }
  }

  if fields.size > 3 { fail Mistake { message: "there are more than three fields" } }
  count_text = fields[0].trim().utf8_lossy()
  count = notation.read_count(count_text, clock)
  known = (fields.get(2) else "").trim().utf8_lossy()
  Fields {
    count_text,
    count,
    name: name.trim_chars(" "),
    known: if known.is_empty() { Period {} } else { notation.read_period(known, clock.calendar) },
  }
}

pub fn read(lines: [List<u8>], clock: LegacyClock) -> Log {
  claim result.is_read_from(lines, clock)

  var log = Log {}
  for at, line in lines {
    invariant log.entries.size + log.refusals.size == lines[..at].count(each => not is_blank(each))

    if line.trim().is_empty() { continue }
    (line_number, position) = (at + 1, log.entries.size + log.refusals.size)
    fields = read_fields(line, clock) catch e {
      log.refusals.push(Refusal { line_number, message: e.message })
      continue
    }

    log.entries.push(Entry { line_number, position, fields })
  }

  log
}

// A time that's shown without places may be given back as a FIRST, a LAST or both. That KNOWN is
// accepted, and includes the exact time.
pub proof fn shown_time_keeps_its_candidate(
  instant: Instant,
  calendar: Calendar,
  known: [u8],
  period: Period,
) {
  spec shown = timestamp(rounding.down_to_nanosecond(instant))
  spec (first, last) = (descriptions.ends(known).0, descriptions.ends(known).1)

  require calendar.counts(instant.date), first.size + last.size > 0
  require first == shown or first.size == 0, last == shown or last.size == 0

  claim descriptions.is_period(known, calendar)
  claim if descriptions.names_period(known, period) { period.includes(instant) }

  if spelling.time_value(shown.bytes.cut('T').1 else "") is some(time) {
    places = max((shown.bytes.cut('T').1 else "").size - 9, 0)
    power_of_sum(10, places, 9 - places)
    last_digit_covers_what_was_dropped(instant, time, Int(10).power(9 - places))
  }

  if period.last is some(end) { end.date().year.equals_by_value(instant.date.year) }
}
