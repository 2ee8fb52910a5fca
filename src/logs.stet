// Reads the lines of a log.
import big { Integer }
import ./clocks { LegacyClock }
import ./notation { Mistake }
import ./periods { Period }

// What one line says. `label` is the count as it was written, and `name` may be empty.
pub data Fields { label: Text, count: Integer, name: List<u8>, known: Period }

// `position` is how many entries came before this one, including those that were refused.
pub data Entry { line_number: Int, position: Size, fields: Fields }

pub data Refusal { line_number: Int, message: Text }

// Each line that isn't blank is in one of these lists.
pub data Log { entries: List<Entry> = [], refusals: List<Refusal> = [] }

fn read_fields(line: [u8], clock: LegacyClock) -> Fields {
  fields = line.split('\t').list()
  if fields.size > 3 { fail Mistake { message: "there are more than three fields" } }
  label = fields[0].trim().utf8_lossy()
  count = notation.read_count(label, clock)
  name = (fields.get(1) else "").trim_chars(" ")
  known = (fields.get(2) else "").trim().utf8_lossy()
  Fields {
    label,
    count,
    name,
    known: if known.is_empty() { Period {} } else { notation.read_period(known, clock.calendar) },
  }
}

pub fn read(lines: [List<u8>], clock: LegacyClock) -> Log {
  var log = Log {}
  for at, line in lines {
    if line.trim().is_empty() { continue }
    (line_number, position) = (at + 1, log.entries.size + log.refusals.size)
    fields = read_fields(line, clock) catch e {
      log.refusals.push(Refusal { line_number, message: e.message })
      continue
    }

    log.entries.push(Entry { line_number, position, fields })
  }

  log
}
