// Writes candidates as lines of tab-separated columns.
import big { Integer }
import ./clocks { Instant }
import ./exact { Fraction, Rounded }
import ./search { Candidate, Search }

const nanoseconds_per_second = 1_000_000_000

pub const header = "count\twraps\ttime\tnotes\n"

// Rounding down keeps a time on its own day, and so in its year and on its side of a fictitious
// day.
fn nanoseconds_since_midnight(instant: Instant) -> Rounded {
  spec seconds = instant.seconds
  claim result.accounts_for(seconds.numerator.value() * 1_000_000_000, seconds.denominator.value())
  claim 0 <= result.whole.value() < 24 * 60 * 60 * 1_000_000_000

  instant.seconds.mul(Fraction.whole(Integer.from_int(nanoseconds_per_second))).round_down()
}

fn time_of_day(since_midnight: Integer) -> Text {
  total = since_midnight.to_int() else panic("a day's nanoseconds fit in an Int")
  (seconds, nanoseconds) = (total / nanoseconds_per_second, total % nanoseconds_per_second)
  (hour, minute, second) = (seconds / 3600, seconds / 60 % 60, seconds % 60)
  var text =
    "{hour.zero_pad(2)}:{minute.zero_pad(2)}:{second.zero_pad(2)}.{nanoseconds.zero_pad(9)}"
  while text.ends_with("0") { _ = text.pop() }
  text.trim_suffix(".")
}

fn line(columns: [Text], notes: [Text]) -> Text {
  "{columns.join("\t")}\t{if notes.is_empty() { "-" } else { notes.join("; ") }}\n"
}

fn candidate_line(label: Str, candidate: Candidate) -> Text {
  instant = candidate.instant
  time = nanoseconds_since_midnight(instant)
  var notes = List<Text>()
  if not instant.date.is_real() { notes.push("fictitious day") }
  if candidate.ticks.negative { notes.push("before the epoch") }
  if not time.dropped.numerator.is_zero() { notes.push("time rounded down by {time.dropped} ns") }
  line([label, "{candidate.wraps}", "{instant.date}T{time_of_day(time.whole)}"], notes)
}

// Writes a line for each candidate, or one to say that there's none. `label` is the count as the
// user wrote it.
pub fn write_count<E>(search: Search, label: Str, count: Integer, write: fn([u8]) fails E) {
  var has_candidate = false
  for candidate in search.candidates(count) {
    write(candidate_line(label, candidate))
    has_candidate = true
  }

  if not has_candidate {
    write(line([label, "-", "-"], ["no candidate in these years"]))
  }
}
