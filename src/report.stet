// Writes candidates as lines of tab-separated columns.
import big { Integer }
import ./clocks { Instant, LegacyClock }
import ./exact { Fraction, Rounded }
import ./restate
import ./search { Candidate, Search }
import ./spelling

const nanoseconds_per_second = 1_000_000_000

// `target` is the clock to restate the candidates on, if there is one.
pub data Report { search: Search, target: LegacyClock? }

pub fn Report.header(self) -> Text {
  "count\twraps\ttime{if @target is none { "" } else { "\tto_count\tto_wraps" }}\tnotes\n"
}

// Rounding down keeps a time on its own day, and so in its year and on its side of a fictitious
// day.
fn nanoseconds_since_midnight(instant: Instant) -> Rounded {
  spec seconds = instant.seconds
  claim result.accounts_for(seconds.numerator.value() * 1_000_000_000, seconds.denominator.value())
  claim 0 <= result.whole.value() < 24 * 60 * 60 * 1_000_000_000

  instant.seconds.mul(Fraction.whole(Integer.from_int(nanoseconds_per_second))).round_down()
}

fn time_of_day(since_midnight: Integer) -> Text {
  proved require 0 <= since_midnight.value() < 24 * 60 * 60 * 1_000_000_000
  claim spelling.time_value(result) is some(seconds)
    and seconds.equals(since_midnight.value(), 1_000_000_000)

  total = since_midnight.to_int() else panic("a day's nanoseconds fit in an Int")
  (seconds, nanoseconds) = (total / nanoseconds_per_second, total % nanoseconds_per_second)
  (hour, minute, second) = (seconds / 3600, seconds / 60 % 60, seconds % 60)
  whole = "{hour.zero_pad(2)}:{minute.zero_pad(2)}:{second.zero_pad(2)}"
  proof spelling.whole_seconds_read_back(hour, minute, second)
  if nanoseconds == 0 { return whole }
  nine_places = nanoseconds.zero_pad(9)
  places = nine_places.trim_end_chars("0")
  proof spelling.time_reads_back(whole, seconds, nanoseconds, places.size)
  "{whole}.{places}"
}

// The notes come last. A column that has nothing to say holds a dash.
type Line { columns: List<Text>, notes: List<Text> = [] }

fn Line.text(self) -> Text {
  "{@columns.join("\t")}\t{if @notes.is_empty() { "-" } else { @notes.join("; ") }}\n"
}

fn Line.add_candidate(edit self, candidate: Candidate) {
  instant = candidate.instant
  time = nanoseconds_since_midnight(instant)
  @columns += ["{candidate.wraps}", "{instant.date}T{time_of_day(time.whole)}"]
  if not instant.date.is_real() { @notes.push("fictitious day") }
  if candidate.ticks.negative { @notes.push("before the epoch") }
  if not time.dropped.numerator.is_zero() { @notes.push("time rounded down by {time.dropped} ns") }
}

fn Line.add_reading(edit self, target: LegacyClock, instant: Instant) {
  reading = restate.reading_at(target, instant) else {
    @columns += ["-", "-"]
    @notes.push("the other clock has no such day")
    return
  }

  @columns += ["{reading.count}", "{reading.wraps}"]
  dropped = reading.ticks.dropped
  if not dropped.numerator.is_zero() { @notes.push("to_count rounded down by {dropped} tick") }
}

// Writes a line for each candidate, or one to say that there's none. `label` is the count as the
// user wrote it.
pub fn Report.write_count<E>(self, label: Str, count: Integer, write: fn([u8]) fails E) {
  var has_candidate = false
  for candidate in @search.candidates(count) {
    var line = Line { columns: [label] }
    line.add_candidate(candidate)
    if @target is some(target) { line.add_reading(target, candidate.instant) }
    write(line.text())
    has_candidate = true
  }

  if has_candidate { return }
  var line = Line { columns: [label, "-", "-"], notes: ["no candidate in these years"] }
  if @target is not none { line.columns += ["-", "-"] }
  write(line.text())
}
