// The command: reads the options and the counts, and prints each count's candidates.
must only panic explicitly

import big { Integer }
import cli
import io
import system
import ./columns
import ./descriptions
import ./exact { Fraction }
import ./lines { Line }
import ./logs
import ./notation { Mistake }
import ./readings { Limits }
import ./report { Report }
import ./search { Search }
import ./spelling

// Lists every date and time that each tick count could mean. With no COUNT, it reads one from each
// line of standard input.
//
// A clock is described in one argument, as in
//   "epoch=1899-12-31 rate=1/86400 wrap=2^16 fictitious=1900-02-29"
// epoch       the moment of tick 0, as YYYY-MM-DD or YYYY-MM-DDTHH:MM:SS.fff
// rate        ticks per second, as a whole number or a fraction
// wrap        the value at which the counter goes back to zero, or none
// fictitious  days that it counted but that never existed, if any, with commas between them
//
// Times are rounded down to the nanosecond. With --places N, they're rounded to the nearest N
// decimal places instead, and a tie goes to the later time. But a time is only carried past
// midnight if its day and the clock's next are both real and in the years. Otherwise it's rounded
// down. A note gives the exact amount, and the other notes and columns go by the exact time. For
// example, this shows 1971-01-01T00:18:12.267:
//   epochs --clock 'epoch=1971-01-01 rate=60 wrap=2^32' --years 1971 --places 3 0x10000
//
// With --log, each line of standard input that isn't blank is an entry, in the order that they
// happened. It has a COUNT, and may have a NAME and then a KNOWN, with tabs between them. KNOWN is
// FIRST..LAST, with both ends included and written as an epoch is, even on a fictitious day. One
// end may be left out, and a lone value is both. A LAST with no time includes its whole day, and
// one with a time the whole of its last digit, so 13:11:45.6 includes all before 13:11:45.7.
//
// A reading takes one candidate for each entry, within the years and its KNOWN, no earlier than the
// one before, and no more than --max-gap after it. A fictitious day is 24 hours of a gap. Just the
// candidates that some reading uses are listed, after two more columns: entry, the name or else the
// line number, and candidates, how many it has.
//
// A line that's refused makes the exit code 1. It still stands for an entry, so those around it may
// be two gaps apart. If there's no reading, only the header is printed, the exit code is 3, and a
// message gives the first line at which none is left.
//
// For example, this settles both GPS weeks, since the second is known to be in 1999:
//   printf '1010\tfirst\n16\tlast\t1999-01-01..1999-12-31\n' | epochs --log \
//   --clock 'epoch=1980-01-06 rate=1/604800 wrap=1024' --years 1980..2030
data Options {
  clock: Text,     // the clock that made the counts
  years: Text,     // the plausible years, with both ends included
  to: Text?,       // another clock, to restate each candidate on
  places: Text?,   // show times to the nearest N decimal places of a second, from 0 to 9
  log: Bool,       // read a log, and list the candidates that fit all of it
  max_gap: Text?,  // the most time from one entry until the next, written as a rate is
  counts: List<Text>,
}

Options is cli.Cli {
  clock as "--clock CLOCK",
  years as "--years FIRST..LAST",
  to as "--to CLOCK",
  places as "--places N",
  max_gap as "--max-gap SECONDS",
  counts as "COUNT"
}

const refused_count_code: u8 = 1
const failure_code: u8 = 2
const no_reading_code: u8 = 3

fn complain(exit_code: u8, message: Str) -> u8 {
  io.report(exit_code, "epochs: {system.unquoted_line(message)}")
}

fn in_option(option: Str, mistake: Mistake) -> Mistake {
  Mistake { message: "{option}: {mistake.message}" }
}

spec fn Options.are_valid(self) -> Bool {
  descriptions.is_valid(@clock)
    and spelling.years_value(@years) is not none
    and (@to is none or descriptions.is_valid(@to else ""))
    and (@places is none or spelling.places_value(@places else "") is not none)
    and (if @log { @counts.is_empty() } else { @max_gap is none })
    and (@max_gap is none or spelling.rate_value(@max_gap else "") is not none)
}

// Whether the report has the clock, the years, the other clock and the places that the user wrote.
spec fn Options.ask_for(self, report: Report) -> Bool {
  years = report.search.years
  descriptions.describes(@clock, report.search.clock)
    and report.places == spelling.places_value(@places else "")
    and spelling.years_value(@years) == some((years.first.value(), years.last.value()))
    and if @to is some(description) {
      report.target is some(target) and descriptions.describes(description, target)
    } else {
      report.target is none
    }
}

spec fn Options.ask_for_gap(self, max_gap: Fraction?) -> Bool {
  if max_gap is some(gap) {
    @max_gap is some(text)
      and spelling.rate_value(text) == some((gap.numerator.value(), gap.denominator.value()))
  } else {
    @max_gap is none
  }
}

// Lists a count's candidates, or else says why it's refused and returns false. `place` is a prefix
// for that message, to say where the count came from.
fn list_count(report: Report, place: Str, text: Str, write: fn([u8]) fails io.Error) -> Bool {
  claim if succeeds { result == notation.is_count(text, report.search.clock) }
  claim before Report.write_count(listed, count_text, count, _) {
    listed == report and count_text == text and spelling.count_value(text) == some(count.value())
  }

  // No count is passed over in silence. It's listed once and in full, or it's reported.
  claim if succeeds {
    Report.write_count.calls.size == Int(result) and Report.write_count never failed
  }

  claim if succeeds { io.report.calls.size == Int(not result) }

  count = notation.read_count(text, report.search.clock) catch e {
    _ = complain(refused_count_code, "{place}{e.message}")
    return false
  }

  report.write_count(text, count, write)
  true
}

// Returns the exit code. A count that's refused doesn't stop the others.
fn list_counts(report: Report, arguments: [Text], write: fn([u8]) fails io.Error) -> u8 {
  // Each argument is listed once, in order. If there are none, standard input is read.
  claim before list_count(listed, _, text, _) {
    listed == report
      and (arguments.is_empty() or arguments.get(list_count.calls.size) == some(text))
  }

  claim if succeeds and arguments.size > 0 { list_count.calls.size == arguments.size }
  claim if succeeds { io.each_stdin_line.calls.size == Int(arguments.is_empty()) }
  claim if succeeds { list_count never failed }
  claim if succeeds {
    result == if list_count returned false { 1 } else { 0 }
  }

  var exit_code: u8 = 0
  for argument in arguments {
    if not list_count(report, "", argument, write) { exit_code = refused_count_code }
  }

  if arguments.is_empty() {
    var line_number = 0
    io.each_stdin_line(line => {
      // Each line that isn't blank is one count, without the spaces around it.
      claim list_count.calls.size == Int(not line.trim().is_empty())
      claim before list_count(_, _, text, _) { text == line.trim().utf8_lossy() }

      line_number += 1
      if line.trim().is_empty() { return }
      text = line.trim().utf8_lossy()
      if not list_count(report, "line {line_number}: ", text, write) {
        exit_code = refused_count_code
      }
    })
  }

  exit_code
}

// Lists the candidates that some reading of the log uses, and returns the exit code.
fn list_log(
  report: Report,
  max_gap: Fraction?,
  log: logs.Log,
  write: fn([u8]) fails io.Error,
) -> u8 {
  spec limits = Limits { search: report.search, max_gap }
  spec has_reading = limits.has_reading(log.entries, log.entries.size)

  // Each entry is listed once, in order, with just the wraps that some reading gives it.
  claim before Report.write_entry(listed, entry, range, _) {
    at = Report.write_entry.calls.size
    has_reading
      and listed == report
      and log.entries.get(at) == some(entry)
      and every number: Integer {
        range.has(number.value()) == limits.uses(log.entries, at, number.value())
      }
  }

  claim if succeeds and has_reading {
    Report.write_entry.calls.size == log.entries.size and Report.write_entry never failed
  }

  // There's a message for each refused line, and one more if there's no reading.
  claim if succeeds {
    io.report.calls.size == log.refusals.size + Int(not has_reading)
  }

  claim if succeeds {
    result == if not has_reading { 3 } else if log.refusals.size > 0 { 1 } else { 0 }
  }

  for refusal in log.refusals {
    _ = complain(refused_count_code, "line {refusal.line_number}: {refusal.message}")
  }

  wraps = Limits { search: report.search, max_gap }.resolve(log.entries) catch e {
    return complain(no_reading_code, "line {e.line_number}: no reading fits the log up to here")
  }

  for at, entry in log.entries { report.write_entry(entry, wraps[at], write) }
  if log.refusals.is_empty() { 0 } else { refused_count_code }
}

fn read_lines() -> List<List<u8>> {
  var lines = List<List<u8>>()
  io.each_stdin_line(line => {
    claim lines == old lines + [line]

    lines.push(line)
  })

  lines
}

fn run(options: Options) -> u8 {
  // Only a wrong option stops the command with a Mistake.
  claim (fails Mistake { .. }) == not options.are_valid()

  // What's searched is what was asked for, and it's listed under one header.
  claim before Report.write_count(report, count_text, count, _) {
    options.ask_for(report)
      and spelling.count_value(count_text) == some(count.value())
      and Report.write_header returned _
  }

  claim before list_counts(_, arguments, _) { arguments == options.counts and not options.log }
  claim before list_log(report, gap, log, _) {
    options.log
      and options.ask_for(report)
      and options.ask_for_gap(gap)
      and Report.write_header returned _
      and any read_lines() returned lines { log.is_read_from(lines, report.search.clock) }
  }

  claim if succeeds {
    Report.write_header.calls.size == 1 and list_counts.calls.size + list_log.calls.size == 1
  }

  claim if succeeds and not options.log { last list_counts returned code and result == code }
  claim if succeeds and options.log { last list_log returned code and result == code }
  claim if succeeds and options.log { io.each_stdin_line.calls.size == 1 }

  // The header fits the kind of listing, and reaches standard output.
  claim before Report.write_header(_, titles, _) {
    titles == if options.log { columns.entry_titles } else { columns.count_titles }
  }

  claim if succeeds {
    after columns.header returned text { Stdout.write(text) called }
  }

  // A list that's incomplete never passes for a whole one.
  claim if succeeds {
    io.with_stdout never failed and io.each_stdin_line never failed
  }

  if options.log and options.counts.size > 0 {
    fail Mistake { message: "--log reads standard input, so it takes no COUNT" }
  }

  if options.max_gap is not none and not options.log {
    fail Mistake { message: "--max-gap needs --log" }
  }

  clock = notation.read_clock(options.clock) catch e { fail in_option("--clock", e) }
  years = notation.read_years(options.years) catch e { fail in_option("--years", e) }
  target = options.to.map(text => notation.read_clock(text)) catch e { fail in_option("--to", e) }
  places = options.places.map(text => notation.read_places(text)) catch e {
    fail in_option("--places", e)
  }

  max_gap = options.max_gap.map(text => notation.read_gap(text)) catch e {
    fail in_option("--max-gap", e)
  }

  report = Report { search: Search(clock, years), target, places }
  var exit_code: u8 = 0
  io.with_stdout(write => {
    exit_code = if options.log {
      report.write_header(columns.entry_titles, write)
      list_log(report, max_gap, logs.read(read_lines(), report.search.clock), write)
    } else {
      report.write_header(columns.count_titles, write)
      list_counts(report, options.counts, write)
    }
  })

  exit_code
}

// Prints the help, or what's wrong with the command line, and returns the exit code.
fn explain_usage(reason: cli.Error) -> u8 {
  var exit_code = failure_code

  // By itself, cli.report wouldn't notice that the help was lost.
  io.with_stdout(_ => { exit_code = cli.report(reason) })
  exit_code
}

// Apart from the help, all that's written is the header and the text of the lines, each once.
claim never uses Stdout except [io.with_stdout, cli.read, cli.report]

claim never uses Line.write_to except [Report.write_candidate, Report.write_no_candidate]
claim never uses Report.write_candidate except [Report.write_count, Report.write_entry]
claim never uses Report.write_no_candidate except [Report.write_count]
claim never uses Report.write_count except [list_count]
claim never uses list_count except [list_counts]
claim never uses list_counts except [run]
claim never uses Report.write_entry except [list_log]
claim never uses list_log except [run]
claim never uses Report.write_header except [run]

claim before Stdout.write(data) inside Report.write_header, Line.write_to {
  not Stdout.write called and (columns.header returned data or Line.text returned data)
}

// Each candidate's line is handed to standard output before the next one is looked for.
claim before search.Candidates.next inside Report.write_count, Report.write_entry {
  Stdout.write.calls.size == Report.write_candidate.calls.size
}

// Nothing else takes counts from standard input, or ends the command before they're all listed.
claim never uses Stdin except [io.each_stdin_line]
claim never uses io.each_stdin_line except [list_counts, read_lines]
claim never uses read_lines except [run]
claim never uses Exit except [cli.read]

fn main() -> u8 {
  claim before run(options) {
    any cli.read<Options>(_) returned given { given == options }
  }

  claim run.calls.size == Int(cli.read<Options> returned _)
  claim every cli.read<Options>(_) failed stop {
    result == if stop.reason is :help and io.with_stdout never failed { 0 } else { 2 }
  }

  claim every run(_) returned code { result == code }
  claim if run failed _ or io.with_stdout failed _ { result == 2 }

  options = cli.read<Options>("epochs", reject_repeats: true, prints_help: false) catch reason {
    return explain_usage(reason) catch e { complain(failure_code, "the help is incomplete: {e}") }
  }

  run(options) catch failure {
    match failure {
      Mistake(mistake) => complain(failure_code, mistake.message)
      io.Error(error) => complain(failure_code, "the list is incomplete: {error}")
    }
  }
}
