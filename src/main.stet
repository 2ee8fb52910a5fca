// The command: reads the options and the counts, and prints each count's candidates.
must only panic explicitly

import big { Integer }
import cli
import io
import system
import ./columns
import ./exact { Fraction }
import ./lines { Line }
import ./logs
import ./notation { Mistake }
import ./readings { Limits }
import ./report { Report }
import ./requests { Options, Request }
import ./search
import ./spelling

const refused_input_code: u8 = 1
const failure_code: u8 = 2
const no_reading_code: u8 = 3

fn complain(exit_code: u8, message: Str) -> u8 {
  io.report(exit_code, "epochs: {system.unquoted_line(message)}")
}

// Lists a count's candidates, or else says why it's refused and returns false. `place` is a prefix
// for that message, to say where the count came from.
fn list_count(report: Report, place: Str, text: Str, write: fn([u8]) fails io.Error) -> Bool {
  claim if succeeds { result == notation.is_count(text, report.search.clock) }
  claim before Report.write_count(listed, count_text, count, _) {
    listed == report and count_text == text and spelling.count_value(text) == some(count.value())
  }

  // No count is passed over in silence. It's listed once and in full, or it's reported.
  claim if succeeds {
    Report.write_count.calls.size == Int(result) and Report.write_count never failed
  }

  claim if succeeds { io.report.calls.size == Int(not result) }

  count = notation.read_count(text, report.search.clock) catch e {
    _ = complain(refused_input_code, "{place}{e.message}")
    return false
  }

  report.write_count(text, count, write)
  true
}

// Returns the exit code. A count that's refused doesn't stop the others.
fn list_counts(report: Report, arguments: [Text], write: fn([u8]) fails io.Error) -> u8 {
  // Each argument is listed once, in order. If there are none, standard input is read.
  claim before list_count(listed, _, text, _) {
    listed == report
      and (arguments.is_empty() or arguments.get(list_count.calls.size) == some(text))
  }

  claim if succeeds and arguments.size > 0 { list_count.calls.size == arguments.size }
  claim if succeeds { io.each_stdin_line.calls.size == Int(arguments.is_empty()) }
  claim if succeeds { list_count never failed }
  claim if succeeds {
    result == if list_count returned false { 1 } else { 0 }
  }

  var exit_code: u8 = 0
  for argument in arguments {
    if not list_count(report, "", argument, write) { exit_code = refused_input_code }
  }

  if arguments.is_empty() {
    var line_number = 0
    io.each_stdin_line(line => {
      // Each line that isn't blank is one count, without the spaces around it.
      claim list_count.calls.size == Int(not line.trim().is_empty())
      claim before list_count(_, _, text, _) { text == line.trim().utf8_lossy() }

      line_number += 1
      if line.trim().is_empty() { return }
      text = line.trim().utf8_lossy()
      if not list_count(report, "line {line_number}: ", text, write) {
        exit_code = refused_input_code
      }
    })
  }

  exit_code
}

// Lists the candidates that some reading of the log uses, and returns the exit code.
fn list_log(
  report: Report,
  max_gap: Fraction?,
  log: logs.Log,
  write: fn([u8]) fails io.Error,
) -> u8 {
  spec limits = Limits { search: report.search, max_gap }
  spec has_reading = limits.has_reading(log.entries, log.entries.size)

  // Each entry is listed once, in order, with just the wraps that some reading gives it.
  claim before Report.write_entry(listed, entry, range, _) {
    at = Report.write_entry.calls.size
    has_reading
      and listed == report
      and log.entries.get(at) == some(entry)
      and every number: Integer {
        range.has(number.value()) == limits.uses(log.entries, at, number.value())
      }
  }

  claim if succeeds and has_reading {
    Report.write_entry.calls.size == log.entries.size and Report.write_entry never failed
  }

  // There's a message for each refused line, and one more if there's no reading.
  claim if succeeds {
    io.report.calls.size == log.refusals.size + Int(not has_reading)
  }

  claim if succeeds {
    result == if not has_reading { 3 } else if log.refusals.size > 0 { 1 } else { 0 }
  }

  for refusal in log.refusals {
    _ = complain(refused_input_code, "line {refusal.line_number}: {refusal.message}")
  }

  wraps = Limits { search: report.search, max_gap }.resolve(log.entries) catch e {
    return complain(no_reading_code, "line {e.line_number}: no reading fits the log up to here")
  }

  for at, entry in log.entries { report.write_entry(entry, wraps[at], write) }
  if log.refusals.is_empty() { 0 } else { refused_input_code }
}

fn read_lines() -> List<List<u8>> {
  var lines = List<List<u8>>()
  io.each_stdin_line(line => {
    claim lines == old lines + [line]

    lines.push(line)
  })

  lines
}

// Writes the header and then the list, and returns the exit code.
fn write_listing(request: Request, write: fn([u8]) fails io.Error) -> u8 {
  // There's one header, which fits the kind of listing, and then one list.
  claim before Report.write_header(report, titles, _) {
    report == request.report
      and titles
        == if request.listing is :log(_) { columns.entry_titles } else { columns.count_titles }
  }

  claim if succeeds {
    Report.write_header.calls.size == 1 and list_counts.calls.size + list_log.calls.size == 1
  }

  // What's listed is what was requested, and that list gives the exit code.
  claim before list_counts(report, arguments, _) {
    report == request.report
      and request.listing is :counts(requested)
      and arguments == requested
      and Report.write_header returned _
  }

  claim before list_log(report, gap, log, _) {
    report == request.report
      and request.listing == :log(gap)
      and Report.write_header returned _
      and any read_lines() returned lines { log.is_read_from(lines, report.search.clock) }
  }

  claim if succeeds and request.listing is :counts(_) {
    last list_counts returned code and result == code
  }

  claim if succeeds and request.listing is :log(_) {
    last list_log returned code and result == code and io.each_stdin_line.calls.size == 1
  }

  match request.listing {
    :counts(arguments) => {
      request.report.write_header(columns.count_titles, write)
      list_counts(request.report, arguments, write)
    }
    :log(max_gap) => {
      request.report.write_header(columns.entry_titles, write)
      list_log(request.report, max_gap, logs.read(read_lines(), request.report.search.clock), write)
    }
  }
}

fn run(options: Options) -> u8 {
  // Only a wrong option stops the command with a Mistake.
  claim (fails Mistake { .. }) == not options.are_valid()

  // What was asked for is listed once, and its header reaches standard output.
  claim before write_listing(request, _) { options.ask_for(request) }
  claim if succeeds {
    write_listing.calls.size == 1 and last write_listing returned code and result == code
  }

  claim if succeeds {
    after columns.header returned text { Stdout.write(text) called }
  }

  // A list that's incomplete never passes for a whole one.
  claim if succeeds {
    io.with_stdout never failed and io.each_stdin_line never failed
  }

  request = options.read()
  var exit_code: u8 = 0
  io.with_stdout(write => { exit_code = write_listing(request, write) })
  exit_code
}

// Prints the help, or what's wrong with the command line, and returns the exit code.
fn explain_usage(reason: cli.Error) -> u8 {
  var exit_code = failure_code

  // By itself, cli.report wouldn't notice that the help was lost.
  io.with_stdout(_ => { exit_code = cli.report(reason) })
  exit_code
}

// Apart from the help, all that's written is the header and the text of the lines, each once.
claim never uses Stdout except [io.with_stdout, cli.read, cli.report]

claim never uses Line.write_to except [Report.write_candidate, Report.write_no_candidate]
claim never uses Report.write_candidate except [Report.write_count, Report.write_entry]
claim never uses Report.write_no_candidate except [Report.write_count]
claim never uses Report.write_count except [list_count]
claim never uses list_count except [list_counts]
claim never uses list_counts except [write_listing]
claim never uses Report.write_entry except [list_log]
claim never uses list_log except [write_listing]
claim never uses Report.write_header except [write_listing]
claim never uses write_listing except [run]

claim before Stdout.write(data) inside Report.write_header, Line.write_to {
  not Stdout.write called and (columns.header returned data or Line.text returned data)
}

// Each candidate's line is handed to standard output before the next one is looked for.
claim before search.Candidates.next inside Report.write_count, Report.write_entry {
  Stdout.write.calls.size == Report.write_candidate.calls.size
}

// Nothing else takes counts from standard input, or ends the command before they're all listed.
claim never uses Stdin except [io.each_stdin_line]
claim never uses io.each_stdin_line except [list_counts, read_lines]
claim never uses read_lines except [write_listing]
claim never uses Exit except [cli.read]

fn main() -> u8 {
  claim before run(options) {
    any cli.read<Options>(_) returned given { given == options }
  }

  claim run.calls.size == Int(cli.read<Options> returned _)
  claim every cli.read<Options>(_) failed stop {
    result == if stop.reason is :help and io.with_stdout never failed { 0 } else { 2 }
  }

  claim every run(_) returned code { result == code }
  claim if run failed _ or io.with_stdout failed _ { result == 2 }

  options = cli.read<Options>("epochs", reject_repeats: true, prints_help: false) catch reason {
    return explain_usage(reason) catch e { complain(failure_code, "the help is incomplete: {e}") }
  }

  run(options) catch failure {
    match failure {
      Mistake(mistake) => complain(failure_code, mistake.message)
      io.Error(error) => complain(failure_code, "the list is incomplete: {error}")
    }
  }
}
