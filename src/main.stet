// The command: reads the options and the counts, and prints each count's candidates.
import cli
import io
import system
import ./notation { Mistake }
import ./report { Report }
import ./search { Search }

// Lists every date and time that each tick count could mean. With no COUNT, it reads one from each
// line of standard input.
//
// A clock is described in one argument, as in
//   "epoch=1899-12-31 rate=1/86400 wrap=2^16 fictitious=1900-02-29"
// epoch       the moment of tick 0, as YYYY-MM-DD or YYYY-MM-DDTHH:MM:SS.fff
// rate        ticks per second, as a whole number or a fraction
// wrap        the value at which the counter goes back to zero, or none
// fictitious  days that it counted but that never existed, if any, with commas between them
data Options {
  clock: Text,  // the clock that made the counts
  years: Text,  // the plausible years, with both ends included
  to: Text?,    // another clock, to restate each candidate on
  counts: List<Text>,
}

Options is cli.Cli {
  clock as "--clock CLOCK", years as "--years FIRST..LAST", to as "--to CLOCK", counts as "COUNT"
}

const refused_count_code: u8 = 1
const failure_code: u8 = 2

fn complain(exit_code: u8, message: Str) -> u8 {
  io.report(exit_code, "epochs: {system.unquoted_line(message)}")
}

fn in_option(option: Str, mistake: Mistake) -> Mistake {
  Mistake { message: "{option}: {mistake.message}" }
}

// Passes each count's text to `handle`, after a prefix that says where it came from.
fn each_count(arguments: [Text], handle: fn(Str, Str) fails io.Error) {
  for argument in arguments { handle("", argument) }
  if not arguments.is_empty() { return }

  var line_number = 0
  io.each_stdin_line(line => {
    line_number += 1
    text = line.trim().utf8_lossy()
    if not text.is_empty() { handle("line {line_number}: ", text) }
  })
}

// A count that's refused is reported, and doesn't stop the others.
fn run(options: Options) -> u8 {
  clock = notation.read_clock(options.clock) catch e { fail in_option("--clock", e) }
  years = notation.read_years(options.years) catch e { fail in_option("--years", e) }
  target = options.to.map(text => notation.read_clock(text)) catch e { fail in_option("--to", e) }
  report = Report { search: Search(clock, years), target }
  var exit_code: u8 = 0
  io.with_stdout(write => {
    write(report.header())
    each_count(options.counts, (place, text) => {
      count = notation.read_count(text, clock) catch e {
        exit_code = complain(refused_count_code, "{place}{e.message}")
        return
      }

      report.write_count(text, count, write)
    })
  })

  exit_code
}

fn main() -> u8 {
  options = cli.read<Options>("epochs", reject_repeats: true) catch e { return cli.report(e) }
  run(options) catch failure {
    match failure {
      Mistake(mistake) => complain(failure_code, mistake.message)
      io.Error(error) => complain(failure_code, "the list is incomplete: {error}")
    }
  }
}
