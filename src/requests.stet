// The command's options, and the request that they make. The comments on Options are the help.
import cli
import ./descriptions
import ./exact { Fraction }
import ./notation { Mistake }
import ./report { Report }
import ./search { Search }
import ./spelling

// Lists every date and time that each tick count could mean. With no COUNT, it reads one from each
// line of standard input.
//
// A clock is described in one argument, as in
//   "epoch=1899-12-31 rate=1/86400 wrap=2^16 fictitious=1900-02-29"
// epoch       the moment of tick 0, as YYYY-MM-DD or YYYY-MM-DDTHH:MM:SS.fff
// rate        ticks per second, as a whole number or a fraction
// wrap        the value at which the counter goes back to zero, or none
// fictitious  days that it counted but that never existed, if any, with commas between them
//
// Times are rounded down to the nanosecond. With --places N, they're rounded to the nearest N
// decimal places instead, and a tie goes to the later time. But a time is only carried past
// midnight if its day and the clock's next are both real and in the years. Otherwise it's rounded
// down. A note gives the exact amount, and the other notes and columns go by the exact time. For
// example, this shows 1971-01-01T00:18:12.267:
//   epochs --clock 'epoch=1971-01-01 rate=60 wrap=2^32' --years 1971 --places 3 0x10000
//
// With --log, each line of standard input that isn't blank is an entry, in the order that they
// happened. It has a COUNT, and may have a NAME and then a KNOWN, with tabs between them. KNOWN is
// FIRST..LAST, with both ends included and written as an epoch is, even on a fictitious day. One
// end may be left out, and a lone value is both. A LAST with no time includes its whole day, and
// one with a time the whole of its last digit, so 13:11:45.6 includes all before 13:11:45.7.
//
// A reading takes one candidate for each entry, within the years and its KNOWN, no earlier than the
// one before, and no more than --max-gap after it. A fictitious day is 24 hours of a gap. Just the
// candidates that some reading uses are listed, after two more columns: entry, the name or else the
// line number, and candidates, how many it has.
//
// A line that's refused makes the exit code 1. It still stands for an entry, so those around it may
// be two gaps apart. If there's no reading, only the header is printed, the exit code is 3, and a
// message gives the first line at which none is left.
//
// For example, this settles both GPS weeks, since the second is known to be in 1999:
//   printf '1010\tfirst\n16\tlast\t1999-01-01..1999-12-31\n' | epochs --log \
//   --clock 'epoch=1980-01-06 rate=1/604800 wrap=1024' --years 1980..2030
pub data Options {
  clock: Text,     // the clock that made the counts
  years: Text,     // the plausible years, with both ends included
  to: Text?,       // another clock, to restate each candidate on
  places: Text?,   // show times to the nearest N decimal places of a second, from 0 to 9
  log: Bool,       // read a log, and list the candidates that fit all of it
  max_gap: Text?,  // the most time from one entry until the next, written as a rate is
  counts: List<Text>,
}

pub Options is cli.Cli {
  clock as "--clock CLOCK",
  years as "--years FIRST..LAST",
  to as "--to CLOCK",
  places as "--places N",
  max_gap as "--max-gap SECONDS",
  counts as "COUNT"
}

// With no arguments, the counts come from standard input. A log always does.
pub type Listing = counts(arguments: List<Text>) | log(max_gap: Fraction?)

pub data Request { report: Report, listing: Listing }

pub spec fn Options.are_valid(self) -> Bool {
  descriptions.is_valid(@clock)
    and spelling.years_value(@years) is not none
    and (@to is none or descriptions.is_valid(@to else ""))
    and (@places is none or spelling.places_value(@places else "") is not none)
    and (if @log { @counts.is_empty() } else { @max_gap is none })
    and (@max_gap is none or spelling.rate_value(@max_gap else "") is not none)
}

// Whether the report has the clock, the years, the other clock and the places that the user wrote.
spec fn Options.ask_for_report(self, report: Report) -> Bool {
  years = report.search.years
  descriptions.describes(@clock, report.search.clock)
    and report.places == spelling.places_value(@places else "")
    and spelling.years_value(@years) == some((years.first.value(), years.last.value()))
    and if @to is some(description) {
      report.target is some(target) and descriptions.describes(description, target)
    } else {
      report.target is none
    }
}

spec fn Options.ask_for_gap(self, max_gap: Fraction?) -> Bool {
  if max_gap is some(gap) {
    @max_gap is some(text)
      and spelling.rate_value(text) == some((gap.numerator.value(), gap.denominator.value()))
  } else {
    @max_gap is none
  }
}

pub spec fn Options.ask_for(self, request: Request) -> Bool {
  @ask_for_report(request.report) and match request.listing {
    :counts(arguments) => not @log and arguments == @counts
    :log(max_gap) => @log and @ask_for_gap(max_gap)
  }
}

fn in_option(option: Str, mistake: Mistake) -> Mistake {
  Mistake { message: "{option}: {mistake.message}" }
}

fn Options.check_combination(self) {
  if @log and @counts.size > 0 {
    fail Mistake { message: "--log reads standard input, so it takes no COUNT" }
  }

  if @max_gap is not none and not @log { fail Mistake { message: "--max-gap needs --log" } }
}

fn Options.read_report(self) -> Report {
  clock = notation.read_clock(@clock) catch e { fail in_option("--clock", e) }
  years = notation.read_years(@years) catch e { fail in_option("--years", e) }
  target = @to.map(text => notation.read_clock(text)) catch e { fail in_option("--to", e) }
  places = @places.map(text => notation.read_places(text)) catch e { fail in_option("--places", e) }
  Report { search: Search(clock, years), target, places }
}

fn Options.read_listing(self) -> Listing {
  if not @log { return :counts(@counts) }
  gap = @max_gap.map(text => notation.read_gap(text)) catch e { fail in_option("--max-gap", e) }
  :log(gap)
}

// Only the first mistake is reported, so the order of these steps shows in the messages.
pub fn Options.read(self) -> Request {
  claim succeeds == @are_valid()
  claim if succeeds { @ask_for(result) }

  @check_combination()
  report = @read_report()
  Request { report, listing: @read_listing() }
}
