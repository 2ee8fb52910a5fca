# epochs

`epochs` is a command for anyone who recovers old files and finds their times stored as counts of
ticks. You describe the clock that made the counts, and give a plausible range of years. It converts
each count into Gregorian dates and times, and can also restate it as a count on another clock.

Most counters wrap back to zero, so one count can mean several times. Each time in your years that a
count could mean is called a **candidate**. The command lists every candidate, oldest first, and
never picks a favorite. Its arithmetic is exact, and it tells you whenever it rounds. Some systems
counted days that never existed, such as February 29, 1900, and it flags a candidate that lands on
such a **fictitious** day. It leaves out leap seconds and time zones.

## Running it
Build the command in this folder, and put it on your PATH:

    stet release -o out/epochs
    export PATH="$PWD/out:$PATH"

It has two forms:

    epochs --clock CLOCK --years FIRST..LAST [--to CLOCK] [--places N] [COUNT...]
    epochs --clock CLOCK --years FIRST..LAST [--to CLOCK] [--places N] --log [--max-gap SECONDS]

The first lists the candidates of each COUNT. If you give no COUNT, it reads one from each line of
standard input that isn't blank. The second reads a log of events, and uses their order and any
dates that you know to rule candidates out. `epochs --help` sums up both.

The examples on this page run as they're shown, except that their output is lined up with spaces
here, where the command prints tabs.

A GPS receiver counts weeks from January 6, 1980, and its counter wraps at 1,024. So week 100 has
three candidates from 1980 to 2030:

    $ epochs --clock 'epoch=1980-01-06 rate=1/604800 wrap=1024' --years 1980..2030 100
    count  wraps  time                 notes
    100    0      1981-12-06T00:00:00  -
    100    1      2001-07-22T00:00:00  -
    100    2      2021-03-07T00:00:00  -

Lotus 1-2-3 and Excel count February 29, 1900. Here their days are restated as Unix time:

    $ epochs --clock 'epoch=1899-12-31 rate=1/86400 wrap=none fictitious=1900-02-29' \
        --to 'epoch=1970-01-01 rate=1 wrap=none' --years 1900..2030 59 60 61
    count  wraps  time                 to_count     to_wraps  notes
    59     0      1900-02-28T00:00:00  -2203977600  0         -
    60     0      1900-02-29T00:00:00  -            -         fictitious day; the other clock has no such day
    61     0      1900-03-01T00:00:00  -2203891200  0         -

A tick at 60 Hz isn't a whole number of nanoseconds, so the notes say what rounding dropped:

    $ epochs --clock 'epoch=1971-01-01 rate=60 wrap=2^32' --years 1971..1974 0x10000
    count    wraps  time                           notes
    0x10000  0      1971-01-01T00:18:12.266666666  time rounded down by 2/3 ns
    0x10000  1      1973-04-08T12:24:40.533333333  time rounded down by 1/3 ns

## Describing a clock
A CLOCK is one argument that holds these fields, in any order, with spaces between them.

| Field | Meaning |
|-|-|
| `epoch=` | The moment of tick 0, as `1970-01-01` or `2000-01-01T11:58:55.816` |
| `rate=` | Ticks per second, as `60` or `1193182/65536`. One tick a day is `1/86400` |
| `wrap=` | The value at which the counter goes back to zero, or `none` |
| `fictitious=` | Optional. Days that the clock counted but that never existed, as `1900-02-29,2100-02-29` |

Counts, rates and wraps are made of whole numbers of any size, written as `256`, `0x100`, `0o400` or
`2^8`. An exponent is at most 9999, so a larger power has to be written in full. A count may be
negative. It's refused if it's as large as the wrap value, ignoring its sign, since the counter
couldn't have held it.

Years have no limit. The Gregorian calendar is used for all of them, and the year before 1 is 0, so
4714 BC is `-4713`.

## Output
Each candidate gets one line, and a count with no candidate gets a line that says so. The columns
are separated by tabs, and a dash stands for nothing.

- `count` is the count as you wrote it.
- `wraps` is how many times the wrap value has to be added to that count to give the ticks since the
  epoch.
- `time` is the candidate. Without `--places`, it's rounded down to the nanosecond.
- `to_count` and `to_wraps` are the count and the wraps on the clock that `--to` describes.
  `to_count` is worked out from the exact time, and rounded down to a whole tick. Both are dashes on
  a fictitious day that the other clock doesn't count.
- `notes` flags a candidate that's on a fictitious day or before the epoch, and gives the exact
  amount of any rounding.

The command exits with 0 if all went well, and with 1 if it refused some count, after it has listed
the others. It exits with 2 for a mistake in an option, or if reading or writing failed, with 3 if
no times fit a log, and with 141 if its reader closed the pipe. `--help` and `-h` exit with 0,
unless the help can't be written.

## Showing fewer places
`--places N` rounds each time to the nearest N decimal places of a second. N is one digit, 0 to 9,
and anything else is a mistake in an option. Here are the same 60 Hz times in whole seconds:

    $ epochs --clock 'epoch=1971-01-01 rate=60 wrap=2^32' --years 1971..1974 --places 0 0x10000
    count    wraps  time                 notes
    0x10000  0      1971-01-01T00:18:12  time rounded down by 800000000/3 ns
    0x10000  1      1973-04-08T12:24:41  time rounded up by 1400000000/3 ns

Exactly N digits follow the point, and with 0 there's no point. A tie goes to the later time. If the
time shown isn't exact, its note gives the amount, as a whole number or a fraction in lowest terms.

Only the `time` column and that note change. The flags, the order of the lines, `to_count`, and what
fits `--years` or a log all go by the exact time.

A time is carried past midnight only if its own day and the next day that the clock counts are both
real, and that next day is within `--years`. Otherwise it's rounded down to its day's last time with
N places, and the note says so. So on Excel's clock, 1900-02-28T23:59:59.7 and 1900-02-29T23:59:59.7
are each shown as `23:59:59` on their own day, with `time rounded down by 700000000 ns`.

## Resolving a log
By itself, each count from a 32-bit millisecond counter has about 29 candidates in four years. But
these four are in order, at most a week apart, and one was made in March 1999:

    $ printf '%s\t%s\t%s\n' \
        4000000000 start '' \
        4294000000 'disk full' '' \
        100000000 memo 1999-03-01..1999-03-31 \
        704800000 stop '' |
      epochs --clock 'epoch=1998-01-01 rate=1000 wrap=2^32' --years 1998..2001 \
        --log --max-gap 604800
    entry      candidates  count       wraps  time                     notes
    start      1           4000000000  8      1999-03-20T23:28:58.368  -
    disk full  1           4294000000  8      1999-03-24T09:08:58.368  -
    memo       1           100000000   9      1999-03-25T13:11:45.664  -
    stop       1           704800000   9      1999-04-01T13:11:45.664  -

**Entries.** Each line that isn't blank is an entry, in the order that they happened. It has up to
three fields, separated by tabs: COUNT, NAME and KNOWN. The last two may be empty or absent, and
spaces around a field are ignored. Names needn't be unique or UTF-8, and are printed byte for byte.
Lines must end with LF or CR LF, and the CR of a CR LF is no part of a name.

KNOWN is what you know of when the entry was made. It's written `FIRST..LAST`, with both ends
included. Each end is written as an epoch is, and may be on one of the clock's fictitious days. One
end may be left out, as in `..1999-03-31`, and a lone value is both ends.

FIRST is an exact moment. A LAST without a time includes its whole day, and one with a time includes
the whole of its last written digit. So `13:11:45` includes everything before `13:11:46`,
`13:11:45.6` everything before `13:11:45.7`, and `13:11:45.60` everything before `13:11:45.61`. A
KNOWN is reversed just when it includes no time at all.

A time that's shown without `--places` is safe to give back as a FIRST, a LAST or both. But
`--places` has no effect on KNOWN, and **a time that was rounded up is later than its candidate.**
As a FIRST or a lone value, it rules that candidate out.

**Readings.** A reading is one way to date the whole log. It takes one candidate for every entry, so
that:
- each lies within `--years` and its own KNOWN;
- none is earlier than the one before it, though they may be equal;
- with `--max-gap`, none is more than SECONDS after the one before it.

SECONDS is written as a rate is, such as `604800` or `1/50`. A fictitious day counts as 24 hours of
a gap. All comparisons use exact times, and not the rounded ones that are shown.

**What's listed.** Just the candidates that some reading uses are listed, entry by entry, oldest
first. So if entries have several, not every way to pick among them need be a reading. `entry` is
the name, or the line number if there's none, and `candidates` is how many are listed for it. An
empty log gets just the header. Candidates that are ruled out take no time, so 100,000 entries take
seconds, even if each had billions.

**Refused lines.** A line is refused if it has a bad count, a CR anywhere in its name, more than
three fields, or a KNOWN that's malformed, reversed or on a day that the clock doesn't count. It
gets one message with its line number and isn't listed, and the exit code is 1. It still stands for
an entry of which nothing is known. So the entries around one refused line may be two gaps apart,
around two refused lines three gaps, and so on.

**No reading.** If the log has none, only the header is printed, and the exit code is 3, even if
lines were refused. Those are still reported. One more message gives the first line such that the
entries up to and including it have no reading. The mistake may be on that line or an earlier one.

`--log` with a COUNT, `--max-gap` without `--log` and a bad SECONDS are mistakes in an option.

## Mistakes that it can't notice
- `--years 1970 2030`, with a space for the dots, searches just 1970 and takes 2030 as a count.
- A last line needs no newline, so one that was cut short is taken as it stands.
- The second field of a log's line is always a name, even if it looks like a date.

## What's proved
Stet's prover shows that the rules below hold for every clock, count, log and range of years. The
proofs begin once your input has been split into options and lines. A list is proved complete only
if the run exits with 0 or 1.

**Input.** src/spelling.stet and src/descriptions.stet define what may be written, and its meaning.
- The clock that's searched has exactly the epoch, rate, wrap and fictitious days in `--clock`, and
  the same goes for `--to`. `--years`, `--places`, `--max-gap` and each count have the values that
  you wrote.
- Each of those is refused just when it's invalid. That includes an exponent above 9999, and a count
  that's as large as the wrap value, ignoring its sign.
- Without `--log`, each COUNT is taken once, in the order given. If there's no COUNT, each line of
  standard input that isn't blank is taken instead. A count is either listed once, or gets one
  message on standard error.

**Finding.**
- Without `--log`, each time in your years that a count could mean gets exactly one line, and no
  other time does.
- A count is said to have no candidate only if it has none.
- A count's lines come oldest first, by their exact times. More wraps always mean a later time.
- A candidate is exactly its number of ticks from the epoch, counting real days and the clock's
  fictitious ones. Its date is a real Gregorian day or one that was listed as fictitious.
- A candidate's exact time, restated on its own clock, gives back the same ticks since the epoch.
  The rounded time that's shown may not.

**Logs.** src/logs.stet defines what a line means, and src/readings.stet what a reading is.
- Each line that isn't blank is taken once, in order, and is refused just when it's invalid.
  Otherwise its count, name and KNOWN are the ones that you wrote.
- A candidate gets a line just when some reading of the whole log uses it, and then exactly one.
  Readings go by exact times, with 24 hours for a fictitious day, and one more gap for each refused
  line.
- A LAST includes just its whole day or its whole last digit. A time that's shown without `--places`
  is accepted as a FIRST, a LAST or both, and that KNOWN includes its candidate's exact time.
- If there's a reading, each entry that wasn't refused is listed, in order, with its name or line
  number and how many candidates it has.
- If there's no reading, no entry is listed, and the program finds the first line such that the
  entries up to and including it have none.
- There are as many messages as refused lines, and one more if there's no reading.

**Printing.**
- A line shows the count as it was written, its wraps, its date and its time of day. Without
  `--places`, the time is rounded down to the nanosecond.
- With `--places N`, the time has exactly N places and is the nearest such time. A tie goes to the
  later one. But if that's the next midnight, and either day is fictitious or the next is outside
  your years, it's the last such time of its own day.
- The date shown is within your years, and is real just when the exact time's day is. Rounding never
  reverses the order of two times.
- A line is flagged as fictitious just when its exact time is on a day that never existed, and as
  before the epoch just when its exact time is earlier than the epoch.
- `to_count` and `to_wraps` are what the other counter shows at the exact time. They're dashes, with
  a note, just when that clock doesn't count the day.
- There's a note on rounding just when the time or `to_count` isn't exact. It says which way that
  was rounded, and by exactly how much.
- With `--places`, you can get the exact time back from just the time shown and the note on its
  rounding.
- The header and each candidate's line go to standard output. Nothing else does, except the help and
  the line for a count with no candidate.

**Exit codes.**
- The exit code is 2 if an option is wrong, or if reading standard input or writing standard output
  reports a failure. Otherwise it's 3 for a log with no reading. Any other run that lists counts or
  a log exits with 1 if it refused a count or a line, and with 0 if it didn't. Asking for the help
  exits with 0 unless writing it fails.

The proofs rely on the claims of Stet's own libraries, for big numbers, dates and text. No index,
conversion or arithmetic in this program's own code can panic, short of 2^63 lines of input. The
proofs don't rule out its six calls of `panic`, a panic in a library, running out of memory, or a
call that never ends.

## What's checked at run time
A fraction is reduced by the library's greatest common divisor, which isn't proved. So every call
checks that it divides evenly, and would panic before it printed a wrong amount.

## What's only tested
These are tested, but not proved:
- Nothing is lost when the command line is split into options, and standard input into lines. Stet's
  libraries do both.
- A log's lines are all collected into one list. The proofs about a log start from that list.
- The line for a count with no candidate is always printed when it's due.
- The header and the error messages have the right text, and a message names the right line.
- Fractions are in lowest terms, and times without `--places` have no needless zeros.
- The exit code is 141 when the reader closes the pipe.
- Candidates that a log rules out take no time.

The tests in src/ try each rule on chosen and generated cases, and the scripts in test/ run the
built command.

- test/reference.py compares standard output, standard error and the exit code with a separate, slow
  model, which is test/model.py. It makes 600 random runs, with years up to 10^30 on both sides of
  zero, epochs that are far away or finer than a nanosecond, counts that are negative or refused,
  each way to write a number, and both ways to give counts. It does the same on 800 random logs,
  where the model tries every pair of neighbors' candidates, and a message is compared only by its
  line number. Then it tries 600 more of each with `--places`, including ties, and the midnights
  around fictitious days and at the end of the years.
- test/large.sh tries long lists, a count and a KNOWN of 20,000 digits, a log of 100,000 entries,
  and getting 200,000 counts back from their rounded times.
- test/lost_output.py checks the exit code when each kind of output can't be written.
- test/run.sh tries a name that isn't UTF-8, an endless list, and input that can't be read.

## Changing it
SPEC.md is the owner's brief, and NOTES.md has the rules that must always hold, and the finer ones
that this page leaves out. Start reading at src/main.stet. Each module begins with a comment that
gives its job. To check a change, run both of these:

    stet prove --thorough
    stet test --thorough --scripts
