# epochs

Turns tick counts from old systems into Gregorian dates and times, or into counts on another clock.
It lists every time that a count could mean within a range of years, oldest first, and flags days
that never existed. Leap seconds and time zones are left out.

Build it with `stet release -o out/epochs`, and put out/ on your PATH.

    epochs --clock CLOCK --years FIRST..LAST [--to CLOCK] [COUNT...]

With no COUNT, it reads one from each line of standard input.

## Examples
A GPS receiver's week number wraps at 1,024:

    $ epochs --clock 'epoch=1980-01-06 rate=1/604800 wrap=1024' --years 1980..2030 100
    count  wraps  time                 notes
    100    0      1981-12-06T00:00:00  -
    100    1      2001-07-22T00:00:00  -
    100    2      2021-03-07T00:00:00  -

Lotus 1-2-3 and Excel count February 29, 1900. Here their days are restated as Unix time:

    $ epochs --clock 'epoch=1899-12-31 rate=1/86400 wrap=none fictitious=1900-02-29' \
        --to 'epoch=1970-01-01 rate=1 wrap=none' --years 1900..2030 59 60 61
    count  wraps  time                 to_count     to_wraps  notes
    59     0      1900-02-28T00:00:00  -2203977600  0         -
    60     0      1900-02-29T00:00:00  -            -         fictitious day; the other clock has no such day
    61     0      1900-03-01T00:00:00  -2203891200  0         -

A tick at 60 Hz isn't a whole number of nanoseconds:

    $ epochs --clock 'epoch=1971-01-01 rate=60 wrap=2^32' --years 1971..1974 0x10000
    count    wraps  time                           notes
    0x10000  0      1971-01-01T00:18:12.266666666  time rounded down by 2/3 ns
    0x10000  1      1973-04-08T12:24:40.533333333  time rounded down by 1/3 ns

## Describing a clock
| Field | Meaning |
|-|-|
| `epoch=` | The moment of tick 0, as `1970-01-01` or `2000-01-01T11:58:55.816` |
| `rate=` | Ticks per second, as `60` or `1193182/65536`. One tick a day is `1/86400` |
| `wrap=` | The value at which the counter goes back to zero, or `none` |
| `fictitious=` | Optional. Days that the clock counted but that never existed, as `1900-02-29,2100-02-29` |

Counts, rates and wraps are made of whole numbers of any size, written as `256`, `0x100`, `0o400` or
`2^8`. A count may be negative. Years have no limit either. The Gregorian calendar is used for all
of them, and the year before 1 is 0, so 4714 BC is `-4713`.

## Output
The columns are separated by tabs, and a dash stands for nothing. `wraps` is how many times the wrap
value has to be added to the count, as it's written, to give the ticks since the epoch. `to_wraps`
is the same for `to_count` on the other clock. Times are rounded down to the nanosecond, and
`to_count` to a whole tick. The notes give the exact amount that was dropped. A count with no
candidate gets a line that says so.

It exits with 1 if it refused some count, after it has listed the others. It exits with 2 for a
mistake in an option, or if reading or writing failed, and with 141 if its reader closed the pipe.

## What's proved
These hold for every clock, count and range of years, in calls that return.

**Reading.** src/spelling.stet and src/descriptions.stet say what the texts mean.
- The clock that's searched has exactly the epoch, rate, wrap and fictitious days in `--clock`, and
  the same goes for `--to`. The years and each count have the values that are written.
- A description, a range of years or a count is refused only if it's wrong, and always if it is.
- Each COUNT is taken once, in the order given. With none, so is each line that's read from standard
  input and isn't blank. A count is either listed once, or gets one message on standard error.

**Finding.**
- Each time in the range that a count could mean gets exactly one line, and no other time does. A
  count gets the line that says it has no candidate just when it has none.
- Each of a count's lines has a later date and time than the one before. More ticks or more wraps
  always mean a later date and time, and a number of ticks has only one.
- A candidate is exactly its number of ticks from the epoch, counting real days and the clock's
  fictitious ones. Its date is a real Gregorian day or one that was listed as fictitious.
- Ticks come back unchanged from a date on their own clock.

**Printing.**
- A line shows the count as it was written, its wraps, its date, and its time of day rounded down to
  the nanosecond.
- It's flagged as fictitious just when its day never existed, and as before the epoch just when its
  time is.
- `to_count` and `to_wraps` are what the other counter shows at the exact time. They're dashes, with
  a note, just when that clock doesn't count the day.
- There's a note on rounding just when something was dropped from the time or from `to_count`, and
  its fraction is exactly what was dropped.
- Nothing goes to standard output but the help, the header and these lines. The header and each
  candidate's line do go there.
- The exit code is 2 if an option is wrong, or if reading or writing reports a failure.
  Otherwise a run that lists counts exits with 1 if it refused one, and with 0 if it didn't.

The proofs rely on the claims of Stet's own libraries, for big numbers, dates and text. No index,
conversion or arithmetic in this program's own code can panic, short of 2^63 lines of input. The
proofs don't rule out its four calls of `panic`, a panic in a library, running out of memory, or a
call that never ends.

## What's checked at run time
A fraction is reduced by the library's greatest common divisor, which isn't proved. So every call
checks that it divides evenly, and would panic before it printed a wrong amount.

## What's only tested
- Splitting the command line into options, and standard input into lines. Stet's libraries do both.
- That the line which says a count has no candidate is handed to standard output. Its text, and when
  it's made, are proved.
- The header, the wording and line numbers of error messages, and that times and fractions are in
  their shortest forms.

test/reference.py compares standard output, standard error and the exit code with a separate model,
on 600 random runs. It draws years up to 10^30 on both sides of zero, epochs that are far away or
finer than a nanosecond, counts that are negative or refused, each way to write a number, and both
ways to give counts. test/large.sh tries long lists and a count of 20,000 digits.
test/lost_output.py checks the exit code when each kind of output can't be written.
