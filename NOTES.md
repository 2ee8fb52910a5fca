# Notes

## Open questions
None.

## Rules that must always hold
1. No candidate that fits what I said is lost, and nothing else is listed. Without `--log`, that's
   every time in my years that a count could mean. With `--log`, it's those that some reading of the
   whole log uses.
2. No candidate or reading is favored. Each candidate is listed once, oldest first.
3. Arithmetic is exact, however large the numbers are.
4. If a time or a count was rounded, I'm told by exactly how much. The time shown and that note give
   me the exact time, with no help from any flag.
5. The date shown is within my years. It's flagged as fictitious just when it never existed, which
   is just when the count landed on such a day. Counts on either side of that day come out on the
   right real date.
6. A restated count is what the other clock's counter showed at that moment.
7. `--places` changes only the time that's shown, and its note on rounding. Rounding never reverses
   the order of two times in a run.
8. A time that's shown without `--places` never rules out its own candidate when I give it back as a
   FIRST, a LAST or both.

## Other rules
These are the ones that neither SPEC.md nor README.md gives.

### Numbers and options
- A count with a decimal point is refused. For parts of a tick, describe a faster clock.
- Leading zeros don't make a number octal, so 0777 is 777. The prefixes 0x and 0o are lower case.
- A minus sign applies to the whole count, so -2^2 is -4. A plus sign is refused.
- 0^0 is 1. A power's base has no limit, so a very long one can use up the memory and end the run.
- A date's year has at least four digits. In `--years`, 70 means the year 70, and a single year is
  a range of one.
- SECONDS is positive, as a rate is, so `--max-gap 0` is a mistake.
- An option with a value, or a clock's field, can't be given twice. Repeating `--log` does nothing.
- On standard input, spaces around a count and a UTF-8 byte-order mark at the start are ignored. A
  line ends with LF or CR LF, and counts with only a CR between them are refused.

### Fictitious days
- A fictitious day is any two-digit day that its month lacks, such as 1900-01-00 or 2015-11-31. It
  lasts 24 hours, comes where its number puts it, and belongs to the year that's written on it.
- A real day can't be listed as fictitious. A day that's listed twice is counted once.
- An epoch may be on a fictitious day, if that day is listed.

### Restating and rounding
- A restated count on a clock that wraps is never negative. Before that clock's epoch, its number
  of wraps is negative instead. So on a 32-bit counter, the count -1 with 0 wraps is restated as
  4294967295 with -1.
- A restated count isn't flagged if rounding takes it back to the other clock's fictitious day. The
  flag is about the exact time, which is real.
- Two candidates that round to the same time are both listed.
- Only the fictitious days of `--clock` stop a carry past midnight. Those of `--to` don't.

### Logs
- Line numbers count blank lines too. A line of only spaces, tabs, CRs and form feeds is blank, and
  takes up no gap.
- Every tab starts a field. So a line that begins with one has no count, and a line with three has
  too many fields, even if the last is empty. Both are refused.
- A name loses only the spaces around it. A CR or a form feed around a COUNT or a KNOWN is ignored
  too, as it is around a count without `--log`.
- A CR in a name is the fault that's reported, whatever else is wrong with its line. A CR at the
  very end of the input isn't a line's ending, so after a name it's refused too.
- Entries that ran together for want of an LF are one refused line, and so add just one gap.
- A KNOWN of `..` alone, or with spaces next to its `..`, is malformed.
- A KNOWN that holds none of its entry's candidates isn't refused. The log then has no reading, as
  it does if an entry has no candidate in the years.
- A refused line's entry needn't fall on a tick. With one tick a second and a gap of 3/2, its
  neighbors may be 3 seconds apart, and not just 2.
- Nothing on a refused line is used, even a KNOWN that's well written. Refused lines before the
  first entry or after the last rule nothing out.
- No entry is listed until the whole log has been read. The message that it has no reading comes
  after those for refused lines.
