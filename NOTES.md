# Notes

## Open questions
None.

## Rules that must always hold
1. Without `--log`, every time in my range of years that a count could mean is listed, and no other.
2. No candidate is favored. Each is listed once, oldest first.
3. Arithmetic is exact, however large the numbers are.
4. If a time or a count was rounded, I'm told by exactly how much.
5. A count that lands on a day that never existed is flagged, and no other count is.
6. Counts on either side of such a day come out on the right real date.
7. A restated count is what the other clock's counter showed at that moment.
8. With `--log`, a candidate is listed just when some reading of the whole log uses it. None that
   fits what I said is lost, and no reading is favored.
9. Without `--log` and `--max-gap`, every answer is what it was before they were added.
10. The time shown and its note on rounding give me the exact time, with no help from the flag.
11. `--places` changes only the time that's shown, and its note on rounding.
12. A time that's shown without `--places` never rules out its own candidate when I give it back as
    a FIRST, a LAST or both.
13. The date shown is within my years, and is flagged as fictitious just when it never existed.
    Rounding never reverses the order of two times in a run.

## Other rules
- A candidate may lie before the epoch. It's listed, with the note "before the epoch".
- A fictitious day has a count only on a clock that counts the same day. On any other it gets no
  count, and isn't moved to a real day nearby.
- A negative count's wraps are counted from the count as it's written, so -1 just before the epoch
  has 0 wraps. The same moment as 4294967295, or as a `to_count`, has -1.
- A restated count isn't flagged if rounding takes it back to the other clock's fictitious day. The
  flag is about the exact time, which is real.
- A count is refused if it, or its negative, is at least the wrap value. The counter couldn't have
  held it, so the count or the description is probably wrong.
- A count with a decimal point is refused. For parts of a tick, describe a faster clock.
- Leading zeros don't make a number octal, so 0777 is 777. The prefixes 0x and 0o are lower case.
- A minus sign applies to the whole count, so -2^2 is -4. A plus sign is refused.
- A restated count on a clock that wraps is never negative. Before that clock's epoch, its number
  of wraps is negative instead.
- A count is restated from the exact time, and not from the rounded one that's shown.
- A fictitious day is any two-digit day that its month lacks, such as 1900-01-00 or 2015-11-31. It
  lasts 24 hours, comes where its number puts it, and belongs to the year that's written on it.
- A real day can't be listed as fictitious. A day that's listed twice is counted once.
- An epoch may be on a fictitious day, if that day is listed.
- A date's year has at least four digits. In `--years`, 70 means the year 70, and a single year is
  a range of one.
- A power's exponent is at most 9999. A larger number has to be written in full. 0^0 is 1. Its base
  has no limit, so a very long one can use up the memory and end the run.
- An option with a value, or a clock's field, can't be given twice. Repeating `--log` does nothing.
- On standard input, blank lines, spaces around a count and a UTF-8 byte-order mark at the start are
  ignored. A line ends with LF or CR LF, and counts with only a CR between them are refused.

## Other rules for `--places`
- N is just one digit, so `03`, `+3` and `0x3` are mistakes.
- Lines are in the order of their exact times, and two candidates that round to the same time are
  both listed.
- Only the fictitious days of `--clock` stop a carry past midnight. Those of `--to` don't.

## Other rules for a log
- Candidates that are ruled out cost no time, so 100,000 entries take seconds.
- Line numbers count blank lines too. A line of only spaces, tabs, CRs and form feeds is blank, and
  takes up no gap.
- Every tab starts a field. So a line that begins with one has no count, and a line with three has
  too many fields, even if the last is empty. Both are refused.
- A name loses only the spaces around it. A CR or a form feed around a COUNT or a KNOWN is ignored
  too, as it is around a count without `--log`.
- A CR in a name is the fault that's reported, whatever else is wrong with its line. A CR at the
  very end of the input isn't a line's ending, so after a name it's refused too.
- Entries that ran together for want of an LF are one refused line, and so add just one gap.
, or with spaces next to its `..`, is malformed.
- A KNOWN that holds none of its entry's candidates isn't refused. The log then has no reading, as
  it does if an entry has no candidate in the years.
- A refused line's entry needn't fall on a tick. With one tick a second and a gap of 3/2, its
  neighbors may be 3 seconds apart, and not just 2.
- Nothing on a refused line is used, even a KNOWN that's well written. Refused lines before the
  first entry or after the last rule nothing out.
- SECONDS is positive, as a rate is, so `--max-gap 0` is a mistake.
- No entry is listed until the whole log has been read. The message that it has no reading comes
  after those for refused lines.
