# Notes

## Open questions
- **Can a candidate lie before the epoch?** The spec doesn't say. A signed counter, or one that was
  set to an earlier time, wraps backward, and a missed candidate is the worse mistake. So these are
  listed, with the note "before the epoch".
- **What is a fictitious day on another clock?** It has a count only on a clock that counts the same
  day. On any other it gets no count, and isn't moved to a real day nearby.
- **How many wraps has a negative count made?** They're counted from the count as it's written, so
  -1 just before the epoch has 0 wraps. The same reading as 4294967295, or as a `to_count`, has -1.
  The alternative is to count returns to zero for both. The dates are the same either way.
- **Is a restated count flagged if rounding takes it back to a fictitious day?** That can happen
  when the other clock's tick runs past midnight. It isn't flagged, since the flag is about the time
  that's shown, which is real. The alternative is a note of its own.
- **Should a power's size be limited?** Only its exponent is. A base of 10,000 digits to the power
  9999 takes about 250 MB, so a far longer one could use up the memory and end the run.

## Rules that must always hold
1. Every time in my range of years that a count could mean is listed, and no other.
2. No candidate is favored. Each is listed once, oldest first.
3. Arithmetic is exact, however large the numbers are.
4. If a time or a count was rounded, I'm told by exactly how much.
5. A count that lands on a day that never existed is flagged, and no other count is.
6. Counts on either side of such a day come out on the right real date.
7. A restated count is what the other clock's counter showed at that moment.

## Other rules
- A count is refused if it, or its negative, is at least the wrap value. The counter couldn't have
  held it, so the count or the description is probably wrong.
- A count with a decimal point is refused. For parts of a tick, describe a faster clock.
- Leading zeros don't make a number octal, so 0777 is 777. The prefixes 0x and 0o are lower case.
- A minus sign applies to the whole count, so -2^2 is -4. A plus sign is refused.
- A restated count on a clock that wraps is never negative. Before that clock's epoch, its number
  of wraps is negative instead.
- A count is restated from the exact time, and not from the rounded one that's shown.
- A fictitious day is any two-digit day that its month lacks, such as 1900-01-00 or 2015-11-31. It
  lasts 24 hours, comes where its number puts it, and belongs to the year that's written on it.
- A real day can't be listed as fictitious. A day that's listed twice is counted once.
- An epoch may be on a fictitious day, if that day is listed.
- A date's year has at least four digits. In `--years`, 70 means the year 70, and a single year is
  a range of one.
- A power's exponent is at most 9999. A larger number has to be written in full. 0^0 is 1.
- An option or a clock's field can't be given twice.
- On standard input, blank lines, spaces around a count and a UTF-8 byte-order mark at the start are
  ignored. A line ends with LF or CR LF, and counts with only a CR between them are refused.
