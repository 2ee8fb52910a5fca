# Notes

## Open questions
- **Can a candidate lie before the epoch?** The spec doesn't say. A signed counter, or one that was
  set to an earlier time, wraps backward, and a missed candidate is the worse mistake. So these are
  listed, with a negative number of wraps and the note "before the epoch".
- **What is a fictitious day on another clock?** It has a count only on a clock that counts the same
  day. On any other it gets no count, and isn't moved to a real day nearby.

## Rules that must always hold
1. Every time in my range of years that a count could mean is listed, and no other.
2. No candidate is favored. Each is listed once, oldest first.
3. Arithmetic is exact, however large the numbers are.
4. If a time or a count was rounded, I'm told by exactly how much.
5. A count that lands on a day that never existed is flagged, and no other count is.
6. Counts on either side of such a day come out on the right real date.
7. A restated count is what the other clock's counter showed at that moment.
