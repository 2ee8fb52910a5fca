# Reviews

## 2027-01-06, at e4ca42d
**No bug found.**

### What I tried
- 4,000 random runs against a new model that lists every reading of a log by brute force. They mixed
  `--to`, `--places`, `--log`, `--max-gap`, KNOWN, refused lines, runs of fictitious days and rates
  of up to 900 bits. All 14,403 lines agreed, including 373 ties and 1,762 carries past midnight. So
  did the exit codes and the messages' line numbers.
- Carries into the years 0 and 10000, bad values of N, repeated options and negative COUNTs.
- CR LF, CR alone, UTF-16, a byte-order mark split across two reads, no last newline, random bytes,
  the program's own output, closed standard streams and a full standard error.
- A million counts, a log of a million entries, 500,000 refused lines, a count of a million digits,
  a line of 50 MB, and 100,000 entries on a clock with 1,351 fictitious days. None took over 4 s.

### For the owner to decide
Each of these follows the written rules, but could hurt a user. The worst is first.

1. **Should a CR inside a name be refused?** A log with old Mac line endings and only one name loses
   its later entries without warning.

       printf '100\tstart\r50\r20\r' | epochs --log --years 1980..2030 \
         --clock 'epoch=1980-01-06 rate=1/604800 wrap=1024'

   This exits with 0, and lists three candidates for one entry, named `start\r50\r20\r`. With LF
   there are three entries, with one candidate each. NOTES.md says that counts with only a CR between
   them are refused, but also that a name loses only its spaces, and here that rule wins. If all
   three entries have names, the line is refused.
2. **Should a time that the program printed work as a KNOWN?** With
   `--clock 'epoch=1971-01-01 rate=60 wrap=2^32' --years 1971..1974`, 65536 has two candidates, and
   the later is shown as `1973-04-08T12:24:40.533333333`. A KNOWN of `..1973-04-08T12:24:40.533333333`
   rules that one out by 1/3 ns, and leaves 1971 as the only answer, with exit code 0. A lone
   `1971-01-01T00:18:12`, as `--places 0` shows the earlier one, gives no reading. A date stands for
   its whole day, but a time doesn't stand for its whole second.
3. **Is rounding next to a fictitious day as you want it?** This is the open question in NOTES.md.
   With `--clock 'epoch=1900-02-28 rate=10 wrap=none fictitious=1900-02-29' --years 1900 --places 0`,
   863997 and 1727997 are a day apart. Both show `1900-03-01T00:00:00` and
   `time rounded up by 300000000 ns`. Only the second has `fictitious day`, beside a real date. So
   the ticket's "the time shown and its note give me the exact time" holds only with that flag.
4. **Should a COUNT that looks like a last year get a warning?** `--years 1970 2030`, with a space
   for the dots, searches just 1970 for the count 2030. It leaves any counts on standard input
   unread, and exits with 0.
