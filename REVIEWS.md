# Reviews

## 2027-01-06, at e4ca42d
**No bug found.**

### What I tried
- 4,000 random runs against a new model that lists every reading of a log by brute force. They mixed
  `--to`, `--places`, `--log`, `--max-gap`, KNOWN, refused lines, runs of fictitious days and rates
  of up to 900 bits. All 14,403 lines agreed, including 373 ties and 1,762 carries past midnight. So
  did the exit codes and the messages' line numbers.
- Carries into the years 0 and 10000, bad values of N, repeated options and negative COUNTs.
- CR LF, CR alone, UTF-16, a byte-order mark split across two reads, no last newline, random bytes,
  the program's own output, closed standard streams and a full standard error.
- A million counts, a log of a million entries, 500,000 refused lines, a count of a million digits,
  a line of 50 MB, and 100,000 entries on a clock with 1,351 fictitious days. None took over 4 s.

### For the owner to decide
Each of these follows the written rules, but could hurt a user. The worst is first.

1. **Should a CR inside a name be refused?** A log with old Mac line endings and only one name loses
   its later entries without warning.

       printf '100\tstart\r50\r20\r' | epochs --log --years 1980..2030 \
         --clock 'epoch=1980-01-06 rate=1/604800 wrap=1024'

   This exits with 0, and lists three candidates for one entry, named `start\r50\r20\r`. With LF
   there are three entries, with one candidate each. NOTES.md says that counts with only a CR between
   them are refused, but also that a name loses only its spaces, and here that rule wins. If all
   three entries have names, the line is refused.
2. **Should a time that the program printed work as a KNOWN?** With
   `--clock 'epoch=1971-01-01 rate=60 wrap=2^32' --years 1971..1974`, 65536 has two candidates, and
   the later is shown as `1973-04-08T12:24:40.533333333`. A KNOWN of `..1973-04-08T12:24:40.533333333`
   rules that one out by 1/3 ns, and leaves 1971 as the only answer, with exit code 0. A lone
   `1971-01-01T00:18:12`, as `--places 0` shows the earlier one, gives no reading. A date stands for
   its whole day, but a time doesn't stand for its whole second.
3. **Is rounding next to a fictitious day as you want it?** This is the open question in NOTES.md.
   With `--clock 'epoch=1900-02-28 rate=10 wrap=none fictitious=1900-02-29' --years 1900 --places 0`,
   863997 and 1727997 are a day apart. Both show `1900-03-01T00:00:00` and
   `time rounded up by 300000000 ns`. Only the second has `fictitious day`, beside a real date. So
   the ticket's "the time shown and its note give me the exact time" holds only with that flag.
4. **Should a COUNT that looks like a last year get a warning?** `--years 1970 2030`, with a space
   for the dots, searches just 1970 for the count 2030. It leaves any counts on standard input
   unread, and exits with 0.

## 2027-01-06, at 908a75c
**One small bug found, in an exit code.** I found no wrong date or count.

### Bug: asking for the help exits with 2
- **Input:** `epochs --help > help.txt; echo $?`, or the same with `-h`.
- **Right answer:** 0. README.md gives 2 "for a mistake in an option, or if reading or writing
  failed", and neither happened. The program's own messages tell the user to run `--help`.
- **What it did:** It wrote the whole help, printed nothing on standard error, and exited with 2. So
  `epochs --help && ...` fails, with the same code as when the help couldn't be written.

### What I tried
I looked where the review above didn't.
- About 35 odd command lines: `--`, `--name=value`, empty, missing and misspelled options, negative
  years, and arguments that aren't UTF-8.
- Every pair of 12 clocks, such as Unix, FILETIME, NTP and GPS, against Python's dates (31,864
  lines), and the Julian day of each date in the years 1 to 9999. All agreed.
- That fractions are in lowest terms, for 1,500 rates of up to about 30,000 bits, made of Fibonacci
  numbers, shared factors and words of all ones or zeros. All were, and none panicked.
- 200 logs with binary names whose lengths were near powers of two, up to 128 KB, from files and
  from pipes. Each name came back byte for byte.
- A terminal, non-blocking pipes, a slow reader of standard error, signals, a read that fails in the
  middle of a line, a limit on file size, and output appended to the input. No run that was cut
  short exited with 0 or 1.
- Logs that were cut short, joined or given twice, or that end with DOS's Ctrl-Z.
- Memory. Listing 4.8 million candidates took 13 MB. A log of a million entries, each with a KNOWN,
  took 723 MB and 5 s.

### For the owner to decide
Both follow the written rules, and the four questions above still stand. The examples use
`--log --years 1980..2030 --clock 'epoch=1980-01-06 rate=1/604800 wrap=1024'`.

1. **Should a last line with no newline get a warning?** A log that was cut short can look settled.
   `100\ta\t1981-12-06..2001-07-22\n` has two candidates. Cut to `100\ta\t1981-12-06`, it lists only
   1981, and exits with 0. A count that loses its last digits is accepted in the same way.
2. **Should a NAME that's written like a KNOWN get a warning?** `100\t2001-07-22\n` has one tab too
   few, so its date becomes the name and rules nothing out. It lists 1981, 2001 and 2021, each
   beside `2001-07-22`, and exits with 0.
