#!/bin/sh
# Runs the built program, $PROGRAM, in an empty folder.
set -eu

"$PROGRAM" --help > out
grep -q 'ticks per second' out

"$PROGRAM" --clock 'epoch=1899-12-31 rate=1/86400 wrap=none fictitious=1900-02-29' \
  --years 1900 59 60 61 > out
tr '|' '\t' > expected <<END
count|wraps|time|notes
59|0|1900-02-28T00:00:00|-
60|0|1900-02-29T00:00:00|fictitious day
61|0|1900-03-01T00:00:00|-
END
diff expected out

# An entry's name is printed byte for byte, even if it isn't UTF-8.
printf '5\t \377\033 \351 \r\n' \
  | "$PROGRAM" --clock 'epoch=1970-01-01 rate=1 wrap=none' --years 1970 --log | tail -n +2 > out
printf '\377\033 \351\t1\t5\t0\t1970-01-01T00:00:05\t-\n' | cmp - out

# A list that's too long ever to finish still starts at once.
"$PROGRAM" --clock 'epoch=1970-01-01 rate=10^9 wrap=2' --years 1970..9999 1 | head -n 3 > out
tr '|' '\t' > expected <<END
count|wraps|time|notes
1|0|1970-01-01T00:00:00.000000001|-
1|1|1970-01-01T00:00:00.000000003|-
END
diff expected out

# A list that couldn't be written doesn't pass for a complete one.
code=0
"$PROGRAM" --clock 'epoch=1970-01-01 rate=1 wrap=none' --years 1970 1 > /dev/full 2> err || code=$?
test "$code" = 2
grep -q 'the list is incomplete' err

# Nor does one whose counts couldn't be read.
code=0
"$PROGRAM" --clock 'epoch=1970-01-01 rate=1 wrap=none' --years 1970 < . > out 2> err || code=$?
test "$code" = 2
grep -q 'the list is incomplete' err

# A log that couldn't be read isn't taken for an empty one.
code=0
"$PROGRAM" --clock 'epoch=1970-01-01 rate=1 wrap=none' --years 1970 --log < . > out 2> err \
  || code=$?
test "$code" = 2
grep -q 'the list is incomplete' err

# Help that couldn't be written is a failure to write, and not a crash.
code=0
"$PROGRAM" --help > /dev/full 2> err || code=$?
test "$code" = 2
