#!/bin/sh
# Runs the built program, $PROGRAM, on many counts and candidates, a long count and a long log.
set -eu

unix='epoch=1970-01-01 rate=1 wrap=2^32'
seq 200000 | "$PROGRAM" --clock "$unix" --to "$unix" --years 1970..2200 > out
test "$(awk 'NR > 1 && $1 == $4 && $2 == $5' out | wc -l)" -eq 400000

# Each time and its note give back the count, for all the milliseconds of 200 seconds.
seq 0 199999 | "$PROGRAM" --clock 'epoch=1970-01-01 rate=1000 wrap=none' --years 1970 \
  --places 0 > out
test "$(awk 'NR > 1 {
  split($3, time, ":")
  added = ($6 == "up" ? $8 : -$8) / 1000000
  if ((time[2] * 60 + time[3]) * 1000 - added == $1 && -500 < added && added <= 500) print
}' out | wc -l)" -eq 200000

# A counter that starts again at each midnight has a candidate on each day of 1,200 years.
"$PROGRAM" --clock 'epoch=1970-01-01 rate=1 wrap=86400' --years 1200..2399 0 > out
test "$(wc -l < out)" -eq $((1 + 3 * 146097))
tail -n +2 out | cut -f 3 | LC_ALL=C sort -c -u

# 146,097 days are 400 years, however many zeros follow them.
zeros=$(printf '%020000d' 0)
nines=$(echo "$zeros" | tr 0 9)
days='epoch=0000-01-01 rate=1/86400 wrap=none'
"$PROGRAM" --clock "$days" --to "$days" --years "400$zeros" "146097$zeros" > out
test "$(tail -n 1 out | cut -f 3)" = "400$zeros-01-01T00:00:00"
test "$(tail -n 1 out | cut -f 4)" = "146097$zeros"

# Rounding up carries into such a year too.
tenths="epoch=400$zeros-01-01 rate=10 wrap=none"
"$PROGRAM" --clock "$tenths" --years "0..400$zeros" --places 0 -1 > out
test "$(tail -n 1 out | cut -f 3)" = "400$zeros-01-01T00:00:00"

# But not if that year is beyond the last.
"$PROGRAM" --clock "$tenths" --years "399$nines" --places 0 -1 > out
test "$(tail -n 1 out | cut -f 3)" = "399$nines-12-31T23:59:59"

# A LAST's last digit counts, however many come before it. This one ends just short of a second.
printf '0\ta\t..1970-01-01T00:00:00.%s\n' "$nines" \
  | "$PROGRAM" --clock 'epoch=1970-01-01 rate=3 wrap=1' --years 1970 --log > out
test "$(tail -n 1 out | cut -f 2,5)" = "$(printf '3\t1970-01-01T00:00:00.666666666')"

# Each of 100,000 entries has billions of candidates, and only the last one's date settles them.
fast='epoch=1970-01-01 rate=10^6 wrap=2^16'
awk 'BEGIN { for (i = -99999; i < 0; i++) print (i * 1000) % 65536 }' > log
cp log unreadable
printf '0\tlast\t1970-01-01T00:00:00.000000\n' >> log
"$PROGRAM" --clock "$fast" --years 1900..2100 --log --max-gap 1/1000 < log > out
test "$(awk 'NR > 1 && $2 == 1 && $3 + $4 * 65536 == (NR - 100001) * 1000' out | wc -l)" -eq 100000
test "$(wc -l < out)" -eq 100001

# Nor do they take time if the last entry rules them all out.
printf '1\n' >> unreadable
code=0
"$PROGRAM" --clock "$fast" --years 1900..2100 --log --max-gap 1/1000 < unreadable > out 2> err \
  || code=$?
test "$code" = 3
grep -q 'line 100000:' err
