#!/bin/sh
# Runs the built program, $PROGRAM, on many counts, many candidates and a very long count.
set -eu

unix='epoch=1970-01-01 rate=1 wrap=2^32'
seq 200000 | "$PROGRAM" --clock "$unix" --to "$unix" --years 1970..2200 > out
test "$(awk 'NR > 1 && $1 == $4 && $2 == $5' out | wc -l)" -eq 400000

# A counter that starts again at each midnight has a candidate on each day of 1,200 years.
"$PROGRAM" --clock 'epoch=1970-01-01 rate=1 wrap=86400' --years 1200..2399 0 > out
test "$(wc -l < out)" -eq $((1 + 3 * 146097))
tail -n +2 out | cut -f 3 | LC_ALL=C sort -c -u

# 146,097 days are 400 years, however many zeros follow them.
zeros=$(printf '%020000d' 0)
days='epoch=0000-01-01 rate=1/86400 wrap=none'
"$PROGRAM" --clock "$days" --to "$days" --years "400$zeros" "146097$zeros" > out
test "$(tail -n 1 out | cut -f 3)" = "400$zeros-01-01T00:00:00"
test "$(tail -n 1 out | cut -f 4)" = "146097$zeros"
