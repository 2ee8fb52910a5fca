import ./helpers { whole }
import ./notation

// The ticks from -1000 to 1000 that fall in the period.
fn ticks_in(description: Str, period: Str) -> Text {
  clock = notation.read_clock(description)
  all = Range { first: whole(-1000), last: whole(1000) }
  ticks = notation.read_period(period, clock.calendar).narrow(clock, all)
  if ticks.is_empty() { "none" } else { "{ticks.first}..{ticks.last}" }
}

const hours = "epoch=1900-02-28 rate=1/3600 wrap=none fictitious=1900-02-29"

test "a last day is included whole, even if it or the next is fictitious" {
  expect ticks_in(hours, "1900-02-28") == "0..23"
  expect ticks_in(hours, "1900-02-29") == "24..47"
  expect ticks_in(hours, "1900-02-27T23:00:00..1900-03-01") == "-1..71"
  expect ticks_in(hours, "1900-02-28T23:00:00..1900-02-28") == "23..23"
}

test "either end may be left out" {
  expect ticks_in(hours, "1900-02-29..") == "24..1000"
  expect ticks_in(hours, "..1900-02-29") == "-1000..47"
  expect ticks_in(hours, "1800-01-01..2000-01-01") == "-1000..1000"
}

test "an end with a time is included, and nothing beyond its last digit" {
  expect ticks_in(hours, "1900-02-29T00:00:00") == "24..24"
  expect ticks_in(hours, "1900-02-28T00:00:00.0000000001..1900-02-28T02:59:59.9999999999") == "1..2"
  expect ticks_in(hours, "1900-02-28T00:30:00") == "none"
}

test "a day's last digit ends at its midnight, even if that day or the next is fictitious" {
  hundredths = "epoch=1900-03-01 rate=100 wrap=none fictitious=1900-02-29"
  expect ticks_in(hundredths, "1900-02-29T23:59:59") == "-100..-1"
  expect ticks_in(hundredths, "1900-02-29T23:59:59.9") == "-10..-1"
  expect ticks_in(hundredths, "1900-02-29T23:59:59.90") == "-10..-10"
  expect ticks_in(hours, "..1900-02-28T23:59:59") == "-1000..23"
}

test "a tick is compared by its exact time, and not by the one that's shown" {
  thirds = "epoch=1970-01-01 rate=3 wrap=none"
  expect ticks_in(thirds, "1970-01-01T00:00:00.333333333") == "1..1"
  expect ticks_in(thirds, "1970-01-01T00:00:00.3333333330") == "none"
  expect ticks_in(thirds, "1970-01-01T00:00:00.3333333333") == "1..1"
  expect ticks_in(thirds, "1970-01-01T00:00:00.333333333..1970-01-01T00:00:00.333333334") == "1..1"
}
