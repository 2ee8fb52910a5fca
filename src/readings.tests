import ./helpers { fraction }
import ./notation

// The wraps that are left for each entry of a log in the year 2000.
fn resolved(description: Str, log: Str, max_gap: Fraction? = none) -> Text {
  clock = notation.read_clock(description)
  search = Search(clock, notation.read_years("2000"))
  entries = logs.read(log.lines().map(line => copy line.bytes), clock).entries
  Limits { search, max_gap }.resolve(entries).map(wraps => "{wraps.first}..{wraps.last}").join(" ")
}

const days = "epoch=2000-01-01 rate=1/86400 wrap=100"
const seconds = "epoch=2000-01-01 rate=1 wrap=10"

test "a count that's lower than the one before has wrapped, and an equal one needn't have" {
  expect resolved(days, "50\n50\n10\n70") == "0..1 0..1 1..2 1..2"
  expect resolved(days, "-1\n99") == "1..3 0..2"
}

test "a known date limits the entries on both sides of it" {
  expect resolved(days, "5\n0\t\t2000-07-19\n5") == "0..1 2..2 2..3"
  expect resolved(days, "5\n0\t\t2000-07-19\n5", fraction(95 * 86_400, 1)) == "1..1 2..2 2..2"
}

test "a gap may be exactly the limit, and may hold whole wraps" {
  log = "0\t\t2000-01-01T00:00:00\n3"
  expect resolved(seconds, log, fraction(23, 1)) == "0..0 0..2"
  expect resolved(seconds, log, fraction(2299, 100)) == "0..0 0..1"
  expect resolved(seconds, log, fraction(299, 100)) fails NoReading { line_number: 2 }
}

test "each refused line between two entries adds a gap, before any rounding" {
  (start, gap) = ("0\t\t2000-01-01T00:00:00", fraction(3, 2))
  expect resolved(seconds, "x\n{start}\nx\n3\nx", gap) == "0..0 0..0"
  expect resolved(seconds, "x\n{start}\nx\n\n4", gap) fails NoReading { line_number: 5 }
  expect resolved(seconds, "{start}\nx\nx\n4\n6", gap) fails NoReading { line_number: 5 }
}

test "a fictitious day takes up 24 hours of a gap" {
  clock = "epoch=2000-02-29 rate=1/86400 wrap=none fictitious=2000-02-30"
  expect resolved(clock, "0\n2\t\t2000-03-01", fraction(2 * 86_400, 1)) == "0..0 0..0"
  expect resolved(clock, "0\n2", fraction(2 * 86_400 - 1, 1)) fails NoReading { line_number: 2 }
}

test "the line that's blamed is the first at which no reading is left" {
  never_wraps = "epoch=2000-01-01 rate=1/86400 wrap=none"
  expect resolved(never_wraps, "0\n365") == "0..0 0..0"
  expect resolved(never_wraps, "366\n0") fails NoReading { line_number: 1 }
  expect resolved(never_wraps, "1\n2\n1\n0") fails NoReading { line_number: 3 }
  expect resolved(days, "4\n3\n2\n1\n0\n0\t\t1999-01-01") fails NoReading { line_number: 5 }
}
