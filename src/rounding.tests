import ./helpers { clock, date, fraction }
import ./notation

// Rounds this many milliseconds into the last day of 1999.
fn rounded(milliseconds: Int, places: Places) -> RoundedTime {
  instant = Instant { date: date(1999, 12, 31), seconds: fraction(milliseconds, 1000) }
  years = notation.read_years("1999..2000")
  to_nearest(instant, places, Search(clock(date(1970, 1, 1), (1000, 1)), years))
}

test "a time goes to the nearest unit, and a tie to the later one" {
  (milliseconds, places, units, added) = each(
    (1499, 0, 1, "-499000000"),
    (1500, 0, 2, "500000000"),
    (2500, 0, 3, "500000000"),
    (1004, 2, 100, "-4000000"),
    (1005, 2, 101, "5000000"),
    (1005, 3, 1005, "0"),
    (86_399_949, 1, 863_999, "-49000000"),
    (86_399_999, 9, 86_399_999_000_000, "0"),
  )
  time = rounded(milliseconds, places)
  expect time.date == date(1999, 12, 31) and time.units == units and "{time.added}" == added
}

test "rounding up to midnight carries into the date" {
  time = rounded(86_399_995, each(0..=2))
  expect time.date == date(2000, 1, 1) and time.units == 0 and "{time.added}" == "5000000"
}

test "a time that's rounded down to the nanosecond keeps only the places that it needs" {
  (above, below, units, places, added) = each(
    (0, 1, 0, 0, "0"),
    (100, 1, 100, 0, "0"),
    (1050, 100, 105, 1, "0"),
    (2, 3, 666_666_666, 9, "-2/3"),
    (2_500_000_001, 10_000_000_000, 25, 2, "-1/10"),
  )
  time = down_to_nanosecond(Instant { date: date(1999, 12, 31), seconds: fraction(above, below) })
  expect time.units == units and time.places == places and "{time.added}" == added
}
