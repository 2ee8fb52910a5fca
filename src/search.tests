import ./helpers { clock, date, whole }

// Each candidate's number of wraps, and its date.
fn found(source: LegacyClock, first_year: Int, last_year: Int, count: Int) -> Text {
  search = Search(source, Years { first: whole(first_year), last: whole(last_year) })
  search.candidates(whole(count)).map(each => "{each.wraps}:{each.instant.date}").join(" ")
}

test "GPS week 0 comes around every 1,024 weeks" {
  weeks = clock(date(1980, 1, 6), (1, 604_800), wrap: 1024)
  expect found(weeks, 1960, 2038, 0)
    == "-1:1960-05-22 0:1980-01-06 1:1999-08-22 2:2019-04-07 3:2038-11-21"
  expect found(weeks, 2000, 2018, 0) == ""
}

test "a clock that never wraps has at most one candidate" {
  unix = clock(date(1970, 1, 1), (1, 1))
  expect found(unix, 2000, 2000, 946_684_799) == ""
  expect found(unix, 2000, 2000, 946_684_800) == "0:2000-01-01"
  expect found(unix, 2000, 2000, 978_307_199) == "0:2000-12-31"
  expect found(unix, 2000, 2000, 978_307_200) == ""
}

test "a fictitious day belongs to the year that's written on it" {
  days = clock(date(1899, 12, 31), (1, 86_400), fictitious: [date(1899, 12, 32), date(1900, 1, 0)])
  expect found(days, 1899, 1899, 1) == "0:1899-12-32" and found(days, 1900, 1900, 1) == ""
  expect found(days, 1899, 1899, 2) == "" and found(days, 1900, 1900, 2) == "0:1900-01-00"
}

test "the wraps into a range are those that reach it, at either end too" {
  (count, first, last, wrap) = (each(-2..=2), each(-4..=4), each(-4..=4), each(none, 1, 3))
  source = clock(date(1970, 1, 1), (1, 1), wrap)
  wraps = wraps_into(source, whole(count), Range { first: whole(first), last: whole(last) })
  for n in -9..=9 {
    is_given = wraps.first.compare(whole(n)) <= 0 and whole(n).compare(wraps.last) <= 0
    expect is_given == ((wrap is not none or n == 0) and first <= count + n * (wrap else 0) <= last)
  }
}

type NearbyYear = Int where 1899 <= it <= 1901
type Few = Int where 1 <= it <= 3
type Small = Int where 1 <= it <= 40
data Invented { year: NearbyYear, month: Int where 1 <= it <= 12, day: Int where 0 <= it <= 3 }

// The model: every day from 1899 to 1901 that a clock counts, as it's written.
fn counted_days(fictitious: [Date]) -> List<Date> {
  lengths = [31, 28, 31, 30, 31, 30, 31, 31, 30, 31, 30, 31]
  var days = List<Date>()
  for year in 1899..=1901 {
    for month in 1..=12 {
      for day in 0..=34 {
        today = date(year, month, day)
        if 1 <= day <= lengths[month - 1] or fictitious.has(today) { days.push(today) }
      }
    }
  }

  days
}

test "the candidates are those of a counter that's run tick by tick" (
  invented: List<Invented>,
  ticks_per_period: Few,
  days_per_period: Small,
  wrap: Small,
  seed: u8,
  year: NearbyYear,
) {
  fictitious = invented
    .map(each => date(each.year, each.month, if each.day == 0 { 0 } else { 28 + each.day }))
    .filter(day => not day.is_real())
  days = counted_days(fictitious)
  count = Int(seed) % wrap

  var expected = List<Text>(), counter = 0, wraps = 0, ticks = 0
  while days.get(ticks * days_per_period / ticks_per_period) is some(today) {
    if counter == count and today.year == whole(year) { expected.push("{wraps}:{today}") }
    ticks += 1
    counter += 1
    if counter == wrap {
      counter = 0
      wraps += 1
    }
  }

  source = clock(days[0], (ticks_per_period, days_per_period * 86_400), wrap, fictitious)
  expect found(source, year, year, count) == expected.join(" ")
}
