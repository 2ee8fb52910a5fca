import ./helpers { unix_32_bit }
import ./notation

const spreadsheet = "epoch=1899-12-31 rate=1/86400 wrap=none fictitious=1900-02-29"
const tenths = "epoch=1900-03-01 rate=10 wrap=none fictitious=1900-02-29,1900-02-30"
const rounded_up = "time rounded up by 300000000 ns"
const rounded_down = "time rounded down by 700000000 ns"

data Full {}

fn lines(clock: Str, years: Str, count: Str, to: Str? = none, places: Places? = none) -> Text {
  search = Search(notation.read_clock(clock), notation.read_years(years))
  report = Report { search, target: to.map(text => notation.read_clock(text)), places }
  var output = List<u8>()
  report.write_count(count, notation.read_count(count, search.clock), text => output.extend(text))
  output.utf8_lossy()
}

// ---- Lines and their flags ----

test "only a day that never existed is flagged" {
  hours = "epoch=1900-02-28 rate=1/3600 wrap=none fictitious=1900-02-29"
  expect lines(hours, "1900", "23") == "23\t0\t1900-02-28T23:00:00\t-\n"
  expect lines(hours, "1900", "24") == "24\t0\t1900-02-29T00:00:00\tfictitious day\n"
  expect lines(hours, "1900", "47") == "47\t0\t1900-02-29T23:00:00\tfictitious day\n"
  expect lines(hours, "1900", "48") == "48\t0\t1900-03-01T00:00:00\t-\n"
}

test "a line may have every note at once, in a fixed order" {
  thirds = "epoch=1900-03-01 rate=3 wrap=none fictitious=1900-02-29"
  notes = "fictitious day; before the epoch; time rounded down by 2/3 ns"
  expect lines(thirds, "1900", "-1", to: spreadsheet)
    == "-1\t0\t1900-02-29T23:59:59.666666666\t60\t0\t{notes}; "
      + "to_count rounded down by 259199/259200 tick\n"
}

test "a count with no candidate still has a line" {
  expect lines(unix_32_bit, "2000", "5") == "5\t-\t-\tno candidate in these years\n"
}

test "a count with no candidate fills the other clock's columns too" {
  expect lines(unix_32_bit, "2000", "5", to: unix_32_bit)
    == "5\t-\t-\t-\t-\tno candidate in these years\n"
}

test "a line that can't be written ends the list, and the failure is passed on" {
  clock = notation.read_clock("epoch=1970-01-01 rate=1 wrap=86400")
  report = Report { search: Search(clock, notation.read_years("1970")), target: none }
  room = each(0, 1, 364)
  var tries = 0
  expect report.write_count("0", Integer.from_int(0), _ => {
    tries += 1
    if tries > room { fail Full {} }
  }) fails Full {}

  expect tries == room + 1
}

// ---- Restating on another clock ----

test "a restated count wraps as the other clock does" {
  ntp = "epoch=1900-01-01 rate=1 wrap=2^32"
  expect lines(unix_32_bit, "2036", "2085978497", to: ntp)
    == "2085978497\t0\t2036-02-07T06:28:17\t1\t1\t-\n"
  expect lines(ntp, "1969", "2208988799", to: unix_32_bit)
    == "2208988799\t0\t1969-12-31T23:59:59\t4294967295\t-1\t-\n"
}

test "a restated count includes the other clock's fictitious days, and discloses its rounding" {
  expect lines(unix_32_bit, "2000", "946749600", to: spreadsheet)
    == "946749600\t0\t2000-01-01T18:00:00\t36526\t0\tto_count rounded down by 3/4 tick\n"
}

test "a count is restated from the exact time, and not from the one that's shown" {
  thirds = "epoch=1970-01-01 rate=3 wrap=none"
  expect lines(thirds, "1970", "1", to: "epoch=1970-01-01 rate=60 wrap=none")
    == "1\t0\t1970-01-01T00:00:00.333333333\t20\t0\ttime rounded down by 1/3 ns\n"
}

test "a fictitious day has a count only on a clock that shares it" {
  expect lines(spreadsheet, "1900", "60", to: unix_32_bit)
    == "60\t0\t1900-02-29T00:00:00\t-\t-\tfictitious day; the other clock has no such day\n"
  hours = "epoch=1900-02-28 rate=1/3600 wrap=none fictitious=1900-02-29"
  expect lines(spreadsheet, "1900", "60", to: hours)
    == "60\t0\t1900-02-29T00:00:00\t24\t0\tfictitious day\n"
}

test "a real time isn't flagged when the other clock's last tick was on a fictitious day" {
  weeks = "epoch=1900-02-22 rate=1/604800 wrap=none fictitious=1900-02-29"
  expect lines(spreadsheet, "1900", "61", to: weeks)
    == "61\t0\t1900-03-01T00:00:00\t1\t0\tto_count rounded down by 1/7 tick\n"
  expect lines(weeks, "1900", "1") == "1\t0\t1900-02-29T00:00:00\tfictitious day\n"
}

test "wraps are added to a negative count as it's written" {
  expect lines(unix_32_bit, "1969", "-1", to: unix_32_bit)
    == "-1\t0\t1969-12-31T23:59:59\t4294967295\t-1\tbefore the epoch\n"
}

// ---- Times without places ----

test "a time has only the decimal places that it needs" {
  expect lines("epoch=1970-01-01 rate=100 wrap=none", "1970", "1050")
    == "1050\t0\t1970-01-01T00:00:10.5\t-\n"
}

test "without places, a time is rounded down, even at the end of a year, and that's disclosed" {
  expect lines("epoch=1970-01-01 rate=60 wrap=none", "1970", "1")
    == "1\t0\t1970-01-01T00:00:00.016666666\ttime rounded down by 2/3 ns\n"
  expect lines("epoch=1970-01-01 rate=10^12 wrap=none", "1969", "-1")
    == "-1\t0\t1969-12-31T23:59:59.999999999\tbefore the epoch; time rounded down by 999/1000 ns\n"
}

// ---- Times with places ----

test "a time has just the places that were asked for, zeros included" {
  (places, time) = each((0, "07"), (1, "07.0"), (3, "07.000"), (9, "07.000000000"))
  expect lines(unix_32_bit, "1970", "7", places: places) == "7\t0\t1970-01-01T00:00:{time}\t-\n"
}

test "half a nanosecond is a tie at nine places, and any less isn't" {
  clock = "epoch=1970-01-01 rate=10^12 wrap=none"
  expect lines(clock, "1970", "500", places: 9)
    == "500\t0\t1970-01-01T00:00:00.000000001\ttime rounded up by 1/2 ns\n"
  expect lines(clock, "1970", "499", places: 9)
    == "499\t0\t1970-01-01T00:00:00.000000000\ttime rounded down by 499/1000 ns\n"
}

// ---- Rounding at midnight ----

test "a real time is never rounded onto a fictitious day, or past one" {
  expect lines(tenths, "1900", "-1728003", places: 0)
    == "-1728003\t0\t1900-02-28T23:59:59\tbefore the epoch; {rounded_down}\n"
}

test "a time on a fictitious day stays on it, and keeps its flag" {
  (count, day) = each(("-864003", "02-29"), ("-3", "02-30"))
  expect lines(tenths, "1900", count, places: 0)
    == "{count}\t0\t1900-{day}T23:59:59\tfictitious day; before the epoch; {rounded_down}\n"
}

test "the other clock goes by the exact day, and its fictitious days don't stop a carry" {
  notes = "fictitious day; before the epoch; {rounded_down}; the other clock has no such day"
  expect lines(tenths, "1900", "-3", to: unix_32_bit, places: 0)
    == "-3\t0\t1900-02-30T23:59:59\t-\t-\t{notes}\n"
  expect lines("epoch=1900-03-01 rate=10 wrap=none", "1900", "-3", to: tenths, places: 0)
    == "-3\t0\t1900-03-01T00:00:00\t-1728003\t0\tbefore the epoch; {rounded_up}\n"
}

test "the years go by the exact time, and a time is only carried into one of them" {
  clock = "epoch=2000-01-01 rate=10 wrap=none"
  expect lines(clock, "1999", "-3", places: 0)
    == "-3\t0\t1999-12-31T23:59:59\tbefore the epoch; {rounded_down}\n"
  expect lines(clock, "1999..2000", "-3", places: 0)
    == "-3\t0\t2000-01-01T00:00:00\tbefore the epoch; {rounded_up}\n"
  expect lines(clock, "2000", "-3", places: 0) == "-3\t-\t-\tno candidate in these years\n"
}

test "around any midnight, the dates shown are in order, in the years and rightly flagged" {
  invented = ["1899-12-32", "1900-01-00", "1900-02-29", "1900-02-30", "1900-12-32", "1901-01-00"]
  fictitious = invented.filter(_ => each(false, true))
  day = each(["1900-01-01", "1900-03-01", "1901-01-01"] + fictitious)
  clock = "epoch={day} rate=200 wrap=none"
    + if fictitious.is_empty() { "" } else { " fictitious={fictitious.join(",")}" }
  places = each(0, 2)
  var latest = ""
  for count in ["-17280001", "-101", "-100", "-2", "-1", "0", "1"] {
    line = lines(clock, "1900", count, places: places)
    [_, _, time, notes] = line.split('\t').list() else panic("a line has four columns")
    if time == "-" { continue }
    expect time.starts_with("1900-") and latest <= time
    expect notes.contains("fictitious day") == fictitious.has(time.cut('T').0)
    latest = time
  }
}
