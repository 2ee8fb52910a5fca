import ./notation

fn lines(clock: Str, years: Str, count: Str) -> Text {
  search = Search(notation.read_clock(clock), notation.read_years(years))
  var output = List<u8>()
  write_count(search, count, notation.read_count(count, search.clock), text => output.extend(text))
  output.utf8_lossy()
}

test "only a day that never existed is flagged" {
  hours = "epoch=1900-02-28 rate=1/3600 wrap=none fictitious=1900-02-29"
  expect lines(hours, "1900", "23") == "23\t0\t1900-02-28T23:00:00\t-\n"
  expect lines(hours, "1900", "24") == "24\t0\t1900-02-29T00:00:00\tfictitious day\n"
  expect lines(hours, "1900", "47") == "47\t0\t1900-02-29T23:00:00\tfictitious day\n"
  expect lines(hours, "1900", "48") == "48\t0\t1900-03-01T00:00:00\t-\n"
}

test "a time has only the decimal places that it needs" {
  expect lines("epoch=1970-01-01 rate=100 wrap=none", "1970", "1050")
    == "1050\t0\t1970-01-01T00:00:10.5\t-\n"
}

test "rounding is disclosed, and never carries a time into the next year" {
  expect lines("epoch=1970-01-01 rate=60 wrap=none", "1970", "1")
    == "1\t0\t1970-01-01T00:00:00.016666666\ttime rounded down by 2/3 ns\n"
  expect lines("epoch=1970-01-01 rate=10^12 wrap=none", "1969", "-1")
    == "-1\t0\t1969-12-31T23:59:59.999999999\tbefore the epoch; time rounded down by 999/1000 ns\n"
}

test "a count with no candidate still has a line" {
  expect lines("epoch=1970-01-01 rate=1 wrap=2^32", "2000", "5")
    == "5\t-\t-\tno candidate in these years\n"
}
