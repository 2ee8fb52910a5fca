import ./helpers { date }

fn dates_from(calendar: Calendar, first: Date, count: Size) -> Text {
  start = calendar.days_before(first)
  List.filled_by(count, i => "{calendar.date_at(start.add_int(i))}").join(" ")
}

test "a fictitious day takes a place of its own" {
  calendar = Calendar([date(1900, 2, 29)])
  expect dates_from(calendar, date(1900, 2, 28), 3) == "1900-02-28 1900-02-29 1900-03-01"
  expect calendar.has(date(1900, 2, 29)) and not calendar.has(date(2100, 2, 29))
}

test "fictitious days may be adjacent, unsorted and repeated" {
  calendar = Calendar([date(1900, 3, 0), date(1900, 2, 29), date(1900, 2, 30), date(1900, 2, 29)])
  expect dates_from(calendar, date(1900, 2, 28), 5)
    == "1900-02-28 1900-02-29 1900-02-30 1900-03-00 1900-03-01"
}

test "a fictitious day may end a year or begin one" {
  calendar = Calendar([date(-1, 12, 32), date(0, 1, 0)])
  expect dates_from(calendar, date(-1, 12, 31), 4)
    == "-0001-12-31 -0001-12-32 0000-01-00 0000-01-01"
}

test "a day is followed by the next that's counted, whether or not either is real" {
  calendar = Calendar([date(1900, 2, 29), date(1900, 2, 30), date(-1, 12, 32), date(0, 1, 0)])
  expect calendar.day_after(date(1900, 2, 28)) == date(1900, 2, 29)
  expect calendar.day_after(date(1900, 2, 29)) == date(1900, 2, 30)
  expect calendar.day_after(date(1900, 2, 30)) == date(1900, 3, 1)
  expect calendar.day_after(date(2000, 2, 28)) == date(2000, 2, 29)
  expect calendar.day_after(date(-1, 12, 31)) == date(-1, 12, 32)
  expect calendar.day_after(date(-1, 12, 32)) == date(0, 1, 0)
}
