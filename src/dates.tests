import ./helpers { date, whole }

test "leap years follow the Gregorian rule" {
  expect date(each(-400, -4, 0, 1904, 2000), 2, 29).is_real()
  expect not date(each(-100, -1, 1900, 2023, 2100), 2, 29).is_real()
}

test "a day that never existed has the number of the next real one" {
  expect date(1900, 2, each(29, 30)).real_days_before() == date(1900, 3, 1).real_days_before()
  expect date(1900, 1, 0).real_days_before() == date(1900, 1, 1).real_days_before()
  expect date(2008, 12, 32).real_days_before() == date(2009, 1, 1).real_days_before()
}

test "Julian day 2,451,545 is the first day of 2000" {
  expect real_date(date(-4713, 11, 24).real_days_before().add_int(2_451_545)) == date(2000, 1, 1)
}

test "each day has the next number, through a whole cycle and across the year 0" {
  var number = date(-200, 1, 1).real_days_before()
  for year in -200..=200 {
    for month in 1..=12 {
      for day in 1..=31 {
        today = date(year, month, day)
        if not today.is_real() { continue }
        expect today.real_days_before() == number and real_date(number) == today
        number = number.add_int(1)
      }
    }
  }
}

test "a year is written with at least four digits" {
  expect "{date(-44, 3, 15)} {date(1900, 2, 29)}" == "-0044-03-15 1900-02-29"
  expect "{date(292_277_026_596, 12, 4)}" == "292277026596-12-04"
}
