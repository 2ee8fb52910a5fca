import ./helpers { clock, date, fraction, whole }

fn Instant.is_at(self, day: Date, seconds: Fraction) -> Bool {
  @date == day and @seconds.sub(seconds).numerator.is_zero()
}

test "a spreadsheet's day 60 never existed, and its later days are right" {
  spreadsheet = clock(date(1899, 12, 31), (1, 86_400), fictitious: [date(1900, 2, 29)])
  expect spreadsheet.instant_at(whole(59)).date == date(1900, 2, 28)
  expect spreadsheet.instant_at(whole(60)).date == date(1900, 2, 29)
  expect spreadsheet.instant_at(whole(61)).date == date(1900, 3, 1)
  expect spreadsheet.instant_at(whole(36_526)).date == date(2000, 1, 1)
}

test "a fictitious day before the epoch only moves earlier counts" {
  days = clock(date(1900, 3, 1), (1, 86_400), fictitious: [date(1900, 2, 29)])
  expect days.instant_at(whole(1)).date == date(1900, 3, 2)
  expect days.instant_at(whole(-2)).date == date(1900, 2, 28)
}

test "a tick needn't be a whole number of any unit" {
  timer = clock(date(1980, 1, 1), (1_193_182, 65_536))
  expect timer.instant_at(whole(1)).is_at(date(1980, 1, 1), fraction(65_536, 1_193_182))
}

test "the largest signed 64-bit count of seconds" {
  unix = clock(date(1970, 1, 1), (1, 1))
  expect unix.instant_at(whole(Int.max_value()))
    .is_at(date(292_277_026_596, 12, 4), fraction(15 * 3600 + 30 * 60 + 7, 1))
}

test "ticks come back from their instant" (ticks: Integer, rate: Rate) {
  start = clock(date(1900, 2, 29), (1, 1), fictitious: [date(1900, 2, 29)])
  source = LegacyClock { ..start, rate }
  back = source.ticks_at(source.instant_at(ticks))
  expect back.numerator == ticks.mul(back.denominator)
}
