part of dates

proof fn cycles_repeat(cycles: Int, year: Int, month: Int) {
  require 1 <= month <= 12

  spec later = cycles * years_per_cycle + year
  claim days_before_year(later) == cycles * days_per_cycle + days_before_year(year)
  claim month_length(later, month) == month_length(year, month)
  claim days_before_month(later, month) == days_before_month(year, month)
}

proof fn agrees_with_std(date: time.Date) {
  claim time.epoch_day(date) + days_from_year_zero_to_1970
    == days_before_year(date.year) + days_before_month(date.year, date.month) + date.day - 1
}

proof fn months_fill_the_year(year: Int) {
  claim days_before_month(year, 13) == days_before_year(year + 1) - days_before_year(year)
}

proof fn months_are_in_order(year: Int, earlier: Int, later: Int) {
  require 1 <= earlier <= later
  claim 0 <= days_before_month(year, earlier) <= days_before_month(year, later)
}

// Numbers follow the order of dates, and no later date shares a real day's number.
pub proof fn numbers_are_in_order(a: Date, b: Date) {
  require a.precedes(b)
  claim a.number() <= b.number()
  claim if a.exists() { a.number() < b.number() }

  if a.year.value() < b.year.value() {
    months_are_in_order(a.year.value(), a.month + 1, 13)
    months_fill_the_year(a.year.value())
  } else if a.month < b.month {
    // Within one year, a's month has ended by the time that b's begins.
    months_are_in_order(a.year.value(), a.month + 1, b.month)
  }
}

pub proof fn order_follows_numbers(fictitious: Date, real: Date) {
  require not fictitious.exists(), real.exists()
  claim fictitious.precedes(real) == (fictitious.number() <= real.number())
  claim fictitious.precedes(real) != real.precedes(fictitious)

  if fictitious.precedes(real) { numbers_are_in_order(fictitious, real) }
  if real.precedes(fictitious) { numbers_are_in_order(real, fictitious) }
}
