// Gregorian dates in any year. The year before 1 is 0, and the one before that is -1.
part proofs/dates

import big { Integer }
import time
import ./exact
import ./spelling

// The Gregorian calendar repeats itself in cycles. So std's dates, which have four-digit years, can
// do the work within the cycle that starts in the year 0.
const years_per_cycle = 400
const days_per_cycle = 146_097
const days_from_year_zero_to_1970 = 719_528

// A date as it's written, whether or not there was ever such a day.
pub data Date { year: Integer, month: time.Month, day: Day }
pub type Day = Int where 0 <= it <= 99

pub spec fn Date.is_written_as(self, text: [u8]) -> Bool {
  spelling.date_value(text) is some((year, month, day))
    and year == @year.value()
    and month == @month
    and day == @day
}

pub Date is Shown {
  fn text(self) -> Text {
    claim @is_written_as(result)

    sign = if @year.negative { "-" } else { "" }
    year = "{sign}{@year.magnitude.decimal().pad_start(4, '0')}"
    proof {
      spec digits = decimal(@year.magnitude.value())
      spelling.padded_number_reads_back(@year.magnitude.value(), 4 - digits.char_count())
      prove spelling.year_value(year) == some(@year.value())
      spelling.two_digits_read_back(@month)
      spelling.date_reads_back(year, zero_padded(@month, 2), zero_padded(@day, 2))
    }

    "{year}-{@month.zero_pad(2)}-{@day.zero_pad(2)}"
  }
}

// The number of days from 0000-01-01 to the start of a year.
pub spec fn days_before_year(year: Int) -> Int {
  365 * year + (year + 3).floor_div(4) - (year + 99).floor_div(100) + (year + 399).floor_div(400)
}

pub spec fn month_length(year: Int, month: Int) -> Int {
  is_leap = year.floor_mod(4) == 0 and (year.floor_mod(100) != 0 or year.floor_mod(400) == 0)
  match month {
    2 => if is_leap { 29 } else { 28 }
    4 | 6 | 9 | 11 => 30
    else => 31
  }
}

pub spec fn days_before_month(year: Int, month: Int) -> Int {
  if month <= 1 {
    0
  } else {
    days_before_month(year, month - 1) + month_length(year, month - 1)
  }
}

pub spec fn Date.exists(self) -> Bool { 1 <= @day <= month_length(@year.value(), @month) }

// The number of real days from 0000-01-01 until this date. A date that doesn't exist has the same
// number as the next one that does.
pub spec fn Date.number(self) -> Int {
  year = @year.value()
  days_this_month = max(0, min(@day - 1, month_length(year, @month)))
  days_before_year(year) + days_before_month(year, @month) + days_this_month
}

pub spec fn Date.precedes(self, other: Date) -> Bool {
  if @year.value() != other.year.value() { return @year.value() < other.year.value() }
  @month < other.month or (@month == other.month and @day < other.day)
}

pub fn Date.is_before(self, other: Date) -> Bool {
  claim result == @precedes(other)

  (@year.compare(other.year), @month, @day) < (0, other.month, other.day)
}

pub fn Date.is_real(self) -> Bool {
  claim result == @exists()

  (_, year) = exact.divide_by_int(@year, years_per_cycle)
  1 <= @day <= time.days_in_month(year, @month)
}

pub fn Date.real_days_before(self) -> Integer {
  claim result.value() == @number()

  (cycles, year) = exact.divide_by_int(@year, years_per_cycle)
  first = time.Date { year, month: @month, day: 1 }
  proof agrees_with_std(first)
  proof cycles_repeat(cycles.value(), year, @month)
  month_start = first.day_number() + days_from_year_zero_to_1970
  days_this_month = (@day - 1).clamp(0, time.days_in_month(year, @month))
  cycles.mul_int(days_per_cycle).add_int(month_start + days_this_month)
}

// Returns the real date that's this many days after 0000-01-01.
pub fn real_date(number: Integer) -> Date {
  claim result.exists() and result.number() == number.value()

  (cycles, days) = exact.divide_by_int(number, days_per_cycle)
  date = time.Date.from_day_number(days - days_from_year_zero_to_1970)
  proof agrees_with_std(date)
  proof cycles_repeat(cycles.value(), date.year, date.month)
  Date {
    year: cycles.mul_int(years_per_cycle).add_int(date.year),
    month: date.month,
    day: date.day,
  }
}
