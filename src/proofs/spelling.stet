part of spelling

pub proof fn padded_number_reads_back(n: Int, zeros: Int) {
  require n >= 0
  claim decimal_value(repeated_byte('0', zeros) + decimal(n)) == some(n)
}

pub proof fn two_digits_read_back(n: Int) {
  require 0 <= n <= 99
  claim zero_padded(n, 2).size == 2, decimal_value(zero_padded(n, 2)) == some(n)
}

pub proof fn date_reads_back(year: [u8], month: [u8], day: [u8]) {
  require year.size >= (if year.starts_with("-") { 5 } else { 4 }), month.size == 2, day.size == 2
  claim if year_value(year) is some(y)
      and decimal_value(month) is some(m)
      and decimal_value(day) is some(d)
      and 1 <= m <= 12 {
    date_value(year + "-" + month + "-" + day) == some((y, m, d))
  }
}

pub proof fn whole_seconds_read_back(hour: Int, minute: Int, second: Int) {
  require 0 <= hour < 24, 0 <= minute < 60, 0 <= second < 60

  spec text = zero_padded(hour, 2) + ":" + zero_padded(minute, 2) + ":" + zero_padded(second, 2)
  claim whole_seconds_value(text) == some((hour * 60 + minute) * 60 + second)

  two_digits_read_back(hour)
}

pub proof fn places_read_back(n: Int, places: Int) {
  require 1 <= places <= 9, 0 <= n < Int(10).power(places)
  claim zero_padded(n, places).size == places, decimal_value(zero_padded(n, places)) == some(n)
}

pub proof fn fraction_reads_back(numerator: Int, denominator: Int) {
  require numerator >= 0, denominator > 0
  claim fraction_value(decimal(numerator) + "/" + decimal(denominator))
    == some(Ratio { numerator, denominator })
  claim fraction_value(decimal(numerator)) == some(Ratio { numerator, denominator: 1 })
}

pub proof fn date_ends_before_t(date: [u8], rest: [u8]) {
  require date_value(date) is not none
  claim (date + "T" + rest).cut('T').0 == date, (date + "T" + rest).cut('T').1 == some(rest)

  prove every i in 0..date.size { date[i] != 'T' }
}

pub proof fn digits_join(high: [u8], low: [u8], radix: Int) {
  decreases low.size
  claim value_of_digits(high + low, radix)
    == value_of_digits(high, radix) * radix.power(low.size) + value_of_digits(low, radix)

  if low.size > 0 { digits_join(high, low[..low.size - 1], radix) }
}

pub proof fn digits_are_below_a_power(digits: [u8], radix: Int) {
  require radix >= 1, every byte in digits { digit_of(byte) < radix }
  decreases digits.size
  claim value_of_digits(digits, radix) < radix.power(digits.size)

  if digits.size > 0 {
    rest = digits[..digits.size - 1]
    digits_are_below_a_power(rest, radix)
  }
}

pub proof fn few_digits_are_small(digits: [u8], radix: Int) {
  require 1 <= radix <= 16, digits.size <= 15
  claim if digits_value(digits, radix) is some(value) { value < 1 << 60 }

  if digits_value(digits, radix) is not none {
    digits_are_below_a_power(digits, radix)
    power_grows_with_base(radix, 16, digits.size)
    power_grows_with_exponent(16, digits.size, 15)
  }
}

pub proof fn time_has_three_fields(text: [u8], hours: [u8], minutes: [u8], seconds: [u8]) {
  require text.parts(':') == [hours, minutes, seconds]
  require hours.size == 2, minutes.size == 2, seconds.size == 2
  claim text.size == 8, text[2] == ':', text[5] == ':'
  claim text[..2] == hours, text[3..5] == minutes, text[6..] == seconds
}
