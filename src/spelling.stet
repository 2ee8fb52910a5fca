// What written numbers, dates and times mean. Claims about reading and about printing are both
// stated in these words, which share nothing with the code that does either.
part proofs/spelling

// A number that may not be whole.
pub spec data Ratio { numerator: Int, denominator: Int } where denominator > 0

pub spec fn Ratio.equals(self, numerator: Int, denominator: Int) -> Bool {
  @numerator * denominator == numerator * @denominator
}

pub spec fn digits_value(text: [u8], radix: Int) -> Int? {
  if text.size > 0 and every byte in text { digit_of(byte) < radix } {
    value_of_digits(text, radix)
  } else {
    none
  }
}

pub spec fn decimal_value(text: [u8]) -> Int? { digits_value(text, 10) }

// Whether the text is BASE^EXPONENT, however large its exponent is.
pub spec fn is_power(text: [u8]) -> Bool {
  (base, some(exponent)) = text.cut('^') else return false
  decimal_value(base) is not none and decimal_value(exponent) is not none
}

// A number with no sign, as 256, 0x100, 0o400 or 2^8. An exponent is at most 9999.
pub spec fn natural_value(text: [u8]) -> Int? {
  if text.starts_with("0x") { return digits_value(text[2..], 16) }
  if text.starts_with("0o") { return digits_value(text[2..], 8) }
  (base, some(power)) = text.cut('^') else return decimal_value(text)
  exponent = try decimal_value(power)
  if exponent <= 9999 { (try decimal_value(base)).power(exponent) } else { none }
}

pub spec fn count_value(text: [u8]) -> Int? {
  if text.starts_with("-") { -(try natural_value(text[1..])) } else { natural_value(text) }
}

pub spec fn year_value(text: [u8]) -> Int? {
  if text.starts_with("-") { -(try decimal_value(text[1..])) } else { decimal_value(text) }
}

// The first and last years in FIRST..LAST, or in a single year.
pub spec fn years_value(text: [u8]) -> (Int, Int)? {
  dots = text.find('.') else return (try year_value(text), try year_value(text))
  if text.get(dots + 1) != some('.') { return none }
  (first, last) = (try year_value(text[..dots]), try year_value(text[dots + 2..]))
  if first <= last { (first, last) } else { none }
}

// The year, month and day in YYYY-MM-DD. The year may be longer, or have a minus sign.
pub spec fn date_value(text: [u8]) -> (Int, Int, Int)? {
  year_size = text.size - 6
  if year_size < (if text.starts_with("-") { 5 } else { 4 }) { return none }
  if text[year_size] != '-' or text[year_size + 3] != '-' { return none }
  year = try year_value(text[..year_size])
  month = try decimal_value(text[year_size + 1..year_size + 3])
  day = try decimal_value(text[year_size + 4..])
  if 1 <= month <= 12 { (year, month, day) } else { none }
}

// The seconds since midnight that HH:MM:SS stands for.
pub spec fn whole_seconds_value(text: [u8]) -> Int? {
  if text.size != 8 or text[2] != ':' or text[5] != ':' { return none }
  hour = try decimal_value(text[..2])
  minute = try decimal_value(text[3..5])
  second = try decimal_value(text[6..])
  if hour < 24 and minute < 60 and second < 60 { (hour * 60 + minute) * 60 + second } else { none }
}

// The same, where a point and any number of decimal places may follow. The ratio counts units of
// the last digit, so .6 is in tenths and .60 in hundredths.
pub spec fn time_value(text: [u8]) -> Ratio? {
  if text.size <= 8 {
    return Ratio { numerator: try whole_seconds_value(text), denominator: 1 }
  }

  if text[8] != '.' { return none }
  denominator = Int(10).power(text.size - 9)
  numerator = (try whole_seconds_value(text[..8])) * denominator + (try decimal_value(text[9..]))
  Ratio { numerator, denominator }
}

// The ticks and the seconds in TICKS/SECONDS, or in a number of ticks in one second.
pub spec fn rate_value(text: [u8]) -> (Int, Int)? {
  (above, below) = text.cut('/')
  ticks = try natural_value(above)
  seconds = if below is some(number) { try natural_value(number) } else { 1 }
  if ticks > 0 and seconds > 0 { (ticks, seconds) } else { none }
}

// A number of decimal places is one digit.
pub spec fn places_value(text: [u8]) -> Int? {
  if text.size == 1 { decimal_value(text) } else { none }
}

// The number that N/D, or a lone N, stands for.
pub spec fn fraction_value(text: [u8]) -> Ratio? {
  (above, below) = text.cut('/')
  denominator = if below is some(number) { try decimal_value(number) } else { 1 }
  if denominator > 0 { Ratio { numerator: try decimal_value(above), denominator } } else { none }
}
