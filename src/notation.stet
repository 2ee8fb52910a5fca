// Reads the numbers, dates, ranges of years and descriptions of clocks that the user writes.
part proofs/notation

import big { Integer, Nat }
import system
import time
import ./calendars { Calendar }
import ./clocks { Instant, LegacyClock, Rate }
import ./dates { Date }
import ./descriptions
import ./exact { Fraction, Positive }
import ./periods { End, Period }
import ./rounding { Places }
import ./search { Years }
import ./spelling

pub data Mistake { message: Text }

// Without a limit, a slip of one key could fill the memory. Any number can be written out in full.
const max_exponent = 9999

// This many hexadecimal digits always fit in an Int.
const max_digits_in_int = 15

fn mistake(take message: Text) -> Mistake { Mistake { message } }

// Whether the number was read if the text has a value, and only then, and has that value.
spec fn is_value(number: Integer?, value: Int?) -> Bool {
  if number is some(found) { value == some(found.value()) } else { value is none }
}

proof fn powers_agree(base: Int, exponent: Int) {
  claim big.power(base, exponent) == base.power(exponent)
}

fn digits(text: Str) -> Integer? {
  claim is_value(result, spelling.decimal_value(text))

  Nat.parse_decimal(text, system.no_limit)?.to_integer()
}

// Reads octal or hexadecimal digits. The library's parse_radix has no claims to build on.
fn binary_digits(text: [u8], bits_per_digit: Int) -> Integer? {
  require bits_per_digit is 3 | 4
  decreases text.size
  claim is_value(result, spelling.digits_value(text, if bits_per_digit == 3 { 8 } else { 16 }))

  radix = if bits_per_digit == 3 { 8 } else { 16 }
  if text.size <= max_digits_in_int {
    proof spelling.few_digits_are_small(text, radix)
    return Integer.from_int(try text.parse_digits(radix))
  }

  (high, low) = (text[..text.size / 2], text[text.size / 2..])
  proof {
    spelling.digits_join(high, low, radix)
    powers_agree(2, bits_per_digit * low.size)
    power_of_power(2, bits_per_digit, low.size)
  }

  shifted = (try binary_digits(high, bits_per_digit)).shl(bits_per_digit * low.size)
  shifted.add(try binary_digits(low, bits_per_digit))
}

fn natural(text: Str) -> Integer? {
  claim if succeeds { is_value(result, spelling.natural_value(text)) }
  claim if fails { spelling.natural_value(text) is none }

  // The advice to write a number in full is only given for a power that has a value.
  claim if fails { spelling.is_power(text) }

  if text.strip_prefix("0x") is some(rest) { return binary_digits(rest, 4) }
  if text.strip_prefix("0o") is some(rest) { return binary_digits(rest, 3) }
  (base_digits, some(power)) = text.cut('^') else return digits(text)
  base = try digits(base_digits)
  if (try digits(power)).to_int() is some(exponent) and exponent <= max_exponent {
    proof powers_agree(base.value(), exponent)
    return base.pow(exponent)
  }

  fail mistake("{text} has an exponent above {max_exponent}, so write the number in full")
}

fn signed<E>(text: Str, unsigned: fn(Str) -> Integer? fails E) -> Integer? {
  if text.strip_prefix("-") is some(rest) { unsigned(rest)?.neg() } else { unsigned(text) }
}

fn positive(text: Str) -> Positive? {
  spec is_positive = spelling.natural_value(text) is some(value) and value > 0
  claim is_positive == (succeeds and result is not none)
  claim if succeeds and result is some(number) {
    spelling.natural_value(text) == some(number.value())
  }

  Positive.of(try natural(text))
}

fn two_digits(text: Str) -> Int? {
  claim result == if text.size == 2 { spelling.decimal_value(text) } else { none }
  claim if result is some(number) { 0 <= number <= 99 }

  if text.size == 2 { Int(try text.parse_digits(10)) } else { none }
}

// The year needs four digits, so that 70-01-01 isn't taken for a day in the year 70.
fn read_date(text: Str) -> Date? {
  claim if result is some(date) {
    date.is_written_as(text)
  } else {
    spelling.date_value(text) is none
  }

  (year_and_month, day) = text.cut_last('-')
  (year, month) = year_and_month.cut_last('-')
  Date {
    year: try signed(year, rest => if rest.size >= 4 { digits(rest) } else { none }),
    month: try time.Month.of(try two_digits(try month)),
    day: try dates.Day.of(try two_digits(try day)),
  }
}

// A time of day, in units of its last written digit. So 00:00:01.6 is 16 tenths, and 00:00:01.60 is
// 160 hundredths. They start together, but the first ends later.
type WrittenTime { units: Integer, units_per_second: Positive }
  claim 0 <= @units.value() < 24 * 60 * 60 * @units_per_second.value()

spec fn WrittenTime.is_written_as(self, text: [u8]) -> Bool {
  spelling.time_value(text) is some(value)
    and value.numerator == @units.value()
    and value.denominator == @units_per_second.value()
}

// The seconds from midnight until its last digit starts.
fn WrittenTime.start(take self) -> Fraction {
  Fraction { numerator: @units, denominator: @units_per_second }
}

// The seconds from midnight until its last digit is over.
fn WrittenTime.end(take self) -> Fraction {
  Fraction { numerator: @units.add_int(1), denominator: @units_per_second }
}

// Reads HH:MM:SS, with any number of decimal places.
fn read_time(text: Str) -> WrittenTime? {
  claim (result is none) == (spelling.time_value(text) is none)
  claim if result is some(written) { written.is_written_as(text) }

  (whole, places) = text.cut('.')
  [hours, minutes, seconds] = whole.split(':').list() else return none
  (hour, minute, second) = (try two_digits(hours), try two_digits(minutes), try two_digits(seconds))
  proof spelling.time_has_three_fields(whole, hours, minutes, seconds)
  if hour > 23 or minute > 59 or second > 59 { return none }
  total = Integer.from_int(hour * 3600 + minute * 60 + second)
  decimals = places else return WrittenTime { units: total, units_per_second: Integer.from_int(1) }
  units_per_second = Integer.from_int(10).pow(decimals.size)
  proof {
    powers_agree(10, decimals.size)
    if spelling.decimal_value(decimals) is not none {
      spelling.digits_are_below_a_power(decimals, 10)
    }

    prove text[..8] == whole and text[9..] == decimals
  }

  WrittenTime { units: total.mul(units_per_second).add(try digits(decimals)), units_per_second }
}

// A date, and a time of day if one was written.
data WrittenInstant { date: Date, time: WrittenTime? }

spec fn WrittenInstant.is_written_as(self, text: [u8]) -> Bool {
  (day, time_of_day) = text.cut('T')
  @date.is_written_as(day)
    and if @time is some(written) {
      time_of_day is some(rest) and written.is_written_as(rest)
    } else {
      time_of_day is none
    }
}

// What it means as an epoch or a FIRST: one exact moment.
fn WrittenInstant.start(take self) -> Instant {
  written = take @time else return clocks.midnight(@date)
  Instant { date: @date, seconds: written.start() }
}

// What it means as a LAST: the whole of its last written digit, or its whole day if it has no time.
fn WrittenInstant.end(take self) -> End {
  written = take @time else return :day(@date)
  seconds = written.end()
  if clocks.is_within_a_day(seconds) {
    :before(Instant { date: @date, seconds })
  } else {
    :day(@date)
  }
}

fn read_instant(text: Str) -> WrittenInstant? {
  claim (result is not none) == descriptions.is_instant(text)
  claim if result is some(written) { written.is_written_as(text) }

  (day, time_of_day) = text.cut('T')
  date = try read_date(day)
  rest = time_of_day else return WrittenInstant { date, time: none }
  WrittenInstant { date, time: try read_time(rest) }
}

fn read_rate(text: Str) -> Rate? {
  claim (spelling.rate_value(text) is not none) == (succeeds and result is not none)
  claim if succeeds and result is some(rate) {
    spelling.rate_value(text) == some((rate.ticks.value(), rate.seconds.value()))
  }

  (ticks, seconds) = text.cut('/')
  Rate { ticks: try positive(ticks), seconds: try positive(seconds else "1") }
}

fn read_wrap(text: Str) -> Positive? {
  claim succeeds == descriptions.is_wrap(text)
  claim if succeeds { descriptions.names_wrap(text, result) }

  if text == "none" { return none }
  positive(text) else fail mistake("wrap={text} isn't a positive whole number or none")
}

fn read_fictitious_day(text: Str) -> Date {
  claim succeeds == descriptions.is_fictitious_day(text)
  claim if succeeds { result.is_written_as(text) and not result.exists() }
  claim every date: Date {
    if succeeds and date.is_written_as(text) { date == result }
  } by {
    if succeeds { date.year.equals_by_value(result.year) }
  }

  day = read_date(text) else fail mistake("fictitious day '{text}' isn't written like 1900-02-29")
  if day.is_real() {
    fail mistake("{day} is a real day, so it can't be fictitious")
  }

  day
}

fn read_calendar(list: Str) -> Calendar {
  claim succeeds == every day in list.parts(',') { descriptions.is_fictitious_day(day) }
  claim if succeeds {
    every date: Date {
      result.invents(date) == any day in list.parts(',') { date.is_written_as(day) }
    }
  }

  Calendar(list.split(',').map(day => read_fictitious_day(day)))
}

fn read_fields(description: Str) -> Map<Text, Text> {
  spec words = description.word_list()
  claim succeeds == descriptions.are_fields(words)
  claim if succeeds {
    every name: Text { result.get(name) == descriptions.field(words, name) }
  }

  var fields = Map<Text, Text>()
  for at, field in description.words().list() {
    invariant descriptions.are_fields(words[..at])
    invariant every name: Text { fields.get(name) == descriptions.field(words[..at], name) }

    (name, some(value)) = field.cut('=') else fail mistake("'{field}' isn't written as NAME=VALUE")
    if name is not ("epoch" | "rate" | "wrap" | "fictitious") {
      fail mistake("'{name}' isn't epoch, rate, wrap or fictitious")
    }

    if fields.has(name) { fail mistake("{name}= is given twice") }
    fields[name] = value
  }

  fields
}

// Reads a description such as "epoch=1899-12-31 rate=1/86400 wrap=none fictitious=1900-02-29".
pub fn read_clock(description: Str) -> LegacyClock {
  claim succeeds == descriptions.is_valid(description)
  claim if succeeds { descriptions.describes(description, result) }

  fields = read_fields(description)
  epoch_text = fields.get("epoch") else fail mistake("epoch= is needed")
  rate_text = fields.get("rate") else fail mistake("rate= is needed, in ticks per second")

  // This has no default, since a wrap that was forgotten would lose candidates without a sign.
  wrap_text = fields.get("wrap") else fail mistake("wrap= is needed, even if it's wrap=none")

  epoch = read_instant(epoch_text)
    else fail mistake("epoch={epoch_text} isn't written like 1970-01-01 or 1970-01-01T12:30:00.5")
  rate = read_rate(rate_text)
    else fail mistake("rate={rate_text} isn't a positive whole number or a fraction like 1/86400")
  wrap = read_wrap(wrap_text)
  calendar = if fields.get("fictitious") is some(list) { read_calendar(list) } else { Calendar([]) }
  if not calendar.has(epoch.date) {
    fail mistake("the epoch's day {epoch.date} never existed, and isn't listed as fictitious")
  }

  LegacyClock { calendar, epoch: epoch.start(), rate, wrap }
}

// Reads "1980..2030", or a single year.
pub fn read_years(text: Str) -> Years {
  claim fails == (spelling.years_value(text) is none)
  claim if succeeds {
    spelling.years_value(text) == some((result.first.value(), result.last.value()))
  }

  (first_text, last_text) = text.cut_text("..")
  (first, last) = (read_year(first_text), read_year(last_text else first_text))
  if first.compare(last) > 0 { fail mistake("{first} is after {last}") }
  Years { first, last }
}

fn read_year(text: Str) -> Integer {
  claim fails == (spelling.year_value(text) is none)
  claim if succeeds { spelling.year_value(text) == some(result.value()) }

  signed(text, rest => digits(rest))
    else fail mistake("'{text}' isn't a year. Write a range like 1980..2030")
}

// Whether the text is a count that the clock's counter could have held.
pub spec fn is_count(text: [u8], clock: LegacyClock) -> Bool {
  count = spelling.count_value(text) else return false
  if clock.wrap is some(wrap) { -wrap.value() < count < wrap.value() } else { true }
}

// A count may be negative, as it is when the counter was read as a signed number.
pub fn read_count(text: Str, clock: LegacyClock) -> Integer {
  claim succeeds == is_count(text, clock)
  claim if succeeds { spelling.count_value(text) == some(result.value()) }

  count = signed(text, natural) else fail mistake("'{text}' isn't a whole number")
  if clock.wrap is some(wrap) and count.abs().compare(wrap) >= 0 {
    fail mistake("{text} doesn't fit a counter that wraps at {wrap}")
  }

  count
}

// Reads an instant on a day that the calendar counts.
fn read_period_end(text: Str, calendar: Calendar) -> WrittenInstant {
  claim succeeds == descriptions.is_counted(text, calendar)
  claim if succeeds { result.is_written_as(text) and calendar.counts(result.date) }

  instant = read_instant(text)
    else fail mistake("'{text}' isn't written like 1970-01-01 or 1970-01-01T12:30:00.5")
  prove every date: Date {
    if date.is_written_as(text.cut('T').0) { date == instant.date }
  } by {
    date.year.equals_by_value(instant.date.year)
  }

  if not calendar.has(instant.date) {
    fail mistake("the day {instant.date} never existed, and isn't listed as fictitious")
  }

  instant
}

fn read_first(text: Str, calendar: Calendar) -> Instant {
  claim succeeds == descriptions.is_counted(text, calendar)
  claim if succeeds {
    descriptions.names_instant(text, result) and calendar.counts(result.date)
  }

  read_period_end(text, calendar).start()
}

fn read_last(text: Str, calendar: Calendar) -> End {
  claim succeeds == descriptions.is_counted(text, calendar)
  claim if succeeds {
    descriptions.names_end(text, result) and calendar.counts(result.date())
  }

  read_period_end(text, calendar).end()
}

// Reads FIRST..LAST, where one end may be left out, or a lone value that's both ends.
pub fn read_period(text: Str, calendar: Calendar) -> Period {
  claim succeeds == descriptions.is_period(text, calendar)
  claim if succeeds {
    descriptions.names_period(text, result) and result.is_counted_by(calendar)
  }

  (first_text, rest) = text.cut_text("..")
  last_text = rest else first_text
  if first_text.is_empty() and last_text.is_empty() { fail mistake("'{text}' has no date") }
  first: Instant? = if first_text.is_empty() { none } else { read_first(first_text, calendar) }
  last: End? = if last_text.is_empty() { none } else { read_last(last_text, calendar) }
  proof if first is some(start) and last is some(end) {
    order_is_as_written(first_text, start, last_text, end)
  }

  if first is some(start) and last is some(end) and end.is_before(start) {
    fail mistake("{first_text} is after {last_text}")
  }

  Period { first, last }
}

// Reads a number of seconds, which is written as a rate is.
pub fn read_gap(text: Str) -> Fraction {
  claim succeeds == (spelling.rate_value(text) is not none)
  claim if succeeds {
    spelling.rate_value(text) == some((result.numerator.value(), result.denominator.value()))
  }

  ratio = read_rate(text)
    else fail mistake("'{text}' isn't a positive whole number or a fraction like 1/50")
  Fraction { numerator: ratio.ticks, denominator: ratio.seconds }
}

pub fn read_places(text: Str) -> Places {
  claim succeeds == (spelling.places_value(text) is not none)
  claim if succeeds { spelling.places_value(text) == some(result) }

  if text.size == 1 and text.parse_digits(10) is some(digit) { return digit }
  fail mistake("'{text}' isn't one digit, from 0 to 9")
}
