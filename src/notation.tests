import ./helpers { clock, date, fraction, unix, whole }

// Reads a period for a clock that counts February 29, 1900.
fn period(text: Str) -> Period { read_period(text, Calendar([date(1900, 2, 29)])) }

// ---- Clocks ----

test "a description's fields may be in any order" {
  expect read_clock(" wrap=2^16  fictitious=2100-02-29,1900-02-29 rate=1/86400 epoch=1899-12-31")
    == clock(date(1899, 12, 31), (1, 86_400), 65_536, [date(1900, 2, 29), date(2100, 2, 29)])
}

test "an epoch may be ancient, fictitious or partway through a second" {
  expect read_instant("-4713-11-24T12:00:00")?.start()
    == Instant { date: date(-4713, 11, 24), seconds: fraction(43_200, 1) }
  expect read_instant("2000-01-01T11:58:55.816")?.start().seconds == fraction(43_135_816, 1000)
  expect read_clock("epoch=1900-01-00 rate=1 wrap=none fictitious=1900-01-00") succeeds
}

test "malformed epochs and rates are refused" {
  expect read_instant(each("", "70-01-01", "1970-1-1", "1970-13-01", "1970-00-01", "--1970-01-01"))
    is none
  bad_time = each("", "12:00", "24:00:00", "00:60:00", "23:59:60", "00:00:00.", "00:00:00Z")
  expect read_instant("1970-01-01T{bad_time}") is none
  expect read_rate(each("", "0", "1/0", "-1", "18.2", "1/2/3", "1/")) is none
}

test "each mistake in a description is named" {
  expect read_clock("rate=1 wrap=none") fails Mistake { message: "epoch= is needed" }
  expect read_clock("epoch=1970-01-01 wrap=none") fails Mistake {
    message: "rate= is needed, in ticks per second",
  }

  expect read_clock("epoch=1970-01-01 rate=1") fails Mistake {
    message: "wrap= is needed, even if it's wrap=none",
  }

  expect read_clock("epoch=1970-01-01 rate=1 wrap=0") fails Mistake {
    message: "wrap=0 isn't a positive whole number or none",
  }

  expect read_clock("epoch=1900-02-29 rate=1 wrap=none") fails Mistake {
    message: "the epoch's day 1900-02-29 never existed, and isn't listed as fictitious",
  }

  expect read_clock("{unix} rate=2") fails Mistake { message: "rate= is given twice" }
  expect read_clock("{unix} zone=UTC") fails Mistake {
    message: "'zone' isn't epoch, rate, wrap or fictitious",
  }

  expect read_clock("{unix} signed") fails Mistake {
    message: "'signed' isn't written as NAME=VALUE",
  }

  expect read_clock("{unix} fictitious=2000-02-29") fails Mistake {
    message: "2000-02-29 is a real day, so it can't be fictitious",
  }

  expect read_clock("{unix} fictitious=1900-02-29,") fails Mistake {
    message: "fictitious day '' isn't written like 1900-02-29",
  }
}

test "a whole clock reads back from its description" (
  epoch: Date,
  rate: Rate,
  wrap: Positive?,
  days: List<Date>,
) {
  fictitious = ([epoch] + days).filter(day => not day.is_real())
  listed = fictitious.map(day => "{day}").join(",")
  description = "epoch={epoch} rate={rate.ticks}/{rate.seconds}"
    + " wrap={wrap.map(limit => "{limit}") else "none"}"
    + if fictitious.is_empty() { "" } else { " fictitious={listed}" }
  expect read_clock(description)
    == LegacyClock { calendar: Calendar(fictitious), epoch: clocks.midnight(epoch), rate, wrap }
}

test "a damaged description is read or refused, without a panic" (position: u8, damage: Text) {
  good = "epoch=-4713-11-24T12:00:00.5 rate=0x10/3 wrap=2^32 fictitious=1900-02-29,2100-02-29"
  at = Int(position) % good.size
  _ = read_clock("{good[..at]}{damage}{good[at + 1..]}") catch _ { return }
}

// ---- Years, counts and dates ----

test "years are a range or a single year" {
  expect read_years("-44..14") == Years { first: whole(-44), last: whole(14) }
  expect read_years("1999") == Years { first: whole(1999), last: whole(1999) }
  expect read_years("2000..1999") fails Mistake { message: "2000 is after 1999" }
  expect read_years(each("", "1999..", "..1999", "1980-2030")) fails Mistake { .. }
}

test "a count is decimal, hexadecimal, octal or a power" {
  expect read_count(each("256", "0256", "0x100", "0o400", "2^8"), read_clock(unix)) == whole(256)
  expect read_count("-0xfF", read_clock(unix)) == whole(-255)
  expect read_count(
    each("", "-", "1.5", "1e3", "0x", "--1", "2^-1", "2^10000"),
    read_clock(unix),
  ) fails Mistake { .. }
}

test "a power that's too large to work out is refused for that reason" {
  expect read_count("1^9999", read_clock(unix)) == whole(1)
  power = each("2^10000", "2^99999999999999999999")
  expect read_clock("epoch=1970-01-01 rate=1 wrap={power}") fails Mistake {
    message: "{power} has an exponent above 9999, so write the number in full",
  }
}

test "a power with a malformed base isn't blamed on its exponent" {
  text = each("x^10000", "1.5^10000", "^10000")
  expect read_count(text, read_clock(unix)) fails Mistake {
    message: "'{text}' isn't a whole number",
  }
}

test "a count has to fit its counter" {
  byte = clock(date(1970, 1, 1), (1, 1), wrap: 256)
  expect read_count("255", byte) == whole(255) and read_count("-255", byte) == whole(-255)
  expect read_count(each("256", "-256"), byte) fails Mistake { .. }
}

test "numbers and dates read back as they're written" (count: Integer, day: Date) {
  expect read_count("{count}", read_clock(unix)) == count
  expect read_date("{day}") == day
}

test "long octal and hexadecimal counts are read as the library writes them" (seed: Nat) {
  count = seed.to_integer().add_int(1).shl(each(0, 59, 60, 63, 64, 1000)).sub_int(1)
  expect read_count("0x{count.to_radix(16)}", read_clock(unix)) == count
  expect read_count("0o{count.to_radix(8)}", read_clock(unix)) == count
}

test "one wrong digit anywhere in a long count is noticed" {
  (prefix, wrong) = each(("0x", "g"), ("0o", "8"), ("", "a"))
  at = each(0..40)
  expect read_count(
    "{prefix}{"7".repeat(at)}{wrong}{"7".repeat(39 - at)}",
    read_clock(unix),
  ) fails Mistake { .. }
}

// ---- Periods ----

test "a period that's malformed is refused" {
  expect period("..") fails Mistake { message: "'..' has no date" }
  (text, end) = each(
    ("1999", "1999"),
    ("1999-01-01..2000", "2000"),
    ("1999-01-01...2000-01-01", ".2000-01-01"),
    ("1999-01-01 ..2000-01-01", "1999-01-01 "),
    ("..1999-01-01..", "1999-01-01.."),
    ("1999-01-01T24:00:00..", "1999-01-01T24:00:00"),
  )
  expect period(text) fails Mistake {
    message: "'{end}' isn't written like 1970-01-01 or 1970-01-01T12:30:00.5",
  }
}

test "a period's ends have to be days that the clock counts" {
  expect period("1900-02-29") succeeds
  text = each("1900-02-30", "1900-02-30..", "1900-01-01..1900-02-30T01:00:00")
  expect period(text) fails Mistake {
    message: "the day 1900-02-30 never existed, and isn't listed as fictitious",
  }
}

test "a period is reversed only if it begins after all of its last end" {
  expect period("1900-02-28T23:59:59.9..1900-02-28") succeeds
  expect period("1900-02-28T01:00:00.50..1900-02-28T01:00:00.5") succeeds
  expect period("1900-02-28T00:00:00.0000000001..1900-02-28T00:00:00") succeeds
  expect period("1900-02-28T23:59:59.99..1900-02-28T23:59:59.9") succeeds
  (first, last) = each(
    ("1900-02-29", "1900-02-28"),
    ("1900-03-01", "1900-02-29T23:59:59"),
    ("1900-02-28T00:00:01", "1900-02-28T00:00:00"),
    ("1900-02-28T00:00:00.0000000001", "1900-02-28T00:00:00.0000000000"),
    ("-0001-01-01", "-0002-01-01"),
  )
  expect period("{first}..{last}") fails Mistake { message: "{first} is after {last}" }
}
