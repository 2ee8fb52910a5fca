// What the description of a clock or of a period means, for the claims about reading one.
import ./calendars { Calendar }
import ./clocks { Instant, LegacyClock }
import ./dates { Date }
import ./exact { Positive }
import ./periods { End, Period }
import ./spelling { Ratio }

// Whether the text is a date, with or without a T and a time of day.
pub spec fn is_instant(text: [u8]) -> Bool {
  (date, time) = text.cut('T')
  spelling.date_value(date) is not none
    and (time is none or spelling.time_value(time else "") is not none)
}

// Whether the text is exactly this instant. A time's seconds are counted in units of its last
// digit, and a date by itself is its midnight.
pub spec fn names_instant(text: [u8], instant: Instant) -> Bool {
  (date, time) = text.cut('T')
  (numerator, denominator) =
    (instant.seconds.numerator.value(), instant.seconds.denominator.value())
  instant.date.is_written_as(date)
    and if time is some(time_of_day) {
      spelling.time_value(time_of_day) == some(Ratio { numerator, denominator })
    } else {
      numerator == 0
    }
}

pub spec fn is_wrap(text: [u8]) -> Bool {
  text == "none" or (spelling.natural_value(text) is some(value) and value > 0)
}

pub spec fn names_wrap(text: [u8], wrap: Positive?) -> Bool {
  if wrap is some(limit) {
    spelling.natural_value(text) == some(limit.value())
  } else {
    text == "none"
  }
}

// Whether the text is a day that its month lacks.
pub spec fn is_fictitious_day(text: [u8]) -> Bool {
  spelling.date_value(text) is some((year, month, day))
    and not 1 <= day <= dates.month_length(year, month)
}

// What follows `name=` in the first of the words that has that name.
pub spec fn field(words: [List<u8>], name: [u8]) -> [u8]? {
  (try words.first_where(word => word.cut('=').0 == name)).cut('=').1
}

// Whether each word is one of the four fields, as NAME=VALUE, and no two have the same name.
pub spec fn are_fields(words: [List<u8>]) -> Bool {
  every i, word in words {
    (name, value) = word.cut('=')
    value is not none
      and (name == "epoch" or name == "rate" or name == "wrap" or name == "fictitious")
      and every earlier in 0..i { words[earlier].cut('=').0 != name }
  }
}

pub spec fn listed_days(description: [u8]) -> List<List<u8>> {
  if field(description.word_list(), "fictitious") is some(list) { list.parts(',') } else { [] }
}

// Whether the description is one that has to be accepted. No other may be.
pub spec fn is_valid(description: [u8]) -> Bool {
  words = description.word_list()
  are_fields(words)
    and field(words, "epoch") is some(epoch)
    and is_instant(epoch)
    and field(words, "rate") is some(rate)
    and spelling.rate_value(rate) is not none
    and field(words, "wrap") is some(wrap)
    and is_wrap(wrap)
    and (every day in listed_days(description) { is_fictitious_day(day) })
    and (not is_fictitious_day(epoch.cut('T').0) or any day in listed_days(description) {
      spelling.date_value(day) == spelling.date_value(epoch.cut('T').0)
    })
}

// Whether the clock has just the epoch, rate, wrap and fictitious days that are written.
pub spec fn describes(description: [u8], clock: LegacyClock) -> Bool {
  words = description.word_list()
  field(words, "epoch") is some(epoch)
    and names_instant(epoch, clock.epoch)
    and field(words, "rate") is some(rate)
    and spelling.rate_value(rate) == some((clock.rate.ticks.value(), clock.rate.seconds.value()))
    and field(words, "wrap") is some(wrap)
    and names_wrap(wrap, clock.wrap)
    and every date: Date {
      clock.calendar.invents(date)
        == any day in listed_days(description) { date.is_written_as(day) }
    }
}

// The two ends of FIRST..LAST. A lone value is both.
pub spec fn ends(text: [u8]) -> ([u8], [u8]) {
  dots = first_split_index(text, "..", 0)
  if dots < 0 { (text, text) } else { (text[..dots], text[dots + 2..]) }
}

// Whether the text is an instant on a day that the calendar counts.
pub spec fn is_counted(text: [u8], calendar: Calendar) -> Bool {
  day = text.cut('T').0
  is_instant(text)
    and (not is_fictitious_day(day)
      or any date: Date { calendar.invents(date) and date.is_written_as(day) })
}

// The seconds of its day that a LAST includes: those up to the end of its last written digit, or
// all of them if it has no time. A time's value counts units of that digit, so it ends 1 later.
pub spec fn seconds_included(last: [u8]) -> Ratio {
  time = spelling.time_value(last.cut('T').1 else "")
    else return Ratio { numerator: 24 * 60 * 60, denominator: 1 }
  Ratio { numerator: time.numerator + 1, denominator: time.denominator }
}

// Whether FIRST is after all that LAST includes.
pub spec fn is_reversed(first: [u8], last: [u8]) -> Bool {
  (first_date, first_time) = first.cut('T')
  (last_date, _) = last.cut('T')
  (year, month, day) = spelling.date_value(first_date) else return false
  (last_year, last_month, last_day) = spelling.date_value(last_date) else return false
  if year != last_year { return year > last_year }
  if month != last_month { return month > last_month }
  if day != last_day { return day > last_day }
  start = spelling.time_value(first_time else "") else return false
  end = seconds_included(last)
  start.numerator * end.denominator >= end.numerator * start.denominator
}

// Whether the period is one that has to be accepted. No other may be.
pub spec fn is_period(text: [u8], calendar: Calendar) -> Bool {
  (first, last) = ends(text)
  first.size + last.size > 0
    and (first.size == 0 or is_counted(first, calendar))
    and (last.size == 0 or is_counted(last, calendar))
    and not is_reversed(first, last)
}

// Whether the end includes just what the LAST does.
pub spec fn names_end(text: [u8], end: End) -> Bool {
  seconds = seconds_included(text)
  end.date().is_written_as(text.cut('T').0) and match end {
    :before(limit) => seconds.numerator == limit.seconds.numerator.value()
      and seconds.denominator == limit.seconds.denominator.value()
    :day(_) => seconds.equals(24 * 60 * 60, 1)
  }
}

// Whether the period has just the ends that are written.
pub spec fn names_period(text: [u8], period: Period) -> Bool {
  (first, last) = ends(text)
  (if period.first is some(start) { names_instant(first, start) } else { first.size == 0 })
    and if period.last is some(end) { names_end(last, end) } else { last.size == 0 }
}
