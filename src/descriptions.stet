// What the description of a clock means, for the claims about reading one.
import ./clocks { Instant }
import ./dates
import ./exact { Positive }
import ./spelling

// Whether the text is a date, with or without a T and a time of day.
pub spec fn is_instant(text: [u8]) -> Bool {
  (date, time) = text.cut('T')
  spelling.date_value(date) is not none
    and (time is none or spelling.time_value(time else "") is not none)
}

// Whether the text is exactly this instant. A date by itself is its midnight.
pub spec fn names_instant(text: [u8], instant: Instant) -> Bool {
  (date, time) = text.cut('T')
  (numerator, denominator) =
    (instant.seconds.numerator.value(), instant.seconds.denominator.value())
  instant.date.is_written_as(date)
    and if time is some(time_of_day) {
      spelling.time_value(time_of_day) is some(value) and value.equals(numerator, denominator)
    } else {
      numerator == 0
    }
}

pub spec fn is_wrap(text: [u8]) -> Bool {
  text == "none" or (spelling.natural_value(text) is some(value) and value > 0)
}

pub spec fn names_wrap(text: [u8], wrap: Positive?) -> Bool {
  if wrap is some(limit) {
    spelling.natural_value(text) == some(limit.value())
  } else {
    text == "none"
  }
}

// Whether the text is a day that its month lacks.
pub spec fn is_fictitious_day(text: [u8]) -> Bool {
  spelling.date_value(text) is some((year, month, day))
    and not 1 <= day <= dates.month_length(year, month)
}
