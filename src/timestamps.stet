// Spells a rounded time, as in 1971-01-01T00:18:12.267.
import ./rounding { Places, RoundedTime }
import ./spelling

fn whole_time_of_day(seconds: Int) -> Text {
  proved require 0 <= seconds < 24 * 60 * 60
  claim spelling.whole_seconds_value(result) == some(seconds)

  (hour, minute, second) = (seconds / 3600, seconds / 60 % 60, seconds % 60)
  proof spelling.whole_seconds_read_back(hour, minute, second)
  "{hour.zero_pad(2)}:{minute.zero_pad(2)}:{second.zero_pad(2)}"
}

// Whether the text is a time of day with just this many places, and this many units of the last.
spec fn is_time_of_day(text: [u8], units: Int, places: Places) -> Bool {
  text.size == (if places == 0 { 8 } else { 9 + places })
    and spelling.time_value(text) is some(seconds)
    and seconds.equals(units, Int(10).power(places))
}

fn time_of_day(units: Int, places: Places) -> Text {
  proved require 0 <= units < 24 * 60 * 60 * Int(10).power(places)
  claim is_time_of_day(result, units, places)

  per_second = Int(10).pow(places)
  whole = whole_time_of_day(units / per_second)
  proof if places > 0 { spelling.places_read_back(units % per_second, places) }
  if places == 0 { whole } else { "{whole}.{(units % per_second).zero_pad(places)}" }
}

// Whether the text is the date, a T, and the time of day.
spec fn is_timestamp(text: [u8], time: RoundedTime) -> Bool {
  (date, some(rest)) = text.cut('T') else return false
  time.date.is_written_as(date) and is_time_of_day(rest, time.units, time.places)
}

pub fn timestamp(time: RoundedTime) -> Text {
  proved require time.is_within_its_day()
  claim is_timestamp(result, time)

  (date_text, time_text) = ("{time.date}", time_of_day(time.units, time.places))
  proof spelling.date_ends_before_t(date_text, time_text)
  "{date_text}T{time_text}"
}
