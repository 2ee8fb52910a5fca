part of calendars

proof fn passed_days_are_counted(calendar: Calendar, date: Date, passed: Int) {
  require 0 <= passed <= calendar.fictitious.size
  require every i, day in calendar.fictitious { day.date.precedes(date) == (i < passed) }
  claim calendar.position(date) == date.number() + passed
}

proof fn real_day_is_between(calendar: Calendar, date: Date, passed: Int) {
  spec days = calendar.fictitious

  require date.exists(), 0 <= passed <= days.size
  require if passed > 0 { days[passed - 1].date.number() <= date.number() }
  require if passed < days.size { date.number() < days[passed].date.number() }

  claim calendar.position(date) == date.number() + passed

  if passed > 0 { dates.order_follows_numbers(days[passed - 1].date, date) }
  if passed < days.size { dates.order_follows_numbers(days[passed].date, date) }
  passed_days_are_counted(calendar, date, passed)
}

// Positions follow the order of dates, and no later date shares a counted day's position.
pub proof fn positions_are_in_order(calendar: Calendar, a: Date, b: Date) {
  require a.precedes(b)
  claim calendar.position(a) <= calendar.position(b)
  claim if calendar.counts(a) { calendar.position(a) < calendar.position(b) }

  dates.numbers_are_in_order(a, b)
}

// Two days that are counted compare as their positions do.
pub proof fn positions_follow_dates(calendar: Calendar, a: Date, b: Date) {
  require calendar.counts(a), calendar.counts(b)
  claim (calendar.position(a) < calendar.position(b)) == a.precedes(b)
  claim (calendar.position(a) == calendar.position(b)) == (a == b)

  if a.precedes(b) {
    positions_are_in_order(calendar, a, b)
  } else if b.precedes(a) {
    positions_are_in_order(calendar, b, a)
  } else {
    a.year.equals_by_value(b.year)
  }
}
