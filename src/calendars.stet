// The days that a clock counts: every real day, and any that it made up.
part proofs/calendars

import big { Integer }
import ./dates { Date }

data FictitiousDay { date: Date, position: Integer }

pub type Calendar { fictitious: List<FictitiousDay> }
  claim every i, day in @fictitious {
    not day.date.exists() and day.position.value() == day.date.number() + i
  }
  claim every j in 0..@fictitious.size {
    every i in 0..j { @fictitious[i].date.precedes(@fictitious[j].date) }
  }

pub spec fn Calendar.invents(self, date: Date) -> Bool {
  any day in @fictitious { day.date == date }
}

pub spec fn Calendar.counts(self, date: Date) -> Bool { date.exists() or @invents(date) }

// How many days, real or not, the calendar counts from 0000-01-01 until this date.
pub spec fn Calendar.position(self, date: Date) -> Int {
  date.number() + @fictitious.count(day => day.date.precedes(date))
}

// The fictitious days may be in any order, and one that's repeated is counted once.
pub fn Calendar.new(fictitious_dates: [Date]) -> Calendar {
  require fictitious_dates.all(date => not date.is_real())
  claim every date: Date { result.invents(date) == fictitious_dates.has(date) }

  var sorted = copy fictitious_dates
  sorted.sort_with((a, b) => a.is_before(b))
  var fictitious = List<FictitiousDay>()
  for at, date in sorted {
    invariant if at > 0 { fictitious.last()?.date == sorted[at - 1] } else { fictitious.size == 0 }

    if at > 0 and sorted[at - 1] == date { continue }
    proof if at > 0 { sorted[at - 1].year.equals_by_value(date.year) }
    position = date.real_days_before().add_int(fictitious.size)
    fictitious.push(FictitiousDay { date, position })
  }

  Calendar { fictitious }
}

pub fn Calendar.has(self, date: Date) -> Bool {
  claim result == @counts(date)

  date.is_real() or @fictitious.any(day => day.date == date)
}

pub fn Calendar.days_before(self, date: Date) -> Integer {
  claim result.value() == @position(date)

  date.real_days_before().add_int(@fictitious.count(day => day.date.is_before(date)))
}

// Returns the day that's counted at this position.
pub fn Calendar.date_at(self, position: Integer) -> Date {
  claim @counts(result) and @position(result) == position.value()

  passed = @fictitious.find_where(day => day.position.compare(position) >= 0) else @fictitious.size
  if @fictitious.get(passed) is some(day) and day.position.compare(position) == 0 {
    proof passed_days_are_counted(self, day.date, passed)
    return day.date
  }

  date = dates.real_date(position.sub_int(passed))
  proof real_day_is_between(self, date, passed)
  date
}

// Whether `next` is the day that's counted right after this one.
pub spec fn Calendar.leads_to(self, date: Date, next: Date) -> Bool {
  @counts(next) and @position(next) == @position(date) + 1
}

// The date at the midnight that ends this day.
pub fn Calendar.day_after(self, date: Date) -> Date {
  claim @leads_to(date, result)

  @date_at(@days_before(date).add_int(1))
}
