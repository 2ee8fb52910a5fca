// What's known of when something happened, and which of a clock's ticks that allows.
import big { Integer }
import ./calendars { Calendar }
import ./chains { Range }
import ./clocks { Instant, LegacyClock }
import ./dates { Date }
import ./exact { Whole }

// A period ends just short of an instant, or with the whole of a day.
pub type End = before(Instant) | day(Date)

pub fn End.date(self) -> Date {
  match self {
    :before(limit) => limit.date
    :day(date) => date
  }
}

pub spec fn End.precedes(self, instant: Instant) -> Bool {
  match self {
    :before(limit) => not instant.precedes(limit)
    :day(date) => date.precedes(instant.date)
  }
}

pub fn End.is_before(self, instant: Instant) -> Bool {
  claim result == @precedes(instant)

  match self {
    :before(limit) => not instant.is_before(limit)
    :day(date) => date.is_before(instant.date)
  }
}

// Whether the clock has ticked this many times by the end.
pub spec fn End.admits(self, clock: LegacyClock, ticks: Int) -> Bool {
  match self {
    :before(limit) => clock.overshoot(ticks, limit) < 0
    :day(date) => clock.is_before_day(ticks, clock.calendar.position(date) + 1)
  }
}

// `first` is included. An end that's none sets no limit.
pub data Period { first: Instant? = none, last: End? = none }

// Whether the instant is in the period, by the dates and times that are written.
pub spec fn Period.includes(self, instant: Instant) -> Bool {
  not (@first is some(first) and instant.precedes(first))
    and not (@last is some(last) and last.precedes(instant))
}

// The same for a number of ticks.
pub spec fn Period.admits(self, clock: LegacyClock, ticks: Int) -> Bool {
  (if @first is some(first) { clock.overshoot(ticks, first) >= 0 })
    and if @last is some(last) { last.admits(clock, ticks) }
}

pub spec fn Period.is_counted_by(self, calendar: Calendar) -> Bool {
  (if @first is some(first) { calendar.counts(first.date) })
    and if @last is some(last) { calendar.counts(last.date()) }
}

// The two agree, if the clock counts the days of both ends.
pub proof fn ticks_agree_with_dates(
  period: Period,
  clock: LegacyClock,
  ticks: Int,
  instant: Instant,
) {
  require period.is_counted_by(clock.calendar), clock.reaches(ticks, instant)
  claim period.admits(clock, ticks) == period.includes(instant)

  if period.first is some(first) { clocks.overshoot_follows_time(clock, ticks, instant, first) }
  if period.last is some(:before(limit)) {
    clocks.overshoot_follows_time(clock, ticks, instant, limit)
  }

  if period.last is some(:day(date)) {
    clocks.ticks_fall_on_their_day(clock, ticks, instant, clock.calendar.position(date) + 1)
    if date.precedes(instant.date) {
      calendars.positions_are_in_order(clock.calendar, date, instant.date)
    }

    if instant.date.precedes(date) {
      calendars.positions_are_in_order(clock.calendar, instant.date, date)
    }
  }
}

// Those of the ticks that fall in the period.
pub fn Period.narrow(self, clock: LegacyClock, ticks: Range) -> Range {
  claim every tick: Whole {
    result.has(tick.value) == (ticks.has(tick.value) and @admits(clock, tick.value))
  }

  ticks.overlap(Range {
    first: if @first is some(first) { clock.first_tick_from(first) } else { ticks.first },
    last: if @last is some(last) { last_tick_until(clock, last) } else { ticks.last },
  })
}

fn last_tick_until(clock: LegacyClock, end: End) -> Integer {
  claim every tick: Whole {
    (tick.value <= result.value()) == end.admits(clock, tick.value)
  }

  match end {
    :before(limit) => clock.first_tick_from(limit).sub_int(1)
    :day(date) => clock.first_tick_from(clocks.midnight(clock.calendar.day_after(date))).sub_int(1)
  }
}
