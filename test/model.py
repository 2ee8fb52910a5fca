"""A slow model of the program: what it should answer for some counts, or for a log.

It works on values, and never reads their text. Times and rates are exact Fractions.
"""
import bisect
import calendar
import functools
from fractions import Fraction
from typing import NamedTuple

DAY = 86400


# ---- Days and clocks ----

class Day(NamedTuple):
    year: int
    month: int
    number: int

    def is_real(self):
        has_leap_day = self.month == 2 and calendar.isleap(self.year)
        return 1 <= self.number <= calendar.mdays[self.month] + has_leap_day

    def __str__(self):
        return f"{'-' * (self.year < 0)}{abs(self.year):04}-{self.month:02}-{self.number:02}"


@functools.lru_cache
def real_days(year):
    days = [Day(year, month, number) for month in range(1, 13) for number in range(1, 32)]
    return [day for day in days if day.is_real()]


class Calendar:
    """The days that a clock counts: every real one, and its fictitious ones."""

    def __init__(self, fictitious):
        self.fictitious = set(fictitious)

    @functools.lru_cache
    def days(self, year):
        return sorted(real_days(year) + [day for day in self.fictitious if day.year == year])

    def days_in(self, years):
        return [day for year in years for day in self.days(year)]

    def day_after(self, day):
        days = self.days(day.year) + self.days(day.year + 1)
        return days[bisect.bisect(days, day)]

    def seconds_until(self, day, seconds):
        """Counts from the start of the year 0 until this many seconds into the day."""
        real = 365 * day.year + calendar.leapdays(0, day.year)
        invented = sum(other.year < day.year for other in self.fictitious)
        return (real + invented + self.days(day.year).index(day)) * DAY + seconds


class Candidate(NamedTuple):
    wraps: int
    ticks: int
    day: Day
    seconds: Fraction  # since that day's midnight


class Clock:
    def __init__(self, calendar, epoch_day, epoch_seconds, rate, wrap):
        self.calendar = calendar
        self.epoch_day = epoch_day
        self.epoch = calendar.seconds_until(epoch_day, epoch_seconds)
        self.rate = rate
        self.wrap = wrap

    def ticks_at(self, day, seconds):
        return (self.calendar.seconds_until(day, seconds) - self.epoch) * self.rate

    def can_hold(self, count):
        return not self.wrap or abs(count) < self.wrap

    @functools.lru_cache
    def candidates(self, count, years):
        """Tries every number of wraps that comes anywhere near the years."""
        days = self.calendar.days_in(years)
        start = self.ticks_at(days[0], 0)
        end = self.ticks_at(days[-1], DAY)
        found = []
        for wraps in range(start // self.wrap - 3, end // self.wrap + 3) if self.wrap else [0]:
            ticks = count + wraps * (self.wrap or 0)
            index, seconds = divmod((ticks - start) / self.rate, DAY)
            if 0 <= index < len(days):
                found.append(Candidate(wraps, ticks, days[index], seconds))
        return found


class Options(NamedTuple):
    clock: Clock
    years: range
    target: Clock | None
    places: int | None
    max_gap: Fraction | None = None


# ---- Showing a time ----

def padded_time_text(units, places):
    seconds, part = divmod(units, 10**places)
    text = f"{seconds // 3600:02}:{seconds // 60 % 60:02}:{seconds % 60:02}"
    return f"{text}.{part:0{places}}" if places else text


def trimmed_time_text(units, places):
    return padded_time_text(units, places).rstrip("0").rstrip(".")


def nearest(exact):
    """Returns the nearest whole number, or the larger one in a tie."""
    below, rest = divmod(exact, 1)
    return below if 2 * rest < 1 else below + 1


def may_carry(options, day):
    next_day = options.clock.calendar.day_after(day)
    return day.is_real() and next_day.is_real() and next_day.year in options.years


def shown_time(options, day, seconds):
    """Returns the column `time`, and the nanoseconds that rounding added to it."""
    places = options.places
    if places is None:
        nanoseconds, dropped = divmod(seconds * 10**9, 1)
        return f"{day}T{trimmed_time_text(nanoseconds, 9)}", -dropped

    exact, midnight = seconds * 10**places, DAY * 10**places
    units = nearest(exact)
    if units == midnight and not may_carry(options, day):
        units = exact // 1
    added = (units - exact) * 10 ** (9 - places)
    if units == midnight:
        day, units = options.clock.calendar.day_after(day), 0
    return f"{day}T{padded_time_text(units, places)}", added


# ---- Lines ----

def tabbed(columns):
    return "\t".join(map(str, columns))


def header(options, leading):
    restated = ["to_count", "to_wraps"] if options.target else []
    return tabbed([*leading, "wraps", "time", *restated, "notes"])


def restate(target, day, seconds):
    """Returns the columns `to_count` and `to_wraps`, and their notes."""
    if not target:
        return [], []
    if day not in target.calendar.days(day.year):
        return ["-", "-"], ["the other clock has no such day"]
    whole, dropped = divmod(target.ticks_at(day, seconds), 1)
    wraps, count = divmod(whole, target.wrap) if target.wrap else (0, whole)
    return [count, wraps], [f"to_count rounded down by {dropped} tick"] if dropped else []


def candidate_line(options, leading, candidate):
    time, added = shown_time(options, candidate.day, candidate.seconds)
    restated, restated_notes = restate(options.target, candidate.day, candidate.seconds)
    notes = []
    if not candidate.day.is_real():
        notes.append("fictitious day")
    if candidate.ticks < 0:
        notes.append("before the epoch")
    if added:
        notes.append(f"time rounded {'up' if added > 0 else 'down'} by {abs(added)} ns")
    notes += restated_notes
    return tabbed([*leading, candidate.wraps, time, *restated, "; ".join(notes) or "-"])


class Answer(NamedTuple):
    lines: list[str]
    messages: list[str]
    exit_code: int


# ---- Listing counts ----

class Count(NamedTuple):
    text: str
    value: int | None  # None if it's malformed
    line_number: int | None  # None if it's an argument


def list_counts(options, counts):
    clock = options.clock
    lines, messages = [header(options, ["count"])], []
    for count in counts:
        place = f"epochs: line {count.line_number}: " if count.line_number else "epochs: "
        if count.value is None:
            messages.append(f"{place}'{count.text}' isn't a whole number")
        elif not clock.can_hold(count.value):
            messages.append(f"{place}{count.text} doesn't fit a counter that wraps at {clock.wrap}")
        elif candidates := clock.candidates(count.value, options.years):
            lines += [candidate_line(options, [count.text], each) for each in candidates]
        else:
            dashes = ["-"] * (4 if options.target else 2)
            lines.append(tabbed([count.text, *dashes, "no candidate in these years"]))
    return Answer(lines, messages, 1 if messages else 0)


# ---- Listing a log ----

class WrittenTime(NamedTuple):
    """One end of a KNOWN. A date by itself is 0 units of a whole day."""
    day: Day
    units: int
    unit: Fraction  # the seconds that its last digit is worth

    def seconds(self):
        return self.units * self.unit

    def starts_by(self, day, seconds):
        return (self.day, self.seconds()) <= (day, seconds)

    def ends_after(self, day, seconds):
        """Cuts the other time off where this one is cut off, and then compares them."""
        return (day, seconds // self.unit) <= (self.day, self.units)


class Known(NamedTuple):
    first: WrittenTime | None = None
    last: WrittenTime | None = None

    def includes(self, day, seconds):
        has_started = not self.first or self.first.starts_by(day, seconds)
        return has_started and (not self.last or self.last.ends_after(day, seconds))

    def is_reversed(self):
        return bool(self.first) and not self.includes(self.first.day, self.first.seconds())


class Entry(NamedTuple):
    line_number: int
    position: int  # how many entries come before it, including those that are refused
    count_text: str
    count: int
    name: str
    known: Known
    is_malformed: bool

    def is_refused(self):
        return self.is_malformed or self.known.is_reversed()


def own_candidates(options, entry):
    candidates = options.clock.candidates(entry.count, options.years)
    return [each for each in candidates if entry.known.includes(each.day, each.seconds)]


def used_candidates(options, entries):
    """Tries every pair of neighbors' candidates, for entries that weren't refused.

    Returns each entry's candidates that some reading uses, and the line to blame if there's none.
    """
    @functools.cache
    def time_of(candidate):
        return options.clock.calendar.seconds_until(candidate.day, candidate.seconds)

    def may_follow(earlier, later, later_at):
        gaps = entries[later_at].position - entries[later_at - 1].position
        passed = time_of(later) - time_of(earlier)
        return passed >= 0 and (options.max_gap is None or passed <= gaps * options.max_gap)

    used = []
    for at, entry in enumerate(entries):
        used.append([
            each for each in own_candidates(options, entry)
            if at == 0 or any(may_follow(earlier, each, at) for earlier in used[at - 1])
        ])
        if not used[at]:
            return [], entry.line_number
    for at in reversed(range(1, len(entries))):
        used[at - 1] = [
            each for each in used[at - 1] if any(may_follow(each, later, at) for later in used[at])
        ]
    return used, None


def list_log(options, log):
    """The answer's messages are just their line numbers."""
    entries = [entry for entry in log if not entry.is_refused()]
    messages = [f"{entry.line_number}" for entry in log if entry.is_refused()]
    lines = [header(options, ["entry", "candidates", "count"])]
    used, blamed = used_candidates(options, entries)
    if blamed:
        return Answer(lines, messages + [f"{blamed}"], 3)
    for entry, candidates in zip(entries, used):
        leading = [entry.name or entry.line_number, len(candidates), entry.count_text]
        lines += [candidate_line(options, leading, each) for each in candidates]
    return Answer(lines, messages, 1 if messages else 0)
