#!/usr/bin/env python3
"""Compares all that the built program prints, and its exit code, with a slow model."""
import bisect
import calendar
import collections
import os
import random
import re
import subprocess
from fractions import Fraction

DAY = 86400
RUNS = 600
LOG_RUNS = 800
PLACES_RUNS = 600  # of each kind
MALFORMED_COUNTS = ["60.5", "1e3", "+1", "0x", "0o8", "1,000", "2^-1", "0x2^3", "1 2", "ten"]
rng = random.Random(1900)
seen = collections.Counter()


def is_real(day):
    year, month, number = day
    return 1 <= number <= calendar.mdays[month] + (month == 2 and calendar.isleap(year))


def day_text(day):
    year, month, number = day
    return f"{'-' * (year < 0)}{abs(year):04}-{month:02}-{number:02}"


def padded_time_text(units, places):
    seconds, part = divmod(units, 10**places)
    text = f"{seconds // 3600:02}:{seconds // 60 % 60:02}:{seconds % 60:02}"
    return f"{text}.{part:0{places}}" if places else text


def time_text(units, places):
    return padded_time_text(units, places).rstrip("0").rstrip(".")


def number_text(number):
    """Spells a number in one of the ways that the program reads."""
    size = abs(number)
    ways = [f"{size}", f"{size}", f"00{size}", f"0x{size:x}", f"0x{size:X}", f"0o{size:o}"]
    ways.append(f"2^{size.bit_length() - 1}" if size.bit_count() == 1 else f"{size}^1")
    return "-" * (number < 0) + rng.choice(ways)


def any_year():
    reach = rng.choice([3000, 10**30])
    return rng.choice([0, -4713, 2000, 9999] + [rng.randint(-reach, reach)] * 2)


def invented_days(year):
    days = [(year - 1, 12, 32), (year, 1, 0), (year, 2, 29), (year, 2, 30), (year, 3, 0)]
    return [day for day in days + [(year + 1, 11, 31), (year + 1, 11, 99)] if not is_real(day)]


class Clock:
    """A random clock, whose fictitious days are near the middle year or its epoch."""

    def __init__(self, middle, shown_places=None):
        epoch_year = rng.choice([middle + rng.randint(-2, 2)] * 2 + [any_year()])
        choices = invented_days(middle) + invented_days(epoch_year)
        listed = rng.sample(choices, rng.choice([0, rng.randint(1, len(choices))]))
        self.fictitious = set(listed)
        self.days_by_year = {}

        self.epoch_day = rng.choice([rng.choice(self.days(epoch_year))] * 3 + listed[:3])
        places = rng.choice([1, 9, 9, 10, 30])
        units = rng.choice([0, DAY * 10**places - 1] + [rng.randrange(DAY * 10**places)] * 2)
        if shown_places is not None and rng.random() < 0.2:  # An epoch that's a tie makes more.
            places = shown_places + 1
            units = rng.choice([DAY * 10**places - 5, rng.randrange(5, DAY * 10**places, 10)])
        self.epoch = self.position(self.epoch_day) * DAY + Fraction(units, 10**places)
        self.is_epoch_finer_than_a_nanosecond = self.epoch * 10**9 % 1 != 0

        ticks = rng.choice([1, 60, 1193182, 2**32, rng.randrange(1, 10**40)])
        seconds = rng.choice([1, 7, 65536, DAY, 7 * DAY])
        self.rate = Fraction(ticks, seconds)
        days_per_wrap = rng.choice([1, 3] + [50, 700] * 6)  # The short ones make long lists.
        ticks_per_wrap = max(1, int(self.rate * DAY * days_per_wrap) + rng.randint(0, 1))
        self.wrap = rng.choice([None, 2 ** ticks_per_wrap.bit_length()] + [ticks_per_wrap] * 3)

        time = f"T{time_text(units, places)}" if units else rng.choice(["", "T00:00:00.000"])
        fields = [
            f"epoch={day_text(self.epoch_day)}{time}",
            f"rate={number_text(ticks)}/{number_text(seconds)}".removesuffix("/1"),
            f"wrap={number_text(self.wrap) if self.wrap else 'none'}",
        ]
        if listed:
            fields.append(f"fictitious={','.join(map(day_text, listed))}")
        self.description = " ".join(rng.sample(fields, len(fields)))

    def days(self, year):
        """Lists every day of the year that the clock counts."""
        if year not in self.days_by_year:
            days = [(year, month, number) for month in range(1, 13) for number in range(1, 32)]
            invented = [day for day in self.fictitious if day[0] == year]
            self.days_by_year[year] = sorted([*filter(is_real, days), *invented])
        return self.days_by_year[year]

    def position(self, day):
        year = day[0]
        invented = sum(other[0] < year for other in self.fictitious)
        return 365 * year + calendar.leapdays(0, year) + invented + self.days(year).index(day)

    def ticks_at(self, day, seconds):
        return (self.position(day) * DAY + seconds - self.epoch) * self.rate

    def count_in(self, years):
        """Draws a count, most often within a tick of where a year or a fictitious day begins."""
        days = [day for year in years for day in self.days(year)]
        edges = [day for day in days if day in self.fictitious or day[1:] in ((1, 1), (3, 1))]
        anywhere = (rng.choice(days), rng.randrange(DAY))
        day, seconds = rng.choice([(rng.choice(edges), 0)] * 4 + [anywhere])
        ticks = self.ticks_at(day, seconds) // 1 + rng.randint(-1, 1)
        if not self.wrap:
            return ticks
        limit = rng.choice([-1, 1]) * (self.wrap + rng.randint(-1, 1))
        return rng.choice([ticks % self.wrap] * 4 + [ticks % -self.wrap] * 2 + [limit])

    def moments(self, count, years):
        """Tries every number of wraps that comes anywhere near the years."""
        days = [day for year in years for day in self.days(year)]
        start = self.ticks_at(days[0], 0)
        end = self.ticks_at(days[-1], DAY)
        for wraps in range(start // self.wrap - 3, end // self.wrap + 3) if self.wrap else [0]:
            ticks = count + wraps * (self.wrap or 0)
            index, seconds = divmod((ticks - start) / self.rate, DAY)
            if 0 <= index < len(days):
                yield wraps, ticks, days[index], seconds


def shown_time(clock, years, day, seconds, places):
    """Returns the column `time`, and the nanoseconds that rounding added to it."""
    if places is None:
        nanoseconds, dropped = divmod(seconds * 10**9, 1)
        return f"{day_text(day)}T{time_text(nanoseconds, 9)}", -dropped

    exact = seconds * 10**places
    units = min(exact // 1 + 1, exact // 1, key=lambda near: abs(near - exact))
    seen["a tie"] += abs(units - exact) == Fraction(1, 2)
    is_midnight = units == DAY * 10**places
    days = clock.days(day[0]) + clock.days(day[0] + 1)
    next_day = days[bisect.bisect(days, day)]
    are_real = (is_real(day), is_real(next_day))
    is_carried = is_midnight and all(are_real) and next_day[0] in years
    seen.update({
        "a carry into the next year": is_carried and next_day[0] > day[0],
        "no carry out of the years": is_midnight and all(are_real) and not is_carried,
        "no carry onto a fictitious day": is_midnight and are_real == (True, False),
        "no carry out of a fictitious day": is_midnight and are_real == (False, True),
        "no carry between fictitious days": is_midnight and are_real == (False, False),
    })
    if is_midnight and not is_carried:
        units = exact // 1
    added = (units - exact) * 10 ** (9 - places)
    if is_carried:
        day, units = next_day, 0
    return f"{day_text(day)}T{padded_time_text(units, places)}", added


def expected_lines(source, target, years, count, places):
    for wraps, ticks, day, seconds in source.moments(count, years):
        time, added = shown_time(source, years, day, seconds, places)
        columns = [wraps, time]
        notes = []
        if not is_real(day):
            notes.append("fictitious day")
        if ticks < 0:
            notes.append("before the epoch")
        if added:
            notes.append(f"time rounded {'up' if added > 0 else 'down'} by {abs(added)} ns")
        if target and day in target.days(day[0]):
            whole, dropped = divmod(target.ticks_at(day, seconds), 1)
            to_wraps, to_count = divmod(whole, target.wrap) if target.wrap else (0, whole)
            columns += [to_count, to_wraps]
            if dropped:
                notes.append(f"to_count rounded down by {dropped} tick")
        elif target:
            columns += ["-", "-"]
            notes.append("the other clock has no such day")

        seen.update({
            "a negative count on a clock that wraps": count < 0 and bool(source.wrap),
            "a year below 1": day[0] < 1,
            "a year above 9999": day[0] > 9999,
            "an epoch that's far away": abs(day[0] - source.epoch_day[0]) > 10**20,
            "an epoch finer than a nanosecond": source.is_epoch_finer_than_a_nanosecond,
            "a fictitious epoch": not is_real(source.epoch_day),
            "a fictitious day that both clocks count": bool(target) and day in target.fictitious,
            "a day that the other clock lacks": "the other clock has no such day" in notes,
            "no other clock": not target,
            "nothing to note": not notes,
        })
        yield "\t".join(map(str, columns + ["; ".join(notes) or "-"]))


def compare(command, what, actual, expected):
    for got, wanted in zip(actual.split("\n") + [None], expected + ["", None]):
        assert got == wanted, f"{command}\n{what}:\n   got {got}\nwanted {wanted}"


def check_one_run(places):
    middle = rng.choice([1900, any_year(), any_year()])
    nearby = range(middle - 2, middle + 3)
    first, last = sorted(rng.choices(nearby, k=2))
    source, target = Clock(middle, places), rng.choice([None, Clock(middle), Clock(middle)])
    is_piped = rng.random() < 0.5
    texts, errors = [], []
    lines = ["count\twraps\ttime\t" + "to_count\tto_wraps\t" * bool(target) + "notes"]
    for _ in range(5):
        if is_piped and rng.random() < 0.2:
            texts.append(rng.choice(["", " \t"]))
        place = "epochs: " + f"line {len(texts) + 1}: " * is_piped
        count = source.count_in(nearby) if rng.random() < 0.95 else None
        text = rng.choice(MALFORMED_COUNTS) if count is None else number_text(count)
        texts.append(rng.choice([text, f" {text}\t", f"{text}\r"]) if is_piped else text)
        is_too_large = bool(count and source.wrap) and abs(count) >= source.wrap
        seen.update({"a malformed count": count is None, "a count that's too large": is_too_large})
        if count is None:
            errors.append(f"{place}'{text}' isn't a whole number")
        elif is_too_large:
            errors.append(f"{place}{text} doesn't fit a counter that wraps at {source.wrap}")
        else:
            found = list(expected_lines(source, target, range(first, last + 1), count, places))
            empty = "-\t" * (4 if target else 2) + "no candidate in these years"
            lines += [f"{text}\t{line}" for line in found or [empty]]
            seen["a count with no candidate"] += not found

    years = f"{first}" if first == last and rng.random() < 0.5 else f"{first}..{last}"
    command = [os.environ["PROGRAM"], "--clock", source.description, "--years", years]
    command += ["--to", target.description] if target else []
    command += [] if places is None else ["--places", f"{places}"]
    command += [] if is_piped else texts
    piped = "\n".join(texts) + rng.choice(["", "\n"]) if is_piped else "7\n"
    run = subprocess.run(command, input=piped.encode(), capture_output=True)
    compare(command + [piped], "standard error", run.stderr.decode(), errors)
    compare(command + [piped], "standard output", run.stdout.decode(), lines)
    assert run.returncode == (1 if errors else 0), f"{command} exited with {run.returncode}"


def draw_known(clock, day, seconds):
    """Returns a KNOWN near the time, and a test of whether it holds one, unless it's reversed."""
    def draw_end(direction):
        """Returns its text, its day, and the number and size of the units that are written."""
        days = [other for year in range(day[0] - 1, day[0] + 2) for other in clock.days(year)]
        distance = direction * rng.choice([0] * 6 + [1, 30, 300])
        end_day = days[days.index(day) + distance]
        if rng.random() < 0.4:
            return day_text(end_day), end_day, 0, DAY
        places = rng.choice([0, 1, 2, 9, 12])
        per_day = DAY * 10**places
        near = (seconds * 10**places // 1 + rng.choice([0, -1] * 3 + [1])) % per_day
        units = rng.choice([0, per_day - 1, rng.randrange(per_day)] + [near] * 6)
        text = f"{day_text(end_day)}T{padded_time_text(units, places)}"
        return text, end_day, units, Fraction(1, 10**places)

    first, last = draw_end(-1), draw_end(1)
    first, last = rng.choice([(first, last), (first, None), (None, last), (last, last)])
    text = first[0] if first is last else "..".join(end[0] if end else "" for end in (first, last))
    start = first and (first[1], first[2] * first[3])

    def is_before_end(time):
        """Cuts the time off where LAST is cut off, and then compares them."""
        return not last or (time[0], time[1] // last[3]) <= last[1:3]

    beyond = seconds / last[3] - last[2] if last and last[1] == day and last[3] != DAY else -1
    seen.update({
        "a time within a LAST's last digit": 0 < beyond < 1,
        "a time in the digit after a LAST's": 1 <= beyond < 2,
    })
    if start and not is_before_end(start):
        return text, None
    return text, lambda time: (not start or start <= time) and is_before_end(time)


def used_times(entries, max_gap):
    """Tries every pair of neighbors' times. Returns those in some reading, or the line to blame."""
    def may_follow(earlier, later, gaps):
        return earlier <= later and (max_gap is None or later - earlier <= gaps * max_gap)

    def gaps_after(at):
        return entries[at + 1]["position"] - entries[at]["position"]

    used = []
    for at, entry in enumerate(entries):
        used.append([
            time for time in entry["times"]
            if at == 0 or any(may_follow(other, time, gaps_after(at - 1)) for other in used[-1])
        ])
        if not used[-1]:
            return None, entry["line"]
    for at in reversed(range(len(entries) - 1)):
        used[at] = [
            time for time in used[at]
            if any(may_follow(time, other, gaps_after(at)) for other in used[at + 1])
        ]
    return used, None


def check_one_log(places):
    middle = rng.choice([1900, any_year()])
    years = range(middle - rng.randint(0, 2), middle + 3)
    source, target = Clock(middle), rng.choice([None, Clock(middle)])
    while source.wrap and source.wrap < source.rate * DAY * 30:  # The model is slow on long lists.
        source = Clock(middle)

    # The log follows a true history, so that most have a reading. Gaps are drawn near its steps.
    invented = [day for day in source.days(middle) if not is_real(day)]
    start = rng.choice(invented + [(middle, 1, 1), (middle, 2, 28)])
    ticks = source.ticks_at(start, 0) // 1 + rng.randint(0, 1)
    stride = max(1, int(source.rate * DAY * rng.choice([Fraction(1, 3), 1, 20, 70])))
    gap_ticks = stride * rng.choice([1, 1, 1, 4]) + Fraction(rng.choice([0, 0, 3, -2]), 6)
    max_gap = rng.choice([None] + [gap_ticks / source.rate] * 2)

    texts, refused, entries = [], [], []
    for position in range(rng.randint(0, 7)):
        ticks += rng.choice([0, 1, stride, stride, rng.randint(0, stride)] * 4 + [-1])
        count = ticks % (source.wrap * rng.choice([1, 1, -1])) if source.wrap else ticks
        moments = list(source.moments(count, years))
        known, holds = "", lambda time: True
        if moments and rng.random() < 0.4:
            known, holds = draw_known(source, *min(moments, key=lambda m: abs(m[1] - ticks))[2:])
        label, name = number_text(count), rng.choice(["", "a", "a", "caf\xe9 \x85\xa0"])
        fields = [label, name, known]
        while not fields[-1] and rng.random() < 0.7:
            fields.pop()
        if rng.random() < 0.15:
            holds, fields = None, rng.choice([
                [rng.choice(MALFORMED_COUNTS), name, known],
                [label, name, known, ""],
                [label, rng.choice([f"\r{name}", f"{name}\r", f"{name}\r{label}"]), known],
                [label, name, rng.choice(["..", "1900", day_text((middle, 4, 31))])],
            ])

        texts += [rng.choice(["", " \t"])] * (rng.random() < 0.1)
        texts.append("\t".join(rng.choice([field, f" {field}  "]) for field in fields))
        if not holds:
            refused.append(len(texts))
            continue
        lines = zip(moments, expected_lines(source, target, years, count, places))
        entries.append({
            "line": len(texts), "position": position, "name": name or len(texts), "label": label,
            "times": {
                source.position(day) * DAY + seconds: line
                for (_, _, day, seconds), line in lines if holds((day, seconds))
            },
        })

    used, blamed = used_times(entries, max_gap)
    columns = "entry candidates count wraps time " + "to_count to_wraps " * bool(target) + "notes"
    lines = [columns.replace(" ", "\t")]
    for entry, times in zip(entries, used or []):
        lead = f"{entry['name']}\t{len(times)}\t{entry['label']}"
        lines += [f"{lead}\t{entry['times'][time]}" for time in times]
    is_narrowed = [len(times) < len(entry["times"]) for entry, times in zip(entries, used or [])]
    seen.update({
        "a log with no reading": bool(blamed),
        "a log with several readings": any(len(times) > 1 for times in used or []),
        "a log whose first entry is narrowed by later ones": any(is_narrowed[:1]),
        "a log whose last entry is narrowed by earlier ones": any(is_narrowed[-1:]),
        "a log with a gap and a refused line": bool(used and refused and max_gap),
        "a log on a clock that never wraps": bool(used) and not source.wrap,
        "a log with a fictitious day": any("fictitious" in line for line in lines),
    })

    command = [os.environ["PROGRAM"], "--clock", source.description, "--log"]
    command += ["--years", f"{years[0]}..{years[-1]}"]
    command += ["--to", target.description] if target else []
    command += [] if places is None else ["--places", f"{places}"]
    if max_gap:
        command += ["--max-gap", "/".join(map(number_text, max_gap.as_integer_ratio()))]
    piped = "".join(text + rng.choice(["\n", "\r\n"]) for text in texts)
    run = subprocess.run(command, input=piped.encode("latin-1"), capture_output=True)
    numbers = re.sub(r"(?m)^epochs: line (\d+): .+$", r"\1", run.stderr.decode())
    reported = refused + [blamed] * bool(blamed)
    compare(command + [piped], "the lines that are reported", numbers, list(map(str, reported)))
    compare(command + [piped], "standard output", run.stdout.decode("latin-1"), lines)
    wanted = 3 if blamed else 1 if refused else 0
    assert run.returncode == wanted, f"{command} exited with {run.returncode}"


def check_many(checks, runs, places=(None,)):
    seen.clear()
    for run in range(runs):
        for check in checks:
            check(places[run % len(places)])

    # A change to the draws mustn't quietly stop trying one of these kinds of case.
    for kind, times in seen.items():
        assert times >= 20, f"{kind} was tried only {times} times"


check_many([check_one_run], RUNS)
check_many([check_one_log], LOG_RUNS)
check_many([check_one_run, check_one_log], PLACES_RUNS, places=range(10))
