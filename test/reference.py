#!/usr/bin/env python3
"""Compares the built program's whole output with a slow model, on random pairs of clocks."""
import calendar
import os
import random
import subprocess
from fractions import Fraction

DAY = 86400
YEARS = range(1898, 1903)
REAL_DAYS = [
    f"{year}-{month:02}-{day:02}"
    for year in YEARS
    for month in range(1, 13)
    for day in range(1, calendar.monthrange(year, month)[1] + 1)
]
INVENTED_DAYS = ["1899-12-32", "1900-01-00", "1900-02-29", "1900-02-30", "1900-03-00", "1901-11-31"]
rng = random.Random(1900)


def time_text(nanoseconds):
    seconds, part = divmod(nanoseconds, 10**9)
    text = f"{seconds // 3600:02}:{seconds // 60 % 60:02}:{seconds % 60:02}.{part:09}"
    return text.rstrip("0").rstrip(".")


class Clock:
    def __init__(self):
        fictitious = rng.sample(INVENTED_DAYS, rng.randint(0, len(INVENTED_DAYS)))
        self.days = sorted(REAL_DAYS + fictitious)
        epoch_day = rng.choice([rng.choice(self.days)] + fictitious)
        nanoseconds = rng.choice([0, rng.randrange(DAY * 10**9)])
        self.epoch = self.days.index(epoch_day) * DAY + Fraction(nanoseconds, 10**9)
        ticks = rng.choice([1, 60, 1193182, 2**32, rng.randrange(1, 10**40)])
        seconds = rng.choice([1, 7, 65536, DAY, 7 * DAY])
        self.rate = Fraction(ticks, seconds)
        ticks_per_wrap = int(self.rate * DAY * rng.choice([1, 3, 50, 700])) + rng.randint(0, 1)
        self.wrap = rng.choice([None] + [max(1, ticks_per_wrap)] * 4)
        self.description = (
            f"epoch={epoch_day}T{time_text(nanoseconds)} rate={ticks}/{seconds}"
            f" wrap={self.wrap or 'none'}"
            + (f" fictitious={','.join(fictitious)}" if fictitious else "")
        )

    def ticks_at(self, day, seconds):
        return (self.days.index(day) * DAY + seconds - self.epoch) * self.rate

    def count_near_a_boundary(self):
        edges = [day for day in self.days if day in INVENTED_DAYS or day[5:] in ("01-01", "03-01")]
        ticks = self.ticks_at(rng.choice(edges), 0) // 1 + rng.randint(-1, 1)
        return ticks % self.wrap if self.wrap else ticks

    def moments(self, count):
        """Tries every number of wraps that comes anywhere near the days that the model knows."""
        reach = len(self.days) * DAY * self.rate // self.wrap + 2 if self.wrap else 0
        for wraps in range(-reach, reach + 1):
            ticks = count + wraps * (self.wrap or 0)
            index, seconds = divmod(self.epoch + ticks / self.rate, DAY)
            if 0 <= index < len(self.days):
                yield wraps, ticks, self.days[index], seconds


def expected_lines(source, target, years, count):
    for wraps, ticks, day, seconds in source.moments(count):
        if int(day[:4]) not in years:
            continue
        nanoseconds, dropped = divmod(seconds * 10**9, 1)
        notes = []
        if day in INVENTED_DAYS:
            notes.append("fictitious day")
        if ticks < 0:
            notes.append("before the epoch")
        if dropped:
            notes.append(f"time rounded down by {dropped} ns")
        if day in target.days:
            whole, dropped = divmod(target.ticks_at(day, seconds), 1)
            to_wraps, to_count = divmod(whole, target.wrap) if target.wrap else (0, whole)
            if dropped:
                notes.append(f"to_count rounded down by {dropped} tick")
        else:
            to_wraps = to_count = "-"
            notes.append("the other clock has no such day")
        time = f"{day}T{time_text(nanoseconds)}"
        yield f"{count}\t{wraps}\t{time}\t{to_count}\t{to_wraps}\t{'; '.join(notes) or '-'}"


for _ in range(150):
    source, target = Clock(), Clock()
    first, last = sorted(rng.choices(YEARS, k=2))
    counts = [source.count_near_a_boundary() for _ in range(4)]
    expected = ["count\twraps\ttime\tto_count\tto_wraps\tnotes"]
    for count in counts:
        lines = list(expected_lines(source, target, range(first, last + 1), count))
        expected += lines or [f"{count}\t-\t-\t-\t-\tno candidate in these years"]

    command = [os.environ["PROGRAM"], "--clock", source.description, "--to", target.description]
    command += ["--years", f"{first}..{last}", *map(str, counts)]
    actual = subprocess.run(command, check=True, capture_output=True, text=True).stdout.splitlines()
    for got, wanted in zip(actual + [None], expected + [None]):
        assert got == wanted, f"{command}\n   got {got}\nwanted {wanted}"
