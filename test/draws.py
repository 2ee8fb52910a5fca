"""Draws random cases, each as values for the model and as text for the program."""
import random
from fractions import Fraction
from typing import NamedTuple

import model
from model import DAY, Calendar, Clock, Count, Day, Entry, Known, Options, WrittenTime

MALFORMED_COUNTS = ["60.5", "1e3", "+1", "0x", "0o8", "1,000", "2^-1", "0x2^3", "1 2", "ten"]
BLANK_LINES = ["", " \t"]
rng = random.Random(1900)


class Case(NamedTuple):
    options: Options
    items: list[Count] | list[Entry]
    arguments: list[str]
    piped: str


def option_arguments(clock_text, years_text, target_text, places):
    arguments = ["--clock", clock_text, "--years", years_text]
    arguments += ["--to", target_text] if target_text else []
    return arguments + ([] if places is None else ["--places", f"{places}"])


def number_text(number):
    """Spells a number in one of the ways that the program reads."""
    size = abs(number)
    ways = [f"{size}", f"{size}", f"00{size}", f"0x{size:x}", f"0x{size:X}", f"0o{size:o}"]
    ways.append(f"2^{size.bit_length() - 1}" if size.bit_count() == 1 else f"{size}^1")
    return "-" * (number < 0) + rng.choice(ways)


# ---- Clocks ----

NO_CLOCK = (None, None)


def draw_year():
    reach = rng.choice([3000, 10**30])
    return rng.choice([0, -4713, 2000, 9999] + [rng.randint(-reach, reach)] * 2)


def invented_days(year):
    days = [Day(year - 1, 12, 32), Day(year, 1, 0), Day(year, 2, 29), Day(year, 2, 30)]
    days += [Day(year, 3, 0), Day(year + 1, 11, 31), Day(year + 1, 11, 99)]
    return [day for day in days if not day.is_real()]


def draw_epoch_time(shown_places):
    """Returns a time of day, as a number of units and how many places they have."""
    places = rng.choice([1, 9, 9, 10, 30])
    units = rng.choice([0, DAY * 10**places - 1] + [rng.randrange(DAY * 10**places)] * 2)
    if shown_places is not None and rng.random() < 0.2:  # An epoch that's a tie makes more.
        places = shown_places + 1
        units = rng.choice([DAY * 10**places - 5, rng.randrange(5, DAY * 10**places, 10)])
    return units, places


def draw_wrap(rate):
    days_per_wrap = rng.choice([1, 3] + [50, 700] * 6)  # The short ones make long lists.
    ticks_per_wrap = max(1, int(rate * DAY * days_per_wrap) + rng.randint(0, 1))
    return rng.choice([None, 2 ** ticks_per_wrap.bit_length()] + [ticks_per_wrap] * 3)


def draw_clock(middle, shown_places=None):
    """Returns a clock and its text. Its fictitious days are near the middle year or its epoch."""
    epoch_year = rng.choice([middle + rng.randint(-2, 2)] * 2 + [draw_year()])
    choices = invented_days(middle) + invented_days(epoch_year)
    listed = rng.sample(choices, rng.choice([0, rng.randint(1, len(choices))]))
    calendar = Calendar(listed)
    epoch_day = rng.choice([rng.choice(calendar.days(epoch_year))] * 3 + listed[:3])
    units, places = draw_epoch_time(shown_places)

    ticks = rng.choice([1, 60, 1193182, 2**32, rng.randrange(1, 10**40)])
    seconds = rng.choice([1, 7, 65536, DAY, 7 * DAY])
    rate = Fraction(ticks, seconds)
    clock = Clock(calendar, epoch_day, Fraction(units, 10**places), rate, draw_wrap(rate))

    if units:
        time = f"T{model.trimmed_time_text(units, places)}"
    else:
        time = rng.choice(["", "T00:00:00.000"])
    fields = [
        f"epoch={epoch_day}{time}",
        f"rate={number_text(ticks)}/{number_text(seconds)}".removesuffix("/1"),
        f"wrap={number_text(clock.wrap) if clock.wrap else 'none'}",
    ]
    if listed:
        fields.append(f"fictitious={','.join(map(str, listed))}")
    return clock, " ".join(rng.sample(fields, len(fields)))


# ---- Counts ----

def draw_count(clock, years):
    """Draws a count, most often within a tick of where a year or a fictitious day begins."""
    days = clock.calendar.days_in(years)
    edges = [
        day for day in days
        if day in clock.calendar.fictitious or (day.month, day.number) in ((1, 1), (3, 1))
    ]
    anywhere = (rng.choice(days), rng.randrange(DAY))
    day, seconds = rng.choice([(rng.choice(edges), 0)] * 4 + [anywhere])
    ticks = clock.ticks_at(day, seconds) // 1 + rng.randint(-1, 1)
    if not clock.wrap:
        return ticks
    limit = rng.choice([-1, 1]) * (clock.wrap + rng.randint(-1, 1))
    return rng.choice([ticks % clock.wrap] * 4 + [ticks % -clock.wrap] * 2 + [limit])


def draw_counts(clock, years, is_piped):
    """Returns five counts, and the arguments or lines that give them."""
    counts, texts = [], []
    for _ in range(5):
        if is_piped and rng.random() < 0.2:
            texts.append(rng.choice(BLANK_LINES))
        value = draw_count(clock, years) if rng.random() < 0.95 else None
        text = rng.choice(MALFORMED_COUNTS) if value is None else number_text(value)
        texts.append(rng.choice([text, f" {text}\t", f"{text}\r"]) if is_piped else text)
        counts.append(Count(text, value, len(texts) if is_piped else None))
    return counts, texts


def counts_case(places):
    middle = rng.choice([1900, draw_year(), draw_year()])
    nearby = range(middle - 2, middle + 3)
    first, last = sorted(rng.choices(nearby, k=2))
    clock, clock_text = draw_clock(middle, places)
    target, target_text = rng.choice([NO_CLOCK, draw_clock(middle), draw_clock(middle)])
    options = Options(clock, range(first, last + 1), target, places)
    is_piped = rng.random() < 0.5
    counts, texts = draw_counts(clock, nearby, is_piped)

    years_text = f"{first}" if first == last and rng.random() < 0.5 else f"{first}..{last}"
    arguments = option_arguments(clock_text, years_text, target_text, places)
    if is_piped:
        return Case(options, counts, arguments, "\n".join(texts) + rng.choice(["", "\n"]))
    return Case(options, counts, arguments + texts, "7\n")  # The 7 has to be left unread.


# ---- Logs ----

def draw_end(calendar, near, direction):
    """Returns one end of a KNOWN and its text. It's on the candidate's day, or to one side."""
    days = calendar.days_in(range(near.day.year - 1, near.day.year + 2))
    day = days[days.index(near.day) + direction * rng.choice([0] * 6 + [1, 30, 300])]
    if rng.random() < 0.4:
        return WrittenTime(day, 0, Fraction(DAY)), f"{day}"
    places = rng.choice([0, 1, 2, 9, 12])
    per_day = DAY * 10**places
    close = (near.seconds * 10**places // 1 + rng.choice([0, -1] * 3 + [1])) % per_day
    units = rng.choice([0, per_day - 1, rng.randrange(per_day)] + [close] * 6)
    text = f"{day}T{model.padded_time_text(units, places)}"
    return WrittenTime(day, units, Fraction(1, 10**places)), text


def draw_known(options, count, true_ticks):
    """Returns a KNOWN and its text. It's empty, or near the time at which the entry was made."""
    candidates = options.clock.candidates(count, options.years)
    if not candidates or rng.random() >= 0.4:
        return Known(), ""
    near = min(candidates, key=lambda candidate: abs(candidate.ticks - true_ticks))
    first, first_text = draw_end(options.clock.calendar, near, -1)
    last, last_text = draw_end(options.clock.calendar, near, 1)
    return rng.choice([
        (Known(first, last), f"{first_text}..{last_text}"),
        (Known(first, None), f"{first_text}.."),
        (Known(None, last), f"..{last_text}"),
        (Known(last, last), last_text),
    ])


def draw_fields(count_text, name, known_text, middle):
    """Returns a line's fields, and whether they were spoiled so that it has to be refused."""
    fields = [count_text, name, known_text]
    while not fields[-1] and rng.random() < 0.7:
        fields.pop()
    if rng.random() >= 0.15:
        return fields, False
    spoiled = rng.choice([
        [rng.choice(MALFORMED_COUNTS), name, known_text],
        [count_text, name, known_text, ""],
        [count_text, rng.choice([f"\r{name}", f"{name}\r", f"{name}\r{count_text}"]), known_text],
        [count_text, name, rng.choice(["..", "1900", f"{Day(middle, 4, 31)}"])],
    ])
    return spoiled, True


def draw_entries(options, middle, ticks, stride):
    """Returns a log and its lines. It follows a true history, so that most have a reading."""
    wrap = options.clock.wrap
    log, lines = [], []
    for position in range(rng.randint(0, 7)):
        ticks += rng.choice([0, 1, stride, stride, rng.randint(0, stride)] * 4 + [-1])
        count = ticks % (wrap * rng.choice([1, 1, -1])) if wrap else ticks
        known, known_text = draw_known(options, count, ticks)
        count_text, name = number_text(count), rng.choice(["", "a", "a", "caf\xe9 \x85\xa0"])
        fields, is_malformed = draw_fields(count_text, name, known_text, middle)
        lines += [rng.choice(BLANK_LINES)] * (rng.random() < 0.1)
        lines.append("\t".join(rng.choice([field, f" {field}  "]) for field in fields))
        log.append(Entry(len(lines), position, count_text, count, name, known, is_malformed))
    return log, lines


def log_case(places):
    middle = rng.choice([1900, draw_year()])
    years = range(middle - rng.randint(0, 2), middle + 3)
    clock, clock_text = draw_clock(middle)
    target, target_text = rng.choice([NO_CLOCK, draw_clock(middle)])
    while clock.wrap and clock.wrap < clock.rate * DAY * 30:  # The model is slow on long lists.
        clock, clock_text = draw_clock(middle)

    # Entries are up to a stride apart, and the gap is drawn near that.
    invented = [day for day in clock.calendar.days(middle) if not day.is_real()]
    first_day = rng.choice(invented + [Day(middle, 1, 1), Day(middle, 2, 28)])
    first_tick = clock.ticks_at(first_day, 0) // 1 + rng.randint(0, 1)
    stride = max(1, int(clock.rate * DAY * rng.choice([Fraction(1, 3), 1, 20, 70])))
    gap_ticks = stride * rng.choice([1, 1, 1, 4]) + Fraction(rng.choice([0, 0, 3, -2]), 6)
    max_gap = rng.choice([None] + [gap_ticks / clock.rate] * 2)
    options = Options(clock, years, target, places, max_gap)
    log, lines = draw_entries(options, middle, first_tick, stride)

    arguments = option_arguments(clock_text, f"{years[0]}..{years[-1]}", target_text, places)
    arguments.append("--log")
    if max_gap:
        arguments += ["--max-gap", "/".join(map(number_text, max_gap.as_integer_ratio()))]
    piped = "".join(line + rng.choice(["\n", "\r\n"]) for line in lines)
    return Case(options, log, arguments, piped)
