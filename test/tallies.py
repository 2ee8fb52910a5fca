"""Names the kinds of case that have to be tried. Each function yields dicts of which ones arose."""
from fractions import Fraction

import model
from model import DAY


def of_rounding(options, candidate):
    day, exact = candidate.day, candidate.seconds * 10**options.places
    next_day = options.clock.calendar.day_after(day)
    are_real = (day.is_real(), next_day.is_real())
    is_midnight = model.nearest(exact) == DAY * 10**options.places
    is_carried = is_midnight and model.may_carry(options, day)
    yield {
        "a tie": exact % 1 == Fraction(1, 2),
        "a carry into the next year": is_carried and next_day.year > day.year,
        "no carry out of the years": is_midnight and all(are_real) and not is_carried,
        "no carry onto a fictitious day": is_midnight and are_real == (True, False),
        "no carry out of a fictitious day": is_midnight and are_real == (False, True),
        "no carry between fictitious days": is_midnight and are_real == (False, False),
    }


def of_candidates(options, count):
    clock, target = options.clock, options.target
    is_epoch_fine = clock.epoch * 10**9 % 1 != 0
    for candidate in clock.candidates(count, options.years):
        day = candidate.day
        is_shared = bool(target) and day in target.calendar.fictitious
        yield {
            "a negative count on a clock that wraps": count < 0 and bool(clock.wrap),
            "a year below 1": day.year < 1,
            "a year above 9999": day.year > 9999,
            "an epoch that's far away": abs(day.year - clock.epoch_day.year) > 10**20,
            "an epoch finer than a nanosecond": is_epoch_fine,
            "a fictitious epoch": not clock.epoch_day.is_real(),
            "a fictitious day that both clocks count": is_shared,
            "no other clock": not target,
        }
        if options.places is not None:
            yield from of_rounding(options, candidate)


def of_notes(answer):
    for line in answer.lines:
        yield {
            "a day that the other clock lacks": "the other clock has no such day" in line,
            "nothing to note": line.endswith("\t-"),
        }


def of_counts(options, counts, answer):
    yield from of_notes(answer)
    yield {"a count with no candidate": sum("no candidate" in line for line in answer.lines)}
    for count in counts:
        is_malformed = count.value is None
        is_too_large = not is_malformed and not options.clock.can_hold(count.value)
        yield {"a malformed count": is_malformed, "a count that's too large": is_too_large}
        if not is_malformed and not is_too_large:
            yield from of_candidates(options, count.value)


def of_last(options, entry):
    last = entry.known.last
    for candidate in options.clock.candidates(entry.count, options.years) if last else []:
        is_timed_that_day = last.unit != DAY and last.day == candidate.day
        digits_beyond = candidate.seconds / last.unit - last.units
        yield {
            "a time within a LAST's last digit": is_timed_that_day and 0 < digits_beyond < 1,
            "a time in the digit after a LAST's": is_timed_that_day and 1 <= digits_beyond < 2,
        }


def of_log(options, log, answer):
    yield from of_notes(answer)
    for entry in log:
        yield from of_last(options, entry)
    entries = [entry for entry in log if not entry.is_refused()]
    for entry in entries:
        yield from of_candidates(options, entry.count)

    used, blamed = model.used_candidates(options, entries)
    is_narrowed = [
        len(candidates) < len(model.own_candidates(options, entry))
        for entry, candidates in zip(entries, used)
    ]
    has_refusal = len(entries) < len(log)
    yield {
        "a log with no reading": bool(blamed),
        "a log with several readings": any(len(candidates) > 1 for candidates in used),
        "a log whose first entry is narrowed by later ones": any(is_narrowed[:1]),
        "a log whose last entry is narrowed by earlier ones": any(is_narrowed[-1:]),
        "a log with a gap and a refused line": bool(used and has_refusal and options.max_gap),
        "a log on a clock that never wraps": bool(used) and not options.clock.wrap,
        "a log with a fictitious day": any("fictitious" in line for line in answer.lines),
    }
