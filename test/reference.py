#!/usr/bin/env python3
"""Compares all that the built program prints, and its exit code, with a slow model.

model.py has the rules, draws.py makes the cases, and tallies.py says which kinds were tried.
"""
import collections
import os
import re
import subprocess

import draws
import model
import tallies

COUNTS_RUNS = 600
LOG_RUNS = 800
PLACES_RUNS = 600  # of each kind


def run_program(case):
    """Returns its standard output, its standard error and its exit code."""
    # Latin-1 makes each character one byte, so that some names aren't UTF-8.
    command = [os.environ["PROGRAM"], *case.arguments]
    run = subprocess.run(command, input=case.piped.encode("latin-1"), capture_output=True)
    return run.stdout.decode("latin-1"), run.stderr.decode(), run.returncode


def compare(case, answer, stdout, stderr, exit_code):
    given = case.arguments + [case.piped]
    for stream, text, lines in ("error", stderr, answer.messages), ("output", stdout, answer.lines):
        for got, wanted in zip(text.split("\n") + [None], lines + ["", None]):
            assert got == wanted, f"{given}\nstandard {stream}:\n   got {got}\nwanted {wanted}"
    assert exit_code == answer.exit_code, f"{given} exited with {exit_code}"


def check_counts(places):
    case = draws.counts_case(places)
    answer = model.list_counts(case.options, case.items)
    compare(case, answer, *run_program(case))
    return tallies.of_counts(case.options, case.items, answer)


def check_log(places):
    case = draws.log_case(places)
    answer = model.list_log(case.options, case.items)
    stdout, stderr, exit_code = run_program(case)
    line_numbers = re.sub(r"(?m)^epochs: line (\d+): .+$", r"\1", stderr)
    compare(case, answer, stdout, line_numbers, exit_code)
    return tallies.of_log(case.options, case.items, answer)


def check_many(checks, runs, places=(None,)):
    seen = collections.Counter()
    for run in range(runs):
        for check in checks:
            for kinds in check(places[run % len(places)]):
                seen.update(kinds)

    # A change to the draws mustn't quietly stop trying one of these kinds of case.
    for kind, times in seen.items():
        assert times >= 20, f"{kind} was tried only {times} times"


check_many([check_counts], COUNTS_RUNS)
check_many([check_log], LOG_RUNS)
check_many([check_counts, check_log], PLACES_RUNS, places=range(10))
