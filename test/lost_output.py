#!/usr/bin/env python3
"""Loses each kind of output that the built program prints, in each way that it can be lost."""
import os
import signal
import subprocess

SEARCH = ["--clock", "epoch=1970-01-01 rate=1 wrap=2^32", "--years"]
OUTPUTS = {
    "the help": ["--help"],
    "the help, after other options": SEARCH + ["1970", "-h"],
    "just the header": SEARCH + ["1970"],
    "one candidate": SEARCH + ["1970", "1"],
    "no candidate": SEARCH + ["1971", "1"],
    "a list with a refused count": SEARCH + ["1970", "1", "x"],
    "a list too long to finish": SEARCH + [f"0..{10**30}", "1"],
    "a log too long to finish": SEARCH + [f"0..{10**30}", "--log"],
    "a log with one candidate": SEARCH + ["1970", "--log"],
    "a log with no reading": SEARCH + ["1971", "--log"],
}

reader, abandoned_pipe = os.pipe()
os.close(reader)
LOSSES = {
    "a full disk": (os.open("/dev/full", os.O_WRONLY), 2),
    "a file that's only open for reading": (os.open(os.devnull, os.O_RDONLY), 2),
    "a reader that went away": (abandoned_pipe, -signal.SIGPIPE),  # A shell shows this as 141.
}

for output, arguments in OUTPUTS.items():
    for loss, (stdout, wanted) in LOSSES.items():
        command = [os.environ["PROGRAM"], *arguments]
        log = "1\n" if "--log" in arguments else ""
        run = subprocess.run(command, input=log, stdout=stdout, stderr=subprocess.PIPE, text=True)
        case = f"{output}, lost to {loss}"
        assert run.returncode == wanted, f"{case}: exited with {run.returncode}, not {wanted}"
        is_reported = 'is incomplete: "standard output"' in run.stderr
        assert is_reported == (wanted == 2), f"{case}: said {run.stderr!r}"
