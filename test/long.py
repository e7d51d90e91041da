#!/usr/bin/env python3
"""Looking for whole messages in a line takes time only in proportion to its length."""
import os
import resource
import subprocess

QUIET = b"2027-01-07T22:00:00Z,60.0,start,first,1.0,300,e04994f7"
LOUD = b"2027-01-07T22:00:10Z,120.0,start,first,1.0,300,eddd7628"
DECODE = [os.environ["PROGRAM"], "decode"]
RIGHT = subprocess.check_output(DECODE, input=QUIET + b"\n" + LOUD)


def cpu_seconds():
    usage = resource.getrusage(resource.RUSAGE_CHILDREN)
    return usage.ru_utime + usage.ru_stime


def decode(filler, size):
    """Checks that the messages on both sides are used, and returns the processor time."""
    line = QUIET + filler * (size // 2 // len(filler)) + b"0" * (size // 2) + b",,,,,," + LOUD
    before = cpu_seconds()
    done = subprocess.run(DECODE, input=line, capture_output=True, timeout=120)
    assert (done.returncode, done.stdout, done.stderr.count(b"\n")) == (1, RIGHT, 1), done.stderr
    return cpu_seconds() - before


for filler in [b"\0", b"\xff", b",", b"Z,", QUIET[:20], QUIET[:21], QUIET[:-1] + b"0", QUIET]:
    short, long = decode(filler, 1_000_000), decode(filler, 10_000_000)
    assert long < 30 * short + 0.5, f"{filler} took {short:.2f} s, and then {long:.2f} s"
