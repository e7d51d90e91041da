#!/usr/bin/env python3
"""Looking for whole messages in a line takes time only in proportion to its length."""
from helpers import cpu_seconds, output_of, run

QUIET = b"2027-01-07T22:00:00Z,60.0,start,first,1.0,300,e04994f7"
LOUD = b"2027-01-07T22:00:10Z,120.0,start,first,1.0,300,eddd7628"
RIGHT = output_of("decode", QUIET + b"\n" + LOUD)


def decode(filler, size):
    """Checks that the messages on both sides are used, and returns the processor time."""
    line = QUIET + filler * (size // 2 // len(filler)) + b"0" * (size // 2) + b",,,,,," + LOUD
    before = cpu_seconds()
    done = run("decode", line, timeout=120)
    assert (done.returncode, done.stdout, done.stderr.count(b"\n")) == (1, RIGHT, 1), done.stderr
    return cpu_seconds() - before


for filler in [b"\0", b"\xff", b",", b"Z,", QUIET[:20], QUIET[:21], QUIET[:-1] + b"0", QUIET]:
    short, long = decode(filler, 1_000_000), decode(filler, 10_000_000)
    assert long < 30 * short + 0.5, f"{filler} took {short:.2f} s, and then {long:.2f} s"
