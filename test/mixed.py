#!/usr/bin/env python3
"""Large logs whose messages overlap take about as long to decode as one monitor's log."""
from helpers import cpu_seconds, message, run, stamp

SIZE = 200_000


def monitor(start, level, size):
    links = ["first"] + [f"line:4:{level}"] * (size - 1)
    return [message(start + 4 * at, level, link) for at, link in enumerate(links)]


def decode(messages, conflicts):
    """Checks the log's periods of conflict, and returns the processor time that it took."""
    before = cpu_seconds()
    done = run(f"decode --from {stamp(0)} --only unobserved", b"".join(messages))
    rows = [f"{stamp(first)},{stamp(last)},{last - first + 1},conflict" for first, last in conflicts]
    assert done.stdout.decode().splitlines()[1:] == rows, done.stdout[:500]
    assert len(done.stderr.splitlines()) == len(conflicts), done.stderr[:500]
    assert done.returncode == (1 if conflicts else 0)
    return cpu_seconds() - before


usual = decode(monitor(0, 60.0, SIZE), [])
half = SIZE // 2
for name, messages, conflict in [
    ("two monitors", monitor(0, 60.0, half) + monitor(1, 70.0, half), (1, 4 * (half - 1))),
    ("one second", [message(0, at % 999, "first", at + 1) for at in range(SIZE)], (0, 0)),
    ("nested gaps", [message(at, 60.0, f"gap:{2 * at + 1}") for at in range(SIZE)], (0, SIZE - 2)),
]:
    # Comparing every two messages would take hundreds of times as long.
    taken = decode(messages, [conflict])
    assert taken < 3 * usual + 0.5, f"{name} took {taken:.2f} s, and one monitor {usual:.2f} s"
