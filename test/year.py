#!/usr/bin/env python3
"""A year's log is assessed in seconds, by local hour and by day and night."""
import collections
import datetime

from helpers import cpu_seconds, message, output_of

START = int(datetime.datetime.fromisoformat("2026-01-01T00:00:00+01:00").timestamp())
HOURS = 365 * 24

# Each hour is at 60 dB, with a message every 30 seconds, and one second at 100 dB in the middle.
points = sorted({*range(0, 3600, 30), 1799, 1801, 3599})
log, previous = [], None
for hour in range(HOURS):
    for offset in points:
        second, level = 3600 * hour + offset, 100.0 if offset == 1800 else 60.0
        link = f"line:{second - previous[0]}:{previous[1]}" if previous else "first"
        log.append(message(second, level, link, start=START))
        previous = (second, level)


def assess(options):
    report = output_of(f"assess --zone Europe/Berlin {options}", b"".join(log))
    tables = report.decode().split("\n\n")
    return ([row.split(",") for row in table.splitlines()[1:]] for table in tables)


# Unrounded, Leq is 65.772 dB, and its bounds are 65.537 and 66.050.
FIGURES = ["65.8", "65.5", "66.1", "65.5"]
rows, events = assess("--by hour")
assert [row[3:] for row in rows] == [["3600", "3600", *FIGURES, "1", ""]] * HOURS
assert [event[2:] for event in events] == [["1", "100.0", "no"]] * HOURS

# The first and last nights reach outside the year, and two others have a change of the clocks.
rows, _ = assess("--day-limit 66.1 --night-limit 65.4")
assert collections.Counter((*row[2:5], row[10]) for row in rows) == {
    ("day", "57600", "57600", "within"): 365,
    ("night", "28800", "28800", "over"): 362,
    ("night", "25200", "25200", "over"): 1,
    ("night", "32400", "32400", "over"): 1,
    ("night", "28800", "25200", "incomplete"): 1,
    ("night", "28800", "3600", "incomplete"): 1,
}

taken = cpu_seconds() / 2
assert taken < 20, f"a year took {taken:.1f} s"
print(f"{len(log)} messages took {taken:.1f} s")
