#!/usr/bin/env python3
"""Runs a week of street noise through the built program, with and without lost messages."""
import datetime
import math
import os
import random
import subprocess

DAYS = 7
THRESHOLD = 850
START = datetime.datetime(2027, 1, 4)
rng = random.Random(1)


def stamp(second):
    return (START + datetime.timedelta(seconds=second)).isoformat() + "Z"


def tenths(text):
    return round(float(text) * 10)


def run(arguments, lines):
    text = "".join(line + "\n" for line in lines)
    command = [os.environ["PROGRAM"], *arguments]
    return subprocess.run(command, input=text, stdout=subprocess.PIPE, text=True, check=True).stdout


# A daily swell, some jitter and passing vehicles. The meter is off for ten minutes each day.
stamps = [stamp(second) for second in range(DAYS * 86400)]
readings, lines, vehicle = {}, [], 0
for second, time in enumerate(stamps):
    hour = second % 86400 / 3600
    if hour in (6, 22):
        lines.append(f"{time},tolerance,{1.0 if hour == 6 else 0.5}")
    vehicle = rng.uniform(50, 350) if rng.random() < 0.002 else vehicle * 0.8
    level = round(550 - 80 * math.cos(hour / 12 * math.pi) + rng.gauss(0, 2) + vehicle)
    if not 43200 <= second % 86400 < 43800:
        readings[time] = (level, 5 if hour >= 22 or (hour < 6 and second >= 86400) else 10)
        lines.append(f"{time},{level / 10}")


def check(messages):
    """Checks every row of the report, and returns the times that it calls unobserved."""
    report = run(["decode", "--from", stamps[0], "--until", stamps[-1]], messages)
    series, periods = (table.splitlines()[1:] for table in report.split("\n\n"))

    observed = []
    for row in series:
        time, *levels = row.split(",")
        if levels == ["", "", ""]:
            continue
        shown, low, high = map(tenths, levels)
        level, tolerance = readings[time]
        assert abs(shown - level) <= tolerance, row
        assert low <= level <= high and high - low in (0, 2 * tolerance), row
        assert max(level, shown) <= THRESHOLD or low == high == shown, row
        observed.append(time)

    unobserved = []
    for row in periods:
        first, last, seconds, _ = row.split(",")
        at = int((datetime.datetime.fromisoformat(first[:-1]) - START).total_seconds())
        unobserved += stamps[at : at + int(seconds)]
        assert unobserved[-1] == last, row

    assert sorted(observed + unobserved) == stamps
    return set(unobserved)


sent = run(["encode"], lines).splitlines()
assert len(sent) < len(readings) / 20, len(sent)
assert check(sent) == set(stamps) - set(readings)

rng.shuffle(sent)
lost, received = sent[: len(sent) // 10], sent[len(sent) // 10 :]
assert check(received + received[:100]) >= {message.split(",")[0] for message in lost}
print(f"{len(readings)} readings took {len(sent)} messages")
