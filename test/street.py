#!/usr/bin/env python3
"""Runs a week of street noise through the built program, with and without lost messages."""
import datetime
import math
import os
import random
import subprocess

DAYS = 7
THRESHOLD = 850
START = datetime.datetime(2027, 1, 4)
rng = random.Random(1)


def stamp(second):
    return (START + datetime.timedelta(seconds=second)).isoformat() + "Z"


def tenths(text):
    return round(float(text) * 10)


def run(arguments, lines):
    text = "".join(line + "\n" for line in lines)
    command = [os.environ["PROGRAM"], *arguments]
    return subprocess.run(command, input=text, stdout=subprocess.PIPE, text=True, check=True).stdout


# A daily swell, some jitter and passing vehicles. The meter is off for ten minutes each day.
stamps = [stamp(second) for second in range(DAYS * 86400)]
readings, lines, vehicle = {}, [], 0
for second, time in enumerate(stamps):
    hour = second % 86400 / 3600
    if hour in (6, 22):
        lines.append(f"{time},tolerance,{1.0 if hour == 6 else 0.5}")
    vehicle = rng.uniform(50, 350) if rng.random() < 0.002 else vehicle * 0.8
    level = round(550 - 80 * math.cos(hour / 12 * math.pi) + rng.gauss(0, 2) + vehicle)
    if not 43200 <= second % 86400 < 43800:
        readings[time] = (level, 5 if hour >= 22 or (hour < 6 and second >= 86400) else 10)
        lines.append(f"{time},{level / 10}")


def check(messages):
    """Checks every row of the report, and returns the times that it calls unobserved."""
    report = run(["decode", "--from", stamps[0], "--until", stamps[-1]], messages)
    series, periods = (table.splitlines()[1:] for table in report.split("\n\n"))

    observed = {}
    for row in series:
        time, *levels = row.split(",")
        if levels == ["", "", ""]:
            continue
        shown, low, high = map(tenths, levels)
        level, tolerance = readings[time]
        assert abs(shown - level) <= tolerance, row
        assert low <= level <= high and high - low in (0, 2 * tolerance), row
        assert max(level, shown) <= THRESHOLD or low == high == shown, row
        observed[time] = (shown, low, high)

    unobserved = []
    for row in periods:
        first, last, seconds, _ = row.split(",")
        at = int((datetime.datetime.fromisoformat(first[:-1]) - START).total_seconds())
        unobserved += stamps[at : at + int(seconds)]
        assert unobserved[-1] == last, row

    assert sorted([*observed, *unobserved]) == stamps
    check_assessment(messages, observed)
    return set(unobserved)


def leq(levels, seconds):
    return 100 * math.log10(math.fsum(10 ** (level / 100) for level in levels) / seconds)


def second_of(local):
    time = datetime.datetime.fromisoformat(local)
    return int((time - START.replace(tzinfo=datetime.timezone.utc)).total_seconds())


def check_assessment(messages, observed):
    """Checks the figures against the decoded levels, and against the readings themselves."""
    period = ["--from", stamps[0], "--until", stamps[-1]]
    report = run(["assess", *period, "--zone", "Asia/Kolkata"], messages)
    tables = report.split("\n\n")
    rows, events = ([row.split(",") for row in table.splitlines()[1:]] for table in tables)

    covered = []
    for first, last, _, seconds, count, *figures, _, _ in rows:
        times = stamps[max(second_of(first), 0) : second_of(last) + 1]
        covered += times
        heard = [time for time in times if time in observed]
        shown, lows, highs = zip(*(observed[time] for time in heard))
        level, low, high, least = map(tenths, figures)
        assert int(count) == len(heard) and level == round(leq(shown, len(heard))), first
        assert low == math.floor(leq(lows, len(heard)) + 1e-5), first
        assert high == math.ceil(leq(highs, len(heard)) - 1e-5), first
        assert least == math.floor(leq(lows, int(seconds)) + 1e-5), first
        assert low - 1e-5 <= leq([readings[time][0] for time in heard], len(heard)) <= high + 1e-5

    assert covered == stamps
    assert sum(int(row[9]) for row in rows) == len(events) > 0
    loud = []
    for first, last, *_ in events:
        loud += stamps[second_of(first) : second_of(last) + 1]
    assert loud == [time for time in observed if readings[time][0] > THRESHOLD]


sent = run(["encode"], lines).splitlines()
assert len(sent) < len(readings) / 20, len(sent)
assert check(sent) == set(stamps) - set(readings)

rng.shuffle(sent)
lost, received = sent[: len(sent) // 10], sent[len(sent) // 10 :]
assert check(received + received[:100]) >= {message.split(",")[0] for message in lost}
print(f"{len(readings)} readings took {len(sent)} messages")

# The heartbeat changes each hour, by controls that all come first, and out of order.
heartbeats = [rng.choice([1, 7, 45, 300, 1800]) for _ in range(DAYS * 24)]
controls = [f"{stamps[hour * 3600]},heartbeat,{wait}s" for hour, wait in enumerate(heartbeats)]
rng.shuffle(controls)
varied = run(["encode"], controls + lines).splitlines()
assert check(varied) == set(stamps) - set(readings)

due = 0
for message in varied:
    time, _, _, link, tolerance, heartbeat, _ = message.split(",")
    second = second_of(time.replace("Z", "+00:00"))
    assert int(heartbeat) == heartbeats[second // 3600], message
    assert tenths(tolerance) == readings[time][1], message
    assert second <= due or link.startswith("gap"), message
    due = second + int(heartbeat)
