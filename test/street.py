#!/usr/bin/env python3
"""Runs a week of street noise through the built program, with and without lost messages."""
import datetime
import math
import random

from helpers import check, output_of, stamp

DAYS = 7
THRESHOLD = 850
START = int(datetime.datetime.fromisoformat("2027-01-04T00:00:00+00:00").timestamp())
STAMPS = [stamp(second, START) for second in range(DAYS * 86400)]
PERIOD = f"--from {STAMPS[0]} --until {STAMPS[-1]}"
rng = random.Random(1)


def tenths(text):
    return round(float(text) * 10)


def second_of(time):
    return int(datetime.datetime.fromisoformat(time.replace("Z", "+00:00")).timestamp()) - START


def leq(levels, seconds):
    return 100 * math.log10(math.fsum(10 ** (level / 100) for level in levels) / seconds)


def run_on_lines(command, lines):
    return output_of(command, "".join(line + "\n" for line in lines).encode()).decode()


def measure_street():
    """Returns each time's level and tolerance, and the lines of input. There's a daily swell, some
    jitter and passing vehicles, and the meter is off for ten minutes each day."""
    readings, lines, vehicle = {}, [], 0
    for second, time in enumerate(STAMPS):
        hour = second % 86400 / 3600
        if hour in (6, 22):
            lines.append(f"{time},tolerance,{1.0 if hour == 6 else 0.5}")
        vehicle = rng.uniform(50, 350) if rng.random() < 0.002 else vehicle * 0.8
        level = round(550 - 80 * math.cos(hour / 12 * math.pi) + rng.gauss(0, 2) + vehicle)
        if not 43200 <= second % 86400 < 43800:
            readings[time] = (level, 5 if hour >= 22 or (hour < 6 and second >= 86400) else 10)
            lines.append(f"{time},{level / 10}")
    return readings, lines


READINGS, LINES = measure_street()
UNMEASURED = set(STAMPS) - set(READINGS)
SENT = run_on_lines("encode", LINES).splitlines()


def verify_reports(messages):
    """Checks every row of decode and assess, and returns the times that are unobserved."""
    report = run_on_lines(f"decode {PERIOD}", messages)
    series, periods = (table.splitlines()[1:] for table in report.split("\n\n"))

    observed = {}
    for row in series:
        time, *levels = row.split(",")
        if levels == ["", "", ""]:
            continue
        shown, low, high = map(tenths, levels)
        level, tolerance = READINGS[time]
        assert abs(shown - level) <= tolerance, row
        assert low <= level <= high and high - low in (0, 2 * tolerance), row
        assert max(level, shown) <= THRESHOLD or low == high == shown, row
        observed[time] = (shown, low, high)

    unobserved = []
    for row in periods:
        first, last, seconds, _ = row.split(",")
        at = second_of(first)
        unobserved += STAMPS[at : at + int(seconds)]
        assert unobserved[-1] == last, row

    assert sorted([*observed, *unobserved]) == STAMPS
    verify_assessment(messages, observed)
    return set(unobserved)


def verify_assessment(messages, observed):
    """Checks the figures against the decoded levels, and against the readings themselves."""
    report = run_on_lines(f"assess {PERIOD} --zone Asia/Kolkata", messages)
    tables = report.split("\n\n")
    rows, events = ([row.split(",") for row in table.splitlines()[1:]] for table in tables)

    covered = []
    for first, last, _, seconds, count, *figures, _, _ in rows:
        times = STAMPS[max(second_of(first), 0) : second_of(last) + 1]
        covered += times
        heard = [time for time in times if time in observed]
        shown, lows, highs = zip(*(observed[time] for time in heard))
        level, low, high, least = map(tenths, figures)
        assert int(count) == len(heard) and level == round(leq(shown, len(heard))), first
        assert low == math.floor(leq(lows, len(heard)) + 1e-5), first
        assert high == math.ceil(leq(highs, len(heard)) - 1e-5), first
        assert least == math.floor(leq(lows, int(seconds)) + 1e-5), first
        assert low - 1e-5 <= leq([READINGS[time][0] for time in heard], len(heard)) <= high + 1e-5

    assert covered == STAMPS
    assert sum(int(row[9]) for row in rows) == len(events) > 0
    loud = []
    for first, last, *_ in events:
        loud += STAMPS[second_of(first) : second_of(last) + 1]
    assert loud == [time for time in observed if READINGS[time][0] > THRESHOLD]


@check
def few_messages_bring_back_every_measured_second():
    assert len(SENT) < len(READINGS) / 20, len(SENT)
    assert verify_reports(SENT) == UNMEASURED
    print(f"{len(READINGS)} readings took {len(SENT)} messages")


@check
def messages_that_are_lost_repeated_or_reordered_never_mislead():
    sent = SENT.copy()
    rng.shuffle(sent)
    lost, received = sent[: len(sent) // 10], sent[len(sent) // 10 :]
    assert verify_reports(received + received[:100]) >= {message.split(",")[0] for message in lost}


@check
def messages_keep_to_a_heartbeat_that_changes_each_hour():
    """The controls all come first, and out of order."""
    heartbeats = [rng.choice([1, 7, 45, 300, 1800]) for _ in range(DAYS * 24)]
    controls = [f"{STAMPS[hour * 3600]},heartbeat,{wait}s" for hour, wait in enumerate(heartbeats)]
    rng.shuffle(controls)
    varied = run_on_lines("encode", controls + LINES).splitlines()
    assert verify_reports(varied) == UNMEASURED

    due = 0
    for message in varied:
        time, _, _, link, tolerance, heartbeat, _ = message.split(",")
        second = second_of(time)
        assert int(heartbeat) == heartbeats[second // 3600], message
        assert tenths(tolerance) == READINGS[time][1], message
        assert second <= due or link.startswith("gap"), message
        due = second + int(heartbeat)
