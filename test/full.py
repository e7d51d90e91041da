#!/usr/bin/env python3
"""A disk that fills up never loses output unnoticed. A size limit stands in for it."""
import resource

from helpers import check, started
from outputs import LOUD, LOUD_LINES, LOUD_MESSAGES, QUIET, assert_lost

CONFLICT = b"2027-01-07T22:00:01Z,60.0,start,first,1.0,300,8ec58fb6\n"
PLENTY = 1000


def run_with_room(command, text, room, is_input_closed):
    """Returns the exit code, the output and the complaints, with room for so many bytes."""
    with open("output", "wb") as output, started(
        command,
        stdout=output,
        preexec_fn=lambda: resource.setrlimit(resource.RLIMIT_FSIZE, (room, room)),
    ) as process:
        process.stdin.write(text)
        if is_input_closed:
            process.stdin.close()
        process.wait(30)
        with open("output", "rb") as written:
            return process.returncode, written.read(), process.stderr.read()


@check
def the_encoder_ends_wherever_the_room_runs_out():
    """A monitor's input never ends, so it can't wait for that. What it wrote by then is right."""
    for room in range(len(LOUD_MESSAGES)):
        exit_code, output, complaints = run_with_room("encode", LOUD, room, is_input_closed=False)
        assert (exit_code, output) == (101, LOUD_MESSAGES[:room]), (room, exit_code, output)
        assert_lost(exit_code, complaints)


@check
def a_bad_line_or_a_conflict_does_not_hide_lost_output():
    for command, text in [
        ("encode", b"junk\n" + LOUD_LINES[0]),
        ("encode", b"junk\n" + QUIET),
        ("decode", b"junk\n" + LOUD_MESSAGES),
        ("decode", CONFLICT + LOUD_MESSAGES),
        ("assess", b"junk\n" + LOUD_MESSAGES),
        ("assess", CONFLICT + LOUD_MESSAGES),
    ]:
        exit_code, right, usual = run_with_room(command, text, PLENTY, is_input_closed=True)
        assert exit_code == 1 and usual.count(b"\n") == 1, (command, exit_code, usual)
        for room in [0, len(right) - 1]:
            exit_code, output, complaints = run_with_room(command, text, room, is_input_closed=True)
            assert (exit_code, output) == (101, right[:room]), (command, room, exit_code, output)
            assert_lost(exit_code, complaints, usual)
