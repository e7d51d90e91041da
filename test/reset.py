#!/usr/bin/env python3
"""A connection that's reset is lost output, and one that's sound or just slow loses nothing."""
import contextlib
import pathlib
import random
import signal
import socket
import time

from helpers import check, output_of, reading, run, started
from outputs import LOUD, LOUD_LINES, LOUD_MESSAGES, QUIET, Connection, assert_lost

MESSAGE_LINES = LOUD_MESSAGES.splitlines(keepends=True)

# Every other reading is loud, so each of these commands has a long output.
LONG_COMMANDS = ["encode readings", "decode log", "assess log"]
pathlib.Path("readings").write_bytes(
    b"".join(reading(second, [60.0, 99.0][second % 2]) for second in range(100_000))
)
pathlib.Path("log").write_bytes(output_of("encode readings"))


def narrow_connection():
    """It holds far less than a long output, so the command has to wait for its receiver."""
    connection = Connection()
    connection.output.setsockopt(socket.SOL_SOCKET, socket.SO_SNDBUF, 65_536)
    connection.receiver.setsockopt(socket.SOL_SOCKET, socket.SO_RCVBUF, 65_536)
    return connection


def runs_into_a_file():
    """Runs each command with and without a bad line, and yields how it ended and what it wrote."""
    for command, text in [("encode", LOUD), ("decode", LOUD_MESSAGES), ("assess", LOUD_MESSAGES)]:
        for junk in [b"", b"junk\n"]:
            with open("output", "wb") as file:
                usual = run(command, junk + text, stdout=file)
            assert usual.returncode == usual.stderr.count(b"line 1") == junk.count(b"\n"), usual
            yield command, junk + text, usual, pathlib.Path("output").read_bytes()


@check
def the_encoder_ends_at_the_first_failed_write_while_its_input_is_open():
    connection = Connection()
    with started("encode", stdout=connection.output) as process:
        process.stdin.write(LOUD_LINES[0])
        assert connection.receive(len(MESSAGE_LINES[0])) == MESSAGE_LINES[0]
        connection.reset()
        process.stdin.write(LOUD_LINES[1])
        assert_lost(process.wait(30), process.stderr.read())


@check
def a_stopped_encoder_reports_that_its_last_message_was_lost():
    connection = Connection()
    with started("encode", stdout=connection.output) as process:
        process.stdin.write(QUIET)
        connection.receive(len(MESSAGE_LINES[0]))
        connection.reset()
        process.terminate()
        assert_lost(process.wait(30), process.stderr.read())


@check
def a_stopped_encoder_reports_a_reset_that_comes_as_it_waits():
    """Closing a Unix socket with data unread resets it, and unlike TCP it stays full until then."""
    output, receiver = socket.socketpair()
    with contextlib.suppress(BlockingIOError):
        while True:
            output.send(LOUD_MESSAGES, socket.MSG_DONTWAIT)
    with started("encode", stdout=output) as process:
        process.stdin.write(b"junk\n" + QUIET)
        assert b"line 1" in process.stderr.readline()
        process.terminate()
        time.sleep(0.5)
        receiver.close()
        assert_lost(process.wait(30), process.stderr.read())


@check
def a_bad_line_does_not_hide_a_reset():
    for command, text, usual, _ in runs_into_a_file():
        connection = Connection()
        connection.reset()
        done = run(command, text, stdout=connection.output)
        assert_lost(done.returncode, done.stderr, usual.stderr)


@check
def a_bad_line_is_reported_even_if_the_messages_before_it_are_lost():
    connection = Connection()
    connection.reset()
    usual = run("encode", QUIET + b"junk\n")
    done = run("encode", QUIET + b"junk\n", stdout=connection.output)
    assert_lost(done.returncode, done.stderr, usual.stderr)


@check
def a_reset_is_reported_wherever_it_comes_in_a_long_output():
    draws = random.Random(1)
    for command in LONG_COMMANDS:
        right = output_of(command)
        for size in [1] + [draws.randrange(len(right) // 2) for _ in range(5)]:
            connection = narrow_connection()
            with started(command, stdout=connection.output) as process:
                assert connection.receive(size) == right[:size]
                connection.reset()
                assert_lost(process.wait(30), process.stderr.read())


@check
def a_sound_connection_gets_just_what_a_file_would():
    for command, text, usual, right in runs_into_a_file():
        connection = Connection()
        done = run(command, text, stdout=connection.output)
        connection.output.close()
        assert (done.returncode, done.stderr) == (usual.returncode, usual.stderr), done
        assert connection.receive() == right


@check
def complaints_keep_their_places_among_the_messages_on_one_connection():
    complaint = run("encode", QUIET + b"junk\n").stderr
    text = b"".join([*LOUD_LINES[:2], b"junk\n", *LOUD_LINES[2:]])
    connection = Connection()
    run("encode", text, stdout=connection.output, stderr=connection.output)
    connection.output.close()
    assert connection.receive() == b"".join([*MESSAGE_LINES[:2], complaint, *MESSAGE_LINES[2:]])


@check
def a_slow_receiver_loses_nothing():
    for command in LONG_COMMANDS:
        right = output_of(command)
        connection = narrow_connection()
        with started(command, stdout=connection.output) as process:
            connection.output.close()
            time.sleep(0.5)
            assert connection.receive() == right
            assert (process.wait(30), process.stderr.read()) == (0, b"")


@check
def a_stop_signal_ends_decode_and_assess_at_once_while_they_wait_for_a_receiver():
    for command in ["decode log", "assess log"]:
        connection = narrow_connection()
        with started(command, stdout=connection.output) as process:
            connection.receive(1)
            process.terminate()
            assert (process.wait(4), process.stderr.read()) == (-signal.SIGTERM, b"")
