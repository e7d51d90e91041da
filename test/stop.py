#!/usr/bin/env python3
"""An encoder that's stopped sends what it would if its input had ended there."""
import fcntl
import os
import resource
import signal
import time

from helpers import check, output_of, reading, started

# These lines arrive together, and are too few for the encoder to look for a signal among them. So
# once the first message has come, it will handle them all.
HELD_BACK = b"".join(reading(second, 60.0) for second in range(100)) + reading(200, 110.0)

# Every reading is loud, so there are as many messages as lines that the encoder handled.
BACKLOG = [reading(second, 99.0) for second in range(100_000)]

# The messages for these don't fit in a pipe that has been narrowed.
OVER_A_PIPEFUL = b"".join(BACKLOG[:100])

# A script that's started in the background ignores Ctrl-C, and the encoder would inherit that.
signal.signal(signal.SIGINT, signal.default_int_handler)


def narrow(pipe):
    fcntl.fcntl(pipe, fcntl.F_SETPIPE_SZ, 4096)


def wait_until(is_done):
    deadline = time.monotonic() + 30
    while not is_done():
        assert time.monotonic() < deadline
        time.sleep(0.01)


@check
def sigterm_and_ctrl_c_send_what_was_held_back():
    for stop in [signal.SIGTERM, signal.SIGINT]:
        with started("encode") as process:
            process.stdin.write(HELD_BACK)
            first = process.stdout.readline()
            process.send_signal(stop)
            assert first + process.stdout.read() == output_of("encode", HELD_BACK)
            assert (process.wait(), process.stderr.read()) == (-stop, b"")


@check
def any_other_signal_ends_it_at_once():
    with started("encode") as process:
        process.stdin.write(HELD_BACK)
        process.stdout.readline()
        process.send_signal(signal.SIGHUP)
        assert (process.stdout.read(), process.wait()) == (b"", -signal.SIGHUP)


@check
def a_write_that_fails_after_the_signal_gives_101():
    with open("output", "wb") as output, started("encode", stdout=output) as process:
        resource.prlimit(process.pid, resource.RLIMIT_FSIZE, (70, 70))
        process.stdin.write(HELD_BACK)
        wait_until(lambda: os.path.getsize("output") > 0)
        process.terminate()
        assert process.wait(30) == 101 and b"output" in process.stderr.read()


@check
def it_leaves_a_backlog_in_time_for_a_slow_output_and_sends_no_half_message():
    with open("backlog", "wb") as file:
        file.writelines(BACKLOG)

    for command in ["encode backlog", "encode"]:
        with open("backlog", "rb") as file, started(command, stdin=file) as process:
            sent = process.stdout.readline()
            process.terminate()
            while piece := process.stdout.read(4096):
                sent += piece
                time.sleep(0.05)
            handled = sent.count(b"\n")
            assert handled < len(BACKLOG)
            assert sent == output_of("encode", b"".join(BACKLOG[:handled]))
            assert (process.wait(), process.stderr.read()) == (-signal.SIGTERM, b"")


@check
def a_partial_line_is_left_out_if_ctrl_c_ends_the_meter_while_the_encoder_is_busy():
    for _ in range(20):
        with started("encode") as process:
            narrow(process.stdout)
            process.stdin.write(OVER_A_PIPEFUL + BACKLOG[100].strip())
            first = process.stdout.read(1)
            process.send_signal(signal.SIGINT)
            process.stdin.close()
            assert first + process.stdout.read() == output_of("encode", OVER_A_PIPEFUL)
            assert (process.wait(), process.stderr.read()) == (-signal.SIGINT, b"")


@check
def it_ends_in_about_five_seconds_if_nobody_reads_its_output():
    with started("encode") as process:
        narrow(process.stdout)
        process.stdin.write(OVER_A_PIPEFUL)
        process.stdout.read(1)
        start = time.monotonic()
        process.terminate()
        assert process.wait(30) == -signal.SIGTERM and time.monotonic() - start < 8


@check
def no_message_is_lost_if_nobody_reads_its_complaints():
    with started("encode") as process:
        narrow(process.stderr)
        process.stdin.write(HELD_BACK + b"junk\n" * 100)
        first = process.stdout.readline()
        process.terminate()
        assert first + process.stdout.read() == output_of("encode", HELD_BACK)
        assert process.wait() == -signal.SIGTERM
