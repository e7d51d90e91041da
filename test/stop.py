#!/usr/bin/env python3
"""An encoder that's stopped sends what it would if its input had ended there."""
import contextlib
import os
import signal
import subprocess
import time

ENCODE = [os.environ["PROGRAM"], "encode"]


def readings(seconds, level):
    stamps = (time.strftime("%Y-%m-%dT%H:%M:%SZ", time.gmtime(1_799_359_200 + at)) for at in seconds)
    return "".join(f"{stamp},{level}\n" for stamp in stamps).encode()


def encoded(text):
    return subprocess.check_output(ENCODE, input=text)


@contextlib.contextmanager
def encoder(*arguments, **streams):
    pipes = dict.fromkeys(["stdin", "stdout", "stderr"], subprocess.PIPE)
    with subprocess.Popen([*ENCODE, *arguments], bufsize=0, **pipes | streams) as process:
        try:
            yield process
        finally:
            process.kill()


# A script that's started in the background ignores Ctrl-C, and the encoder would inherit that.
signal.signal(signal.SIGINT, signal.default_int_handler)

# This fits in one write to a pipe, so the first message shows that all of it has been read.
HELD_BACK = readings(range(100), 60.0) + readings([200], 110.0)
for stop in [signal.SIGTERM, signal.SIGINT]:
    with encoder() as process:
        process.stdin.write(HELD_BACK)
        first = process.stdout.readline()
        process.send_signal(stop)
        assert first + process.stdout.read() == encoded(HELD_BACK)
        assert (process.wait(), process.stderr.read()) == (-stop, b"")
