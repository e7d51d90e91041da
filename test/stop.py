#!/usr/bin/env python3
"""An encoder that's stopped sends what it would if its input had ended there."""
import contextlib
import fcntl
import os
import resource
import signal
import subprocess
import time

ENCODE = [os.environ["PROGRAM"], "encode"]


def readings(seconds, level):
    stamps = (time.strftime("%Y-%m-%dT%H:%M:%SZ", time.gmtime(1_799_359_200 + at)) for at in seconds)
    return "".join(f"{stamp},{level}\n" for stamp in stamps).encode()


def encoded(text):
    return subprocess.check_output(ENCODE, input=text)


def wait_until(is_done):
    deadline = time.monotonic() + 30
    while not is_done():
        assert time.monotonic() < deadline
        time.sleep(0.01)


@contextlib.contextmanager
def encoder(*arguments, **streams):
    pipes = dict.fromkeys(["stdin", "stdout", "stderr"], subprocess.PIPE)
    with subprocess.Popen([*ENCODE, *arguments], bufsize=0, **pipes | streams) as process:
        try:
            yield process
        finally:
            process.kill()


# A script that's started in the background ignores Ctrl-C, and the encoder would inherit that.
signal.signal(signal.SIGINT, signal.default_int_handler)

# These lines arrive together, and are too few for the encoder to look for a signal among them. So
# once the first message has come, it will handle them all.
HELD_BACK = readings(range(100), 60.0) + readings([200], 110.0)
for stop in [signal.SIGTERM, signal.SIGINT]:
    with encoder() as process:
        process.stdin.write(HELD_BACK)
        first = process.stdout.readline()
        process.send_signal(stop)
        assert first + process.stdout.read() == encoded(HELD_BACK)
        assert (process.wait(), process.stderr.read()) == (-stop, b"")

# Any other signal ends it at once.
with encoder() as process:
    process.stdin.write(HELD_BACK)
    process.stdout.readline()
    process.send_signal(signal.SIGHUP)
    assert (process.stdout.read(), process.wait()) == (b"", -signal.SIGHUP)

# A write that fails after the signal gives 101.
with open("output", "wb") as output, encoder(stdout=output) as process:
    resource.prlimit(process.pid, resource.RLIMIT_FSIZE, (70, 70))
    process.stdin.write(HELD_BACK)
    wait_until(lambda: os.path.getsize("output") > 0)
    process.terminate()
    assert process.wait(30) == 101 and b"output" in process.stderr.read()

# It stops reading a backlog soon enough for a slow output, and leaves no half message. Every
# reading is loud, so there are as many messages as lines that it handled.
LOUD = readings(range(100_000), 99.0).splitlines(keepends=True)
with open("loud", "wb") as file:
    file.writelines(LOUD)

for arguments in [["loud"], []]:
    with open("loud", "rb") as file, encoder(*arguments, stdin=file) as process:
        sent = process.stdout.readline()
        process.terminate()
        while piece := process.stdout.read(4096):
            sent += piece
            time.sleep(0.05)
        handled = sent.count(b"\n")
        assert handled < len(LOUD) and sent == encoded(b"".join(LOUD[:handled]))
        assert (process.wait(), process.stderr.read()) == (-signal.SIGTERM, b"")

# Ctrl-C may end the meter too, while the encoder is busy. A partial line is still left out.
WHOLE = b"".join(LOUD[:100])
for _ in range(20):
    with encoder() as process:
        fcntl.fcntl(process.stdout, fcntl.F_SETPIPE_SZ, 4096)
        process.stdin.write(WHOLE + LOUD[100].strip())
        first = process.stdout.read(1)
        process.send_signal(signal.SIGINT)
        process.stdin.close()
        assert first + process.stdout.read() == encoded(WHOLE)
        assert (process.wait(), process.stderr.read()) == (-signal.SIGINT, b"")

# If nobody reads its output, it still ends in about 5 seconds.
with encoder() as process:
    fcntl.fcntl(process.stdout, fcntl.F_SETPIPE_SZ, 4096)
    process.stdin.write(WHOLE)
    process.stdout.read(1)
    start = time.monotonic()
    process.terminate()
    assert process.wait(30) == -signal.SIGTERM and time.monotonic() - start < 8

# If nobody reads its complaints, that costs no message.
with encoder() as process:
    fcntl.fcntl(process.stderr, fcntl.F_SETPIPE_SZ, 4096)
    process.stdin.write(HELD_BACK + b"junk\n" * 100)
    first = process.stdout.readline()
    process.terminate()
    assert first + process.stdout.read() == encoded(HELD_BACK)
    assert process.wait() == -signal.SIGTERM
