#!/usr/bin/env python3
"""A connection that's reset is lost output, and isn't taken for a reader that had enough."""
import contextlib
import itertools
import os
import random
import select
import signal
import socket
import struct
import subprocess
import time

PROGRAM = os.environ["PROGRAM"]
LOST = b"noise: the output couldn't be written: "
LOUD = [b"2027-01-07T22:00:0%dZ,99.0\n" % second for second in range(4)]
QUIET = b"2027-01-07T22:00:00Z,60.0\n2027-01-07T22:00:01Z,60.0\n"
MESSAGES = b"""\
2027-01-07T22:00:00Z,99.0,start,first,1.0,300,989636cc
2027-01-07T22:00:01Z,99.0,loud,line:1:99.0,1.0,300,d43e68a6
2027-01-07T22:00:02Z,99.0,loud,line:1:99.0,1.0,300,1d216019
2027-01-07T22:00:03Z,99.0,loud,line:1:99.0,1.0,300,ecfb65b3
"""


class Connection:
    """A TCP connection on the loopback address, from `output` to `receiver`."""

    def __init__(self):
        with socket.create_server(("127.0.0.1", 0)) as listener:
            self.output = socket.create_connection(listener.getsockname())
            self.receiver, _ = listener.accept()
        self.receiver.settimeout(30)

    def receive(self, size=-1):
        with self.receiver.makefile("rb") as received:
            return received.read(size)

    def reset(self):
        """Returns once the reset has reached the sender."""
        self.receiver.setsockopt(socket.SOL_SOCKET, socket.SO_LINGER, struct.pack("ii", 1, 0))
        self.receiver.close()
        assert select.select([self.output], [], [], 30)[0]


@contextlib.contextmanager
def started(command, output):
    pipes = dict.fromkeys(["stdin", "stderr"], subprocess.PIPE)
    with subprocess.Popen([PROGRAM, *command.split()], stdout=output, bufsize=0, **pipes) as process:
        try:
            yield process
        finally:
            process.kill()


def run(command, text, output, ignored=()):
    return subprocess.run(
        [PROGRAM, *command.split()],
        input=text,
        stdout=output,
        stderr=subprocess.PIPE,
        timeout=60,
        preexec_fn=lambda: [signal.signal(each, signal.SIG_IGN) for each in ignored],
    )


def assert_lost(exit_code, complaints, usual=b""):
    """Checks for 101, and for one complaint of the output after the usual ones."""
    assert exit_code == 101 and complaints.startswith(usual + LOST), (exit_code, complaints)
    assert complaints.count(b"\n") == usual.count(b"\n") + 1, complaints


# The encoder ends at the first write that fails, while its input is still open.
connection = Connection()
with started("encode", connection.output) as process:
    process.stdin.write(LOUD[0])
    assert connection.receive(55) == MESSAGES[:55]
    connection.reset()
    process.stdin.write(LOUD[1])
    assert_lost(process.wait(30), process.stderr.read())

# It does so after a stop signal too, when it can't send its `end` message.
connection = Connection()
with started("encode", connection.output) as process:
    process.stdin.write(QUIET)
    connection.receive(55)
    connection.reset()
    process.terminate()
    assert_lost(process.wait(30), process.stderr.read())

# A bad line doesn't hide a reset, and a sound connection gets just what a file would.
for command, text in [("encode", b"".join(LOUD)), ("decode", MESSAGES), ("assess", MESSAGES)]:
    for junk in [b"", b"junk\n"]:
        with open("output", "w+b") as file:
            usual = run(command, junk + text, file)
            file.seek(0)
            right = file.read()
        assert usual.returncode == usual.stderr.count(b"line 1") == junk.count(b"\n"), usual

        connection = Connection()
        connection.reset()
        done = run(command, junk + text, connection.output)
        assert_lost(done.returncode, done.stderr, usual.stderr)

        connection = Connection()
        done = run(command, junk + text, connection.output)
        connection.output.close()
        assert (done.returncode, done.stderr) == (usual.returncode, usual.stderr), done
        assert connection.receive() == right

# A bad line is still reported if it's the messages before it that can't be written.
connection = Connection()
connection.reset()
usual = run("encode", QUIET + b"junk\n", subprocess.PIPE)
done = run("encode", QUIET + b"junk\n", connection.output)
assert_lost(done.returncode, done.stderr, usual.stderr)

# Complaints keep their places among the messages, if both go to one connection.
connection = Connection()
streams = dict.fromkeys(["stdout", "stderr"], connection.output)
subprocess.run([PROGRAM, "encode"], input=b"".join([*LOUD[:2], b"junk\n", *LOUD[2:]]), **streams)
connection.output.close()
assert connection.receive() == MESSAGES[:115] + usual.stderr + MESSAGES[115:]


def reset_connection():
    connection = Connection()
    connection.reset()
    return connection.output.detach()


def connection_with_its_error_read():
    """Only the first call after a reset is told of it. Later writes fail as on a closed pipe."""
    connection = Connection()
    connection.reset()
    connection.output.getsockopt(socket.SOL_SOCKET, socket.SO_ERROR)
    return connection.output.detach()


def closed_unix_socket():
    output, receiver = socket.socketpair()
    receiver.close()
    return output.detach()


def hung_up_terminal():
    receiver, output = os.openpty()
    os.close(receiver)
    return output


def full_device():
    return os.open("/dev/full", os.O_WRONLY)


def closed_pipe():
    receiver, output = os.pipe()
    os.close(receiver)
    return output


def closed_named_pipe():
    os.mkfifo("named")
    receiver = os.open("named", os.O_RDONLY | os.O_NONBLOCK)
    output = os.open("named", os.O_WRONLY)
    os.close(receiver)
    os.remove("named")
    return output


# Of the outputs that can't be written, just a pipe is quiet. That holds for all that the program
# prints, however much is still to come, and whichever signals were ignored when it started.
PIPES = [closed_pipe, closed_named_pipe]
OTHERS = [
    reset_connection,
    connection_with_its_error_read,
    closed_unix_socket,
    hung_up_terminal,
    full_device,
]
COMMANDS = [
    ("encode", QUIET),
    ("decode", MESSAGES),
    ("decode --only series", MESSAGES),
    ("decode --only unobserved", MESSAGES),
    ("assess", MESSAGES),
    ("assess --only levels", MESSAGES),
    ("assess --only events", MESSAGES),
    ("assess --by hour --until 9999-01-01T00:00:00Z", MESSAGES),
    ("--help", b""),
    ("encode --help", b""),
]
IGNORED = [[], [signal.SIGTERM], [signal.SIGPIPE]]
for broken, (command, text), ignored in itertools.product(PIPES + OTHERS, COMMANDS, IGNORED):
    output = broken()
    done = run(command, text, output, ignored)
    os.close(output)
    if broken in PIPES:
        quiet_end = 141 if signal.SIGPIPE in ignored else -signal.SIGPIPE
        assert (done.returncode, done.stderr) == (quiet_end, b""), (broken, ignored, done)
    else:
        assert done.returncode == 101, (broken, ignored, done)
        assert_lost(done.returncode, done.stderr)

# Wherever the reset comes in a long output, it's reported, and what came before it was right.
with open("readings", "w") as file:
    for second in range(100_000):
        stamp = time.strftime("%Y-%m-%dT%H:%M:%SZ", time.gmtime(1_799_359_200 + second))
        print(f"{stamp},{[60, 99][second % 2]}.0", file=file)
with open("log", "wb") as file:
    run("encode readings", b"", file)


def narrow_connection():
    """It holds far less than any of these outputs, so the command has to wait for its receiver."""
    connection = Connection()
    connection.output.setsockopt(socket.SOL_SOCKET, socket.SO_SNDBUF, 65_536)
    connection.receiver.setsockopt(socket.SOL_SOCKET, socket.SO_RCVBUF, 65_536)
    return connection


draws = random.Random(1)
for command in ["encode readings", "decode log", "assess log"]:
    right = run(command, b"", subprocess.PIPE).stdout
    for size in [1] + [draws.randrange(len(right) // 2) for _ in range(5)]:
        connection = narrow_connection()
        with started(command, connection.output) as process:
            assert connection.receive(size) == right[:size]
            connection.reset()
            assert_lost(process.wait(30), process.stderr.read())

    # A receiver that's slow loses nothing.
    connection = narrow_connection()
    with started(command, connection.output) as process:
        connection.output.close()
        time.sleep(0.5)
        assert connection.receive() == right
        assert (process.wait(30), process.stderr.read()) == (0, b"")

# A stop signal still ends the other commands at once, while they wait for their receiver.
for command in ["decode log", "assess log"]:
    connection = narrow_connection()
    with started(command, connection.output) as process:
        connection.receive(1)
        process.terminate()
        assert (process.wait(4), process.stderr.read()) == (-signal.SIGTERM, b"")

# A stopped encoder may be waiting for its receiver when the reset comes. A Unix socket is reset by
# closing it with data unread, and unlike TCP it stays full until then.
output, receiver = socket.socketpair()
with contextlib.suppress(BlockingIOError):
    while True:
        output.send(MESSAGES, socket.MSG_DONTWAIT)
with started("encode", output) as process:
    process.stdin.write(b"junk\n" + QUIET)
    assert b"line 1" in process.stderr.readline()
    process.terminate()
    time.sleep(0.5)
    receiver.close()
    assert_lost(process.wait(30), process.stderr.read())
