#!/usr/bin/env python3
"""A connection that's reset is lost output, and isn't taken for a reader that had enough."""
import contextlib
import os
import select
import socket
import struct
import subprocess

PROGRAM = os.environ["PROGRAM"]
LOST = b"noise: the output couldn't be written: "
LOUD = [b"2027-01-07T22:00:0%dZ,99.0\n" % second for second in range(4)]
QUIET = b"2027-01-07T22:00:00Z,60.0\n2027-01-07T22:00:01Z,60.0\n"
MESSAGES = b"""\
2027-01-07T22:00:00Z,99.0,start,first,1.0,300,989636cc
2027-01-07T22:00:01Z,99.0,loud,line:1:99.0,1.0,300,d43e68a6
2027-01-07T22:00:02Z,99.0,loud,line:1:99.0,1.0,300,1d216019
2027-01-07T22:00:03Z,99.0,loud,line:1:99.0,1.0,300,ecfb65b3
"""


class Connection:
    """A TCP connection on the loopback address, from `output` to `receiver`."""

    def __init__(self):
        with socket.create_server(("127.0.0.1", 0)) as listener:
            self.output = socket.create_connection(listener.getsockname())
            self.receiver, _ = listener.accept()
        self.receiver.settimeout(30)

    def receive(self, size=-1):
        with self.receiver.makefile("rb") as received:
            return received.read(size)

    def reset(self):
        """Returns once the reset has reached the sender."""
        self.receiver.setsockopt(socket.SOL_SOCKET, socket.SO_LINGER, struct.pack("ii", 1, 0))
        self.receiver.close()
        assert select.select([self.output], [], [], 30)[0]


@contextlib.contextmanager
def started(command, output):
    pipes = dict.fromkeys(["stdin", "stderr"], subprocess.PIPE)
    with subprocess.Popen([PROGRAM, *command.split()], stdout=output, bufsize=0, **pipes) as process:
        try:
            yield process
        finally:
            process.kill()


def run(command, text, output):
    return subprocess.run(
        [PROGRAM, *command.split()], input=text, stdout=output, stderr=subprocess.PIPE, timeout=60
    )


def assert_lost(exit_code, complaints, usual=b""):
    """Checks for 101, and for one complaint of the output after the usual ones."""
    assert exit_code == 101 and complaints.startswith(usual + LOST), (exit_code, complaints)
    assert complaints.count(b"\n") == usual.count(b"\n") + 1, complaints


# The encoder ends at the first write that fails, while its input is still open.
connection = Connection()
with started("encode", connection.output) as process:
    process.stdin.write(LOUD[0])
    assert connection.receive(55) == MESSAGES[:55]
    connection.reset()
    process.stdin.write(LOUD[1])
    assert_lost(process.wait(30), process.stderr.read())

# It does so after a stop signal too, when it can't send its `end` message.
connection = Connection()
with started("encode", connection.output) as process:
    process.stdin.write(QUIET)
    connection.receive(55)
    connection.reset()
    process.terminate()
    assert_lost(process.wait(30), process.stderr.read())

# A bad line doesn't hide a reset, and a sound connection gets just what a file would.
for command, text in [("encode", b"".join(LOUD)), ("decode", MESSAGES), ("assess", MESSAGES)]:
    for junk in [b"", b"junk\n"]:
        with open("output", "w+b") as file:
            usual = run(command, junk + text, file)
            file.seek(0)
            right = file.read()
        assert usual.returncode == usual.stderr.count(b"line 1") == junk.count(b"\n"), usual

        connection = Connection()
        connection.reset()
        done = run(command, junk + text, connection.output)
        assert_lost(done.returncode, done.stderr, usual.stderr)

        connection = Connection()
        done = run(command, junk + text, connection.output)
        connection.output.close()
        assert (done.returncode, done.stderr) == (usual.returncode, usual.stderr), done
        assert connection.receive() == right
