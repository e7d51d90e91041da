#!/usr/bin/env python3
"""Tries all that the program prints on each kind of output that can't be written at all."""
import itertools
import os
import signal
import socket

from helpers import check, run
from outputs import LOUD, LOUD_MESSAGES, QUIET, Connection, assert_lost

COMMANDS = [
    ("encode", QUIET),
    ("encode", LOUD),
    ("decode", LOUD_MESSAGES),
    ("decode --only series", LOUD_MESSAGES),
    ("decode --only unobserved", LOUD_MESSAGES),
    ("assess", LOUD_MESSAGES),
    ("assess --only levels", LOUD_MESSAGES),
    ("assess --only events", LOUD_MESSAGES),
    ("assess --by hour --until 9999-01-01T00:00:00Z", LOUD_MESSAGES),
    ("--help", b""),
    ("encode --help", b""),
]
IGNORED = [[], [signal.SIGTERM], [signal.SIGPIPE]]


def reset_connection():
    connection = Connection()
    connection.reset()
    return connection.output.detach()


def connection_with_its_error_read():
    """Only the first call after a reset is told of it. Later writes fail as on a closed pipe."""
    connection = Connection()
    connection.reset()
    connection.output.getsockopt(socket.SOL_SOCKET, socket.SO_ERROR)
    return connection.output.detach()


def closed_unix_socket():
    output, receiver = socket.socketpair()
    receiver.close()
    return output.detach()


def hung_up_terminal():
    receiver, output = os.openpty()
    os.close(receiver)
    return output


def full_device():
    return os.open("/dev/full", os.O_WRONLY)


def closed_pipe():
    receiver, output = os.pipe()
    os.close(receiver)
    return output


def closed_named_pipe():
    os.mkfifo("named")
    receiver = os.open("named", os.O_RDONLY | os.O_NONBLOCK)
    output = os.open("named", os.O_WRONLY)
    os.close(receiver)
    os.remove("named")
    return output


def runs_on(*kinds):
    """Runs each command on each kind of output, with each set of signals ignored at its start."""
    for kind, (command, text), ignored in itertools.product(kinds, COMMANDS, IGNORED):
        output = kind()
        done = run(
            command,
            text,
            stdout=output,
            preexec_fn=lambda: [signal.signal(each, signal.SIG_IGN) for each in ignored],
        )
        os.close(output)
        yield kind.__name__, ignored, done


@check
def a_closed_pipe_ends_a_command_quietly():
    for kind, ignored, done in runs_on(closed_pipe, closed_named_pipe):
        quiet_end = 141 if signal.SIGPIPE in ignored else -signal.SIGPIPE
        assert (done.returncode, done.stderr) == (quiet_end, b""), (kind, ignored, done)


@check
def any_other_kind_is_reported_as_lost_output():
    for kind, ignored, done in runs_on(
        reset_connection,
        connection_with_its_error_read,
        closed_unix_socket,
        hung_up_terminal,
        full_device,
    ):
        assert done.returncode == 101, (kind, ignored, done)
        assert_lost(done.returncode, done.stderr)
