"""What the scripts share: naming a check, writing input, and running the built program."""
import contextlib
import os
import resource
import subprocess
import time
import zlib
from subprocess import PIPE

PROGRAM = os.environ["PROGRAM"]
USUAL_START = 1_799_359_200  # 2027-01-07T22:00:00Z


def check(function):
    """Runs a check where it's defined. If it fails, the traceback has its name."""
    function()


def stamp(second, start=USUAL_START):
    return time.strftime("%Y-%m-%dT%H:%M:%SZ", time.gmtime(start + second))


def reading(second, level):
    return f"{stamp(second)},{level}\n".encode()


def message(second, level, link, heartbeat=300, start=USUAL_START):
    body = f"{stamp(second, start)},{level},turn,{link},1.0,{heartbeat}".encode()
    return b"%s,%08x\n" % (body, zlib.crc32(body))


def run(command, text=b"", **options):
    """Runs a command to its end. The options are those of subprocess.run."""
    defaults = dict(stdout=PIPE, stderr=PIPE, timeout=60)
    return subprocess.run([PROGRAM, *command.split()], input=text, **defaults | options)


def output_of(command, text=b""):
    """Runs a command that has to succeed."""
    done = run(command, text)
    assert done.returncode == 0, (command, done.returncode, done.stderr[:500])
    return done.stdout


@contextlib.contextmanager
def started(command, **options):
    """Starts a command, and kills it after the block. The options are those of subprocess.Popen."""
    defaults = dict(stdin=PIPE, stdout=PIPE, stderr=PIPE, bufsize=0)
    with subprocess.Popen([PROGRAM, *command.split()], **defaults | options) as process:
        try:
            yield process
        finally:
            process.kill()


def cpu_seconds():
    """The processor time of all the commands that have ended."""
    usage = resource.getrusage(resource.RUSAGE_CHILDREN)
    return usage.ru_utime + usage.ru_stime
