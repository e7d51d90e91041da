#!/usr/bin/env python3
"""Output that can't be written is never lost unnoticed. A size limit stands in for a full disk."""
import os
import resource
import signal
import subprocess

PROGRAM = os.environ["PROGRAM"]
LOST = b"noise: the output couldn't be written: "
LOUD = b"".join(b"2027-01-07T22:00:0%dZ,99.0\n" % second for second in range(4))


def run(command, text, room, is_input_closed):
    """Returns the exit code, the output and the complaints, with room for so many bytes."""
    with open("output", "wb") as output, subprocess.Popen(
        [PROGRAM, *command.split()],
        stdin=subprocess.PIPE,
        stdout=output,
        stderr=subprocess.PIPE,
        bufsize=0,
        preexec_fn=lambda: resource.setrlimit(resource.RLIMIT_FSIZE, (room, room)),
    ) as process:
        process.stdin.write(text)
        if is_input_closed:
            process.stdin.close()
        process.wait(30)
        with open("output", "rb") as written:
            return process.returncode, written.read(), process.stderr.read().splitlines()


# A monitor's input never ends, so the encoder can't wait for that.
exit_code, output, complaints = run("encode", LOUD, 120, is_input_closed=False)
assert exit_code == 101 and len(output) == 120, (exit_code, output)
assert len(complaints) == 1 and complaints[0].startswith(LOST), complaints

# Wherever the room runs out, what was written is the start of the right output.
_, whole, _ = run("encode", LOUD, 1000, is_input_closed=True)
for room in range(len(whole)):
    exit_code, output, complaints = run("encode", LOUD, room, is_input_closed=False)
    assert (exit_code, output) == (101, whole[:room]), (room, exit_code, output)
    assert len(complaints) == 1 and complaints[0].startswith(LOST), complaints

# A bad line or a conflict doesn't hide lost output, wherever that's lost.
QUIET = b"2027-01-07T22:00:00Z,60.0\n2027-01-07T22:00:01Z,60.0\n"
CONFLICT = b"2027-01-07T22:00:01Z,60.0,start,first,1.0,300,8ec58fb6\n"
for command, text in [
    ("encode", b"junk\n2027-01-07T22:00:00Z,99.0\n"),
    ("encode", b"junk\n" + QUIET),
    ("decode", b"junk\n" + whole),
    ("decode", CONFLICT + whole),
    ("assess", b"junk\n" + whole),
    ("assess", CONFLICT + whole),
]:
    exit_code, right, usual = run(command, text, 1000, is_input_closed=True)
    assert exit_code == 1 and len(usual) == 1, (command, exit_code, usual)
    for room in [0, len(right) - 1]:
        exit_code, output, complaints = run(command, text, room, is_input_closed=True)
        assert (exit_code, output) == (101, right[:room]), (command, room, exit_code, output)
        assert complaints[:-1] == usual and complaints[-1].startswith(LOST), complaints

# A closed pipe ends each command quietly.
for command, text in [("encode", LOUD), ("decode", whole), ("assess", whole)]:
    reader, writer = os.pipe()
    os.close(reader)
    done = subprocess.run([PROGRAM, command], input=text, stdout=writer, stderr=subprocess.PIPE)
    os.close(writer)
    assert (done.returncode, done.stderr) == (-signal.SIGPIPE, b""), (command, done)
