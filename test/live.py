#!/usr/bin/env python3
"""The built encoder sends a loud reading while its input is still open."""
import os
import select
import subprocess

with subprocess.Popen(
    [os.environ["PROGRAM"], "encode"], stdin=subprocess.PIPE, stdout=subprocess.PIPE, bufsize=0
) as encoder:
    for reading, reason in [
        (b"2027-01-07T22:00:00Z,60.0", b"start"),
        (b"2027-01-07T22:00:01Z,91.2", b"loud"),
    ]:
        encoder.stdin.write(reading + b"\n")
        assert select.select([encoder.stdout], [], [], 30)[0], "the message was held back"
        assert encoder.stdout.readline().startswith(reading + b"," + reason)

assert encoder.returncode == 0
