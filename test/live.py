#!/usr/bin/env python3
"""The built encoder sends a loud reading while its input is still open."""
import select

from helpers import reading, started

with started("encode") as encoder:
    for line, reason in [(reading(0, 60.0), b"start"), (reading(1, 91.2), b"loud")]:
        encoder.stdin.write(line)
        assert select.select([encoder.stdout], [], [], 30)[0], "the message was held back"
        assert encoder.stdout.readline().startswith(line.strip() + b"," + reason)

    encoder.stdin.close()
    assert encoder.wait(30) == 0
