#!/usr/bin/env python3
"""Each command in README.md's example prints just what's shown below it."""
import os
import pathlib
import re
import subprocess
import textwrap

from helpers import PROGRAM

TOP = pathlib.Path(__file__).resolve().parent.parent
os.mkdir("out")
os.symlink(PROGRAM, "out/noise")
os.symlink(TOP / "sample", "sample")

readme = (TOP / "README.md").read_text("utf-8")
steps = re.findall(r"^    \$ (.*)\n((?:    .*\n|\n)*)", readme, re.MULTILINE)
assert steps, "the example wasn't found"
for command, shown in steps:
    printed = subprocess.check_output(command, shell=True, stderr=subprocess.STDOUT, text=True)
    assert printed == textwrap.dedent(shown).rstrip() + "\n", (command, printed)
