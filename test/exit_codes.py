#!/usr/bin/env python3
# Gives the built program streams that don't work.
import os
import subprocess

from piped import PROGRAM

# Input that can't be read, here a folder, ends the lesson with 1 and without a map.
folder = os.open(".", os.O_RDONLY)
run = subprocess.run([PROGRAM], stdin=folder, capture_output=True, timeout=60)
os.close(folder)
assert run.returncode == 1 and b"standard input" in run.stderr, run.stderr
assert b"AS WE FIND THEM" not in run.stdout
