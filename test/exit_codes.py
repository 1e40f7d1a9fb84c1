#!/usr/bin/env python3
# Gives the built program streams that don't work.
import os
import subprocess

from piped import PROGRAM

# Input that can't be read, here a folder, ends the lesson with 1 and without a map.
folder = os.open(".", os.O_RDONLY)
run = subprocess.run([PROGRAM], stdin=folder, capture_output=True, timeout=60)
os.close(folder)
assert run.returncode == 1 and b"standard input" in run.stderr, run.stderr
assert b"AS WE FIND THEM" not in run.stdout

# Output that can't be written, as on a full disk, ends it with 101.
with open("/dev/full", "wb") as full:
    run = subprocess.run(
        [PROGRAM, "--seed=7"], input=b"map\n", stdout=full, stderr=subprocess.PIPE, timeout=60
    )
assert run.returncode == 101, run

# If its pipe is closed after a line, the shell reports 141.
pipeline = '"$PROGRAM" --seed=7 < /dev/null | head -n 1; exit "${PIPESTATUS[0]}"'
run = subprocess.run(["bash", "-c", pipeline], capture_output=True, timeout=60)
assert run.returncode == 141 and b"HOW THE ISLANDS FORMED" in run.stdout, run
