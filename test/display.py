#!/usr/bin/env python3
# Checks the escape codes that a real terminal is sent.
import subprocess

from real_terminal import Lesson

# Frames are drawn over one another, and the colors are put back at the end.
in_color = {"TERM": "xterm-256color"}
with Lesson("--pauses", "0", seed=None, env=in_color, stdin=subprocess.DEVNULL) as lesson:
    shown = lesson.read_to_exit()
    lesson.expect_exit(0)
    assert shown.count("\x1b[22F") > 400 and shown.endswith("\x1b[0m\r\n")
