#!/usr/bin/env python3
# Checks the escape codes that a real terminal is sent.
import subprocess

from real_terminal import Lesson

# Frames are drawn over one another, and the colors are put back at the end.
in_color = {"TERM": "xterm-256color"}
with Lesson("--pauses", "0", seed=None, env=in_color, stdin=subprocess.DEVNULL) as lesson:
    shown = lesson.read_to_exit()
    lesson.expect_exit(0)
    assert shown.count("\x1b[22F") > 400 and shown.endswith("\x1b[0m\r\n")

# A terminal that can't move its cursor gets stills and pages, and no escape code.
with Lesson("--pauses", "0", env={"TERM": "dumb"}) as lesson:
    stills = lesson.read_to('or "map" to end.\r\n')
    lesson.type("map\n")
    for page in range(1, 4):
        lesson.read_to("Enter to turn the page.\r\n", page)
        lesson.type("\n")
    shown = lesson.read_to_exit()
    lesson.expect_exit(0)
    assert stills.count("╔") == 14 and shown.count("╔") == 14 + 4
    assert shown.count("Enter to turn the page.") == 3 and "\x1b" not in shown
