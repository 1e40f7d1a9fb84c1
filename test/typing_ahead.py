#!/usr/bin/env python3
# Types during a throw on a real terminal, whose echo the simulated one doesn't have.
import os
import pty
import re
import subprocess
import termios


# The lines that are left on a tall terminal once it has been sent this.
def screen(shown):
    lines, y = [""], 0
    for up, erase, end, text in re.findall(r"\x1b\[(\d+)F|(\x1b\[J)|(\r\n)|([^\x1b\r]+)", shown):
        if up:
            y -= int(up)
            assert y >= 0, "the cursor went above the board"
        elif erase:
            lines[y:] = [""]
        elif end:
            y += 1
            lines += [""] * (y + 1 - len(lines))
        else:
            lines[y] = text + lines[y][len(text) :]
    return lines


def read_until_frames(terminal, shown, count):
    while shown.count("╝\r\n".encode()) < count:
        shown += os.read(terminal, 1 << 16)
    return shown


ours, theirs = pty.openpty()
termios.tcsetwinsize(theirs, (60, 80))
child = subprocess.Popen(
    [os.environ["PROGRAM"], "--pauses", "20"],
    stdin=theirs,
    stdout=theirs,
    env={"TERM": "xterm", "NO_COLOR": "1"},
)
os.close(theirs)
try:
    shown = read_until_frames(ours, b"", 1)
    os.write(ours, b"\n\ndoily 30\n")
    shown = read_until_frames(ours, shown, 30)
finally:
    child.kill()
    child.wait()

# There's one board, with nothing above it or below it.
assert b"doily 30" in shown
lines = screen(shown[: shown.rindex("╝\r\n".encode())].decode() + "╝\r\n")
assert [line[:1] for line in lines] == ["╔"] + ["║"] * 20 + ["╚", ""], "\n".join(lines)
