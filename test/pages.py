#!/usr/bin/env python3
# Reads the ending in a real 80 by 24 terminal, which echoes what's typed while a page is written.
import os
import pty
import re
import select
import subprocess
import termios

PROGRAM = os.environ["PROGRAM"]
PROMPT = "Enter to turn the page.\r\n"


# The lines that are in the window once it has been sent this.
def window(shown):
    lines, x, y = [""] * 24, 0, 0
    for count, code, char in re.findall(r"\x1b\[(\d*)([FGJ])|(.)", shown, re.S):
        if code == "F":
            x, y = 0, max(y - int(count), 0)
        elif code == "J":
            lines[y:] = [lines[y][:x]] + [""] * (23 - y)
        elif code == "G" or char == "\r":
            x = 0
        else:
            if char == "\n" or x == 80:
                x, y = 0, y + 1
                if y == 24:
                    lines, y = lines[1:] + [""], 23
            if char != "\n":
                lines[y] = lines[y][:x].ljust(x) + char + lines[y][x + 1 :]
                x += 1
    return lines


class Lesson:
    def __init__(self, *arguments, size=(24, 80)):
        self.terminal, theirs = pty.openpty()
        termios.tcsetwinsize(theirs, size)
        self.child = subprocess.Popen(
            [PROGRAM, "--seed=7", "--stills", *arguments],
            stdin=theirs,
            stdout=theirs,
            env={"TERM": "xterm", "NO_COLOR": "1"},
        )
        os.close(theirs)
        self.shown = b""

    def __enter__(self):
        return self

    def __exit__(self, *_):
        self.child.kill()
        self.child.wait()

    def type(self, text):
        os.write(self.terminal, text.encode())

    # Returns all that has been shown up to the end of these words.
    def read_to(self, words, count=1):
        while self.shown.count(words.encode()) < count:
            assert select.select([self.terminal], [], [], 60)[0], f"never showed {words}"
            self.shown += os.read(self.terminal, 1 << 16)
        return self.shown[: self.shown.rindex(words.encode())].decode() + words


# What's in the window at the end of each page. `noise` says what to type during each, and when.
def views(pauses, noise):
    found = []
    with Lesson(f"--pauses={pauses}") as lesson:
        lesson.type("map\n")
        for page in range(1, 5):
            for words, count, text in noise.get(page, []):
                lesson.read_to(words, count)
                lesson.type(text)
            end = (PROMPT, page) if page < 4 else ("Class dismissed " + "═" * 60 + "╝\r\n", 1)
            lines = window(lesson.read_to(*end))
            tops = [y for y, line in enumerate(lines) if line.startswith("╔")]
            assert tops, "\n".join(lines)
            found.append("\n".join(lines[tops[-1] :]).rstrip("\n"))
            if page < 4:
                lesson.type("\n")
        assert lesson.child.wait(timeout=60) == 0
    return found


# Typing leaves no mark on a page, even if there's enough of it to push the top rail out.
noise = {
    1: [("THE REGISTER", 1, "\n\n")],
    2: [("THE REGISTER", 2, "doi"), ("Where  ", 2, "ly 20\n")],
    3: [("AS WE FIND THEM", 1, "\n" * 30)],
    4: [("FLATSAY CHAIN", 1, "\n" * 20)],
}
assert views(25, noise) == views(0, {})

# Ctrl-D ends the input only once, here during the first throw, and no page waits for more.
with Lesson("--pauses=0") as lesson:
    lesson.type("\x04")
    assert PROMPT not in lesson.read_to("Class dismissed")
    assert lesson.child.wait(timeout=60) == 0

# A terminal that gives no size isn't refused, and gets the register and the map whole.
with Lesson("--pauses=0", size=(0, 0)) as lesson:
    lesson.type("map\n")
    shown = lesson.read_to("Class dismissed")
    assert shown.count("THE REGISTER") == shown.count("AS WE FIND THEM") == 1
    assert PROMPT not in shown and lesson.child.wait(timeout=60) == 0
