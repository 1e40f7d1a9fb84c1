# What the scripts share for giving a lesson on a real terminal.
import os
import pty
import re
import select
import subprocess
import termios

PROGRAM = os.environ["PROGRAM"]


# The lines that are in an 80 by 24 window once it has been sent this.
def window(shown):
    lines, x, y = [""] * 24, 0, 0
    for count, code, char in re.findall(r"\x1b\[(\d*)([FGJ])|(.)", shown, re.S):
        if code == "F":
            x, y = 0, max(y - int(count), 0)
        elif code == "J":
            lines[y:] = [lines[y][:x]] + [""] * (23 - y)
        elif code == "G" or char == "\r":
            x = 0
        else:
            if char == "\n" or x == 80:
                x, y = 0, y + 1
                if y == 24:
                    lines, y = lines[1:] + [""], 23
            if char != "\n":
                lines[y] = lines[y][:x].ljust(x) + char + lines[y][x + 1 :]
                x += 1
    return lines


class Lesson:
    def __init__(self, *arguments, size=(24, 80)):
        self.terminal, theirs = pty.openpty()
        termios.tcsetwinsize(theirs, size)
        self.child = subprocess.Popen(
            [PROGRAM, "--seed=7", *arguments],
            stdin=theirs,
            stdout=theirs,
            env={"TERM": "xterm", "NO_COLOR": "1"},
        )
        os.close(theirs)
        self.shown = b""

    def __enter__(self):
        return self

    def __exit__(self, *_):
        self.child.kill()
        self.child.wait()

    def type(self, text):
        os.write(self.terminal, text.encode())

    # Returns all that has been shown up to the end of these words.
    def read_to(self, words, count=1):
        while self.shown.count(words.encode()) < count:
            assert select.select([self.terminal], [], [], 60)[0], f"never showed {words}"
            self.shown += os.read(self.terminal, 1 << 16)
        return self.shown[: self.shown.rindex(words.encode())].decode() + words
