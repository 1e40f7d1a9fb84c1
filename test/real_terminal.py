# What the scripts share for giving a lesson on a real terminal.
import fcntl
import os
import pty
import re
import select
import subprocess
import termios
import time

PROGRAM = os.environ["PROGRAM"]
NO_COLOR = {"TERM": "xterm", "NO_COLOR": "1"}


# The lines that are in a window of 80 columns once it has been sent this.
def window(shown, rows=24):
    lines, x, y = [""] * rows, 0, 0
    for count, code, char in re.findall(r"\x1b\[(\d*)([FGJ])|(.)", shown, re.S):
        if code == "F":
            x, y = 0, max(y - int(count), 0)
        elif code == "J":
            lines[y:] = [lines[y][:x]] + [""] * (rows - 1 - y)
        elif code == "G" or char == "\r":
            x = 0
        else:
            if char == "\n" or x == 80:
                x, y = 0, y + 1
                if y == rows:
                    lines, y = lines[1:] + [""], rows - 1
            if char != "\n":
                lines[y] = lines[y][:x].ljust(x) + char + lines[y][x + 1 :]
                x += 1
    return lines


# The output is always the terminal, and so is the input unless `stdin` is given.
class Lesson:
    def __init__(self, *arguments, size=(24, 80), seed=7, env=NO_COLOR, stdin=None):
        self.terminal, theirs = pty.openpty()
        termios.tcsetwinsize(theirs, size)
        self.first_modes = termios.tcgetattr(theirs)
        self.child = subprocess.Popen(
            [PROGRAM, *([] if seed is None else [f"--seed={seed}"]), *arguments],
            stdin=theirs if stdin is None else stdin,
            stdout=theirs,
            env=env,
            start_new_session=True,
            preexec_fn=lambda: fcntl.ioctl(1, termios.TIOCSCTTY, 0),  # So that Ctrl-C reaches it.
        )
        self.device = os.open(os.ttyname(theirs), os.O_RDWR | os.O_NOCTTY | os.O_NONBLOCK)
        os.close(theirs)
        self.shown = b""

    def __enter__(self):
        return self

    def __exit__(self, *_):
        self.child.kill()
        self.child.wait()
        os.close(self.device)
        os.close(self.terminal)

    def type(self, text):
        os.write(self.terminal, text.encode())

    # Plays a slow terminal: types `first`, holds up the next write, and types `text` during it.
    def type_during_write(self, text, first=""):
        termios.tcflow(self.device, termios.TCOOFF)
        self.type(first)
        try:
            for _ in range(6000):
                os.write(self.device, b"")  # Linux refuses this while another write is under way.
                time.sleep(0.01)
            raise AssertionError("nothing was written")
        except BlockingIOError:
            self.type(text)
        termios.tcflow(self.device, termios.TCOON)

    # Returns all that has been shown up to the end of these words. The terminal may have put an echo
    # in the middle of a character, if a write was held up there.
    def read_to(self, words, count=1):
        while self.shown.count(words.encode()) < count:
            assert select.select([self.terminal], [], [], 60)[0], f"never showed {words}"
            self.shown += os.read(self.terminal, 1 << 16)
        return self.shown[: self.shown.rindex(words.encode())].decode(errors="replace") + words

    # Returns all that has been shown by the time that the program exits.
    def read_to_exit(self):
        deadline = time.monotonic() + 60
        while time.monotonic() < deadline:
            has_exited = self.child.poll() is not None
            if select.select([self.terminal], [], [], 0.1)[0]:
                self.shown += os.read(self.terminal, 1 << 16)
            elif has_exited:
                return self.shown.decode()
        raise AssertionError("never exited")

    # However the lesson ends, it has to leave the terminal as it found it.
    def expect_exit(self, code):
        assert self.child.wait(timeout=60) == code
        assert termios.tcgetattr(self.device) == self.first_modes

    # Asks for the map, and returns each throw after Flatsay's, as in "Doily 20".
    def finish(self):
        self.type("map\n\x04")
        throws = re.findall(r"(\w+), eroded at (\d+)°", self.read_to("Class dismissed"))
        self.expect_exit(0)
        return [f"{island} {angle}" for island, angle in dict.fromkeys(throws)][1:]
