#!/usr/bin/env python3
# Reads the ending in a real 80 by 24 terminal, which echoes what's typed while a page is written.
from real_terminal import Lesson, window

PROMPT = "Enter to turn the page.\r\n"


# What's in the window at the end of each page. `noise` says what to type during each, and when.
def views(pauses, noise):
    found = []
    with Lesson("--stills", f"--pauses={pauses}") as lesson:
        lesson.type("map\n")
        for page in range(1, 5):
            for words, count, text in noise.get(page, []):
                lesson.read_to(words, count)
                lesson.type(text)
            end = (PROMPT, page) if page < 4 else ("Class dismissed " + "═" * 60 + "╝\r\n", 1)
            lines = window(lesson.read_to(*end))
            tops = [y for y, line in enumerate(lines) if line.startswith("╔")]
            assert tops, "\n".join(lines)
            found.append("\n".join(lines[tops[-1] :]).rstrip("\n"))
            if page < 4:
                lesson.type("\n")
        assert lesson.child.wait(timeout=60) == 0
    return found


# Typing leaves no mark on a page, even if there's enough of it to push the top rail out.
noise = {
    1: [("THE REGISTER", 1, "\n\n")],
    2: [("THE REGISTER", 2, "doi"), ("Where  ", 2, "ly 20\n")],
    3: [("AS WE FIND THEM", 1, "\n" * 30)],
    4: [("FLATSAY CHAIN", 1, "\n" * 20)],
}
assert views(25, noise) == views(0, {})

# Ctrl-D ends the input only once, here during the first throw, and no page waits for more.
with Lesson("--stills", "--pauses=0") as lesson:
    lesson.type("\x04")
    assert PROMPT not in lesson.read_to("Class dismissed")
    assert lesson.child.wait(timeout=60) == 0

# A terminal that gives no size isn't refused, and gets the register and the map whole.
with Lesson("--stills", "--pauses=0", size=(0, 0)) as lesson:
    lesson.type("map\n")
    shown = lesson.read_to("Class dismissed")
    assert shown.count("THE REGISTER") == shown.count("AS WE FIND THEM") == 1
    assert PROMPT not in shown and lesson.child.wait(timeout=60) == 0
