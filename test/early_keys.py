#!/usr/bin/env python3
# Presses keys too early on a real terminal, where they mustn't change what the next prompt does.
import signal

from real_terminal import Lesson, window

PROMPT = 'or "map" to end.\r\n'

# The echo of lines that are typed during a throw is wiped. That leaves one board, with nothing below
# it, and with the shell's line still above it.
with Lesson("--pauses=20", size=(60, 80), seed=None) as lesson:
    lesson.read_to("╝\r\n")
    lesson.type("\n\ndoily 30\n")
    shown = lesson.read_to("╝\r\n", 30)
    assert "doily 30" in shown
    lines = window("$ islands\r\n" + shown, rows=60)
    board = ["╔"] + ["║"] * 20 + ["╚"]
    assert [line[:1] for line in lines] == ["$"] + board + [""] * 37, "\n".join(lines)

# With no pauses, Enter during a throw or a trip is still ignored.
for mode in [[], ["--stills"]]:
    with Lesson("--pauses=0", *mode) as lesson:
        lesson.read_to("╝")
        lesson.type_during_write("\n")
        is_echo_wiped = "\x1b[23F\x1b[J" in lesson.read_to(PROMPT)
        assert is_echo_wiped == (mode == []), mode
        assert lesson.finish() == [], mode

    with Lesson("--pauses=0", *mode) as lesson:
        lesson.read_to(PROMPT)
        lesson.type_during_write("\n", first="visit gunn\n")
        lesson.read_to(PROMPT, 2)
        assert lesson.finish() == [], mode

# A half-typed line is dropped, even if Ctrl-D has sent it on, and whole lines are kept.
for mode in [[], ["--stills"]]:
    for early, prompts, answer, thrown in [
        ("doily 4", 1, "\n", ["Bannock 31"]),
        ("doily 4", 1, "doily 45\n", ["Doily 45"]),
        ("doily 4\x04", 1, "\n", ["Bannock 31"]),
        ("doily 4", 1, "\x7f\x7f57\x7f\r", ["Bannock 5"]),
        ("doily\x04 47\x7f5\r2", 2, "5 skillet\n", ["Doily 45", "Skillet 5"]),
        ("x" * 70, 1, "\n", ["Bannock 31"]),
        ("x" * 4000, 1, "\n", ["Bannock 31"]),
    ]:
        with Lesson("--pauses=0", *mode) as lesson:
            lesson.read_to("╝")
            lesson.type_during_write(early)
            lines = window(lesson.read_to(PROMPT, prompts))
            assert lines[-3].endswith("Any suggestions?") and lines[-1] == "", lines
            lesson.type(answer)
            assert lesson.finish() == thrown, (mode, early, answer)

# Ending the input doesn't finish a half-typed line.
with Lesson("--pauses=0") as lesson:
    lesson.read_to("╝")
    lesson.type_during_write("doily 4\x04\x04")
    assert lesson.finish() == ["Bannock 31", "Doily 34", "Skillet 13"]

# A "q" that was typed during a page doesn't skip the rest.
with Lesson("--pauses=0") as lesson:
    lesson.read_to(PROMPT)
    lesson.type_during_write("q", first="map\n")
    lesson.read_to("Enter to turn the page.")
    lesson.type("\n")
    lesson.read_to("Enter to turn the page.", 2)
    assert lesson.finish() == []

# Once a line has been dropped, Ctrl-C still interrupts a prompt or a trip.
for is_on_trip in [False, True]:
    with Lesson("--pauses=0") as lesson:
        lesson.read_to("╝")
        lesson.type_during_write("doily 4")
        lesson.read_to(PROMPT)
        if is_on_trip:
            lesson.type_during_write("\x03", first="visit gunn\n")
        else:
            lesson.type("\x03")
        lesson.expect_exit(-signal.SIGINT)
