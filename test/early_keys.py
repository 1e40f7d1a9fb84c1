#!/usr/bin/env python3
# Presses keys too early on a real terminal, where they mustn't change what the next prompt does.
from real_terminal import Lesson

PROMPT = 'or "map" to end.\r\n'

# With no pauses, Enter during a throw or a trip is still ignored.
for mode in [[], ["--stills"]]:
    with Lesson("--pauses=0", *mode) as lesson:
        lesson.read_to("╝")
        lesson.type_during_write("\n")
        is_echo_wiped = "\x1b[23F\x1b[J" in lesson.read_to(PROMPT)
        assert is_echo_wiped == (mode == []), mode
        assert lesson.finish() == [], mode

    with Lesson("--pauses=0", *mode) as lesson:
        lesson.read_to(PROMPT)
        lesson.type_during_write("\n", first="visit gunn\n")
        lesson.read_to(PROMPT, 2)
        assert lesson.finish() == [], mode

# A half-typed line is dropped, even if Ctrl-D has sent it on, and whole lines are kept.
for mode in [[], ["--stills"]]:
    for early, prompts, answer, thrown in [
        ("doily 4", 1, "\n", ["Bannock 31"]),
        ("doily 4", 1, "doily 45\n", ["Doily 45"]),
        ("doily 4\x04", 1, "\n", ["Bannock 31"]),
        ("doily 4", 1, "\x7f\x7f57\x7f\r", ["Bannock 5"]),
        ("doily\x04 47\x7f5\r2", 2, "5 skillet\n", ["Doily 45", "Skillet 5"]),
        ("x" * 4000, 1, "\n", ["Bannock 31"]),
    ]:
        with Lesson("--pauses=0", *mode) as lesson:
            lesson.read_to("╝")
            lesson.type_during_write(early)
            lesson.read_to(PROMPT, prompts)
            lesson.type(answer)
            assert lesson.finish() == thrown, (mode, early, answer)
