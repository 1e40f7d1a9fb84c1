#!/usr/bin/env python3
# Presses keys too early on a real terminal, where they mustn't change what the next prompt does.
from real_terminal import Lesson

PROMPT = 'or "map" to end.\r\n'

# With no pauses, Enter during a throw or a trip is still ignored.
for mode in [[], ["--stills"]]:
    with Lesson("--pauses=0", *mode) as lesson:
        lesson.read_to("╝")
        lesson.type_during_write("\n")
        is_echo_wiped = "\x1b[23F\x1b[J" in lesson.read_to(PROMPT)
        assert is_echo_wiped == (mode == []), mode
        assert lesson.finish() == [], mode

    with Lesson("--pauses=0", *mode) as lesson:
        lesson.read_to(PROMPT)
        lesson.type_during_write("\n", first="visit gunn\n")
        lesson.read_to(PROMPT, 2)
        assert lesson.finish() == [], mode
