#!/usr/bin/env python3
# Runs the built program at every angle, and checks its closing map against what it showed.
import re

from piped import lesson, run

ISLET = re.compile(r"(\d+) ▒(.)▒ ")


def watched_gaps(printed, island):
    boards = [board for board in printed.split("╔") if f", {island} · Year" in board]
    return [int(gap) for board in boards for gap in re.findall(r"(\d+) miles on", board)]


# Measures a chain with the map's own ruler, and checks that its labels agree.
def mapped_gaps(printed, island):
    lines = printed.split("AS WE FIND THEM")[1].splitlines()
    mile = next(line.index("+") for line in lines if "+---------+" in line)
    top = bottom = next(y for y, line in enumerate(lines) if f"{island.upper()} CHAIN" in line)
    while ISLET.search(lines[top - 1]):
        top -= 1
    while ISLET.search(lines[bottom + 1]):
        bottom += 1

    gaps = []
    for islet in sorted(map(ISLET.search, lines[top : bottom + 1]), key=lambda m: m.start(2)):
        gaps.append(islet.start(2) - mile)
        mile = islet.start(2)
        assert gaps[-1] == int(islet[1]), islet
    return gaps


for angle in range(1, 90):
    printed = lesson(f"bannock {angle}\nskillet {angle}\ndoily {angle}\n", seed=angle)
    assert all(len(line) <= 80 for line in printed.splitlines()), angle
    assert "!" not in printed, angle
    assert re.search(r"In all +38 +18 +29 residents", printed), angle
    for island in ["Flatsay", "Bannock", "Skillet", "Doily"]:
        gaps = mapped_gaps(printed, island)
        assert gaps == watched_gaps(printed, island), (angle, island)
        assert all(near > far for near, far in zip(gaps, gaps[1:])), (angle, island)

    pub_gap = mapped_gaps(printed, "Flatsay")[3]
    assert f"{pub_gap} ▒]▒ Right Pub" in printed and f"Throw: {pub_gap} miles" in printed, angle

# Each angle for Flatsay is either refused, or parts the pub and leaves the later throws alone.
later_throws = re.findall(r"\w+, eroded at \d+", lesson("", seed=7).split("Fig. 2", 1)[1])
assert len(set(later_throws)) == 3
for angle in range(0, 91):
    if not 15 <= angle <= 32:
        refused = run("", f"--flatsay={angle}")
        assert (refused.returncode, refused.stdout) == (2, b""), angle
        assert b"15 to 32" in refused.stderr, angle
        continue

    printed = lesson("", 7, f"--flatsay={angle}")
    gaps = mapped_gaps(printed, "Flatsay")
    assert f"FLATSAY CHAIN, {angle}°" in printed and gaps == watched_gaps(printed, "Flatsay"), angle
    assert f"{gaps[3]} ▒]▒ Right Pub" in printed and f"Throw: {gaps[3]} miles" in printed, angle
    assert re.findall(r"\w+, eroded at \d+", printed.split("Fig. 2", 1)[1]) == later_throws, angle
