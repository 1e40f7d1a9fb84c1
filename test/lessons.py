#!/usr/bin/env python3
# Runs the built program at every angle, and checks its closing map against what it showed.
import hashlib
import os
import re
import subprocess

PROGRAM = os.environ["PROGRAM"]
ISLET = re.compile(r"(\d+) ▒(.)▒ ")


def lesson(typed, seed, *options):
    run = subprocess.run(
        [PROGRAM, f"--seed={seed}", *options], input=typed.encode(), capture_output=True, timeout=60
    )
    assert (run.returncode, run.stderr) == (0, b""), run.stderr
    return run.stdout.decode()


def watched_gaps(printed, island):
    boards = [board for board in printed.split("╔") if f", {island} · Year" in board]
    return [int(gap) for board in boards for gap in re.findall(r"(\d+) miles on", board)]


# Measures a chain with the map's own ruler, and checks that its labels agree.
def mapped_gaps(printed, island):
    lines = printed.split("AS WE FIND THEM")[1].splitlines()
    mile = next(line.index("+") for line in lines if "+---------+" in line)
    top = bottom = next(y for y, line in enumerate(lines) if f"{island.upper()} CHAIN" in line)
    while ISLET.search(lines[top - 1]):
        top -= 1
    while ISLET.search(lines[bottom + 1]):
        bottom += 1

    gaps = []
    for islet in sorted(map(ISLET.search, lines[top : bottom + 1]), key=lambda m: m.start(2)):
        gaps.append(islet.start(2) - mile)
        mile = islet.start(2)
        assert gaps[-1] == int(islet[1]), islet
    return gaps


for angle in range(1, 90):
    printed = lesson(f"bannock {angle}\nskillet {angle}\ndoily {angle}\n", seed=angle)
    assert all(len(line) <= 80 for line in printed.splitlines()), angle
    assert "!" not in printed, angle
    assert re.search(r"In all +38 +18 +29 residents", printed), angle
    for island in ["Flatsay", "Bannock", "Skillet", "Doily"]:
        gaps = mapped_gaps(printed, island)
        assert gaps == watched_gaps(printed, island), (angle, island)
        assert all(near > far for near, far in zip(gaps, gaps[1:])), (angle, island)

    pub_gap = mapped_gaps(printed, "Flatsay")[3]
    assert f"{pub_gap} ▒]▒ Right Pub" in printed and f"Throw: {pub_gap} miles" in printed, angle

# Each angle for Flatsay is either refused, or parts the pub and leaves the later throws alone.
later_throws = re.findall(r"\w+, eroded at \d+", lesson("", seed=7).split("Fig. 2", 1)[1])
assert len(set(later_throws)) == 3
for angle in range(0, 91):
    if not 15 <= angle <= 32:
        run = subprocess.run(
            [PROGRAM, f"--flatsay={angle}"], input=b"", capture_output=True, timeout=60
        )
        assert (run.returncode, run.stdout) == (2, b"") and b"15 to 32" in run.stderr, angle
        continue

    printed = lesson("", 7, f"--flatsay={angle}")
    gaps = mapped_gaps(printed, "Flatsay")
    assert f"FLATSAY CHAIN, {angle}°" in printed and gaps == watched_gaps(printed, "Flatsay"), angle
    assert f"{gaps[3]} ▒]▒ Right Pub" in printed and f"Throw: {gaps[3]} miles" in printed, angle
    assert re.findall(r"\w+, eroded at \d+", printed.split("Fig. 2", 1)[1]) == later_throws, angle

# A piped lesson has no pages, and doesn't change by accident. Any new drawing changes the hash.
printed = lesson("skillet 80\ndoily 20\nbannock 20\n", seed=7)
assert "Enter to turn the page." not in printed
# The hash is from before there were field trips, so the prompts are put back as they were then.
printed = re.sub(
    r'Type ("\w+ 30"), "visit NAME" for a trip,',
    r"Type an island and an angle (\1),",
    printed,
)
last_prompt = 'Nothing is left to erode. Type "visit" and a name, or Enter for the map.\n'
printed = printed.replace(last_prompt, "")
assert hashlib.sha256(printed.encode()).hexdigest().startswith("6b76304decd918c19c47bfef01df1716")

# A very long line is only another thing that isn't on the syllabus.
assert "syllabus" in lesson("erosion " * 1_000_000 + "\nmap\n", seed=1)
for name in ["erosion " * 1_000_000, "o-" * 4_000_000]:
    assert "That isn't in the register." in lesson(f"visit {name}\nmap\n", seed=1)
    assert "syllabus" in lesson(f"visit sheep\n{name}\nmap\n", seed=1)
assert "To Left Pub" in lesson("visit pub\n" + "please " * 1_000_000 + "left\nmap\n", seed=1)

# "Which one" stays open however many tries it takes.
printed = lesson("visit sheep\n" + "s\nbanock\n" * 50_000 + "se\nmap\n", seed=7)
assert printed.count("Which one:") == 100_001 and "To Second Post" in printed
assert printed.count(" CHAIN, ") == 1

# A trip can be repeated any number of times, and is the same each time.
trips = lesson("visit bannock\n" * 200 + "map\n", seed=1).split("Any suggestions?")[1:-1]
assert len(trips) == 200 and len(set(trips)) == 1 and trips[0].count("FIELD TRIP") == 6

# Input that can't be read, here a folder, ends the lesson with 1 and without a map.
folder = os.open(".", os.O_RDONLY)
run = subprocess.run([PROGRAM], stdin=folder, capture_output=True, timeout=60)
os.close(folder)
assert run.returncode == 1 and b"standard input" in run.stderr, run.stderr
assert b"AS WE FIND THEM" not in run.stdout
