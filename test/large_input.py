#!/usr/bin/env python3
# Gives the built program very long lines, and very many of them.
from piped import lesson

# A very long line is only another thing that isn't on the syllabus.
assert "syllabus" in lesson("erosion " * 1_000_000 + "\nmap\n", seed=1)
for name in ["erosion " * 1_000_000, "o-" * 4_000_000]:
    assert "That isn't in the register." in lesson(f"visit {name}\nmap\n", seed=1)
    assert "syllabus" in lesson(f"visit sheep\n{name}\nmap\n", seed=1)
assert "To Left Pub" in lesson("visit pub\n" + "please " * 1_000_000 + "left\nmap\n", seed=1)

# "Which one" stays open however many tries it takes.
printed = lesson("visit sheep\n" + "s\nbanock\n" * 50_000 + "se\nmap\n", seed=7)
assert printed.count("Which one:") == 100_001 and "To Second Post" in printed
assert printed.count(" CHAIN, ") == 1

# A trip can be repeated any number of times, and is the same each time.
trips = lesson("visit bannock\n" * 200 + "map\n", seed=1).split("Any suggestions?")[1:-1]
assert len(trips) == 200 and len(set(trips)) == 1 and trips[0].count("FIELD TRIP") == 6
