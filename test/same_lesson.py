#!/usr/bin/env python3
# A piped lesson has no pages, and doesn't change by accident. If you mean to change what's drawn or
# said, look at the new lesson, and put its hash here.
import hashlib

from piped import lesson

printed = lesson("skillet 80\ndoily 20\nbannock 20\n", seed=7)
assert "Enter to turn the page." not in printed

digest = hashlib.sha256(printed.encode()).hexdigest()
assert digest == "6adb6e9e7a873091005fd2c5a188605d9090f4676765802f87538712cd26f967", digest
