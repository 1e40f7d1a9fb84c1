# What the scripts share for giving a lesson through pipes.
import os
import subprocess

PROGRAM = os.environ["PROGRAM"]


def run(typed, *arguments):
    return subprocess.run(
        [PROGRAM, *arguments], input=typed.encode(), capture_output=True, timeout=60
    )


# Returns what was printed by a lesson that has to end well.
def lesson(typed, seed, *options):
    ended = run(typed, f"--seed={seed}", *options)
    assert (ended.returncode, ended.stderr) == (0, b""), ended.stderr
    return ended.stdout.decode()
