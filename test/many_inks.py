#!/usr/bin/env python3
"""Gives the built program rows of many inks, on each side of its limit of 1,048,576 sets."""
import os
import subprocess
import tempfile
from pathlib import Path

from inputs import families, free, write_inks, write_png


def run(covers, used=None, seconds=60):
    """Runs it on a pixel of each ink that's used. `covers[n]` lists the inks that ink n covers."""
    return run_on([range(used or len(covers))], covers, ["--ridge=1"], seconds)


def run_on(rows, covers, options, seconds=60):
    folder = Path(tempfile.mkdtemp(dir="."))
    write_png(folder / "row.png", rows, range(max(map(max, rows)) + 1))
    write_inks(folder / "inks.txt", covers)
    command = [os.path.abspath(os.environ["PROGRAM"]), "row.png", "inks.txt", *options, "--out=g"]
    result = subprocess.run(command, cwd=folder, capture_output=True, text=True, timeout=seconds)
    if result.returncode != 0:
        assert result.stdout == "" and sorted(os.listdir(folder)) == ["inks.txt", "row.png"]
    return result


def expect_listed_order(covers, used=None):
    result = run(covers, used)
    assert result.returncode == 0, result.stderr
    order = [int(line.split()[1]) for line in result.stdout.splitlines()[3:-1]]
    assert order == list(range(used or len(covers))), order


def expect_too_many(covers, used=None, seconds=10):
    result = run(covers, used, seconds)
    assert result.returncode == 2, f"{len(covers)} inks gave exit code {result.returncode}"
    for words in ["too many", f" {used or len(covers)} inks", "fewer inks", "stricter covering rules"]:
        assert words in result.stderr, result.stderr


expect_listed_order(free(20))
expect_listed_order(free(32), used=20)
expect_listed_order(families(10, 10, 10))

expect_too_many(families(20) + free(1))  # This is one set over the limit.
expect_too_many(free(32))
expect_too_many(free(32), used=21)
expect_too_many(free(256))

# This is the slowest to refuse: it's only just over the limit, and its sets have nearly every ink.
expect_too_many(families(20, *[1] * 236), seconds=30)

assert run(free(30) + [[], []]).returncode == 1
assert run(free(254) + [[], []]).returncode == 1

# A repair can put a search over the limit.
# Only ink 11 keeps the 11 before it from mixing with the 11 after it, and thickening 22 covers it.
others = [ink for ink in range(23) if ink != 11]
rows, covers = [[*sorted(others[:-1] * 2), 11, 22]] * 2, [others] * 11 + [range(11)] + free(11)
assert run_on(rows, covers, ["-r2"]).returncode == 0
result = run_on(rows, covers, ["-r2", "--repair=thicken"])
assert result.returncode == 2 and "the repaired picture's 22 inks" in result.stderr, result.stderr
