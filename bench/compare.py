"""Times builds of the planner on the posters that poster.py drew, taking turns.

    python3 bench/compare.py FOLDER ROUNDS PROGRAM...

It prints each build's median time and peak memory for each poster and ridge.
"""
import os
import shutil
import statistics
import subprocess
import sys
import time

RUNS = [("600.png", 24), ("300.png", 6), ("300.png", 12), ("300.png", 18)]


def measure(program, picture, ridge):
    out = f"{folder}/guides"
    command = [program, f"{folder}/{picture}", f"{folder}/inks.txt", f"-r{ridge}", f"--out={out}"]
    start = time.perf_counter()
    _, status, usage = os.wait4(subprocess.Popen(command, stdout=subprocess.DEVNULL).pid, 0)
    seconds = time.perf_counter() - start
    assert status == 0
    shutil.rmtree(out)
    return 1000 * seconds, usage.ru_maxrss / 1024


folder, rounds, *programs = sys.argv[1:]
for picture, ridge in RUNS:
    turns = [[measure(program, picture, ridge) for program in programs] for _ in range(int(rounds))]
    medians = [tuple(map(statistics.median, zip(*results))) for results in zip(*turns)]
    print(f"{picture} ridge {ridge:2}", *("%8.1f ms %4.0f MB" % median for median in medians))
