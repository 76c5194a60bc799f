#!/usr/bin/env python3
"""Repairs a picture of 256 inks with the built program. Its palette has no room for bare paper."""
import os
import subprocess

from inputs import families, write_inks, write_png


def repair(row, method):
    write_png("row.png", [row] * 2, range(256))
    command = [os.environ["PROGRAM"], "row.png", "inks.txt", "-r2", f"--repair={method}", "-og", "--replace"]
    return subprocess.check_output(command, text=True, timeout=60)


write_inks("inks.txt", families(*[1] * 256))
for method, lost in [("thicken", 254), ("trim", 255)]:
    report = repair([*range(256), 255], method)
    assert report.endswith(" changed 0 of 514 pixels.\n"), report

    # Here the last ink is too thin. It's repaired with an ink, and no paper is bared.
    report = repair(range(256), method)
    assert report.endswith(f" changed 2 of 512 pixels.\nNo longer printed: {lost}.\n"), report
