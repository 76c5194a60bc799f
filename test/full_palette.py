#!/usr/bin/env python3
"""Repairs a picture of 256 inks with the built program. Its palette has no room for bare paper."""
import os
import subprocess

from inputs import families, write_inks, write_png

write_png("row.png", [[*range(256), 255]] * 2, range(256))
write_inks("inks.txt", families(*[1] * 256))
for method in ["thicken", "trim"]:
    command = [os.environ["PROGRAM"], "row.png", "inks.txt", "-r2", f"--repair={method}", f"--out={method}"]
    report = subprocess.check_output(command, text=True, timeout=60)
    assert report.endswith(" changed 0 of 514 pixels.\n"), report
