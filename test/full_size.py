#!/usr/bin/env python3
"""Plans the posters of bench/poster.py with the built program, on real threads and vectors.

The checksums are of the plans and guides from the planner as it was before it had tiles, when it
shifted a whole plane for each set of inks.
"""
import os
import subprocess
import sys
import zlib
from pathlib import Path

from inputs import body_of

EXPECTED = [
    ("600.png", 24, 0x2da9bd7a),
    ("300.png", 6, 0xf63709bc),
    ("300.png", 12, 0x41f8c6c6),
    ("300.png", 18, 0x38f9aaed),
]


def contents(path):
    """Returns a guide's lines, however they're compressed, or all of any other file."""
    data = path.read_bytes()
    return zlib.decompress(body_of(b"IDAT", data)) if path.suffix == ".png" else data


subprocess.run([sys.executable, Path(__file__).parent.parent / "bench/poster.py", "."], check=True)
for picture, ridge, expected in EXPECTED:
    folder = Path(f"ridge-{ridge}")
    command = [os.environ["PROGRAM"], picture, "inks.txt", f"--ridge={ridge}", f"--out={folder}"]
    subprocess.run(command, check=True, timeout=60)
    checksum = 0
    for path in sorted(folder.iterdir()):
        checksum = zlib.crc32(contents(path), checksum)
    assert checksum == expected, f"the plan or a guide has changed, with a ridge of {ridge}"
