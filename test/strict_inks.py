#!/usr/bin/env python3
"""Times the built program on full-size upright bars, under rules that leave fewer sets than 20 free inks."""
import os
import struct
import subprocess
import zlib
from pathlib import Path

WIDTH, HEIGHT = 9600, 14400


def chunk(kind, body):
    return struct.pack(">I", len(body)) + kind + body + struct.pack(">I", zlib.crc32(kind + body))


def seconds_for(covers):
    """`covers[n]` lists the inks that ink n covers. It returns processor time, as other scripts are running."""
    count = len(covers)
    row = bytes([0, *(x * count // WIDTH for x in range(WIDTH))])
    Path("bars.png").write_bytes(
        b"\x89PNG\r\n\x1a\n"
        + chunk(b"IHDR", struct.pack(">IIBBBBB", WIDTH, HEIGHT, 8, 3, 0, 0, 0))
        + chunk(b"PLTE", b"".join(bytes([0, 0, ink]) for ink in range(count)))
        + chunk(b"IDAT", zlib.compress(row * HEIGHT))
        + chunk(b"IEND", b""))
    Path("inks.txt").write_text("".join(
        f"ink {ink} #{ink:06x} {'covers' if under else ''} {' '.join(map(str, under))}\n"
        for ink, under in enumerate(covers)))

    start = os.times().children_user
    command = [os.environ["PROGRAM"], "bars.png", "inks.txt", "--ridge=24"]
    *stages, total = subprocess.check_output(command, text=True, timeout=300).splitlines()[3:]
    assert [int(line.split()[1]) for line in stages] == list(range(count)), stages
    assert total.split() == ["total", "0"]
    return os.times().children_user - start


def strict_first(count, strict):
    return [range(ink) if ink < strict else ["all"] for ink in range(count)]


def expect_quick(name, covers):
    seconds = seconds_for(covers)
    print(f"{name}: {seconds:.1f} s, and 20 free inks {FREE:.1f} s")
    assert seconds < 2 * FREE


FREE = seconds_for(strict_first(20, 0))
expect_quick("3 strict inks of 20", strict_first(20, 3))
expect_quick("5 strict inks of 24", strict_first(24, 5))
