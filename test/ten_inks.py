#!/usr/bin/env python3
"""Plans a poster in ten inks with the built program, and then carves and prints it from the guides.

The block is 16 by 24 inches at 300 dpi. It's the slowest case for its size, since any ink can cover
any other, and every band of rows has all ten. The guides are read with Python's own zlib.
It has over four million fragile pixels, and the same is done for each repair of it.
"""
import os
import random
import struct
import subprocess
import time
import zlib

from inputs import body_of, write_png

WIDTH, HEIGHT, INKS, RIDGE = 4800, 7200, 10, 12
PAPER = INKS
GONE, CARVE, KEEP, FRAGILE = range(4)


def make_picture():
    """Returns a byte for each pixel. Strips of random heights have runs of random lengths."""
    rng = random.Random(1)
    rows = []
    while len(rows) < HEIGHT:
        row = b""
        while len(row) < WIDTH:
            color = rng.randrange(INKS + 1)
            row += bytes([color]) * rng.randint(1, 8 + 6 * (color * 7 % 11))
        rows += [row[:WIDTH]] * rng.randint(1, 40)
    return b"".join(rows[:HEIGHT])


def rows_of(data, size):
    return [data[at:at + size] for at in range(0, len(data), size)]


def write_inputs(picture):
    write_png("poster.png", rows_of(picture, WIDTH), range(INKS + 1))
    with open("inks.txt", "w") as file:
        file.write(f"paper #{PAPER:06x}\n")
        file.writelines(f"ink ink{ink} #{ink:06x} covers all\n" for ink in range(INKS))


def read_png(path, depth):
    """Returns its palette and its packed rows."""
    with open(path, "rb") as file:
        data = file.read()
    assert struct.unpack(">IIBB", data[16:26]) == (WIDTH, HEIGHT, depth, 3)
    palette, stream = body_of(b"PLTE", data), body_of(b"IDAT", data)

    # Each line is added to the one above, a byte at a time, with no carry between bytes.
    size = WIDTH * depth // 8
    tops = int.from_bytes(b"\x80" * size, "big")
    packed, row = bytearray(), 0
    for line in rows_of(zlib.decompress(stream), size + 1):
        assert line[0] == 2
        change = int.from_bytes(line[1:], "big")
        row = ((row & ~tops) + (change & ~tops)) ^ ((row ^ change) & tops)
        packed += row.to_bytes(size, "big")
    return [int.from_bytes(rgb, "big") for rgb in rows_of(palette, 3)], packed


def read_colors(path, colors):
    """Returns the place in `colors` of each pixel's color."""
    palette, pixels = read_png(path, 8)
    return pixels.translate(bytes(map(colors.index, palette)).ljust(256, b"\xff"))


def read_guide(path):
    """Returns a mark for each pixel, flipped as it would be by printing."""
    _, packed = read_png(path, 2)
    marks = bytearray(WIDTH * HEIGHT)
    for place in range(4):
        marks[place::4] = packed.translate(bytes(n >> (6 - 2 * place) & 3 for n in range(256)))
    return b"".join(row[::-1] for row in rows_of(marks, WIDTH))


def where(pixels, *values):
    """Returns a number with a bit for each pixel that has one of the values, and gaps between rows."""
    digits = pixels.translate(bytes(ord("01"[n in values]) for n in range(256)))
    return int(b"0".join(rows_of(digits, WIDTH)), 2)


def fragile_in(block):
    sturdy = block
    for stride in (1, WIDTH + 1):
        for _ in range(RIDGE - 1):
            sturdy &= sturdy >> stride
    for stride in (1, WIDTH + 1):
        for _ in range(RIDGE - 1):
            sturdy |= sturdy << stride
    return block & ~sturdy


def plan(folder, *options):
    """Returns what the program printed, and how many seconds it took."""
    start = time.monotonic()
    command = [os.environ["PROGRAM"], "poster.png", "inks.txt", f"--ridge={RIDGE}", f"--out={folder}"]
    summary = subprocess.check_output([*command, *options], text=True, timeout=60)
    seconds = time.monotonic() - start
    print(f"{summary}\nPlanned in {seconds:.1f} s")
    return summary, seconds


def carve_and_print(folder, table, picture):
    stages = [line.replace(",", "").split() for line in table.splitlines()[3:-1]]
    assert len(stages) == INKS
    whole = where(picture, *range(INKS + 1))
    block, sheet = whole, {}
    for number, name, *counts in stages:
        marks = read_guide(f"{folder}/{int(number):02}-{name}.png")
        carve, fragile = where(marks, CARVE), where(marks, FRAGILE)
        assert where(marks, GONE) == whole ^ block
        block &= ~carve
        assert fragile == fragile_in(block)
        assert [int(count) for count in counts] == [bin(n).count("1") for n in (carve, block, fragile)]
        sheet = {ink: pixels & ~block for ink, pixels in sheet.items()}
        sheet[int(name[3:])] = block

    assert sheet == {ink: where(picture, ink) for ink in range(INKS)}


picture = make_picture()
write_inputs(picture)
summary, plain_seconds = plan("guides")
assert len(os.listdir("guides")) == INKS + 1
carve_and_print("guides", summary, picture)

# A repair has ten seconds, unless the build isn't optimized, and even a plain plan takes seconds.
time_limit = 10 * max(1, plain_seconds)
for method in ["thicken", "trim"]:
    summary, seconds = plan(method, f"--repair={method}")
    table, report = summary.rsplit("\n\n", 1)
    assert seconds < time_limit and table.split()[-1] == "0" and len(os.listdir(method)) == INKS + 3
    repaired = read_colors(f"{method}/repaired.png", range(INKS + 1))
    carve_and_print(method, table, repaired)

    differences = int.from_bytes(picture, "big") ^ int.from_bytes(repaired, "big")
    changed = where(differences.to_bytes(len(picture), "big"), *range(1, 256))
    shades = read_colors(f"{method}/changes.png", [0xff00ff, 0xcccccc, 0xffffff])
    assert where(shades, 0) == changed and where(shades, 2) == where(picture, PAPER) & ~changed
    assert report.endswith(f" changed {shades.count(0):,} of 34,560,000 pixels.\n")
