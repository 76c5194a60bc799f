#!/usr/bin/env python3
"""Plans a poster in ten inks with the built program, and then carves and prints it from the guides.

The block is 16 by 24 inches at 300 dpi. It's the slowest case for its size, since any ink can cover
any other, and every band of rows has all ten. The guides are read with Python's own zlib.
"""
import os
import random
import struct
import subprocess
import time
import zlib

WIDTH, HEIGHT, INKS, RIDGE = 4800, 7200, 10, 12
PAPER = INKS
GONE, CARVE, KEEP, FRAGILE = range(4)


def make_picture():
    """Returns a byte for each pixel. Strips of random heights have runs of random lengths."""
    rng = random.Random(1)
    rows = []
    while len(rows) < HEIGHT:
        row = b""
        while len(row) < WIDTH:
            color = rng.randrange(INKS + 1)
            row += bytes([color]) * rng.randint(1, 8 + 6 * (color * 7 % 11))
        rows += [row[:WIDTH]] * rng.randint(1, 40)
    return b"".join(rows[:HEIGHT])


def rows_of(data, size):
    return [data[at:at + size] for at in range(0, len(data), size)]


def chunk(kind, body):
    return struct.pack(">I", len(body)) + kind + body + struct.pack(">I", zlib.crc32(kind + body))


def write_inputs(picture):
    with open("poster.png", "wb") as file:
        file.write(b"\x89PNG\r\n\x1a\n")
        file.write(chunk(b"IHDR", struct.pack(">IIBBBBB", WIDTH, HEIGHT, 8, 3, 0, 0, 0)))
        file.write(chunk(b"PLTE", b"".join(bytes([0, 0, color]) for color in range(INKS + 1))))
        file.write(chunk(b"IDAT", zlib.compress(b"\0" + b"\0".join(rows_of(picture, WIDTH)))))
        file.write(chunk(b"IEND", b""))
    with open("inks.txt", "w") as file:
        file.write(f"paper #{PAPER:06x}\n")
        file.writelines(f"ink ink{ink} #{ink:06x} covers all\n" for ink in range(INKS))


def read_guide(path):
    """Returns a mark for each pixel, flipped as it would be by printing."""
    with open(path, "rb") as file:
        data = file.read()
    assert struct.unpack(">IIBB", data[16:26]) == (WIDTH, HEIGHT, 2, 3)
    stream, at = b"", 8
    while at < len(data):
        end = at + 8 + int.from_bytes(data[at:at + 4], "big")
        kind, body = data[at + 4:at + 8], data[at + 8:end]
        assert data[at:end + 4] == chunk(kind, body)
        stream += body if kind == b"IDAT" else b""
        at = end + 4

    # Each line is added to the one above, a byte at a time, with no carry between bytes.
    size = WIDTH // 4
    tops = int.from_bytes(b"\x80" * size, "big")
    packed, row = bytearray(), 0
    for line in rows_of(zlib.decompress(stream), size + 1):
        assert line[0] == 2
        change = int.from_bytes(line[1:], "big")
        row = ((row & ~tops) + (change & ~tops)) ^ ((row ^ change) & tops)
        packed += row.to_bytes(size, "big")
    marks = bytearray(WIDTH * HEIGHT)
    for place in range(4):
        marks[place::4] = packed.translate(bytes(n >> (6 - 2 * place) & 3 for n in range(256)))
    return b"".join(row[::-1] for row in rows_of(marks, WIDTH))


def where(pixels, *values):
    """Returns a number with a bit for each pixel that has one of the values, and gaps between rows."""
    digits = pixels.translate(bytes(ord("01"[n in values]) for n in range(256)))
    return int(b"0".join(rows_of(digits, WIDTH)), 2)


def fragile_in(block):
    sturdy = block
    for stride in (1, WIDTH + 1):
        for _ in range(RIDGE - 1):
            sturdy &= sturdy >> stride
    for stride in (1, WIDTH + 1):
        for _ in range(RIDGE - 1):
            sturdy |= sturdy << stride
    return block & ~sturdy


picture = make_picture()
write_inputs(picture)
start = time.monotonic()
command = [os.environ["PROGRAM"], "poster.png", "inks.txt", f"--ridge={RIDGE}", "--out=guides"]
summary = subprocess.run(command, check=True, stdout=subprocess.PIPE, text=True, timeout=60).stdout
print(f"{summary}\nPlanned in {time.monotonic() - start:.1f} s")

stages = [line.replace(",", "").split() for line in summary.splitlines()[3:-1]]
assert len(stages) == INKS and len(os.listdir("guides")) == INKS + 1
whole = where(picture, *range(INKS + 1))
block, sheet = whole, {}
for number, name, *counts in stages:
    marks = read_guide(f"guides/{int(number):02}-{name}.png")
    carve, fragile = where(marks, CARVE), where(marks, FRAGILE)
    assert where(marks, GONE) == whole ^ block
    block &= ~carve
    assert fragile == fragile_in(block)
    assert [int(count) for count in counts] == [bin(n).count("1") for n in (carve, block, fragile)]
    sheet = {ink: pixels & ~block for ink, pixels in sheet.items()}
    sheet[int(name[3:])] = block

assert sheet == {ink: where(picture, ink) for ink in range(INKS)}
