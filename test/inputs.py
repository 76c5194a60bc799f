"""Writes the pictures and lists of inks for the scripts here and in bench/, and splits PNG files.

In the lists, ink n has the color n, and its name is that number.
"""
import struct
import zlib
from pathlib import Path

SIGNATURE = b"\x89PNG\r\n\x1a\n"


def chunk(kind, body):
    return struct.pack(">I", len(body)) + kind + body + struct.pack(">I", zlib.crc32(kind + body))


def chunks_in(data):
    """Yields the kind and body of each of a PNG's chunks, and checks their checksums."""
    at = len(SIGNATURE)
    while at < len(data):
        end = at + 8 + int.from_bytes(data[at:at + 4], "big")
        kind, body = data[at + 4:at + 8], data[at + 8:end]
        assert data[at:end + 4] == chunk(kind, body)
        yield kind, body
        at = end + 4


def body_of(wanted, data):
    """Joins a PNG's chunks of one kind."""
    return b"".join(body for kind, body in chunks_in(data) if kind == wanted)


def write_png(path, rows, palette, level=-1, chunk_size=None):
    """Each row has a byte for each pixel, and `palette` has a number for each color. It uses no filter."""
    stream = zlib.compress(b"\0" + b"\0".join(map(bytes, rows)), level)
    size = chunk_size or len(stream)
    Path(path).write_bytes(
        SIGNATURE
        + chunk(b"IHDR", struct.pack(">IIBBBBB", len(rows[0]), len(rows), 8, 3, 0, 0, 0))
        + chunk(b"PLTE", b"".join(rgb.to_bytes(3, "big") for rgb in palette))
        + b"".join(chunk(b"IDAT", stream[at:at + size]) for at in range(0, len(stream), size))
        + chunk(b"IEND", b""))


def write_inks(path, covers):
    """`covers[n]` lists the inks that ink n covers."""
    Path(path).write_text("".join(
        f"ink {ink} #{ink:06x} {'covers' if under else ''} {' '.join(map(str, under))}\n"
        for ink, under in enumerate(covers)))


def free(count):
    """The covers of inks that can go in any order."""
    return [["all"]] * count


def families(*sizes):
    """The covers of inks that each cover their own family and the earlier ones."""
    return [range(sum(sizes[:at + 1])) for at, size in enumerate(sizes) for _ in range(size)]
