"""Draws a poster in ten inks, as a linocut is drawn, to time the planner on.

    python3 bench/poster.py FOLDER [SEED]

It writes inks.txt, and the same poster as 600.png and 300.png, which are 16 by 24 inches at that
many dots to the inch.
"""
import math
import random
import sys
from pathlib import Path

sys.path.append(str(Path(__file__).resolve().parent.parent / "test"))
from inputs import write_png

WIDTH, HEIGHT, INKS, SHAPES = 9600, 14400, 10, 700
PAPER = INKS


class Canvas:
    """Takes places and sizes at 600 dpi, whatever its own scale is."""

    def __init__(self, scale):
        self.scale = scale
        self.width = int(WIDTH * scale)
        self.rows = [bytearray([PAPER]) * self.width for _ in range(int(HEIGHT * scale))]

    def spans(self, outline):
        """Yields the row, left end and right end of each stretch that's inside the outline."""
        points = [(x * self.scale, y * self.scale) for x, y in outline]
        crossings = {}
        for (x0, y0), (x1, y1) in zip(points, points[1:] + points[:1]):
            for y in range(math.ceil(min(y0, y1)), math.ceil(max(y0, y1))):
                crossings.setdefault(y, []).append(x0 + (x1 - x0) * (y - y0) / (y1 - y0))
        for y, xs in crossings.items():
            if 0 <= y < len(self.rows):
                xs.sort()
                yield from ((y, left, right) for left, right in zip(xs[::2], xs[1::2]))

    def paint(self, y, left, right, color):
        left, right = max(round(left), 0), min(round(right), self.width)
        if left < right:
            self.rows[y][left:right] = bytes([color]) * (right - left)

    def fill(self, outline, color):
        for y, left, right in self.spans(outline):
            self.paint(y, left, right, color)

    def hatch(self, outline, color, angle, thickness, gap):
        across = self.scale / math.sin(angle)
        period = (thickness + gap) * across
        for y, left, right in self.spans(outline):
            x = left - (left - y / math.tan(angle)) % period
            while x < right:
                self.paint(y, max(x, left), min(x + thickness * across, right), color)
                x += period


def draw_shape(canvas, rng, color):
    x, y, radius = rng.uniform(0, WIDTH), rng.uniform(0, HEIGHT), rng.uniform(75, 800)
    waves = [(n, rng.uniform(0, 0.3 / n), rng.uniform(0, math.tau)) for n in range(2, 6)]

    def outline(margin):
        points = []
        for angle in (math.tau * step / 360 for step in range(360)):
            swell = sum(size * math.sin(n * angle + phase) for n, size, phase in waves)
            reach = radius * (1 + swell) + margin
            points.append((x + reach * math.cos(angle), y + reach * math.sin(angle)))
        return points

    if rng.random() < 0.5:
        canvas.fill(outline(rng.uniform(10, 70)), rng.randrange(INKS + 1))
    canvas.fill(outline(0), color)
    if rng.random() < 0.3:
        angle = math.radians(90 + rng.choice([-1, 1]) * rng.uniform(15, 70))
        thickness, gap = rng.uniform(10, 70), rng.uniform(20, 120)
        canvas.hatch(outline(0), rng.randrange(INKS + 1), angle, thickness, gap)


def draw(scale, seed):
    canvas, rng = Canvas(scale), random.Random(seed)
    for shape in range(SHAPES):
        draw_shape(canvas, rng, shape % (INKS + 1))
    return canvas.rows


def save(path, rows):
    """Saves it as libpng would: with no filter, at zlib's usual level, in chunks of 8 KB."""
    write_png(path, rows, map(color_of, range(INKS + 1)), chunk_size=8192)


def color_of(index):
    channels = (255 if index == PAPER else index * step % 256 for step in (25, 97, 167))
    return int.from_bytes(bytes(channels), "big")


if __name__ == "__main__":
    folder, seed = sys.argv[1], int(sys.argv[2]) if sys.argv[2:] else 1
    save(f"{folder}/600.png", draw(1, seed))
    save(f"{folder}/300.png", draw(0.5, seed))
    with open(f"{folder}/inks.txt", "w") as file:
        file.write(f"paper #{color_of(PAPER):06x}\n")
        file.writelines(f"ink ink{ink} #{color_of(ink):06x} covers all\n" for ink in range(INKS))
