#!/usr/bin/env python3
"""Times the built program on full-size pictures, under rules that leave fewer sets than 20 free inks."""
import os
import random
import subprocess

from inputs import write_inks, write_png

WIDTH, HEIGHT = 9600, 14400


def bars(count):
    return [bytes(x * count // WIDTH for x in range(WIDTH))] * HEIGHT


def patchwork(count):
    """Few inks meet at any place, but they're seldom the same ones."""
    rng = random.Random(count)
    rows = (bytes(ink for ink in rng.choices(range(count), k=WIDTH // 100) for _ in range(100))
            for _ in range(HEIGHT // 100))
    return [row for row in rows for _ in range(100)]


def seconds_for(covers, draw):
    """`covers[n]` lists the inks that ink n covers. It returns processor time, as other scripts are running."""
    count = len(covers)
    write_png("in.png", draw(count), range(count), level=1)
    write_inks("inks.txt", covers)

    start = os.times().children_user
    command = [os.environ["PROGRAM"], "in.png", "inks.txt", "--ridge=24"]
    *stages, total = subprocess.check_output(command, text=True, timeout=300).splitlines()[3:]
    assert [int(line.split()[1]) for line in stages] == list(range(count)), stages
    assert total.split() == ["total", "0"]
    return os.times().children_user - start


def strict_first(count, strict):
    return [range(ink) if ink < strict else ["all"] for ink in range(count)]


def waiting(count, pairs):
    """Each ink covers all the others, except that the first of a pair can't cover the second."""
    return [[under for under in range(count) if (ink, under) not in pairs] for ink in range(count)]


def random_rules(count, seed):
    """Its inks are dealt into six chains, which leave at most (count / 6 + 1) ** 6 sets."""
    rng = random.Random(seed)
    chains = rng.choices(range(6), k=count)
    return waiting(count, {(ink, later) for later in range(count) for ink in range(later)
                           if chains[ink] == chains[later] or rng.random() < 0.005})


RULES = {
    "3 strict inks of 20": strict_first(20, 3),
    "5 strict inks of 24": strict_first(24, 5),
    "5 that go last": waiting(24, {(ink, later) for later in range(19, 24) for ink in range(later)}),
    "8 in a chain among 16 free ones": waiting(24, {(ink, ink + 1) for ink in range(7)}),
    "two families of 18": [range(18)] * 18 + [["all"]] * 18,
    "48 inks in random chains": random_rules(48, seed=1),
    "54 inks in random chains": random_rules(54, seed=2),
}

for draw in [bars, patchwork]:
    free = seconds_for(strict_first(20, 0), draw)
    for name, covers in RULES.items():
        seconds = seconds_for(covers, draw)
        print(f"{draw.__name__}, {name}: {seconds:.1f} s, and 20 free inks {free:.1f} s")
        assert seconds < 2 * free
