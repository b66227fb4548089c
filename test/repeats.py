#!/usr/bin/env python3
"""Checks that rows at the same position don't take the built program, $PROGRAM, quadratic time."""
import random

from helpers import lines_of, write_catalog

# Each case takes well under a second, or else minutes if every row is measured against the others.
MAX_SECONDS = 20
rng = random.Random(1)


def check(case, places):
    """Gives A and B every other row. Their ids are all different."""
    for catalog, first in ("a", 0), ("b", 1):
        write_catalog(catalog, (f"{row},{places[row]}" for row in range(first, len(places), 2)))

    print(case, flush=True)
    lines = lines_of("match a b --radius 1", max_seconds=MAX_SECONDS)
    ids = sorted(int(line.split(",")[1]) for line in lines[1:])
    assert ids == list(range(len(places))), case


check("two placeholders, mixed", rng.choices(["0,0", "0,0.01"], k=200_000))
check("a declination of -90 for a placeholder", [f"{row / 1000},-90" for row in range(200_000)])


def anywhere():
    return f"{rng.uniform(0, 360):.7f},{rng.uniform(-90, 90):.7f}"


def rounded_places(count):
    """Returns a grid of positions across zero, which are more or less than the radius apart."""
    dec, step = rng.choice([0, 30, -60, 89.9]), rng.choice([0.2, 2]) / 3600
    return [f"{(at % 10 - 5) * step % 360:.7f},{dec + at // 10 * step:.7f}" for at in range(count)]


def at_a_pole(count):
    dec = rng.choice([-90, 90])
    return [f"{rng.uniform(0, 360):.7f},{dec}" for _ in range(count)]


# A tile is split if it has over 262,144 rows, and can't be if they're all in one window.
for rows in 120_000, 600_000:
    for draw, count in (rounded_places, 20), (rounded_places, 300), (at_a_pole, rows):
        places = rng.choices(draw(count), k=rows) + [anywhere() for _ in range(20_000)]
        rng.shuffle(places)
        check(f"{rows} rows, {draw.__name__}({count})", places)

# Here the repeats come last, in a tile that has over 130,000 other positions.
sparse = [f"{rng.uniform(0, 360):.7f},{rng.uniform(0.001, 0.015):.7f}" for _ in range(140_000)]
check("repeats among many other stars", sparse + rng.choices(["5,0.001", "5,0.002"], k=120_000))
