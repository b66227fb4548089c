#!/usr/bin/env python3
"""Compares the picks of the built program, $PROGRAM, with a picker that knows nothing of bands."""
import itertools
import math
import random
from collections import defaultdict, namedtuple
from decimal import ROUND_HALF_UP, Decimal

from helpers import lines_of, write_catalog

RADIUS, CLEAR = 1_000_000, 3_500_000  # microarcseconds
CONTRAST, FAINTEST = Decimal("0.5"), Decimal("1.5")
DEGREE = 3_600_000_000
CELL = 2.1 * math.radians(CLEAR / DEGREE)
Star = namedtuple("Star", "catalog id ra dec magnitude vector")
rng = random.Random(1)


def places():
    # One band gets so many stars that it's split, in a strip that crosses zero.
    for _ in range(135_000):
        yield rng.uniform(-15, 15), rng.uniform(20.001, 20.015)
    for _ in range(2000):
        yield rng.uniform(0, 360), rng.choice([-1, 1]) * (90 - 0.03 * math.sqrt(rng.random()))
    for _ in range(5000):
        dec = rng.randrange(-5390, 5390) / 60 + rng.uniform(-0.001, 0.001)
        yield rng.uniform(-0.001, 0.001) / math.cos(math.radians(dec)), dec


def make_catalog(catalog, sky):
    rows, stars = [], []
    for number, (ra, dec) in enumerate(sky):
        # Eight places are a whole number of microarcseconds, so the program rounds nothing.
        ra, dec = round(ra % 360, 8), round(dec - math.copysign(rng.uniform(0, 4e-4), dec), 8)
        text = "" if rng.random() < 0.05 else f"{rng.uniform(-2, 2):.4f}"
        rows.append(f"{number},{ra:.8f},{dec:.8f},{text}")
        magnitude = +Decimal(text).quantize(Decimal("0.001"), ROUND_HALF_UP) if text else None
        turn, tilt = math.radians(ra), math.radians(dec)
        ring = math.cos(tilt)
        vector = ring * math.cos(turn), ring * math.sin(turn), math.sin(tilt)
        stars.append(Star(catalog, number, ra, dec, magnitude, vector))
    write_catalog(catalog, rows, "id,ra,dec,mag")
    return stars


def separation(star, other):
    return math.degrees(2 * math.asin(math.dist(star.vector, other.vector) / 2)) * DEGREE


def around(star, limit):
    sides = [(low, low + 1) for low in (math.floor(x / CELL - 0.5) for x in star.vector)]
    near = (other for cell in itertools.product(*sides) for other in grid.get(cell, ()))
    return {other for other in near if round(separation(star, other)) <= limit}


def partner(a):
    if a.catalog != "A" or a.magnitude is None or a.magnitude > FAINTEST:
        return None
    b = next((other for other in around(a, RADIUS) if other.catalog == "B"), None)
    if b is None or around(a, RADIUS) | around(b, RADIUS) != {a, b}:
        return None
    for other in (around(a, CLEAR) | around(b, CLEAR)) - {a, b}:
        own = a if other.catalog == "A" else b
        if None in (own.magnitude, other.magnitude) or other.magnitude - own.magnitude < CONTRAST:
            return None
    return b


sky = list(places())
stars = [*make_catalog("A", sky), *make_catalog("B", sky)]
stars.sort(key=lambda star: (round(star.dec * DEGREE) // (DEGREE // 60), star.ra))
grid = defaultdict(list)
for star in stars:
    grid[tuple(math.floor(x / CELL) for x in star.vector)].append(star)
expected = [(a, b) for a in stars if (b := partner(a))]
assert len(expected) > 20_000

for operands in "A B", "/dev/stdin <(cat B)":
    arguments = f"pick {operands} -r 1 --clear 3.5 --contrast 0.5 --faintest 1.5 < <(cat A)"
    lines = lines_of(arguments)[1:]
    assert len(lines) == len(expected), (len(lines), len(expected))
    for line, (a, b) in zip(lines, expected):
        start, arc = line.rsplit(",", 1)
        b_magnitude = "" if b.magnitude is None else b.magnitude
        assert start == f"{a.id},{b.id},{a.ra:.10f},{a.dec:.10f},{a.magnitude},{b_magnitude}", line
        assert abs(float(arc) * 1e6 - separation(a, b)) <= 0.51, line
