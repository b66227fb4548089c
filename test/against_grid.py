#!/usr/bin/env python3
"""Compares the built program, $PROGRAM, with a matcher that knows nothing of bands.

This one puts unit vectors in a grid of cubes, where the poles and zero are nothing special.
"""
import itertools
import math
import random
from collections import defaultdict

from helpers import lines_of, write_catalog

RADIUS = 1_000_000  # microarcseconds
DEGREE = 3_600_000_000
CELL = 2.1 * math.radians(RADIUS / DEGREE)
rng = random.Random(1)


def places():
    # One band gets more stars than the program sorts in memory, in a strip that crosses zero.
    for _ in range(140_000):
        yield rng.uniform(-10, 10) % 360, rng.uniform(20.001, 20.015)
    for _ in range(10_000):
        yield rng.uniform(0, 360), rng.choice([-1, 1]) * (90 - 0.03 * math.sqrt(rng.random()))
    for _ in range(10_000):
        dec = rng.choice([-89.5, -60, 0, 85]) + rng.uniform(-0.03, 0.03)
        yield rng.uniform(-0.002, 0.002) / math.cos(math.radians(dec)) % 360, dec


def make_catalog(catalog, vectors):
    rows = []
    for number, (ra, dec) in enumerate(places()):
        # Eight places are a whole number of microarcseconds, so the program rounds nothing.
        ra, dec = round(ra, 8), round(dec, 8)
        rows.append(f"{number},{ra:.8f},{dec:.8f}")
        ra, dec = math.radians(ra), math.radians(dec)
        ring = math.cos(dec)
        vectors[catalog, number] = ring * math.cos(ra), ring * math.sin(ra), math.sin(dec)
    write_catalog(catalog, rows)


def find_neighbors(vectors):
    """Returns the (separation, star) pairs inside each star's radius, by star and catalog."""
    grid = defaultdict(list)
    for star, vector in vectors.items():
        grid[tuple(math.floor(x / CELL) for x in vector)].append(star)

    near = defaultdict(list)
    for star, vector in vectors.items():
        sides = [(low, low + 1) for low in (math.floor(x / CELL - 0.5) for x in vector)]
        for cell in itertools.product(*sides):
            for other in grid.get(cell, ()):
                arc = math.degrees(2 * math.asin(math.dist(vector, vectors[other]) / 2)) * DEGREE
                if other != star and round(arc) <= RADIUS:
                    near[star, other[0]].append((arc, other))
    return near


vectors = {}
make_catalog("A", vectors)
make_catalog("B", vectors)
near = find_neighbors(vectors)
lines = lines_of("match A B --radius 1", temp_folder=None)  # This tries the usual folder.

unlisted, statuses = set(vectors), set()
for line in lines[1:]:
    catalog, number, counterpart, separation, status = line.split(",")
    star, opposite = (catalog, int(number)), "B" if catalog == "A" else "A"
    unlisted.remove(star)
    statuses.add(status)
    if not near[star, opposite]:
        assert (counterpart, separation, status) == ("", "", "unmatched"), line
        continue

    arc, other = min(near[star, opposite])
    if len(near[star, opposite]) > 1 or len(near[other, catalog]) > 1:
        expected = "ambiguous"
    elif near[star, catalog] or near[other, opposite]:
        expected = "crowded"
    else:
        expected = "unambiguous"
    assert (int(counterpart), status) == (other[1], expected), line
    assert abs(float(separation) * 1e6 - arc) <= 0.51, line

assert not unlisted
assert len(statuses) == 4
