#!/usr/bin/env python3
"""Checks that picks by the built program, $PROGRAM, stay quick and small as the catalogs grow."""
import random
from itertools import chain

from helpers import invent, measure, write_catalog

# Each run takes a few seconds at most, or else hours if every row is measured against the others.
MAX_SECONDS = 60
MAX_MB, MAX_GROWTH_MB = 100, 16

# Each core has buffers of its own.
CORES = 2
rng = random.Random(1)


def whole_sky(catalog, stars):
    invent(catalog, stars, "--mags")


def placeholders(catalog, stars):
    """Faint rows at 0,0 and a pole, and a bright star beside each. One row spoils the second."""
    places = ["0,0" if row % 2 else f"{rng.uniform(0, 360):.5f},-90" for row in range(10_000)]
    block = [f"9,{place},{rng.uniform(13, 40):.3f}" for place in places]
    blocks = [block] * (stars // len(places))
    rows = chain(["1,0,0.003,8", "2,0,-89.997,8"], *blocks[:51], ["3,77,-90,12.999"], *blocks[51:])
    write_catalog(catalog, rows, "id,ra,dec,mag")


def pick(write_sky, stars):
    """Returns the number of picks, and the peak memory in MB."""
    for catalog in "ab":
        write_sky(catalog, stars)

    run = measure("pick a b -r 1 --clear 30 --contrast 5", cores=CORES, max_seconds=MAX_SECONDS)
    assert run.exit_code == 0, run
    return run.line_count - 1, run.peak_mb


def check(write_sky):
    (_, small), (picks, large) = pick(write_sky, 1_000_000), pick(write_sky, 10_000_000)
    report = f"{write_sky.__name__}: from {small:.0f} MB to {large:.0f} MB, and {picks} picks"
    print(report)
    assert large <= MAX_MB and large - small <= MAX_GROWTH_MB, report
    return picks


assert 7_000_000 < check(whole_sky) < 8_000_000
assert check(placeholders) == 1
