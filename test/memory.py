#!/usr/bin/env python3
"""Checks that the memory of the built program, $PROGRAM, doesn't grow with its catalogs.

Each kind of sky is matched at two sizes. Both are large enough to fill the program's buffers.
"""
import multiprocessing
import os
import random
import tempfile

from helpers import count_lines, invent, measure, write_places

SMALL, LARGE = 1_000_000, 5_000_000  # stars in each catalog
MAX_MB = 100

# That's 2 bytes for each added star. Its record has 20, and its sort key 8.
MAX_GROWTH_MB = 16

# Each core has buffers of its own.
CORES = 2
FOLDER = os.getcwd()
rng = random.Random()


def whole_sky(catalog, stars):
    invent(catalog, stars)


def one_band(catalog, stars):
    write_places(catalog, (f"{360 * rng.random():.7f},0.008" for _ in range(stars)))


def half_at_a_placeholder(catalog, stars):
    def place(number):
        return "0,0" if number % 2 else f"{360 * rng.random():.7f},{160 * rng.random() - 80:.7f}"

    write_places(catalog, map(place, range(stars)))


def half_at_a_pole(catalog, stars):
    def place(number):
        return f"{360 * rng.random():.7f},{-90 if number % 2 else 160 * rng.random() - 80:.7f}"

    write_places(catalog, map(place, range(stars)))


def peak_mb(operands):
    run = measure(f"match {operands} --radius 1", cores=CORES)
    assert run.exit_code == 0, run
    with open("a", "rb") as a, open("b", "rb") as b:
        assert run.line_count == count_lines(a) + count_lines(b) - 1
    return run.peak_mb


def check(write_sky, *ways):
    os.chdir(tempfile.mkdtemp(dir=FOLDER))
    rng.seed(1)
    peaks = []
    for stars in SMALL, LARGE:
        write_sky("a", stars)
        write_sky("b", stars)
        peaks.append([peak_mb(operands) for operands in ways])

    for operands, small, large in zip(ways, *peaks):
        report = f"{write_sky.__name__}, {operands}: from {small:.0f} MB to {large:.0f} MB"
        print(report)
        assert large <= MAX_MB and large - small <= MAX_GROWTH_MB, report


# Writing the catalogs takes over a minute on one core, so each sky gets a process and a folder.
with multiprocessing.get_context("fork").Pool(4) as pool:
    pool.starmap(check, [
        (whole_sky, "a b", "<(cat a) <(cat b)"),
        (one_band, "a b"),
        (half_at_a_placeholder, "a b"),
        (half_at_a_pole, "a b"),
    ])
