#!/usr/bin/env python3
"""Checks that neither ties nor a wide radius make the built program, $PROGRAM, slow to match."""
import itertools
import random

from helpers import invent, measure, write_places

rng = random.Random(1)


def write_rounded(catalog, places, digits=8):
    write_places(catalog, (f"{ra:.{digits}f},{dec:.{digits}f}" for ra, dec in places))


def check_time(case, a, b, radius, limit):
    """Returns the seconds of processor time that a match takes, which have to be within the limit."""
    run = measure(f"match {a} {b} --radius {radius} > /dev/null", ulimit=f"-t {int(limit) + 1}")
    report = f"{case}, at radius {radius}: {run.cpu_seconds:.1f} s of {limit:.1f} s"
    print(report, flush=True)
    assert run.exit_code == 0 and run.cpu_seconds <= limit, report
    return run.cpu_seconds


def dense(count):
    """With 150,000 stars, this is as dense as 3 million in a square degree."""
    return [(266 + 0.22 * rng.random(), -29 + 0.22 * rng.random()) for _ in range(count)]


def check_ties():
    a, b = dense(150_000), dense(150_000)
    write_rounded("a", a)
    write_rounded("b", b + dense(150_000))
    limit = 2.5 * check_time("no ties", "a", "b", 30, 60)

    write_rounded("b", b + b)
    check_time("each row of B twice", "a", "b", 30, limit)

    # Over 65 rows at a position make a clump, which test/repeats.py tries.
    for times in 3, rng.randint(4, 15), rng.randint(16, 31), rng.randint(32, 60):
        write_rounded("b", b[: 2 * len(b) // times] * times)
        check_time(f"each row {times} times", *rng.sample("ab", 2), 30, limit)

    for digits in 3, 4, 5:
        write_rounded("a", a, digits)
        write_rounded("b", dense(300_000), digits)
        check_time(f"{digits} decimal places", "a", "b", 30, limit)


# Each of these takes a few seconds at most, or else minutes if every pair is measured.
WIDE_SECONDS = 15


def check_wide_radii():
    invent("a", 110_000, "--seed 1")
    invent("b", 110_000, "--seed 2")
    for radius in 108_000, 648_000:
        check_time("two whole skies", "a", "b", radius, WIDE_SECONDS)


def check_far_counterparts():
    footprints = {  # Each has its stars, and its ranges of right ascension and declination.
        "sky": (50_000, (0, 360), (-90, 90)),
        "north": (50_000, (0, 360), (30, 90)),
        "south": (50_000, (0, 360), (-90, -30)),
        "patch": (50_000, (-20, 20), (-20, 20)),
        "equator": (50_000, (0, 360), (0, 0)),
        "meridian": (50_000, (120, 120), (-90, 90)),
        "star": (1, (0, 360), (-90, 90)),
    }

    for name, (stars, ras, decs) in footprints.items():
        write_rounded(name, [(rng.uniform(*ras) % 360, rng.uniform(*decs)) for _ in range(stars)])

    for a, b in itertools.combinations(footprints, 2):
        for radius in rng.randint(18_000, 324_000), 648_000:
            check_time(f"{a} and {b}", a, b, radius, WIDE_SECONDS)

    # Every star is exactly as far from this one.
    write_rounded("pole", [(0, -90)])
    check_time("equator and pole", "equator", "pole", 648_000, WIDE_SECONDS)


check_ties()
check_wide_radii()
check_far_counterparts()
