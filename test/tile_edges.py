#!/usr/bin/env python3
"""Checks the list of the built program, $PROGRAM, for stars on both sides of the edges of bands.

Any of those can be a tile's edge. A pipe makes many tiles, and so do files if they're large. The
stars that matter to each other are on one meridian, so a separation is a difference in declination.
"""
from collections import namedtuple

from helpers import lines_of, write_catalog

ARCSECOND = 1_000_000  # Angles are in microarcseconds.
ARCMINUTE, DEGREE = 60 * ARCSECOND, 3600 * ARCSECOND

# A verdict is what the star's line should have after its id.
Star = namedtuple("Star", "catalog id ra dec verdict")


def band_height(radius):
    return max(ARCMINUTE, 2 * radius + 2)


def check(stars, radius, form, *ways):
    stars = sorted(stars, key=lambda star: (star.catalog, star.id))
    for catalog in "AB":
        own = [star for star in stars if star.catalog == catalog]
        rows = [form.format(star.id, star.ra / DEGREE, star.dec / DEGREE) for star in own]
        write_catalog(catalog, rows)

    stars.sort(key=lambda star: ((star.dec + 90 * DEGREE) // band_height(radius), star.ra))
    expected = ["catalog,id,counterpart,separation_arcsec,status"]
    expected += [f"{star.catalog},{star.id},{star.verdict}" for star in stars]
    for operands in ways:
        arguments = f"match {operands} --radius {radius / ARCSECOND}"
        listed = lines_of(arguments)
        wrong = [(line, right) for line, right in zip(listed, expected) if line != right]
        assert listed == expected, (arguments, form, len(listed), wrong[:3])


FILES = "A B"
PIPES = "<(cat A) <(cat B)"
A_PIPED_IN = "/dev/stdin B < <(cat A)"

# A pair is 0.1 arcseconds to each side of an edge. In a trio, a second counterpart is beyond it.
pairs, trios = [], []
for n in range(1, 61):
    ra, edge = 21 * DEGREE // 2, n * ARCMINUTE
    for stars, status in (pairs, "unambiguous"), (trios, "ambiguous"):
        stars.append(Star("A", n, ra, edge - 100_000, f"{100 + n},0.200000,{status}"))
        stars.append(Star("B", 100 + n, ra, edge + 100_000, f"{n},0.200000,{status}"))
    trios.append(Star("A", 200 + n, ra, edge + 350_000, f"{100 + n},0.250000,ambiguous"))

check(pairs, 300_000, "{},{},{:.10f}", A_PIPED_IN)
check(pairs, 300_000, "{}, {}, {:.10f}", A_PIPED_IN)
check(trios, 300_000, "{},{},{:.10f}", A_PIPED_IN)


def chains(radius):
    """Returns chains of three stars a radius apart, which cross each edge northward and southward.

    The first is as near the edge as can be, and is only ambiguous if its tile has the third.
    """
    stars, height = [], band_height(radius)
    ending = f"{radius / ARCSECOND:.6f},ambiguous"
    for edge in range(4 * height - 90 * DEGREE, 90 * DEGREE - 4 * height, height):
        for quarter, catalogs in enumerate(["ABA", "ABA", "BAB", "BAB"]):
            start, step = (edge, -radius) if quarter % 2 else (edge - 1, radius)
            first, ra = len(stars) + 1, quarter * 90 * DEGREE
            for n, counterpart in enumerate([first + 1, first, first + 1]):
                verdict = f"{counterpart},{ending}"
                stars.append(Star(catalogs[n], first + n, ra, start + n * step, verdict))
    return stars


# There are enough for several tiles. The quick reader takes the first form, and not the second.
for radius in 300_000, 1_234_567, 30_700_001:
    for form in "{},{:.12f},{:.12f}", "{}, {:.14e}, {:+.12f}":
        check(chains(radius), radius, form, FILES, PIPES)
