"""Writes a.csv and b.csv, the two catalogs that README.md's times are for.

    python3 bench/make_load.py FOLDER [STARS]

30% of the stars are spread evenly, 50% lie along a tilted Milky Way, 17% are in its bulge and 3% are
in two dozen clusters. Nine in ten of each catalog are in the other, to within 0.3 arcseconds. A is
in no order, with long ids and angles. B is in order of declination, with short ones.
"""
import math
import random
import sys

folder, stars = sys.argv[1], int(sys.argv[2]) if len(sys.argv) > 2 else 10_000_000
rng = random.Random(1)


def anywhere():
    return rng.uniform(0, 360), math.degrees(math.asin(rng.uniform(-1, 1)))


def step(ra, dec, arc, bearing):
    """Returns the place that's `arc` degrees from the given one."""
    dec, arc, bearing = map(math.radians, (dec, arc, bearing))
    north, east = math.sin(arc) * math.cos(bearing), math.sin(arc) * math.sin(bearing)
    outward = math.cos(arc) * math.cos(dec) - north * math.sin(dec)
    up = math.cos(arc) * math.sin(dec) + north * math.cos(dec)
    turn, height = math.atan2(east, outward), math.atan2(up, math.hypot(outward, east))
    return (ra + math.degrees(turn)) % 360, math.degrees(height)


def from_galactic(longitude, latitude):
    return step(192.859, 27.128, 90 - latitude, 122.932 - longitude)


clusters = [(0, 90), (0, -90), (0, 20)] + [anywhere() for _ in range(21)]


def place():
    kind = rng.random()
    if kind < 0.30:
        return anywhere()
    if kind < 0.80:
        return from_galactic(rng.uniform(0, 360), rng.gauss(0, 2.5))
    if kind < 0.97:
        return from_galactic(rng.gauss(0, 5), rng.gauss(0, 4))
    arc = math.hypot(rng.gauss(0, 0.125), rng.gauss(0, 0.125))
    return step(*rng.choice(clusters), arc, rng.uniform(0, 360))


second = []
with open(f"{folder}/a.csv", "w") as file:
    file.write("id,ra,dec\n")
    for _ in range(stars):
        ra, dec = place()
        file.write(f"{rng.randrange(10**18, 7 * 10**18)},{ra!r},{dec!r}\n")
        is_in_both = rng.random() < 0.9
        error = 0.3 / 3600 * math.sqrt(rng.random())
        second.append(step(ra, dec, error, rng.uniform(0, 360)) if is_in_both else place())

second.sort(key=lambda star: star[1])
with open(f"{folder}/b.csv", "w") as file:
    file.write("id,ra,dec\n")
    for number, (ra, dec) in enumerate(second, 1):
        file.write(f"{number},{ra:.6f},{dec:.6f}\n")
