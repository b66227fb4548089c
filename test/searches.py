#!/usr/bin/env python3
"""Checks that neither ties nor a wide radius make the built program, $PROGRAM, slow to match."""
import itertools
import os
import random
import resource
import subprocess

ENV = {**os.environ, "TMPDIR": os.getcwd()}
rng = random.Random(1)


def write(catalog, places, digits=8):
    with open(catalog, "w") as file:
        file.write("id,ra,dec\n")
        for row, (ra, dec) in enumerate(places, 1):
            file.write(f"{row},{ra:.{digits}f},{dec:.{digits}f}\n")


def cpu_seconds(case, a, b, radius, limit):
    def set_limit():
        resource.setrlimit(resource.RLIMIT_CPU, (int(limit) + 1, int(limit) + 1))

    command = [ENV["PROGRAM"], "match", a, b, "--radius", str(radius)]
    child = subprocess.Popen(command, env=ENV, stdout=subprocess.DEVNULL, preexec_fn=set_limit)
    _, status, usage = os.wait4(child.pid, 0)
    seconds = usage.ru_utime + usage.ru_stime
    report = f"{case}, at radius {radius}: {seconds:.1f} s of {limit:.1f} s"
    print(report, flush=True)
    assert status == 0 and seconds <= limit, report
    return seconds


def dense(count):
    """With 150,000 stars, this is as dense as 3 million in a square degree."""
    return [(266 + 0.22 * rng.random(), -29 + 0.22 * rng.random()) for _ in range(count)]


def check_ties():
    a, b = dense(150_000), dense(150_000)
    write("a", a)
    write("b", b + dense(150_000))
    limit = 2.5 * cpu_seconds("no ties", "a", "b", 30, 60)

    write("b", b + b)
    cpu_seconds("each row of B twice", "a", "b", 30, limit)

    # Over 65 rows at a position make a clump, which test/repeats.py tries.
    for times in 3, rng.randint(4, 15), rng.randint(16, 31), rng.randint(32, 60):
        write("b", b[: 2 * len(b) // times] * times)
        cpu_seconds(f"each row {times} times", *rng.sample("ab", 2), 30, limit)

    for digits in 3, 4, 5:
        write("a", a, digits)
        write("b", dense(300_000), digits)
        cpu_seconds(f"{digits} decimal places", "a", "b", 30, limit)


# Each of these takes a few seconds at most, or else minutes if every pair is measured.
WIDE_SECONDS = 15


def check_wide_radii():
    for catalog, seed in ("a", "1"), ("b", "2"):
        with open(catalog, "w") as file:
            command = [ENV["PROGRAM"], "invent", catalog, "--stars", "110000", "--seed", seed]
            subprocess.run(command, stdout=file, check=True)

    for radius in 108_000, 648_000:
        cpu_seconds("two whole skies", "a", "b", radius, WIDE_SECONDS)


def check_far_counterparts():
    footprints = {  # Each has its stars, and its ranges of right ascension and declination.
        "sky": (50_000, (0, 360), (-90, 90)),
        "north": (50_000, (0, 360), (30, 90)),
        "south": (50_000, (0, 360), (-90, -30)),
        "patch": (50_000, (-20, 20), (-20, 20)),
        "equator": (50_000, (0, 360), (0, 0)),
        "meridian": (50_000, (120, 120), (-90, 90)),
        "star": (1, (0, 360), (-90, 90)),
    }

    for name, (stars, ras, decs) in footprints.items():
        write(name, [(rng.uniform(*ras) % 360, rng.uniform(*decs)) for _ in range(stars)])

    for a, b in itertools.combinations(footprints, 2):
        for radius in rng.randint(18_000, 324_000), 648_000:
            cpu_seconds(f"{a} and {b}", a, b, radius, WIDE_SECONDS)

    # Every star is exactly as far from this one.
    write("pole", [(0, -90)])
    cpu_seconds("equator and pole", "equator", "pole", 648_000, WIDE_SECONDS)


check_ties()
check_wide_radii()
check_far_counterparts()
