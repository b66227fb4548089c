#!/usr/bin/env python3
"""Checks that the memory of the built program, $PROGRAM, doesn't grow with its catalogs.

Each kind of sky is matched at two sizes. Both are large enough to fill the program's buffers.
"""
import os
import random
import subprocess

SMALL, LARGE = 1_000_000, 5_000_000  # stars in each catalog
MAX_MB = 100

# That's 2 bytes for each added star. Its record has 20, and its sort key 8.
MAX_GROWTH_MB = 16

# Each core has buffers of its own.
ENV = {**os.environ, "STET_CORES": "2", "TMPDIR": os.getcwd()}
rng = random.Random(1)


def whole_sky(catalog, stars):
    command = [ENV["PROGRAM"], "invent", catalog, "--stars", str(stars)]
    with open(catalog, "w") as file:
        subprocess.run(command, stdout=file, check=True)


def write_rows(catalog, stars, place):
    with open(catalog, "w") as file:
        file.write("id,ra,dec\n")
        file.writelines(f"{number + 1},{place(number)}\n" for number in range(stars))


def one_band(catalog, stars):
    write_rows(catalog, stars, lambda _: f"{360 * rng.random():.7f},0.008")


def half_at_a_placeholder(catalog, stars):
    def place(number):
        return "0,0" if number % 2 else f"{360 * rng.random():.7f},{160 * rng.random() - 80:.7f}"

    write_rows(catalog, stars, place)


def half_at_a_pole(catalog, stars):
    def place(number):
        return f"{360 * rng.random():.7f},{-90 if number % 2 else 160 * rng.random() - 80:.7f}"

    write_rows(catalog, stars, place)


def count_lines(file):
    return sum(chunk.count(b"\n") for chunk in iter(lambda: file.read(1 << 16), b""))


def peak_mb(operands):
    command = ["bash", "-c", f'exec "$PROGRAM" match {operands} --radius 1']
    child = subprocess.Popen(command, env=ENV, stdout=subprocess.PIPE)
    lines = count_lines(child.stdout)
    _, status, usage = os.wait4(child.pid, 0)
    assert status == 0, status
    with open("a", "rb") as a, open("b", "rb") as b:
        assert lines == count_lines(a) + count_lines(b) - 1
    return usage.ru_maxrss / 1024


def check(write_catalog, *ways):
    peaks = []
    for stars in SMALL, LARGE:
        write_catalog("a", stars)
        write_catalog("b", stars)
        peaks.append([peak_mb(operands) for operands in ways])

    for operands, small, large in zip(ways, *peaks):
        report = f"{write_catalog.__name__}, {operands}: from {small:.0f} MB to {large:.0f} MB"
        print(report)
        assert large <= MAX_MB and large - small <= MAX_GROWTH_MB, report


check(whole_sky, "a b", "<(cat a) <(cat b)")
check(one_band, "a b")
check(half_at_a_placeholder, "a b")
check(half_at_a_pole, "a b")
