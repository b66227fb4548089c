#!/usr/bin/env python3
"""Checks that picks by the built program, $PROGRAM, stay quick and small as the catalogs grow."""
import os
import random
import subprocess

# Each run takes a few seconds at most, or else hours if every row is measured against the others.
MAX_SECONDS = 60
MAX_MB, MAX_GROWTH_MB = 100, 16

# Each core has buffers of its own.
ENV = {**os.environ, "STET_CORES": "2", "TMPDIR": os.getcwd()}
rng = random.Random(1)


def whole_sky(file, stars):
    command = [ENV["PROGRAM"], "invent", file.name, "--stars", str(stars), "--mags"]
    subprocess.run(command, stdout=file, check=True)


def placeholders(file, stars):
    """Faint rows at 0,0 and a pole, and a bright star beside each. One row spoils the second."""
    places = ["0,0" if row % 2 else f"{rng.uniform(0, 360):.5f},-90" for row in range(10_000)]
    rows = "".join(f"9,{place},{rng.uniform(13, 40):.3f}\n" for place in places)
    file.write("id,ra,dec,mag\n1,0,0.003,8\n2,0,-89.997,8\n")
    for block in range(stars // len(places)):
        file.write(rows + "3,77,-90,12.999\n" * (block == 50))


def pick(write_catalog, stars):
    """Returns the number of picks, and the peak memory in MB."""
    for catalog in "ab":
        with open(catalog, "w") as file:
            write_catalog(file, stars)

    command = f'exec timeout {MAX_SECONDS} "$PROGRAM" pick a b -r 1 --clear 30 --contrast 5'
    child = subprocess.Popen(["bash", "-c", command], env=ENV, stdout=subprocess.PIPE)
    lines = sum(chunk.count(b"\n") for chunk in iter(lambda: child.stdout.read(1 << 16), b""))
    _, status, usage = os.wait4(child.pid, 0)
    assert status == 0, status
    return lines - 1, usage.ru_maxrss / 1024


def check(write_catalog):
    (_, small), (picks, large) = pick(write_catalog, 1_000_000), pick(write_catalog, 10_000_000)
    report = f"{write_catalog.__name__}: from {small:.0f} MB to {large:.0f} MB, and {picks} picks"
    print(report)
    assert large <= MAX_MB and large - small <= MAX_GROWTH_MB, report
    return picks


assert 7_000_000 < check(whole_sky) < 8_000_000
assert check(placeholders) == 1
