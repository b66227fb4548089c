#!/usr/bin/env python3
"""Checks that rows at the same position don't take the built program, $PROGRAM, quadratic time."""
import os
import random
import subprocess

# Each case takes well under a second, or else minutes if every row is measured against the others.
MAX_SECONDS = 20
ENV = {**os.environ, "TMPDIR": os.getcwd()}
rng = random.Random(1)


def check(case, places):
    """Gives A and B every other row. Their ids are all different."""
    for catalog, first in ("a", 0), ("b", 1):
        with open(catalog, "w") as file:
            file.write("id,ra,dec\n")
            file.writelines(f"{row},{places[row]}\n" for row in range(first, len(places), 2))

    print(case, flush=True)
    command = [ENV["PROGRAM"], "match", "a", "b", "--radius", "1"]
    listing = subprocess.check_output(command, env=ENV, timeout=MAX_SECONDS)
    ids = sorted(int(line.split(b",")[1]) for line in listing.splitlines()[1:])
    assert ids == list(range(len(places))), case


check("two placeholders, mixed", rng.choices(["0,0", "0,0.01"], k=200_000))
check("a declination of -90 for a placeholder", [f"{row / 1000},-90" for row in range(200_000)])
