#!/usr/bin/env python3
"""Checks that millions of rows at a placeholder cost the built program, $PROGRAM, little disk."""
import contextlib
import glob
import os
import random
import sys
import time

from helpers import start, write_places

os.makedirs("spill", exist_ok=True)
SPILL = os.path.realpath("spill")
rng = random.Random(1)


def spilled_bytes(pid):
    """The temporary files have no names, so they're found among the open ones."""
    total = 0
    for path in glob.glob(f"/proc/{pid}/fd/*"):
        with contextlib.suppress(OSError):  # It may just have been closed.
            total += os.stat(path).st_size if os.readlink(path).startswith(SPILL) else 0
    return total


def check_space(case, rows, operands="a one"):
    for command, star_bytes in ("match -r 1", 20), ("match -r 30", 20), ("pick -r 1 --clear 30", 22):
        child, peak = start(f"{command} {operands} > /dev/null", temp_folder=SPILL), 0
        while child.poll() is None:
            peak = max(peak, spilled_bytes(child.pid))
            time.sleep(0.002)

        times = peak / (rows * star_bytes)
        report = f"{case}, {command} {operands}: {times:.2f} times the usual space"
        print(report, flush=True)
        assert child.returncode == 0 and 0 < times <= 5, report


write_places("one", ["10,20"])
write_places("a", ["0,0"] * 10_000_000)
check_space("ten million rows at 0,0", 10_000_000)

ORDINARY = {
    "the whole sky": lambda ra, dec: (rng.uniform(0, 360), rng.uniform(-90, 90)),
    "its band": lambda ra, dec: (rng.uniform(0, 360), dec + rng.uniform(-0.02, 0.02)),
    "a dense field": lambda ra, dec: (ra + rng.uniform(-2, 2), dec + rng.uniform(-0.2, 0.2)),
}


def check_among(others, ra, dec):
    """A third of the rows are ordinary stars, which are too many for one tile."""
    places = [ORDINARY[others](ra, dec) for _ in range(400_000)]
    places += [(rng.uniform(0, 360) if abs(dec) == 90 else ra, dec) for _ in range(800_000)]
    rng.shuffle(places)
    write_places("a", (f"{ra % 360:.8f},{dec:.8f}" for ra, dec in places))
    for operands in "a one", "one <(cat a)":
        check_space(f"{ra},{dec} among stars of {others}", len(places), operands)


check_among("its band", 0, 0)
check_among("the whole sky", 0, 90)

# slow/placeholders.sh adds the rest. They're at a corner of four tiles, on a band's edge or anywhere.
if "--all" in sys.argv:
    check_among("the whole sky", 0, -90)
    for ra, dec in (0, 0), (180, -60), (rng.uniform(0, 360), rng.uniform(-60, 60)):
        for others in ORDINARY:
            check_among(others, ra, dec)
