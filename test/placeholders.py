#!/usr/bin/env python3
"""Checks that millions of rows at a placeholder cost the built program, $PROGRAM, little disk."""
import contextlib
import glob
import os
import random
import subprocess
import time

os.makedirs("spill", exist_ok=True)
SPILL = os.path.realpath("spill")
ENV = {**os.environ, "TMPDIR": SPILL}
rng = random.Random(1)


def write(catalog, places):
    with open(catalog, "w") as file:
        file.write("id,ra,dec\n")
        file.writelines(f"{row},{place}\n" for row, place in enumerate(places, 1))


def start(arguments):
    return subprocess.Popen(["bash", "-c", f'exec "$PROGRAM" {arguments} > /dev/null'], env=ENV)


def bytes_read():
    """This counts the children that have ended too."""
    with open("/proc/self/io") as file:
        return int(file.readline().removeprefix("rchar:"))


def check_reads(case, pole, radius, ra_of):
    """The time is in step with the rows if each is read no more often when there are more."""
    per_row = []
    for rows in 600_000, 3_000_000:
        write("a", (f"{ra_of(row):.9f},{pole}.0" for row in range(rows)))
        before = bytes_read()
        assert start(f"match a one --radius {radius}").wait() == 0
        per_row.append((bytes_read() - before) // rows)

    report = f"{case}, at {pole}: from {per_row[0]} to {per_row[1]} bytes read for each row"
    print(report, flush=True)
    assert 40 < per_row[1] <= 1.25 * per_row[0], report


def spilled_bytes(pid):
    """The temporary files have no names, so they're found among the open ones."""
    total = 0
    for path in glob.glob(f"/proc/{pid}/fd/*"):
        with contextlib.suppress(OSError):  # It may just have been closed.
            total += os.stat(path).st_size if os.readlink(path).startswith(SPILL) else 0
    return total


def check_space(case, rows, operands="a one"):
    for command, star_bytes in ("match -r 1", 20), ("match -r 30", 20), ("pick -r 1 --clear 30", 22):
        child, peak = start(f"{command} {operands}"), 0
        while child.poll() is None:
            peak = max(peak, spilled_bytes(child.pid))
            time.sleep(0.002)

        times = peak / (rows * star_bytes)
        report = f"{case}, {command} {operands}: {times:.2f} times the usual space"
        print(report, flush=True)
        assert child.returncode == 0 and 0 < times <= 5, report


write("one", ["10,20"])
check_reads("spread evenly", -90, 1, lambda row: row * 137.507764 % 360)
check_reads("in order", 90, 30, lambda row: row / 10_000)
check_reads("whole hours", 90, 1, lambda _: 15 * rng.randrange(24))
check_reads("narrow fields", -90, 30, lambda _: 20 * rng.randrange(18) + rng.random() / 100)
check_reads("ever nearer to zero", -90, 3600, lambda _: 360 / 2 ** rng.uniform(0, 36))

write("a", ["0,0"] * 10_000_000)
check_space("ten million rows at 0,0", 10_000_000)

ORDINARY = {
    "the whole sky": lambda ra, dec: (rng.uniform(0, 360), rng.uniform(-90, 90)),
    "its band": lambda ra, dec: (rng.uniform(0, 360), dec + rng.uniform(-0.02, 0.02)),
    "a dense field": lambda ra, dec: (ra + rng.uniform(-2, 2), dec + rng.uniform(-0.2, 0.2)),
}


def check_among(others, ra, dec):
    """A third of the rows are ordinary stars, which are too many for one tile."""
    places = [ORDINARY[others](ra, dec) for _ in range(400_000)]
    places += [(rng.uniform(0, 360) if abs(dec) == 90 else ra, dec) for _ in range(800_000)]
    rng.shuffle(places)
    write("a", (f"{ra % 360:.8f},{dec:.8f}" for ra, dec in places))
    for operands in "a one", "one <(cat a)":
        check_space(f"{ra},{dec} among stars of {others}", len(places), operands)


# These are at a corner of four tiles, on a band's edge, anywhere, and at each pole.
for ra, dec in (0, 0), (180, -60), (rng.uniform(0, 360), rng.uniform(-60, 60)):
    for others in ORDINARY:
        check_among(others, ra, dec)

for pole in -90, 90:
    check_among("the whole sky", 0, pole)
