#!/usr/bin/env python3
"""Checks that rows at a pole take the built program, $PROGRAM, work in step with their number."""
import random

from helpers import start, write_places

rng = random.Random(1)


def bytes_read():
    """This counts the children that have ended too."""
    with open("/proc/self/io") as file:
        return int(file.readline().removeprefix("rchar:"))


def check_reads(case, pole, radius, ra_of):
    """The time is in step with the rows if each is read no more often when there are more."""
    per_row = []
    for rows in 600_000, 3_000_000:
        write_places("a", (f"{ra_of(row):.9f},{pole}.0" for row in range(rows)))
        before = bytes_read()
        assert start(f"match a one --radius {radius} > /dev/null").wait() == 0
        per_row.append((bytes_read() - before) // rows)

    report = f"{case}, at {pole}: from {per_row[0]} to {per_row[1]} bytes read for each row"
    print(report, flush=True)
    assert 40 < per_row[1] <= 1.25 * per_row[0], report


write_places("one", ["10,20"])
check_reads("spread evenly", -90, 1, lambda row: row * 137.507764 % 360)
check_reads("in order", 90, 30, lambda row: row / 10_000)
check_reads("whole hours", 90, 1, lambda _: 15 * rng.randrange(24))
check_reads("narrow fields", -90, 30, lambda _: 20 * rng.randrange(18) + rng.random() / 100)
check_reads("ever nearer to zero", -90, 3600, lambda _: 360 / 2 ** rng.uniform(0, 36))
