#!/usr/bin/env python3
"""Checks that the built program, $PROGRAM, refuses a very long line without holding it."""
import os

from helpers import measure, write_catalog

LINE_MB, MAX_MB = 100, 50
CORES = 2


def write_long_line(before, filler, after):
    with open("a", "wb") as file:
        file.write(before)
        for _ in range(LINE_MB):
            file.write(filler * (1_000_000 // len(filler)))
        file.write(after)


def expect_refusal(operands, line_number, case):
    run = measure(f"match {operands} --radius 1 > out 2> err", cores=CORES)
    with open("err") as file:
        message = file.read()

    report = f"{case}, {operands}: {run.peak_mb:.0f} MB, {message}"
    assert run.peak_mb <= MAX_MB, report
    assert run.exit_code == 1 and os.path.getsize("out") == 0, report
    assert f": line {line_number}: " in message, report


write_catalog("b", [])

write_long_line(b"id,ra,dec\r", b"1,10.5,20.5\r", b"")
expect_refusal("a b", 1, "lines that end in CR alone")

# The header, a line within a core's part and the line before a part are each read by different code.
# Some of these would be good lines if they were short.
STAR = b"1,10.5,20.5\n"
for before, filler, after in [
    (b"id,ra,dec", b" ", b"\n" + STAR),
    (b"id,ra,dec\n", b"1,10.5,20.5\r", b""),
    (b"id,ra,dec\n" + STAR + b"2,10.5,20.5", b"0", b"\n" + STAR),
    (b"id,ra,dec\n" + STAR * 500_000, b" ", b"\n" + STAR),
    (b"id,ra,dec\n" + STAR * 500_000, b"\0", b""),
]:
    write_long_line(before, filler, after)
    for operands in "a b", "b a", "<(cat a) b":
        expect_refusal(operands, before.count(b"\n") + 1, (before[-12:], filler))
