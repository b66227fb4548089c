#!/usr/bin/env python3
"""Checks that the built program, $PROGRAM, refuses a very long line without holding it."""
import os
import subprocess

LINE_MB, MAX_MB = 100, 50
ENV = {**os.environ, "STET_CORES": "2", "TMPDIR": os.getcwd()}


def write_catalog(before, filler, after):
    with open("a", "wb") as file:
        file.write(before)
        for _ in range(LINE_MB):
            file.write(filler * (1_000_000 // len(filler)))
        file.write(after)


def expect_refusal(operands, line_number, case):
    command = ["bash", "-c", f'exec "$PROGRAM" match {operands} --radius 1 > out 2> err']
    _, status, usage = os.wait4(subprocess.Popen(command, env=ENV).pid, 0)
    with open("err") as file:
        message = file.read()

    peak_mb = usage.ru_maxrss / 1024
    report = f"{case}, {operands}: {peak_mb:.0f} MB, {message}"
    assert peak_mb <= MAX_MB, report
    assert os.waitstatus_to_exitcode(status) == 1 and os.path.getsize("out") == 0, report
    assert f": line {line_number}: " in message, report


with open("b", "w") as file:
    file.write("id,ra,dec\n")

write_catalog(b"id,ra,dec\r", b"1,10.5,20.5\r", b"")
expect_refusal("a b", 1, "lines that end in CR alone")

# The header, a line within a core's part and the line before a part are each read by different code.
# Some of these would be good lines if they were short.
STAR = b"1,10.5,20.5\n"
for before, filler, after in [
    (b"id,ra,dec", b" ", b"\n" + STAR),
    (b"id,ra,dec\n", b"1,10.5,20.5\r", b""),
    (b"id,ra,dec\n" + STAR + b"2,10.5,20.5", b"0", b"\n" + STAR),
    (b"id,ra,dec\n" + STAR * 500_000, b" ", b"\n" + STAR),
    (b"id,ra,dec\n" + STAR * 500_000, b"\0", b""),
]:
    write_catalog(before, filler, after)
    for operands in "a b", "b a", "<(cat a) b":
        expect_refusal(operands, before.count(b"\n") + 1, (before[-12:], filler))
