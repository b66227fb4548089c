#!/usr/bin/env python3
"""Changes catalog B while the built program, $PROGRAM, waits for catalog A from a named pipe."""
import os
import signal
import subprocess

from helpers import start

SECOND = 1_000_000_000
TIME = 1_700_000_000 * SECOND
A = "id,ra,dec\n1,10,20\n"
B = "id,ra,dec\n7,10,20\n8,10,20.0001\n"
LIST = """catalog,id,counterpart,separation_arcsec,status
A,1,7,0.000000,ambiguous
B,7,1,0.000000,ambiguous
B,8,1,0.360000,ambiguous
"""
REFUSAL = 3, "", 'starmatch: "b.csv": it has changed since it was read\n'


def write_b(text, time):
    with open("b.csv", "w") as file:
        file.write(text)
    os.utime("b.csv", ns=(time, time))


def start_match(a, b):
    for pipe in "a.pipe", "b.pipe":
        os.utime(pipe, ns=(TIME, TIME))
    pipe = subprocess.PIPE
    return start(f"match {a} {b} --radius 1", stdout=pipe, stderr=pipe, text=True)


def feed(name, text, meanwhile=lambda: None):
    header, stars = text.split("\n", 1)
    with open(name, "w") as pipe:
        # These blank lines are more than a pipe holds. So by the time they're written, the program
        # has opened both catalogs, and is reading this one.
        print(header, (" " * 1023 + "\n") * 2048, file=pipe, flush=True)
        meanwhile()
        os.utime(name)  # A write does this too, on most systems.
        pipe.write(stars)


def finish(run):
    out, err = run.communicate()
    return run.returncode, out, err


def outcome(meanwhile):
    write_b(B, TIME)
    run = start_match("a.pipe", "b.csv")
    feed("a.pipe", A, meanwhile)
    return finish(run)


signal.alarm(120)  # Opening a pipe would wait forever for a program that has stopped.
os.mkfifo("a.pipe")
os.mkfifo("b.pipe")
assert outcome(lambda: None) == (0, LIST, "")

moved = B.replace("20.0001", "21.0001")
for text, time in [
    (B.replace("8,10,20.0001\n", ""), TIME),
    (B + "9,10,20\n", TIME),
    (moved, TIME - 2 * SECOND),
    (moved, TIME + 2 * SECOND),
]:
    assert outcome(lambda: write_b(text, time)) == REFUSAL, (text, time)

run = start_match("a.pipe", "b.pipe")
feed("a.pipe", A)
feed("b.pipe", B)
assert finish(run) == (0, LIST, "")
