#!/usr/bin/env python3
"""Checks that the built program, $PROGRAM, lists just the whole sky's lines for a field, and that a
small field takes little temporary space and no more time."""
import math

from helpers import invent, lines_of, measure

# Each core spills each catalog to a file of its own, so there are four files.
CORES = 2


def vector(ra, dec):
    ra, dec = math.radians(float(ra)), math.radians(float(dec))
    return math.cos(dec) * math.cos(ra), math.cos(dec) * math.sin(ra), math.sin(dec)


def check_lines():
    vectors = {}
    for catalog in "AB":
        invent(catalog, 100_000, "--mags")
        with open(catalog) as file:
            for number, ra, dec, _ in (line.split(",") for line in list(file)[1:]):
                vectors[catalog, number] = vector(ra, dec)

    # At these radii, many stars have a counterpart or a neighbor across the field's edge.
    for command, options, star_of in [
        ("match", "-r 1200", lambda line: tuple(line.split(",")[:2])),
        ("pick", "-r 1 --clear 1200 --contrast 1", lambda line: ("A", line.split(",")[0])),
    ]:
        lines = lines_of(f"{command} A B {options}", cores=CORES)[1:]
        whole = [(vectors[star_of(line)], line) for line in lines]
        for ra, dec, degrees in [(359, 40, 5), (0, 90, 5), (123, -87, 5), (200, 10, 120)]:
            target, chord = vector(ra, dec), 2 * math.sin(math.radians(degrees) / 2)
            expected = [line for star, line in whole if math.dist(star, target) <= chord]
            assert len(expected) > 30
            field = f"--around {ra},{dec} --within {degrees * 3600}"
            for operands in "A B", "/dev/stdin <(cat B)":
                arguments = f"{command} {operands} {options} {field} < <(cat A)"
                assert lines_of(arguments, cores=CORES)[1:] == expected, arguments


def check_cost():
    for survey in "AB":
        invent(survey, 11_111_111, "--mags")  # A survey sees nine tenths of these.

    for command in "match A B -r 1", "pick A B -r 1 --clear 30":
        # The whole sky has a file of over 50 MB, and all four of a field's come to at most 4 MB. A
        # run fails if a file outgrows its limit, which is in KB.
        assert measure(f"{command} > /dev/null", cores=CORES, ulimit="-f 50000").exit_code != 0
        whole = measure(f"{command} > /dev/null", cores=CORES)
        for target in "0,0", "83.8,-5.4", "0,90":
            arguments = f"{command} --around {target} --within 3600"
            field = measure(f"{arguments} > /dev/null", cores=CORES, ulimit="-f 1000")
            print(f"{arguments}: {field.cpu_seconds} s, and {whole.cpu_seconds} s for the whole sky")
            assert field.exit_code == whole.exit_code == 0
            assert field.cpu_seconds <= whole.cpu_seconds


check_lines()
check_cost()
