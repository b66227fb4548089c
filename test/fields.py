#!/usr/bin/env python3
"""Checks that the built program, $PROGRAM, lists just the whole sky's lines for a field, and that a
small field takes little temporary space and no more time."""
import math
import os
import resource
import subprocess

# Each core spills each catalog to a file of its own, so there are four files.
ENV = {**os.environ, "STET_CORES": "2", "TMPDIR": os.getcwd()}


def run(command):
    return subprocess.run(["bash", "-c", command], env=ENV, stdout=subprocess.PIPE, text=True)


def lines_of(arguments):
    result = run(f'"$PROGRAM" {arguments}')
    assert result.returncode == 0, arguments
    return result.stdout.splitlines()[1:]


def invent(stars):
    for catalog in "ab":
        lines_of(f"invent {catalog} --stars {stars} --mags > {catalog.upper()}")


def vector(ra, dec):
    ra, dec = math.radians(float(ra)), math.radians(float(dec))
    return math.cos(dec) * math.cos(ra), math.cos(dec) * math.sin(ra), math.sin(dec)


def check_lines():
    invent(100_000)
    vectors = {}
    for catalog in "AB":
        with open(catalog) as file:
            for number, ra, dec, _ in (line.split(",") for line in list(file)[1:]):
                vectors[catalog, number] = vector(ra, dec)

    # At these radii, many stars have a counterpart or a neighbor across the field's edge.
    for command, options, star_of in [
        ("match", "-r 1200", lambda line: tuple(line.split(",")[:2])),
        ("pick", "-r 1 --clear 1200 --contrast 1", lambda line: ("A", line.split(",")[0])),
    ]:
        whole = [(vectors[star_of(line)], line) for line in lines_of(f"{command} A B {options}")]
        for ra, dec, degrees in [(359, 40, 5), (0, 90, 5), (123, -87, 5), (200, 10, 120)]:
            target, chord = vector(ra, dec), 2 * math.sin(math.radians(degrees) / 2)
            expected = [line for star, line in whole if math.dist(star, target) <= chord]
            assert len(expected) > 30
            field = f"--around {ra},{dec} --within {degrees * 3600}"
            for operands in "A B", "/dev/stdin <(cat B)":
                arguments = f"{command} {operands} {options} {field} < <(cat A)"
                assert lines_of(arguments) == expected, arguments


def cpu_seconds(arguments, max_file_kb="unlimited"):
    """Returns none if the run fails, as it does when a file outgrows the limit."""
    before = resource.getrusage(resource.RUSAGE_CHILDREN)
    result = run(f'ulimit -c 0 -f {max_file_kb}; exec "$PROGRAM" {arguments} > /dev/null')
    after = resource.getrusage(resource.RUSAGE_CHILDREN)
    seconds = after.ru_utime + after.ru_stime - before.ru_utime - before.ru_stime
    return seconds if result.returncode == 0 else None


def check_cost():
    invent(11_111_111)  # A survey sees nine tenths of these.
    for command in "match A B -r 1", "pick A B -r 1 --clear 30":
        # The whole sky has a file of over 50 MB, and all four of a field's come to at most 4 MB.
        assert cpu_seconds(command, 50_000) is None
        whole = cpu_seconds(command)
        for target in "0,0", "83.8,-5.4", "0,90":
            field = cpu_seconds(f"{command} --around {target} --within 3600", 1000)
            print(f"{command}: {field} s around {target}, and {whole} s for the whole sky")
            assert field is not None and field <= whole


check_lines()
check_cost()
