"""What the scripts share: writing catalogs, and running and measuring the built program, $PROGRAM."""
import itertools
import os
import subprocess
from collections import namedtuple


def write_catalog(path, rows, header="id,ra,dec"):
    rows = iter(rows)
    with open(path, "w") as file:
        file.write(f"{header}\n")
        while batch := list(itertools.islice(rows, 1000)):  # A write for each row is much slower.
            file.write("\n".join(batch) + "\n")


def write_places(path, places):
    """Each place is the text "ra,dec". The ids count up from 1."""
    write_catalog(path, (f"{number},{place}" for number, place in enumerate(places, 1)))


def invent(survey, stars, options=""):
    """Writes a made-up catalog to the file that's named `survey`, which is a or b in either case."""
    lines_of(f"invent {survey.lower()} --stars {stars} {options} > {survey}")


def start(arguments, cores=None, temp_folder=os.getcwd(), ulimit=None, max_seconds=None, **streams):
    """Bash reads the arguments, so they may have redirections, and pipes such as <(cat a)."""
    settings = {"STET_CORES": cores, "TMPDIR": temp_folder}
    env = os.environ | {name: str(value) for name, value in settings.items() if value}
    limits = f"ulimit -c 0 {ulimit} &&" if ulimit else ""
    timeout = f"timeout {max_seconds}" if max_seconds else ""
    command = f'{limits} exec {timeout} "$PROGRAM" {arguments}'
    return subprocess.Popen(["bash", "-c", command], env=env, **streams)


def lines_of(arguments, **options):
    """Returns the lines that a run prints, including the header. It has to succeed."""
    child = start(arguments, stdout=subprocess.PIPE, text=True, **options)
    output, _ = child.communicate()
    assert child.returncode == 0, f"{arguments}: exit code {child.returncode}"
    return output.splitlines()


Run = namedtuple("Run", "exit_code line_count cpu_seconds peak_mb")


def measure(arguments, **options):
    """Returns how a run ended, and what it cost. Its lines are counted, and not kept."""
    child = start(arguments, stdout=subprocess.PIPE, **options)
    line_count = count_lines(child.stdout)
    _, status, usage = os.wait4(child.pid, 0)
    exit_code = os.waitstatus_to_exitcode(status)
    return Run(exit_code, line_count, usage.ru_utime + usage.ru_stime, usage.ru_maxrss / 1024)


def count_lines(file):
    return sum(chunk.count(b"\n") for chunk in iter(lambda: file.read(1 << 16), b""))
