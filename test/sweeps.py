#!/usr/bin/env python3
"""Checks that a large scan takes about as long whichever way it's swept, and gives the same report."""
import array
import os
import resource
import subprocess

from scans import CIRCUMFERENCE, CLOCKWISE, DOWNSTREAM, UPSTREAM, write_scan

LENGTH = 12_000
USUAL = (CLOCKWISE, DOWNSTREAM)  # The directions of the samples, and of the lines.
MOST_RATIO = 1.5
TRIES = 4


def run(sweep, word):
    """Returns the processor's seconds and the report, for an even wall at 1 by 1 mm."""
    origin = (LENGTH if UPSTREAM in sweep else 0, 0)
    samples, lines = [(way, 1, CIRCUMFERENCE if way >= CLOCKWISE else LENGTH) for way in sweep]
    readings = array.array("H", [word]) * (LENGTH * CIRCUMFERENCE)
    write_scan("wall.pws", CIRCUMFERENCE, origin, samples, lines, readings)

    command = [os.environ["PROGRAM"], "--thin-below", "8", "--map", os.devnull, "wall.pws"]
    before = resource.getrusage(resource.RUSAGE_CHILDREN).ru_utime
    report = subprocess.run(command, check=True, stdout=subprocess.PIPE).stdout
    return resource.getrusage(resource.RUSAGE_CHILDREN).ru_utime - before, report


def expect_as_usual(sweeps, word):
    """Other work on the machine can slow a run, so after a slow one both sweeps are timed again."""
    usual, usual_report = run(USUAL, word)
    for sweep in sweeps:
        for _ in range(TRIES):
            seconds, report = run(sweep, word)
            assert report == usual_report, (sweep, report)
            if seconds <= MOST_RATIO * usual:
                break
            usual, _ = run(USUAL, word)
        else:
            raise AssertionError(f"{sweep} took {seconds:.1f} s at {word}, against {usual:.1f} s")


every_way = [(a, b) for a in range(4) for b in range(4) if (a >= CLOCKWISE) != (b >= CLOCKWISE)]
expect_as_usual([sweep for sweep in every_way if sweep != USUAL], 1270)
expect_as_usual([(DOWNSTREAM, CLOCKWISE)], 400)
