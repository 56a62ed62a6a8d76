#!/usr/bin/env python3
"""Runs the built program on the largest plans."""
import os
import random
import re
import subprocess

from scans import CLOCKWISE, DOWNSTREAM, MOST, NO_ECHO, write_scan

NINES = 999_999_999


def run(arguments):
    command = [os.environ["PROGRAM"], "--thin-below", "8", "--map", os.devnull, *arguments.split()]
    return subprocess.run(command, capture_output=True, text=True)


def plan(arguments):
    """Returns the scope's three areas, and the cells of each job."""
    outcome = run(arguments)
    assert outcome.returncode == 0, outcome.stderr
    lines = outcome.stdout.split("\n\nScope: ")[1].splitlines()
    tally = [int(area) for area in re.findall(r"\d+", lines[1])]
    return tally, [re.split("  +", line)[1:] for line in lines[4:]]


def expect_padded(arguments, pad, reach):
    """Only the jobs' rectangles change, and each grows by no more than the pad and the reach allow."""
    tally, jobs = plan(f"{arguments} --plan {reach}x{reach}")
    padded_tally, padded_jobs = plan(f"{arguments} --plan {reach}x{reach} --pad {pad}")
    assert padded_tally == tally and [job[4:] for job in padded_jobs] == [job[4:] for job in jobs]
    assert padded_jobs != jobs
    for job, padded in zip(jobs, padded_jobs):
        for size, grown, spacing in zip(job[2:4], padded[2:4], job[5].split("x")):
            usable = reach - reach % int(spacing)
            assert int(size) <= int(grown) <= min(int(size) + 2 * pad, usable), (job, padded)


def a_speckled_pipe():
    """12 m at 4 mm, with thousands of specks and pits."""
    words = random.Random(1).choices([NO_ECHO, 400, 1270], [1, 1, 98], k=255 * 3000)
    write_scan("a", 1020, (0, 0), (CLOCKWISE, 4, 255), (DOWNSTREAM, 4, 3000), words)
    lost = 16 * words.count(NO_ECHO)
    tally, jobs = plan("a --plan 40x40")
    assert tally == [12_000 * 1020 - lost, lost, 0], tally
    assert all(int(job[2]) <= 40 and int(job[3]) <= 40 and job[5] == "4x4" for job in jobs)
    expect_padded("a", 5, 40)
    expect_padded("a", NINES, 400)

    # With this margin, every open patch is near all of the pipe and a long way past it.
    tally, jobs = plan(f"a --plan {NINES}x{NINES} --margin {NINES} --tolerate {NINES}")
    assert tally == [12_000 * 1020 - lost, lost, 0], tally
    assert len(jobs) == 3 and jobs[0][6] == jobs[1][6] and jobs[0][6].count("P") > 400


def the_most_jobs():
    """Only blocks with due metal count, and there are four billion without any."""
    write_scan("a", MOST, (0, 0), (CLOCKWISE, MOST, 1), (DOWNSTREAM, MOST, 1), [900])
    assert plan("a --plan 1x1") == ([MOST * MOST, 0, 0], [])

    tally, jobs = plan(f"a --plan 1x1 --scope -5000:{MOST},{MOST - 1}:1")
    assert tally == [2 * MOST, 10_000, 0] and len(jobs) == 10_000
    assert jobs[0] == ["-5000 to -4999", "0 to 1", "1", "1", "1", "1x1", "none"]

    # Each of these jobs already fills the reach.
    assert plan(f"a --plan 1x1 --scope -5000:{MOST},{MOST - 1}:1 --pad {NINES}") == (tally, jobs)

    for scope in "-10001:0,0:1", f"-{NINES}:{NINES}":
        outcome = run(f"a --plan 1x1 --scope {scope}")
        assert outcome.returncode == 2 and outcome.stdout == "" and "jobs" in outcome.stderr


def the_most_lowering():
    """Each job fills a reach whose length is prime, so its spacing along falls from the largest to 1."""
    write_scan("a", MOST, (0, 0), (CLOCKWISE, MOST, 1), (DOWNSTREAM, MOST, 1), [900])
    _, jobs = plan("a --plan 99991x65537 --scope -999910000:0")
    assert len(jobs) == 10_000 and all(job[5] == f"1x{MOST}" for job in jobs)


def the_widest_map():
    """Its stretch, which is the default scope, has more than nine digits."""
    for name, origin in ("a", -(2**31)), ("b", 2**31 - 1):
        write_scan(name, MOST, (origin, 0), (CLOCKWISE, MOST, 1), (DOWNSTREAM, 1, 1), [900])
    tally, jobs = plan(f"a b --plan {NINES}x{NINES}")
    assert tally == [2 * MOST, (2**32 - 2) * MOST, 0]
    assert [int(job[2]) for job in jobs] == [NINES] * 3 + [NINES - 1, 2**32 - 4 * NINES - 1]

    # A lone square at the datum takes the whole reach, with the odd millimeter downstream.
    _, jobs = plan(f"a b --plan {NINES - 1}x{NINES} --scope 0:1,0:1 --pad {NINES}")
    assert [job[:5] for job in jobs] == [
        ["-499999998 to 500000000", "all the way", f"{NINES - 1}", f"{MOST}", "1"]
    ]


def the_most_patches_in_a_line():
    """Every other reading of the longest strip is a pit, and each is near two jobs at most."""
    words = [400 if line % 2 == 0 else 900 for line in range(MOST)]
    write_scan("a", 2, (0, 0), (CLOCKWISE, 1, 1), (DOWNSTREAM, 1, MOST), words)
    tally, jobs = plan("a --plan 8x2 --margin 1")
    assert tally == [MOST, MOST, 0] and len(jobs) == 8193
    assert jobs[0] == ["0 to 8", "1 to 2", "8", "1", "8", "1x1", "P1, P2, P3, P4, P5"]
    assert jobs[1] == ["-1 to 0", "all the way", "1", "2", "2", "1x1", "P1"]


a_speckled_pipe()
the_most_jobs()
the_most_lowering()
the_widest_map()
the_most_patches_in_a_line()
