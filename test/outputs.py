#!/usr/bin/env python3
"""Sends the map and the report to every pair of places, some of which are one file.

A run that succeeds has to leave both where they were asked for. One that can't has to say so, and
change nothing.
"""
import itertools
import os
import subprocess
import tempfile
from pathlib import Path

from scans import CLOCKWISE, DOWNSTREAM, scan_wall

HEADER = "along_from_mm,along_to_mm,around_from_mm,around_to_mm,state,thickness_mm,scan,line,sample\n"

# Each name, and the file that it leads to.
FILES = {
    "a": "a",
    "folder/../a": "a",
    "soft": "a",
    "hard": "a",
    "folder/a": "folder/a",
    "new": "new",
    "dangling": "new",
    os.devnull: None,
}


def set_up():
    scan_wall("scan", (0, 0), (CLOCKWISE, 10, 2), (DOWNSTREAM, 10, 2), lambda *_: 400)
    os.mkdir("folder")
    for name in "a", "folder/a":
        Path(name).write_text(HEADER + "earlier\n")
    os.symlink("a", "soft")
    os.link("a", "hard")
    os.symlink("new", "dangling")


def run(map_name, stdout):
    command = [os.environ["PROGRAM"], "--thin-below", "5", "--map", map_name, "scan"]
    return subprocess.run(command, stdout=stdout, stderr=subprocess.PIPE, text=True)


def contents():
    return {name: Path(name).read_text() for name in FILES if os.path.isfile(name)}


def check(map_name, report_name, mode):
    with open(report_name, mode) as stdout:
        before = contents()
        outcome = run(map_name, stdout)
    after, case = contents(), (map_name, report_name, mode, outcome)

    if FILES[map_name] and FILES[map_name] == FILES[report_name]:
        assert outcome.returncode == 2 and "--map" in outcome.stderr and after == before, case
        return

    assert outcome.returncode == 0, case
    if FILES[map_name]:
        assert after[map_name] == the_map, case
    if FILES[report_name]:
        assert after[report_name] == before[report_name] + the_report, case


set_up()
the_report = run("map.csv", subprocess.PIPE).stdout
the_map = Path("map.csv").read_text()
assert "\nP1 " in the_report and ",valid,4.00,scan," in the_map

top = os.getcwd()
for case in itertools.product(FILES, FILES, "wa"):
    os.chdir(tempfile.mkdtemp(dir=top))
    set_up()
    check(*case)
