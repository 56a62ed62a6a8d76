#!/usr/bin/env python3
"""Runs the built program on a 12 m pipe, whose scans are so out of line that its rings are 1 mm."""
import os
import re
import subprocess

from scans import CLOCKWISE, DOWNSTREAM, scan_wall


def grooved(_along, around):
    return 600 if around < 30 or around > 988 else 1270


# 48 scans of 4 by 4 mm readings. Each strip starts 1 mm further along than the last, and each
# meter 1 mm further around, so the grid has 12,043 rings.
names = []
for meter in range(12):
    for strip in range(4):
        names.append(f"{meter}-{strip}.pws")
        origin = (meter * 1000 + strip, strip * 253 + meter % 4)
        scan_wall(names[-1], origin, (CLOCKWISE, 4, 70), (DOWNSTREAM, 4, 260), grooved)

command = [os.environ["PROGRAM"], "--thin-below", "8", "--map", "map.csv", *names]
report = subprocess.run(command, check=True, stdout=subprocess.PIPE, text=True).stdout
assert "Patches thinner than 8.00 mm: 1\n" in report, report
# A reading is thin if its middle is in the groove, so the first begins at 987 and the last ends at 31.
assert re.search(r"P1 +6\.00 +0, 0 +0 to 12043 +987 over top to 31 +12043 +62 ", report), report

with open("map.csv") as file:
    next(file)
    area = 0
    for line in file:
        along_from, along_to, around_from, around_to, _ = line.split(",", 4)
        area += (int(along_to) - int(along_from)) * (int(around_to) - int(around_from))
assert area == 12043 * 1018, area
