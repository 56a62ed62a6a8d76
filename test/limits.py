#!/usr/bin/env python3
"""Runs the built program at the limits of the scan format, and checks every line that it writes."""
import os
import re
import subprocess

from scans import CLOCKWISE, COUNTERCLOCKWISE, DOWNSTREAM, UPSTREAM
from scans import MOST, NO_ECHO, THICKEST, write_scan


def map_line(along, around, word, name, line, sample):
    """`line` and `sample` count from 0."""
    reading = "no_echo," if word == NO_ECHO else f"valid,{word // 100}.{word % 100:02}"
    return f"{along[0]},{along[1]},{around[0]},{around[1]},{reading},{name},{line + 1},{sample + 1}"


def check(names, limit, map_lines, findings):
    """`findings` are the report's rows, with a | between columns."""
    command = [os.environ["PROGRAM"], "--thin-below", limit, "--map", "map.csv", *names]
    report = subprocess.run(command, check=True, stdout=subprocess.PIPE, text=True).stdout
    rows = [re.sub("  +", "|", row) for row in report.splitlines() if re.match(r"[PR]\d", row)]
    assert rows == findings, report

    with open("map.csv", newline="") as file:
        written = file.read().split("\n")[1:-1]
    assert len(written) == len(map_lines), (len(written), len(map_lines))
    for got, expected in zip(written, map_lines):
        assert got == expected, (got, expected)


def the_most_lines():
    """The longest possible scan, with every thickness, runs outward from each extreme origin."""
    words = list(range(THICKEST, -1, -1)) + [NO_ECHO] * 255
    thin, lost = (THICKEST + 1) * MOST, 255 * MOST  # Their lengths.
    for origin, direction, sign in (2**31 - 1, DOWNSTREAM, 1), (-(2**31), UPSTREAM, -1):

        def span(near, far):
            return sorted((origin + sign * near, origin + sign * far))

        def box(near, far):
            low, high = span(near, far)
            return f"{low} to {high}|all the way|{far - near}|{MOST}|{(far - near) * MOST}"

        write_scan("a", MOST, (origin, 0), (CLOCKWISE, MOST, 1), (direction, MOST, MOST), words)
        lines = [
            map_line(span(line * MOST, (line + 1) * MOST), (0, MOST), word, "a", line, 0)
            for line, word in enumerate(words)
        ]
        findings = [
            f"P1|0.00|{span(thin - MOST, thin)[0]}, 0|{box(0, thin)}|open|a",
            f"R1|lost contact|{box(thin, thin + lost)}|a",
        ]
        check(["a"], "652.80", lines[::sign], findings)


def the_most_samples():
    """A ring of 1 mm samples runs counterclockwise, and its last one is over the top."""
    words = [THICKEST] * MOST
    words[0], words[MOST - 2], words[MOST - 1], words[40_000] = 3, 1, 2, NO_ECHO
    write_scan("a", MOST, (0, MOST - 1), (COUNTERCLOCKWISE, 1, MOST), (DOWNSTREAM, 7, 1), words)
    samples = [*range(MOST - 2, -1, -1), MOST - 1]
    lines = [map_line((0, 7), (at, at + 1), words[s], "a", 0, s) for at, s in enumerate(samples)]
    findings = [
        "P1|0.01|0, 0|0 to 7|65533 over top to 1|7|3|21|open|a",
        "R1|lost contact|0 to 7|25533 to 25534|7|1|7|a",
    ]
    check(["a"], "652.79", lines, findings)


def more_readings_than_16_bits_count():
    """Samples run along the pipe here, and no two nearby readings are equal."""
    words = [1000 + at % 60_001 for at in range(300 * 400)]
    words[-2] = 499
    write_scan("a", 800, (0, 0), (DOWNSTREAM, 3, 300), (CLOCKWISE, 2, 400), words)
    lines = [
        map_line((3 * s, 3 * s + 3), (2 * n, 2 * n + 2), words[300 * n + s], "a", n, s)
        for s in range(300)
        for n in range(400)
    ]
    check(["a"], "5", lines, ["P1|4.99|894, 798|894 to 897|798 to 800|3|2|6|closed|a"])


def the_widest_gap():
    for name, origin in ("a", -(2**31)), ("b", 2**31 - 1):
        write_scan(name, MOST, (origin, 0), (CLOCKWISE, MOST, 1), (DOWNSTREAM, 1, 1), [900])
    low, high = -(2**31) + 1, 2**31 - 1
    lines = [
        map_line((low - 1, low), (0, MOST), 900, "a", 0, 0),
        f"{low},{high},0,{MOST},not_scanned,,,,",
        map_line((high, high + 1), (0, MOST), 900, "b", 0, 0),
    ]
    gap = f"R1|not scanned|{low} to {high}|all the way|4294967294|65535|281470681612290"
    check(["a", "b"], "5", lines, [gap])


def the_largest_readings():
    """Their sizes need all of 32 bits. The largest doesn't clear the next, or a thin ring."""
    write_scan("a", MOST, (0, 0), (CLOCKWISE, MOST, 1), (DOWNSTREAM, MOST, 1), [900])
    for side in MOST - 1, 1:
        write_scan("b", MOST, (0, 0), (CLOCKWISE, MOST, 1), (DOWNSTREAM, side, 1), [NO_ECHO])
        lines = [f"0,{side},0,{MOST},unconfirmed,9.00,a,1,1", f"{side},{MOST},0,{MOST},valid,9.00,a,1,1"]
        area = f"R1|lost contact|0 to {side}|all the way|{side}|{MOST}|{side * MOST}|b"
        check(["a", "b"], "5", lines, [area])


def a_ring_between_long_strips():
    """The finest ring and the most lines meet. With shared columns, that's 8 billion cells."""
    write_scan("up", MOST, (0, 7), (CLOCKWISE, 1, 1), (UPSTREAM, 1, MOST), [400] * MOST)
    write_scan("ring", MOST, (0, 0), (CLOCKWISE, 1, MOST), (DOWNSTREAM, 1, 1), [400] * MOST)
    write_scan("down", MOST, (1, 7), (CLOCKWISE, 1, 1), (DOWNSTREAM, 1, MOST), [400] * MOST)
    lines = []
    for at in range(-MOST, MOST + 1):
        if at == 0:
            lines += [map_line((0, 1), (s, s + 1), 400, "ring", 0, s) for s in range(MOST)]
        else:
            lines += [
                f"{at},{at + 1},0,7,not_scanned,,,,",
                map_line((at, at + 1), (7, 8), 400, "up" if at < 0 else "down", abs(at) - 1, 0),
                f"{at},{at + 1},8,{MOST},not_scanned,,,,",
            ]
    findings = [
        "P1|4.00|-65535, 7|-65535 to 65536|all the way|131071|65535|196605|open|up, ring, down",
        "R1|not scanned|-65535 to 0|8 over top to 7|65535|65534|4294770690",
        "R2|not scanned|1 to 65536|8 over top to 7|65535|65534|4294770690",
    ]
    check(["up", "ring", "down"], "5", lines, findings)


def more_scans_than_8_bits_count():
    names = [f"s{at}" for at in range(300)]
    words = [900] * 297 + [400, 300, 900]
    for at, name in enumerate(names):
        write_scan(name, 10, (at, 0), (CLOCKWISE, 10, 1), (DOWNSTREAM, 1, 1), [words[at]])
    lines = [map_line((at, at + 1), (0, 10), words[at], names[at], 0, 0) for at in range(300)]
    check(names, "5", lines, ["P1|3.00|298, 0|297 to 299|all the way|2|10|20|closed|s297, s298"])


the_most_lines()
the_most_samples()
more_readings_than_16_bits_count()
the_widest_gap()
the_largest_readings()
a_ring_between_long_strips()
more_scans_than_8_bits_count()
