"""Writes four made-up scans of a 12-inch pipe into the current folder."""
import array
import math
import struct
import sys
import zlib

DOWNSTREAM, UPSTREAM, CLOCKWISE, COUNTERCLOCKWISE = range(4)
NO_COUPLING, NO_ECHO = 0xFFFF, 0xFFFE
CIRCUMFERENCE = 1018


def write_scan(path, circumference, origin, samples, lines, readings):
    """`origin` is (along, around). `samples` and `lines` are each (direction, spacing, count)."""
    words = array.array("H", readings)
    if sys.byteorder == "big":
        words.byteswap()
    body = struct.pack("<4sHiHBHHBHH", b"PWS1", circumference, *origin, *samples, *lines)
    body += words.tobytes()
    with open(path, "wb") as file:
        file.write(body + struct.pack("<I", zlib.crc32(body)))


def scan_wall(path, origin, samples, lines, probe):
    """Writes a scan of the 12-inch pipe.

    `probe(along, around)` gives the reading at the middle of each step.
    """
    readings = []
    for line in range(lines[2]):
        for sample in range(samples[2]):
            position = list(origin)
            for (direction, spacing, _), step in (lines, line), (samples, sample):
                sign = 1 if direction in (DOWNSTREAM, CLOCKWISE) else -1
                position[direction >= CLOCKWISE] += sign * (step + 0.5) * spacing
            readings.append(probe(position[0], position[1] % CIRCUMFERENCE))

    write_scan(path, CIRCUMFERENCE, origin, samples, lines, readings)


def wall(along, around):
    """A wall of 12.7 mm, with a pit at the top and another at the bottom."""
    thickness = 1270
    for pit_along, pit_around, depth, radius in (150, 5, 720, 45), (90, 520, 560, 60):
        apart = abs(around - pit_around)
        distance = math.hypot(along - pit_along, min(apart, CIRCUMFERENCE - apart))
        thickness -= depth * max(0, 1 - (distance / radius) ** 2)
    return round(thickness)


def scaly_wall(along, around):
    """The same wall, with scale beside the bottom pit that the probe can't read through."""
    return NO_COUPLING if 100 <= along < 140 and 500 <= around < 560 else wall(along, around)


if __name__ == "__main__":
    scan_wall("right.pws", (0, 0), (CLOCKWISE, 5, 80), (DOWNSTREAM, 5, 60), scaly_wall)
    scan_wall("bottom.pws", (300, 380), (UPSTREAM, 4, 75), (CLOCKWISE, 4, 70), scaly_wall)
    scan_wall("left.pws", (0, 10), (COUNTERCLOCKWISE, 6, 64), (DOWNSTREAM, 10, 28), scaly_wall)
    scan_wall("rescan.pws", (90, 490), (CLOCKWISE, 2, 40), (DOWNSTREAM, 2, 30), wall)
