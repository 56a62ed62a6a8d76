"""Gives the scripts the example's writer of scan files, and the format's constants."""
import os
import sys

sys.path.insert(0, os.path.join(os.path.dirname(__file__), "..", "examples"))
from make_scans import CLOCKWISE, COUNTERCLOCKWISE, DOWNSTREAM, UPSTREAM
from make_scans import CIRCUMFERENCE, NO_ECHO, scan_wall, write_scan

MOST = 0xFFFF  # The largest circumference, spacing and count.
THICKEST = 0xFEFF
