#!/usr/bin/env python3
"""Finds the two pasted parts of a 24-megapixel picture, from a file and from a pipe."""
import hashlib
import re

from common import SIZE, are_same, pasted_rows, run, write

pixels = b"".join(pasted_rows())
write("in.rgb", pixels)

report = run("inspect", "in.rgb", "--size", SIZE, "--out", "out")
assert re.findall("^Region .*", report, re.M) == [
    "Region 1: 800 tiles within x 640 to 1919, y 320 to 959",
    "Region 2: 486 tiles within x 3008 to 3871, y 2016 to 2591",
], report
assert report.count("the low 3 bits copy the high bits") == 3, report
assert report.count("as if enlarged about 3.0 times") == 2, report
assert hashlib.sha256(pixels).hexdigest() in report

# A pipe is read whole, and has to give the same answers.
assert run("inspect", "-", "--size", SIZE, "--out", "piped", piped=pixels) == report
assert are_same("out/map.png", "piped/map.png")
