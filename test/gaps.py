#!/usr/bin/env python3
"""Runs the built program with --gaps on 24-megapixel pictures whose contrast was raised, in a
part or as a whole."""
import glob
import random
import re

from common import DIM, HEIGHT, RAISED, WIDTH, are_same, run


def write_picture(rest, part):
    """The part is 8 by 6 tiles."""
    rng = random.Random(1)
    with open("in.ppm", "wb") as file:
        file.write(b"P6 %d %d 255\n" % (WIDTH, HEIGHT))
        for y in range(HEIGHT):
            noise = rng.randbytes(WIDTH * 3)
            row = bytearray(noise.translate(rest))
            if 3200 <= y < 3392:
                row[640 * 3:896 * 3] = noise[640 * 3:896 * 3].translate(part)
            file.write(row)


def check_region(report, heading):
    expected = "Region 1: 48 tiles within x 640 to 895, y 3200 to 3391\n"
    for color in ["red", "green", "blue"]:
        expected += f"  {color} gaps: {heading}\n"
        expected += "    48 tiles, 49152 pixels; 10 levels: 102 105 108 111 114 117 120 123 ...\n"
    assert expected in report and len(re.findall("^Region", report, re.M)) == 1, report


write_picture(DIM, RAISED)
assert "No region was found" in run("inspect", "in.ppm", "--out", "without")
report = run("inspect", "in.ppm", "--gaps", "--out", "raised")
assert report.count("gaps: levels used 32, skipped 0, unsettled 0") == 3, report
check_region(report, "skips levels that the rest uses")

names = glob.glob("*/*.png", root_dir="without") + ["manifest.json"]
assert len(names) == 24 + 4 + 1
for name in names:
    assert are_same(f"without/{name}", f"raised/{name}"), name
run("join", "raised", "--out", "back.ppm")
assert are_same("in.ppm", "back.ppm")

write_picture(RAISED, DIM)
check_region(run("inspect", "in.ppm", "--gaps", "--out", "dim"), "uses levels that the rest skips")

write_picture(RAISED, RAISED)
report = run("inspect", "in.ppm", "--gaps", "--out", "whole")
assert report.count("gaps: levels used 22, skipped 10, unsettled 0") == 3, report
assert "No region was found" in report, report
