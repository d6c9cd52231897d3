#!/usr/bin/env python3
"""Inspects 24-megapixel pictures that were stretched as a whole, one of them clipped at both
ends."""
import random

from common import HEIGHT, SIZE, WIDTH, run


def report_on_slope(levels):
    """Inspects a picture in which each tile has a run of 16 of these levels."""
    noise = random.Random(2).randbytes(WIDTH * 3 * 32)
    with open("slope.rgb", "wb") as file:
        for top in range(0, HEIGHT, 32):
            first = top // 32 % (len(levels) - 15)
            band = noise.translate(bytes(levels[first + i % 16] for i in range(256)))
            file.write(band[:WIDTH * 3 * (HEIGHT - top)])
    return run("inspect", "slope.rgb", "--size", SIZE, "--out", f"{len(levels)}")


for levels, heading in [
    ([round(u * 255 / 31) for u in range(32)], "rounded, as if stretched from 5 bits"),
    ([u * 255 // 63 for u in range(64)], "rounded down, as if stretched from 6 bits"),
    ([0] + list(range(1, 256, 4)) + [255], "always 01, as if stretched from 6 bits"),
]:
    report = report_on_slope(levels)
    assert report.count(heading) == 3 and "No region was found" in report, report
