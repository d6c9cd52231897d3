#!/usr/bin/env python3
"""Runs the built program with --gray on a 24-megapixel black-and-white photo, and compares all that
it writes with what the photo's PGM copy gets."""
import glob
import hashlib
import os
import random

from common import DIM, HEIGHT, RAISED, SIZE, WIDTH, are_same, attempt, run, write

SIX_BITS = bytes(byte & 0xFC for byte in range(256))


def make_levels():
    """One part has fewer bits, and another's contrast was raised."""
    rng = random.Random(1)
    for y in range(HEIGHT):
        noise = rng.randbytes(WIDTH)
        row = bytearray(noise.translate(DIM))
        if 320 <= y < 960:
            row[640:1920] = noise[640:1920].translate(SIX_BITS)
        if 3200 <= y < 3392:
            row[640:896] = noise[640:896].translate(RAISED)
        yield row


def report(*arguments, piped=None):
    return run("inspect", *arguments, piped=piped).split("\n")


def pictures(folder):
    return sorted(glob.glob("**/*.png", root_dir=folder, recursive=True))


levels = b"".join(make_levels())
pixels = bytearray(3 * len(levels))
for color in range(3):
    pixels[color::3] = levels
write("copy.pgm", b"P5 %d %d 255\n" % (WIDTH, HEIGHT) + levels)
ppm = b"P6\n# scan 14\n%d %d\n255\n" % (WIDTH, HEIGHT) + pixels
write("in.ppm", ppm)

for out, gaps, regions, contents, source, piped in [
    ("file", [], 1, ppm, ["in.ppm"], None),
    ("pipe", ["--gaps"], 2, pixels, ["-", "--size", SIZE], pixels),
]:
    expected = report("copy.pgm", *gaps, "--out", f"{out}-copy")
    assert sum(line.startswith("Region") for line in expected) == regions, expected
    assert report(*source, "--gray", *gaps, "--out", out, piped=piped) == [
        f"Picture: {SIZE} rgb, taken as gray",
        f"SHA-256: {hashlib.sha256(contents).hexdigest()}",
        *expected[2:],
    ]

    assert pictures(out) == pictures(f"{out}-copy") and len(pictures(out)) == 8 + 4 + 1
    for name in pictures(out):
        assert are_same(f"{out}/{name}", f"{out}-copy/{name}"), name

    run("join", out, "--out", f"{out}.back")
    with open(f"{out}.back", "rb") as file:
        assert file.read() == contents

# The last pixel's blue is one level off.
write("in.ppm", ppm[:-1] + bytes([ppm[-1] ^ 1]))
result = attempt("inspect", "in.ppm", "--gray", "--out", "tinted")
assert (result.returncode, result.stdout) == (1, b""), result
assert b"the pixel at x 6000, y 4000 has color" in result.stderr, result
assert not os.path.exists("tinted")
