#!/usr/bin/env python3
"""Runs the built program on a 24-megapixel picture with two pasted parts, and checks the files
that it writes with a PNG decoder that shares nothing with it. Then runs it on pictures of that
size that were stretched as a whole, one of them clipped at both ends."""
import filecmp
import hashlib
import json
import os
import random
import re
import struct
import subprocess
import zlib

WIDTH, HEIGHT = 6001, 4001


def make_rows():
    rng = random.Random(1)
    rows = [bytearray(rng.randbytes(WIDTH * 3)) for _ in range(HEIGHT)]

    five_bits = bytes(level & 0xF8 | level >> 5 for level in range(256))
    for row in rows[320:960]:
        row[640 * 3:1920 * 3] = row[640 * 3:1920 * 3].translate(five_bits)

    for top in range(2001, 2601, 3):
        tripled = b"".join(rng.randbytes(3) * 3 for _ in range(300))
        for row in rows[top:top + 3]:
            row[3000 * 3:3900 * 3] = tripled
    return rows


def read_png(path):
    """Returns the width, the height and the rows."""
    with open(path, "rb") as file:
        data = file.read()
    assert data[:8] == b"\x89PNG\r\n\x1a\n"
    at, parts = 8, []
    while at < len(data):
        size, name = struct.unpack_from(">I4s", data, at)
        end = at + 8 + size
        assert zlib.crc32(data[at + 4:end]) == struct.unpack_from(">I", data, end)[0]
        if name == b"IDAT":
            parts.append(data[at + 8:end])
        at = end + 4
    width, height = struct.unpack_from(">II", data, 16)
    lines = zlib.decompress(b"".join(parts))
    size = len(lines) // height
    assert lines[::size] == bytes(height)
    return width, height, [lines[y * size + 1:(y + 1) * size] for y in range(height)]


def run(*arguments):
    return subprocess.check_output([os.environ["PROGRAM"], *arguments], text=True)


rows = make_rows()
with open("in.rgb", "wb") as file:
    file.writelines(rows)

report = run("inspect", "in.rgb", "--size", f"{WIDTH}x{HEIGHT}", "--out", "out")
assert re.findall("^Region .*", report, re.M) == [
    "Region 1: 800 tiles within x 640 to 1919, y 320 to 959",
    "Region 2: 486 tiles within x 3008 to 3871, y 2016 to 2591",
], report
assert report.count("the low 3 bits copy the high bits") == 3, report
assert report.count("as if enlarged about 3.0 times") == 2, report

run("join", "out", "--out", "back.rgb")
assert filecmp.cmp("in.rgb", "back.rgb", shallow=False)

for channel, name in enumerate(["red", "green", "blue"]):
    for bit in range(8):
        width, height, plane = read_png(f"out/planes/{name}-{bit}.png")
        assert (width, height) == (WIDTH, HEIGHT)
        for y in [0, 500, HEIGHT - 1]:
            shown = "".join(f"{byte:08b}" for byte in plane[y])[:WIDTH]
            assert shown == "".join(str(level >> bit & 1) for level in rows[y][channel::3])

for top, row_name in enumerate(["even", "odd"]):
    for left, column_name in enumerate(["even", "odd"]):
        _, _, phase = read_png(f"out/alternating/{row_name}-rows-{column_name}-columns.png")
        for channel in range(3):
            expected = [row[left * 3 + channel::6] for row in rows[top::2]]
            assert [row[channel::3] for row in phase] == expected

assert read_png("out/map.png")[:2] == (WIDTH, HEIGHT)

# A pipe is read whole, and has to give the same answers.
pixels = b"".join(rows)
assert hashlib.sha256(pixels).hexdigest() in report
piped = [os.environ["PROGRAM"], "inspect", "-", "--size", f"{WIDTH}x{HEIGHT}", "--out", "piped"]
assert subprocess.check_output(piped, input=pixels).decode() == report
assert filecmp.cmp("out/map.png", "piped/map.png", shallow=False)

# Earlier versions saved no checkpoints.
with open("out/manifest.json") as file:
    manifest = json.load(file)
del manifest["checkpoints"]
with open("out/manifest.json", "w") as file:
    json.dump(manifest, file)
run("join", "out", "--out", "again.rgb")
assert filecmp.cmp("in.rgb", "again.rgb", shallow=False)


def report_on_slope(levels):
    """Inspects a picture in which each tile has a run of 16 of these levels."""
    noise = random.Random(2).randbytes(WIDTH * 3 * 32)
    with open("slope.rgb", "wb") as file:
        for top in range(0, HEIGHT, 32):
            first = top // 32 % (len(levels) - 15)
            band = noise.translate(bytes(levels[first + i % 16] for i in range(256)))
            file.write(band[:WIDTH * 3 * (HEIGHT - top)])
    return run("inspect", "slope.rgb", "--size", f"{WIDTH}x{HEIGHT}", "--out", f"{len(levels)}")


for levels, heading in [
    ([round(u * 255 / 31) for u in range(32)], "rounded, as if stretched from 5 bits"),
    ([u * 255 // 63 for u in range(64)], "rounded down, as if stretched from 6 bits"),
    ([0] + list(range(1, 256, 4)) + [255], "always 01, as if stretched from 6 bits"),
]:
    report = report_on_slope(levels)
    assert report.count(heading) == 3 and "No region was found" in report, report
