#!/usr/bin/env python3
"""Checks the PNG files of a 24-megapixel picture, with a decoder that shares nothing with the
program."""
import struct
import zlib

from common import HEIGHT, SIZE, WIDTH, pasted_rows, run, write


def read_png(path):
    """Returns the width, the height and the rows."""
    with open(path, "rb") as file:
        data = file.read()
    assert data[:8] == b"\x89PNG\r\n\x1a\n"
    at, parts = 8, []
    while at < len(data):
        size, name = struct.unpack_from(">I4s", data, at)
        end = at + 8 + size
        assert zlib.crc32(data[at + 4:end]) == struct.unpack_from(">I", data, end)[0]
        if name == b"IDAT":
            parts.append(data[at + 8:end])
        at = end + 4
    width, height = struct.unpack_from(">II", data, 16)
    lines = zlib.decompress(b"".join(parts))
    size = len(lines) // height
    assert lines[::size] == bytes(height)
    return width, height, [lines[y * size + 1:(y + 1) * size] for y in range(height)]


rows = pasted_rows()
write("in.rgb", b"".join(rows))
run("inspect", "in.rgb", "--size", SIZE, "--out", "out")

for channel, name in enumerate(["red", "green", "blue"]):
    for bit in range(8):
        width, height, plane = read_png(f"out/planes/{name}-{bit}.png")
        assert (width, height) == (WIDTH, HEIGHT)
        for y in [0, 500, HEIGHT - 1]:
            shown = "".join(f"{byte:08b}" for byte in plane[y])[:WIDTH]
            assert shown == "".join(str(level >> bit & 1) for level in rows[y][channel::3])

for top, row_name in enumerate(["even", "odd"]):
    for left, column_name in enumerate(["even", "odd"]):
        _, _, phase = read_png(f"out/alternating/{row_name}-rows-{column_name}-columns.png")
        for channel in range(3):
            expected = [row[left * 3 + channel::6] for row in rows[top::2]]
            assert [row[channel::3] for row in phase] == expected

assert read_png("out/map.png")[:2] == (WIDTH, HEIGHT)
