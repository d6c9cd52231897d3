"""Prints README.md's example: a 640x480 PGM picture, with a blank strip at the top and a pasted
part that once had only 6 bits."""
import math
import random
import sys

WIDTH, HEIGHT = 640, 480
rng = random.Random(1)


def level(x, y):
    if y < 64:
        return 230
    shaded = int(128 + 60 * math.sin(x / 150) * math.cos(y / 120) + 60 * (rng.random() - 0.5))
    is_pasted = 128 <= x < 384 and 192 <= y < 384
    return shaded & 0b11111100 if is_pasted else shaded


pixels = bytes(level(x, y) for y in range(HEIGHT) for x in range(WIDTH))
sys.stdout.buffer.write(b"P5 %d %d 255\n" % (WIDTH, HEIGHT) + pixels)
