"""What the scripts on 24-megapixel pictures share. It isn't a test itself."""
import filecmp
import os
import random
import subprocess

WIDTH, HEIGHT = 6001, 4001
SIZE = f"{WIDTH}x{HEIGHT}"

# Noise becomes the 32 levels from 100 on, or 22 of those after a contrast of 1.5.
DIM = bytes(100 + byte % 32 for byte in range(256))
RAISED = bytes(100 + byte % 22 * 3 // 2 for byte in range(256))


def attempt(*arguments, piped=None):
    """Runs the built program, which may fail."""
    return subprocess.run([os.environ["PROGRAM"], *arguments], input=piped, capture_output=True)


def run(*arguments, piped=None):
    """Returns what the built program prints. It has to succeed."""
    result = attempt(*arguments, piped=piped)
    assert result.returncode == 0, result.stderr
    return result.stdout.decode()


def write(path, contents):
    with open(path, "wb") as file:
        file.write(contents)


def are_same(path, other):
    return filecmp.cmp(path, other, shallow=False)


def pasted_rows():
    """RGB noise, in which one part was stretched from five bits and another enlarged 3 times."""
    rng = random.Random(1)
    rows = [bytearray(rng.randbytes(WIDTH * 3)) for _ in range(HEIGHT)]

    five_bits = bytes(level & 0xF8 | level >> 5 for level in range(256))
    for row in rows[320:960]:
        row[640 * 3:1920 * 3] = row[640 * 3:1920 * 3].translate(five_bits)

    for top in range(2001, 2601, 3):
        tripled = b"".join(rng.randbytes(3) * 3 for _ in range(300))
        for row in rows[top:top + 3]:
            row[3000 * 3:3900 * 3] = tripled
    return rows
