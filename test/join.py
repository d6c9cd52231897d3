#!/usr/bin/env python3
"""Joins the planes of a 24-megapixel picture, with and without the manifest's checkpoints."""
import json

from common import SIZE, are_same, pasted_rows, run, write

write("in.rgb", b"".join(pasted_rows()))
run("inspect", "in.rgb", "--size", SIZE, "--out", "out")
run("join", "out", "--out", "back.rgb")
assert are_same("in.rgb", "back.rgb")

# Earlier versions saved no checkpoints.
with open("out/manifest.json") as file:
    manifest = json.load(file)
del manifest["checkpoints"]
write("out/manifest.json", json.dumps(manifest).encode())
run("join", "out", "--out", "again.rgb")
assert are_same("in.rgb", "again.rgb")
