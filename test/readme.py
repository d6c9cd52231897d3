#!/usr/bin/env python3
"""Checks that README.md's example gets the report that's shown there."""
import pathlib
import subprocess
import sys
import textwrap

from common import run, write

project = pathlib.Path(__file__).resolve().parent.parent
write("pasted.pgm", subprocess.check_output([sys.executable, project / "examples/pasted.py"]))
report = run("inspect", "pasted.pgm", "--out", "pasted")
findings = report.split("\n\n", 1)[1].split("\nIn map.png")[0]
readme = (project / "README.md").read_text(encoding="utf-8")
assert textwrap.indent(findings, "    ") in readme, report
