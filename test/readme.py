#!/usr/bin/env python3
"""Runs the examples in README.md in order, and checks that each prints just what it shows."""
import os
import pathlib
import re
import subprocess

tests = pathlib.Path(__file__).resolve().parent
os.mkdir("tmp")
os.symlink(os.environ["PROGRAM"], "tmp/dotlabel")
os.symlink(tests, "test")

readme = (tests.parent / "README.md").read_text(encoding="utf-8")
examples = re.findall(r"^    \$ (.*)\n((?:    [^$].*\n)*)", readme, re.MULTILINE)
assert examples
for command, shown in examples:
    run = subprocess.run(command, shell=True, stdout=subprocess.PIPE, stderr=subprocess.STDOUT, timeout=20)
    expected = "".join(line[4:] for line in shown.splitlines(keepends=True))
    assert (run.returncode, run.stdout.decode()) == (0, expected), (command, run.returncode, run.stdout)
