#!/usr/bin/env python3
"""Reads the owner's two photographs of labels beside a rating plate, at their full 12 megapixels."""
import gzip
import os
import pathlib
import subprocess

DETAILS = b"Rheem XE50T10 50 gal electric\nInstalled 2024-03-18\nService 1-800-555-0142\n"
ANSWERS = {
    "plate-one.pgm": (0, b"WH-377120\n" + DETAILS, b""),
    "plate-two.pgm": (1, b"", b"dotlabel: more than one label found; crop the picture to one\n"),
}

for name, expected in ANSWERS.items():
    packed = pathlib.Path(__file__).parent / "plates" / f"{name}.gz"
    pathlib.Path(name).write_bytes(gzip.decompress(packed.read_bytes()))
    reading = subprocess.run([os.environ["PROGRAM"], "read", name], capture_output=True, timeout=20)
    answer = (reading.returncode, reading.stdout, reading.stderr)
    assert answer == expected, (name, answer)
