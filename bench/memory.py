#!/usr/bin/env python3
"""Checks that reading takes no more than five times the file's size plus 50 MB.

    bench/memory.py PROGRAM

It needs GNU time, and takes a minute or two. Each file is read by its name, and then from a pipe.
"""
import random
import subprocess
import sys
import tempfile

PIXELS = 12_000_000


def pgm(width, height, pixels, white=255):
    return b"P5\n%d %d\n%d\n" % (width, height, white) + pixels


def cases():
    """Yields each file's name, its bytes, the exit code, and the size that its memory may go by."""
    noise = random.Random(1).randbytes(PIXELS)
    for name, file in [
        ("a white column", pgm(1, PIXELS, b"\xff" * PIXELS)),
        ("a column of noise", pgm(1, PIXELS, noise)),
        ("a row of noise", pgm(PIXELS, 1, noise)),
    ]:
        yield name, file, 1, len(file)
    yield "500 MB of zeros", bytes(500_000_000), 2, 0


def check(program, name, file, exit_code, size):
    with tempfile.NamedTemporaryFile() as saved:
        saved.write(file)
        saved.flush()
        runs = [
            subprocess.run(["time", "-f", "%M", program, "read", path], input=piped, capture_output=True)
            for path, piped in [(saved.name, b""), ("-", file)]
        ]

    peaks = [int(run.stderr.split()[-1]) * 1024 / 1e6 for run in runs]
    limit = 5 * size / 1e6 + 50
    is_ok = max(peaks) <= limit and all(run.returncode == exit_code for run in runs)
    print(f"{'ok    ' if is_ok else 'FAILED'} {peaks[0]:5.0f} {peaks[1]:5.0f} of {limit:.0f} MB: {name}")
    return is_ok


sys.exit(not all([check(sys.argv[1], *case) for case in cases()]))
