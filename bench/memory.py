#!/usr/bin/env python3
"""Checks that reading takes no more than five times the file's size plus 50 MB.

    bench/memory.py PROGRAM

It needs GNU time, and takes a minute or two. Each file is read by its name, and then from a pipe,
and any label in it is saved, with its notes.
"""
import math
import random
import subprocess
import sys
import tempfile

PIXELS = 24_000_000

# These are on each side of the sizes at which the reader changes its methods.
BREADTHS = [1, 2, 6, 7, 8, 16, 24, 47, 48, 64, 255, 256, 4000]


def pgm(width, height, pixels, white=255):
    return b"P5\n%d %d\n%d\n" % (width, height, white) + pixels


def patterns(width, height):
    """Yields a picture with no lines, one with as many as it can have, and two in between."""
    rng = random.Random(1)
    yield "white", b"\xff" * (width * height)
    yield "noise", rng.randbytes(width * height)
    rows = (b"\xff\x7f" * width)[:width] + (b"\x7f\x00" * width)[:width]
    yield "stripes", (rows * (height // 2 + 1))[: width * height]

    # Lines that are far apart make large frames, whose patches span many rows.
    ruled = bytearray(b"\xff" * (width * height))
    for scale in range(8):
        x, y = (rng.randrange(max(extent >> scale, 1)) for extent in (width, height))
        ruled[x::width] = bytes(height)
        ruled[y * width : (y + 1) * width] = bytes(width)
    yield "lines", bytes(ruled)


def labels(program):
    """Yields pictures whose saved label or notes are larger than they are, and crooked ones of each shape."""
    command = [program, "print", "--dot-size", "1", "-p", "low", "-o", "-"]
    for size in [51_745, 21_000]:
        yield f"{size} bytes at a pixel to a dot", subprocess.run([*command, "W" * size], capture_output=True).stdout

    dots = subprocess.run([*command, "WH-204817-ANODE-28"], capture_output=True).stdout[-29 * 29 :]
    for name, comments in [
        ("tiny notes", b"#\x1b\n" * 40_000_000),
        ("one long note", b"#" + b"\xff" * 120_000_000 + b"\n"),
    ]:
        yield name, b"P5\n" + comments + pgm(29, 29, dots)[3:]

    sin, cos = math.sin(0.5) / 3, math.cos(0.5) / 3
    for width, height in [(130, PIXELS // 130), (PIXELS // 130, 130), (6000, 4000)]:
        pixels = bytearray(b"\xaa" * (width * height))
        for y in range(130):
            for x in range(130):
                u, v = 14.5 + (x - 65) * cos + (y - 65) * sin, 14.5 + (y - 65) * cos - (x - 65) * sin
                if 0 <= u < 29 and 0 <= v < 29:
                    pixels[y * width + x] = dots[int(v) * 29 + int(u)]
        yield f"{width} by {height}, a crooked label", pgm(width, height, bytes(pixels))


def cases(program):
    """Yields each file's name, its bytes, the exit code, and the size that its memory may go by."""
    for name, file in labels(program):
        yield name, file, 0, len(file)

    for breadth in BREADTHS:
        for width, height in [(breadth, PIXELS // breadth), (PIXELS // breadth, breadth)]:
            for pattern, pixels in patterns(width, height):
                file = pgm(width, height, pixels)
                yield f"{width} by {height}, {pattern}", file, 1, len(file)

            # This kind has to be converted, and is still only a byte a pixel.
            file = pgm(width, height, pixels.replace(b"\xff", b"\x01"), white=1)
            yield f"{width} by {height}, two levels", file, 1, len(file)

    for start in [b"", b"P5", b"P2 1 1 0 "]:
        yield f"{start} and 500 MB of zeros", start + bytes(500_000_000), 2, 0


def check(program, name, file, exit_code, size):
    with tempfile.NamedTemporaryFile() as saved, tempfile.TemporaryDirectory() as folder:
        saved.write(file)
        saved.flush()
        command = ["time", "-f", "%M", program, "read", "--notes", "--save", f"{folder}/flat.pgm"]
        runs = [
            subprocess.run([*command, path], input=piped, capture_output=True)
            for path, piped in [(saved.name, b""), ("-", file)]
        ]

    peaks = [int(run.stderr.split()[-1]) * 1024 / 1e6 for run in runs]
    limit = 5 * size / 1e6 + 50
    is_ok = max(peaks) <= limit and all(run.returncode == exit_code for run in runs)
    print(f"{'ok    ' if is_ok else 'FAILED'} {peaks[0]:5.0f} {peaks[1]:5.0f} of {limit:.0f} MB: {name}")
    return is_ok


sys.exit(not all([check(sys.argv[1], *case) for case in cases(sys.argv[1])]))
