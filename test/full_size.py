#!/usr/bin/env python3
"""Checks the built program against a plain, separate version of the format, up to the largest label.

Labels stay on heaters for years, so a change to the format has to fail here.
"""
import math
import os
import random
import subprocess
import zlib

PERCENT = {"low": 10, "medium": 20, "high": 30, "extreme": 40}


def ceil_div(a, b):
    return -(-a // b)


def multiply(a, b):
    product = 0
    for bit in range(7, -1, -1):
        product = (product << 1) ^ (0x11D if product & 0x80 else 0) ^ (a if b >> bit & 1 else 0)
    return product


PRODUCTS = [[multiply(a, b) for b in range(256)] for a in range(256)]


def check_bytes(data, count):
    generator, root = [1], 1
    for _ in range(count):
        generator = [a ^ PRODUCTS[root][b] for a, b in zip(generator + [0], [0] + generator)]
        root = multiply(root, 2)
    rest = [0] * count
    for byte in data:
        times = PRODUCTS[byte ^ rest[0]]
        rest = [a ^ times[b] for a, b in zip(rest[1:] + [0], generator[1:])]
    return bytes(rest)


def scramble(n):
    mixed = (n + 1) * 0x9E3779B1 % 2**32
    return (mixed ^ mixed >> 15) * 0x85EBCA6B % 2**32 >> 24


def shape(side, percent):
    """Returns the number of blocks, the allowance and the capacity."""
    body = side * side - 16
    blocks = ceil_div(body, 255)
    allowance = ceil_div(ceil_div(body, blocks) * percent, 100)
    return blocks, allowance, body - 2 * allowance * blocks - 4


def plain_label(text, percent):
    """Returns the side, the byte at each (row, column), and each block's places."""
    side = next(side for side in range(6, 256) if shape(side, percent)[2] >= len(text))
    count, allowance, capacity = shape(side, percent)
    fields = bytes([side, percent])
    header = fields + zlib.crc32(fields).to_bytes(4, "big")[2:]
    edges = {0: 0, 1: 1, side - 2: 0, side - 1: 1}
    label = {(r, c): header[2 * edges[r] + edges[c]] for r in edges for c in edges}

    body = [(r, c) for r in range(side) for c in range(side) if (r, c) not in label]
    blocks = [[] for _ in range(count)]
    for i, place in enumerate(body):
        first = scramble(i // count) if i // count < len(body) // count else 0
        blocks[(first + i) % count].append(place)

    message = text.ljust(capacity, b"\0") + zlib.crc32(text).to_bytes(4, "big")
    for places in blocks:
        size = len(places) - 2 * allowance
        data, message = message[:size], message[size:]
        for (r, c), byte in zip(places, data + check_bytes(data, 2 * allowance)):
            label[r, c] = byte ^ scramble(r * side + c)
    return side, label, blocks


def draw(side, label):
    width = 3 * side + 8
    rows = [bytearray([255] * width) for _ in range(width)]
    for i in range(2, width - 2):
        rows[2][i] = rows[-3][i] = rows[i][2] = rows[i][-3] = 0
    for (r, c), byte in label.items():
        dots = [byte >> bit & 1 for bit in range(8)]
        dots.insert(4, sum(dots) % 2 if byte else 1)
        for i, is_dark in enumerate(dots):
            rows[4 + 3 * r + i // 3][4 + 3 * c + i % 3] = 0 if is_dark else 255
    return rows


def pgm(rows, zoom=1):
    lines = [bytes(gray for gray in row for _ in range(zoom)) * zoom for row in rows]
    return b"P5\n%d %d\n255\n" % (len(rows[0]) * zoom, len(rows) * zoom) + b"".join(lines)


def run(arguments, picture=b""):
    command = [os.environ["PROGRAM"], *arguments]
    return subprocess.run(command, input=picture, capture_output=True, timeout=20)


def check(protection, size, rng):
    percent = PERCENT[protection]
    text = bytes(rng.choices(b"ABCDEFGHIJKLMNOPQRSTUVWXYZ0123456789", k=size))
    side, label, blocks = plain_label(text, percent)
    printed = run(["print", text, "-p", protection, "--dot-size", "1", "-o", "-"])
    assert printed.stdout == pgm(draw(side, label)), f"{size} bytes at {protection} print wrongly"

    # Every block gets all the wrong bytes that it can bear. Then the label goes on a tank, upside down.
    allowance = shape(side, percent)[1]
    assert b"any %d spoiled patches" % allowance in printed.stderr
    for places in blocks:
        for place in rng.sample(places, allowance):
            label[place] ^= rng.randrange(1, 256)
    rows = [b"\x60" * 9 + row[::-1] + b"\x60" * 30 for row in reversed(draw(side, label))]
    picture = pgm(rows, zoom=3)
    with open("worn.pgm", "wb") as file:
        file.write(picture)

    # A pipe is read whole and a file in place. At the largest size, both are shared among the cores.
    for reading in [run(["read", "-"], picture), run(["read", "worn.pgm"])]:
        assert (reading.returncode, reading.stdout) == (0, text + b"\n"), reading.stderr
        assert reading.stderr == b"repaired patches: 0 unknown, %d wrong\n" % (allowance * len(blocks))

    # A block that's wholly lost is too much.
    for place in blocks[-1]:
        label[place] = rng.randrange(256)
    reading = run(["read", "-"], pgm(draw(side, label)))
    assert (reading.returncode, reading.stdout) == (1, b"")


def check_pair(first, second, zoom):
    """Puts two labels side by side on a tank of 12 megapixels."""
    rows = [bytearray([170]) * 4000 for _ in range(3000)]
    for text, left, top in [(first, 10, 500), (second, 2010, 700)]:
        side, label, _ = plain_label(text, 10)
        for y, dots in enumerate(draw(side, label)):
            wide = bytes(gray for gray in dots for _ in range(zoom))
            for row in rows[top + y * zoom : top + (y + 1) * zoom]:
                row[left : left + len(wide)] = wide
    picture = b"P5 4000 3000 255\n" + b"".join(rows)
    with open("pair.pgm", "wb") as file:
        file.write(picture)

    refusal = (1, b"", b"dotlabel: more than one label found; crop the picture to one\n")
    for reading in [run(["read", "-"], picture), run(["read", "pair.pgm"])]:
        answer = (reading.returncode, reading.stdout, reading.stderr)
        assert answer == ((0, first + b"\n", b"") if first == second else refusal), answer


def turned_on_tank(dots, zoom, degrees, left, top):
    """Returns a picture of 12 megapixels, in which the label is turned about its top left corner."""
    rows = [bytearray([170]) * 4000 for _ in range(3000)]
    sin, cos = (f(math.radians(degrees)) / zoom for f in (math.sin, math.cos))
    size, reach = len(dots), math.ceil(1.42 * len(dots) * zoom)
    for y, row in enumerate(rows[top : top + reach]):
        for x in range(-min(left, reach), min(4000 - left, reach)):
            u, v = x * cos + y * sin, y * cos - x * sin
            if 0 <= u < size and 0 <= v < size:
                row[left + x] = dots[int(v)][int(u)]
    return b"P5 4000 3000 255\n" + b"".join(rows)


def check_crooked(side, zoom, degrees):
    """Reads and saves a turned label, in which every block has all the wrong bytes that it can bear."""
    count, allowance, capacity = shape(side, 20)
    text = b"W" * capacity
    _, label, blocks = plain_label(text, 20)
    for places in blocks:
        for place in places[:allowance]:
            label[place] ^= 0x5A
    dots = draw(side, label)
    with open("crooked.pgm", "wb") as file:
        file.write(turned_on_tank(dots, zoom, degrees, 1000, 50))

    answer = (0, text + b"\n", b"repaired patches: 0 unknown, %d wrong\n" % (allowance * count))
    for arguments in [["crooked.pgm", "--save", "flat.pgm"], ["flat.pgm"]]:
        reading = run(["read", *arguments])
        assert (reading.returncode, reading.stdout, reading.stderr) == answer, reading.stderr

    # The middle of each dot is as it was on the label.
    with open("flat.pgm", "rb") as file:
        saved = file.read()
    width = 8 * len(dots)
    header = b"P5\n%d %d\n255\n" % (width, width)
    assert saved.startswith(header) and len(saved) == len(header) + width * width
    for y, row in enumerate(dots):
        start = len(header) + (8 * y + 4) * width
        assert [gray > 127 for gray in saved[start + 4 : start + width : 8]] == [gray > 127 for gray in row]


def check_notes(notes, lines):
    """Reads and saves a label whose header is far larger than its pixels."""
    side, label, _ = plain_label(b"WH-204817", 20)
    picture = b"P5#" + b"\r#".join(notes) + pgm(draw(side, label))[2:]
    answer = (0, b"WH-204817\n" + lines.encode(), b"")
    for reading in [run(["read", "-", "--notes", "--save", "noted.pgm"], picture), run(["read", "noted.pgm", "--notes"])]:
        assert (reading.returncode, reading.stdout, reading.stderr) == answer, reading.stderr


def main():
    check_notes([b"%d" % i for i in range(1_000_000)], "".join(f"note: {i}\n" for i in range(1_000_000)))
    check_notes([b"\xc3\xa9\x1b\xff" * 3_000_000], "note: " + "\xe9\ufffd\ufffd" * 3_000_000 + "\n")

    check_crooked(40, zoom=3, degrees=37)
    check_crooked(255, zoom=3, degrees=7)

    check_pair(b"WH-204817", b"WH-377120", zoom=64)
    check_pair(b"WH-204817", b"WH-204817", zoom=64)
    check_pair(b"A" * shape(255, 10)[2], b"WH-377120", zoom=2)

    rng = random.Random(1)
    for protection, percent in PERCENT.items():
        for side in [7, 16, 17, 40]:
            capacity = shape(side, percent)[2]
            check(protection, capacity, rng)
            check(protection, capacity + 1, rng)
    for protection in ["low", "extreme"]:
        check(protection, shape(255, PERCENT[protection])[2], rng)


main()
