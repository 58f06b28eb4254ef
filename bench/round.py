#!/usr/bin/env python3
"""Makes and times a day's inspection round.

A round reads 50 photographs of 12 megapixels, and prints their labels. Each has one straight label, of
any size up to the largest. Most are worn, and five are past repair.

    bench/round.py make FOLDER PROGRAM       writes the 50 photographs (600 MB)
    bench/round.py time FOLDER PROGRAM...    times the programs in turn, and compares their output
"""
import json
import os
import random
import statistics
import subprocess
import sys
import time
import zlib

WIDTH, HEIGHT = 4000, 3000
PROTECTIONS = ["low", "medium", "high", "extreme"]
LARGEST = {"low": 51_745, "extreme": 12_985}
SECONDS = 12


def printed_dots(program, text, protection):
    """Returns the label's rows of dots, and the size of the corner that it can lose."""
    command = [program, "print", text, "-p", protection, "--dot-size", "1", "-o", "-"]
    run = subprocess.run(command, capture_output=True, check=True)
    _, size, _, pixels = run.stdout.split(b"\n", 3)
    width = int(size.split()[0])
    corner = int(run.stderr.split(b"corner of ")[1].split()[0])
    return [bytearray(pixels[at : at + width]) for at in range(0, len(pixels), width)], corner


def paint(dots, x, y, width, height, gray):
    for row in dots[y : y + height]:
        row[x : x + width] = bytes([gray]) * len(row[x : x + width])


def wear(dots, damage, corner, rng):
    width = len(dots)
    if damage == "corner":
        paint(dots, 0, 0, 4 + 3 * corner, 4 + 3 * corner, 140)
    elif damage == "scratches":
        for _ in range(1 + width // 80):
            x, slope, gray = rng.randrange(width), rng.uniform(-1, 1), rng.choice([30, 255])
            for y in range(width // 4, 3 * width // 4):
                paint(dots, int(x + slope * y) % width, y, 1, 1, gray)
    elif damage == "rust":
        size = max(width // 12, 2)
        for _ in range(2):
            paint(dots, rng.randrange(width - size), rng.randrange(width - size), size, size, 90)
    elif damage == "ruin":
        # This leaves the corners and the frame, so the reader has every reason to keep trying.
        for row in dots[width // 8 : -width // 8]:
            row[6:-6] = rng.choices([0, 255], k=width - 12)


def photograph(dots, rng):
    for _ in range(rng.randrange(4)):
        dots = [bytes(row) for row in zip(*reversed(dots))]
    size = rng.randrange(2500 if len(dots) > 400 else 1400, 2900)
    left, top = rng.randrange(WIDTH - size), rng.randrange(HEIGHT - size)
    tank = bytes([rng.randrange(110, 230)])
    sources = [x * len(dots) // size for x in range(size)]
    wide = [bytes(map(row.__getitem__, sources)) for row in dots]

    # A row is added to as one large number, in which no pixel carries into the next.
    glares = [
        int.from_bytes(bytes(x * 24 // WIDTH + rng.randrange(9) for x in range(WIDTH)), "big")
        for _ in range(31)
    ]
    lights = [bytes((40 + gray * 180 // 255) * (100 - dim) // 100 for gray in range(256)) for dim in range(30)]
    rows = [b"P5\n%d %d\n255\n" % (WIDTH, HEIGHT)]
    for y in range(HEIGHT):
        middle = wide[sources[y - top]] if 0 <= y - top < size else tank * size
        row = (tank * left + middle + tank * (WIDTH - left - size)).translate(lights[y * 30 // HEIGHT])
        rows.append((int.from_bytes(row, "big") + rng.choice(glares)).to_bytes(WIDTH, "big"))
    return b"".join(rows)


def make(folder, program):
    rng = random.Random(1)
    labels = [(rng.randrange(30, 301), PROTECTIONS[i % 4]) for i in range(43)]
    labels += [(rng.randrange(1900, 2100), PROTECTIONS[i % 4]) for i in range(5)]
    labels += [(size, protection) for protection, size in LARGEST.items()]
    os.makedirs(folder, exist_ok=True)
    prints = []
    for i, (size, protection) in enumerate(labels):
        text = "WH-" + "".join(rng.choices("abcdefghijklmnopqrstuvwxyz 0123456789", k=size - 3))
        dots, corner = printed_dots(program, text, protection)
        damages = ["none", "scratches", "rust", "none", "corner", "rust", "scratches", "none", "corner"]
        wear(dots, "ruin" if i in (5, 14, 24, 44, 49) else damages[(i + 1) % 9], corner, rng)
        with open(f"{folder}/{i}.pgm", "wb") as file:
            file.write(photograph(dots, rng))
        prints.append([text, "-p", protection])
    with open(f"{folder}/prints.json", "w") as file:
        json.dump(prints, file)
    os.sync()


def timed(command):
    """Returns the milliseconds that the command took, and all that it printed."""
    read_end, write_end = os.pipe()
    outputs = [(os.POSIX_SPAWN_DUP2, write_end, 1), (os.POSIX_SPAWN_DUP2, write_end, 2)]
    start = time.perf_counter()
    _, status = os.waitpid(os.posix_spawn(command[0], command, {}, file_actions=outputs), 0)
    elapsed = 1000 * (time.perf_counter() - start)
    os.close(write_end)
    with open(read_end, "rb") as pipe:
        return elapsed, (status, pipe.read())


def compare(folder, programs):
    with open(f"{folder}/prints.json") as file:
        prints = json.load(file)
    out = f"{folder}/out.pgm"
    jobs = [["read", f"{folder}/{i}.pgm"] for i in range(len(prints))]
    jobs += [["print", *arguments, "-o", out] for arguments in prints]
    times = {program: [[] for _ in jobs] for program in programs}
    answers = {}
    deadline = time.monotonic() + SECONDS
    while time.monotonic() < deadline:
        for program in programs:
            for i, job in enumerate(jobs):
                elapsed, answer = timed([program, *job])
                times[program][i].append(elapsed)
                if job[0] == "print":
                    with open(out, "rb") as file:
                        answer += (zlib.crc32(file.read()),)
                    os.remove(out)
                assert answers.setdefault(i, answer) == answer, f"{program} differs on job {i}"

    print("ms for a round: all, then reads and prints of the small, middling and largest labels")
    for program in programs:
        medians = [statistics.median(samples) for samples in times[program]]
        parts = [sum(medians[a:b]) for a, b in [(0, 100), (0, 43), (43, 48), (48, 50), (50, 93), (93, 98), (98, 100)]]
        print(*(f"{part:8.1f}" for part in parts), program)


if sys.argv[1] == "make":
    make(*sys.argv[2:])
else:
    compare(sys.argv[2], sys.argv[3:])
