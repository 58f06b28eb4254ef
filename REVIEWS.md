# Reviews

Bugs 1 and 4, the label that's stuck on another, and the rating plate have been fixed since these were
written. README.md has the limits that are left.

## 2027-01-07, at 0b0f2d8
I tried the built program on some 18,000 pictures from a separate simulated camera: any angle, slants,
blur, noise, fading, shadows, pipes, tiled walls, damage at the very end of the allowance, and labels
that are apart, touching, in sheets or on top of each other. Of those with one label, about 9,000 were
saved and read back. I also tried 3,000 random headers with notes (text, binary and 16-bit, from a file
and a pipe, and saved over themselves), odd text and file names, links, a full standard output, and a
file that's cut or replaced during a read. Nothing panicked, no text was shown that wasn't on a label,
and no note or save went wrong. I didn't measure memory, or try forgery or round tanks.

### Bugs, worst first
**1. A faded straight label goes unnoticed if its neighbor is crooked, and the neighbor is shown.**
The input is a plain tank that's about as light as the paper, with two undamaged labels well apart:

```python
import math, subprocess
def label(text):  # 29 by 29 dots
    command = ["tmp/dotlabel", "print", text, "--dot-size", "1", "-o", "-"]
    return subprocess.run(command, capture_output=True).stdout[-29 * 29:]
def photo(name, *labels):
    pixels = bytearray([200]) * (800 * 600)
    for text, left, top, zoom, degrees, ink in labels:
        dots, sin, cos = label(text), math.sin(math.radians(degrees)), math.cos(math.radians(degrees))
        for at in range(len(pixels)):
            x, y = at % 800 - left, at // 800 - top
            u, v = (x * cos + y * sin) / zoom, (y * cos - x * sin) / zoom
            if 0 <= u < 29 and 0 <= v < 29 and dots[int(v) * 29 + int(u)] == 0: pixels[at] = ink
    open(name, "wb").write(b"P5 800 600 255\n" + pixels)
faded = ("WH-377120", 601, 301, 2, 0, 170)
photo("tmp/alone.pgm", faded)
photo("tmp/straight.pgm", faded, ("WH-204817", 150, 150, 8, 0, 10))
photo("tmp/crooked.pgm", faded, ("WH-204817", 150, 150, 8, 20, 10))
```

| `dotlabel read` of | It answers |
|-|-|
| tmp/alone.pgm | `WH-377120`, with no repairs |
| tmp/straight.pgm | "more than one label found", exit code 1 |
| tmp/crooked.pgm | **`WH-204817`, exit code 0, and no warning** |

The last should be refused too, by rule 8 in NOTES.md, and since README.md says that on a plain tank
each label is noticed if it would be read alone. As it is, the wrong heater can be logged.

It also happens when the faded label is the larger one and fills much of the picture. In 4000 by 3000
pixels, with the tank and paper at gray 200 and a Gaussian blur of 8 pixels, I put WH-377120 straight,
in ink of gray 170 at 50 pixels to a dot, beside WH-204817 in gray 10 at 35 pixels to a dot, turned by
3 degrees. The three answers were the same as above. With a blur of 12, so they were for ink of gray 150.
On a tank of gray 120, each pair was rightly refused.

**2. A faded label in a slightly soft close-up is read if it's straight, but not if it's turned.**
The input is 4000 by 3000 pixels of gray 120, with an undamaged WH-377120 in the middle at 70 pixels to
a dot. Its ink is gray 150, its paper is 200, and it's turned by 20 degrees. The Gaussian blur is 10
pixels, a seventh of a dot. It should give `WH-377120`, by rule 2: it's within all the limits under
"Holding the camera", and README.md says that labels are found despite fading and blur. The program says
"no label found", with exit code 1. It reads the same label cleanly if it's straight, or if the turned
scene is taken at 2000 by 1500. These aren't the accepted misses, which have three pixels to a dot.

**3. A sheet of one label's copies takes ten times as long as NOTES.md allows.** The input is the picture
from `dotlabel print WH-1`, repeated edge to edge 19 across and 14 down, which makes 3952 by 2912 pixels.
NOTES.md allows half a second for any 12-megapixel file. The program gives the right text after 5 s on
four cores. Sheets of up to 48 larger labels took about half a second at most, so this is minor.

### Known gaps that could hurt, for the owner to decide
README.md or NOTES.md names each of these, and I saw each one.
- **A new label that's stuck on an old one is usually missed, and the old text is shown.** With a small
  label wholly on a larger one of `extreme` protection, 451 of 519 pictures weren't refused. For example,
  a new 7 by 7 label in the middle of a 24 by 24 one, both straight, gave the old text with exit code 0
  and "repaired patches: 38 unknown, 11 wrong". README.md only says that the search "can miss" these.
- **A label that's past repair doesn't stop its neighbor being shown,** even with its frame and all four
  headers whole. There's no warning.
- **Only the first picture in a file is read.** `cat a.pgm b.pgm | dotlabel read -` shows a's text, with
  no word of b's different label.
- **`read photo.pgm --save photo.pgm` without `--notes` loses the date and address for good,** with no
  warning.
- **A note in Latin-1 loses its accents on screen,** as in `M�ller`, though the ticket says that accented
  letters are kept. This is the open question in NOTES.md.

## 2027-01-07, a second look, at 8018c98
I tried what the review above didn't, on some 25,000 pictures from another simulated camera: ink that has
worn thin or spread, shadows with an edge, a flashlight, overexposure, gamma, JPEG blocks, sharpening,
lens distortion, shake, two-level scans, long scratches, grainy rust, trimmed margins, labels that run
off the picture, round tanks, and rating plates, bar codes and vents nearby. About 4,800 were saved and
read back. I also tried the largest label at several angles, odd arguments, and closed streams. Memory
kept to its limit, in bench/memory.py and on thin, stretched and patterned pictures. Nothing panicked,
no text was shown that wasn't on a label, and no save went wrong. I didn't try forgery.

### Bugs, worst first
This script makes the inputs for bugs 4 to 6. Its comments are the answers that I got.

```python
import math, subprocess
def label(text, degrees, left, top, wear=0, protection="medium"):  # 10 pixels to a dot
    command = ["tmp/dotlabel", "print", text, "-p", protection, "--dot-size", "1", "-o", "-"]
    _, size, _, dots = subprocess.run(command, capture_output=True).stdout.split(b"\n", 3)
    n, sin, cos = int(size.split()[0]), math.sin(math.radians(degrees)), math.cos(math.radians(degrees))
    def gray(x, y):  # The ink has lost `wear` dots at each edge, or has spread if that's negative.
        u, v = ((x - left) * cos + (y - top) * sin) / 10, ((y - top) * cos - (x - left) * sin) / 10
        if not (0.5 <= u < n - 0.5 and 0.5 <= v < n - 0.5): return 0
        near = [dots[int(v + b) * n + int(u + a)] for a in (-wear, wear) for b in (-wear, wear)]
        return 230 if (max if wear > 0 else min)(near) else 20
    return gray
def read(*things, light=lambda x, y: 1):
    pixels = bytes(int((max(each(x + 0.5, y + 0.5) for each in things) or 120) * light(x, y))
                   for y in range(500) for x in range(900))
    print("exit", subprocess.run(["tmp/dotlabel", "read", "-"], input=b"P5 900 500 255\n" + pixels).returncode)

new = label("WH-204817", 0, 50, 50)
old = lambda degrees, wear: label("WH-377120", degrees, 600, 50, wear)
read(old(0, 0.2))        # 4a: WH-377120, with no repairs
read(old(15, 0.2))       # 4b: no label found
read(new, old(0, 0.2))   # 4c: more than one label found
read(new, old(15, 0.2))  # 4d: WH-204817, exit code 0, and no warning
read(old(2, 0.15))       # 4e: WH-377120, 13 unknown, 3 wrong

def shadow(edge):  # half the light, in a band 9 dots wide
    return lambda x, y: 0.5 + 0.5 * min(1, max(0, (abs(x - 420 + 0.3 * (y - 200)) - 45) / edge + 0.5))
read(label("WH-204817", 0, 300, 50), light=shadow(10))                    # 5a: 9 unknown, 0 wrong
read(label("WH-204817", 20, 300, 50, protection="low"), light=shadow(1))  # 5b: no label found

def vent(x, y):
    return 0 if not (500 < x < 880 and 100 < y < 480) else 25 if x % 12 < 6 and y % 12 < 6 else 225
read(label("WH-204817", 0, 53, 93))        # 6a: no repairs
read(label("WH-204817", 0, 53, 93), vent)  # 6b: 12 unknown, 0 wrong
```

**4. A label whose ink has worn thin or spread is lost when it's turned, and its neighbor is shown.**
The label is sharp and has full contrast, on a plain tank, but its ink is a fifth of a dot short at each
edge. Straight, it's read with no repairs (4a), so none of its allowance is used. Turned by 15 degrees,
it should give the same, by rules 2 and 10, and beside another label it should be refused, by rule 12.
Instead it isn't found (4b), and **the other heater's text is shown with exit code 0** (4d).

| Ink at each edge | Of the 45 angles from 1 to 45 degrees: not found, and the neighbor shown | Wear reported |
|-|-|-|
| as printed, or 0.1 of a dot short | 0 | 0 |
| 0.15 short | 0 | 2, as in 4e |
| 0.2 short | 6 | 23 |
| 0.25 short | 44 | 1 |
| 0.2 too wide | 27 | 6 |

Each of these reads cleanly when it's straight. My camera gave the same with smooth edges and noise, at 4
to 12 pixels to a dot. This isn't bug 1, where the missed label is the straight one and is read alone.

**5. A shadow's edge is reported as wear on a new label, and can stop it being read.** The shadow halves
the light, like a pipe's under a bare bulb, and ink and paper are still 105 levels apart in it. README.md
says that the light may be uneven and that the report counts wear alone, so the answer should be the text
with no report. With an edge that's a dot wide, 9 patches are reported as unknown, on a label that
states an allowance of 14 (5a). With a sharp edge, a new label of `low` protection isn't read at all (5b). One
edge, with 40 to 80 percent of the light behind it, gave a report on 159 of 300 new labels, straight and
crooked. A good label could be replaced for it.

**6. A vent elsewhere in the picture makes a new, straight label look worn.** The vent is 16 dots away
from the label. The answer should be the same as without it (6a), but 12 patches are reported as unknown
(6b). False wear like this was reported in 4 of 40 such pictures at 12 megapixels, and each
time the picture that `--save` wrote read with no repairs. README.md warns that clutter can hide a label,
but not that it can add wear.

**7. Two of the stated figures don't hold.** Both are minor.
- README.md says that a new label is still read on a tank that's half as wide as its table gives. For 9
  by 9 patches seen square on, that's 1.5 label widths, and there 11 of 100 gave "no label found", at 3
  to 10 pixels to a dot and any angle. One that fails is `print 'WH-204817 Installed 2024-03-18'`, upright,
  210 pixels wide and seen from three widths away. The table itself held in 998 of 1,000 pictures.
- NOTES.md allows a tenth of a second for one label on a plain tank at 12 megapixels. As a text PGM, with
  the label turned by 20 degrees, that takes 0.3 s. The same pixels take 0.03 s as a binary one.

### A known gap that could hurt, for the owner to decide
- **A heater's own rating plate is enough clutter to hide a crooked label.** README.md says that the search
  can miss a label that "lies on a cluttered background". These lay on plain tank, at 12 megapixels, well
  clear of a plate of text-like marks, and were turned by up to 10 degrees. A lone new label wasn't found
  in 5 of 40 pictures. With a different label on each side of the plate, one was shown with exit code 0
  in 4 of 100. Without the plate, the lone labels were all read and those four pairs were refused.
