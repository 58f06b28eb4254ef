# Reviews

## 2027-01-07, at 0b0f2d8
I tried the built program on some 18,000 pictures from a separate simulated camera: any angle, slants,
blur, noise, fading, shadows, pipes, tiled walls, damage at the very end of the allowance, and labels
that are apart, touching, in sheets or on top of each other. Of those with one label, about 9,000 were
saved and read back. I also tried 3,000 random headers with notes (text, binary and 16-bit, from a file
and a pipe, and saved over themselves), odd text and file names, links, a full standard output, and a
file that's cut or replaced during a read. Nothing panicked, no text was shown that wasn't on a label,
and no note or save went wrong. I didn't measure memory, or try forgery or round tanks.

### Bugs, worst first
**1. A faded straight label goes unnoticed if its neighbor is crooked, and the neighbor is shown.**
The input is a plain tank that's about as light as the paper, with two undamaged labels well apart:

```python
import math, subprocess
def label(text):  # 29 by 29 dots
    command = ["tmp/dotlabel", "print", text, "--dot-size", "1", "-o", "-"]
    return subprocess.run(command, capture_output=True).stdout[-29 * 29:]
def photo(name, *labels):
    pixels = bytearray([200]) * (800 * 600)
    for text, left, top, zoom, degrees, ink in labels:
        dots, sin, cos = label(text), math.sin(math.radians(degrees)), math.cos(math.radians(degrees))
        for at in range(len(pixels)):
            x, y = at % 800 - left, at // 800 - top
            u, v = (x * cos + y * sin) / zoom, (y * cos - x * sin) / zoom
            if 0 <= u < 29 and 0 <= v < 29 and dots[int(v) * 29 + int(u)] == 0: pixels[at] = ink
    open(name, "wb").write(b"P5 800 600 255\n" + pixels)
faded = ("WH-377120", 601, 301, 2, 0, 170)
photo("tmp/alone.pgm", faded)
photo("tmp/straight.pgm", faded, ("WH-204817", 150, 150, 8, 0, 10))
photo("tmp/crooked.pgm", faded, ("WH-204817", 150, 150, 8, 20, 10))
```

| `dotlabel read` of | It answers |
|-|-|
| tmp/alone.pgm | `WH-377120`, with no repairs |
| tmp/straight.pgm | "more than one label found", exit code 1 |
| tmp/crooked.pgm | **`WH-204817`, exit code 0, and no warning** |

The last should be refused too, by rule 8 in NOTES.md, and since README.md says that on a plain tank
each label is noticed if it would be read alone. As it is, the wrong heater can be logged.

It also happens when the faded label is the larger one and fills much of the picture. In 4000 by 3000
pixels, with the tank and paper at gray 200 and a Gaussian blur of 8 pixels, I put WH-377120 straight,
in ink of gray 170 at 50 pixels to a dot, beside WH-204817 in gray 10 at 35 pixels to a dot, turned by
3 degrees. The three answers were the same as above. With a blur of 12, so they were for ink of gray 150.
On a tank of gray 120, each pair was rightly refused.

**2. A faded label in a slightly soft close-up is read if it's straight, but not if it's turned.**
The input is 4000 by 3000 pixels of gray 120, with an undamaged WH-377120 in the middle at 70 pixels to
a dot. Its ink is gray 150, its paper is 200, and it's turned by 20 degrees. The Gaussian blur is 10
pixels, a seventh of a dot. It should give `WH-377120`, by rule 2: it's within all the limits under
"Holding the camera", and README.md says that labels are found despite fading and blur. The program says
"no label found", with exit code 1. It reads the same label cleanly if it's straight, or if the turned
scene is taken at 2000 by 1500. These aren't the accepted misses, which have three pixels to a dot.

**3. A sheet of one label's copies takes ten times as long as NOTES.md allows.** The input is the picture
from `dotlabel print WH-1`, repeated edge to edge 19 across and 14 down, which makes 3952 by 2912 pixels.
NOTES.md allows half a second for any 12-megapixel file. The program gives the right text after 5 s on
four cores. Sheets of up to 48 larger labels took about half a second at most, so this is minor.

### Known gaps that could hurt, for the owner to decide
README.md or NOTES.md names each of these, and I saw each one.
- **A new label that's stuck on an old one is usually missed, and the old text is shown.** With a small
  label wholly on a larger one of `extreme` protection, 451 of 519 pictures weren't refused. For example,
  a new 7 by 7 label in the middle of a 24 by 24 one, both straight, gave the old text with exit code 0
  and "repaired patches: 38 unknown, 11 wrong". README.md only says that the search "can miss" these.
- **A label that's past repair doesn't stop its neighbor being shown,** even with its frame and all four
  headers whole. There's no warning.
- **Only the first picture in a file is read.** `cat a.pgm b.pgm | dotlabel read -` shows a's text, with
  no word of b's different label.
- **`read photo.pgm --save photo.pgm` without `--notes` loses the date and address for good,** with no
  warning.
- **A note in Latin-1 loses its accents on screen,** as in `M�ller`, though the ticket says that accented
  letters are kept. This is the open question in NOTES.md.
