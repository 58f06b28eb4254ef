# dotlabel

Rented water heaters spend years in basements, and their labels suffer. This command prints a heater's
serial number and service details as a square of dots. It reads them back from a photograph, despite
scratches, rust spots and a missing corner. It checks a text before it shows it, and refuses a label that
it can't repair.

Run the examples below in order, from this folder. They write their files in tmp/. First build the
program with `stet build -o tmp/dotlabel`.

## Printing a label
Give `print` a serial number, any number of service details, and a file to write.

    $ tmp/dotlabel print WH-204817 'Installed 2024-03-18' --out tmp/label.pgm
    label: 9 by 9 patches, holding 30 of 35 bytes
    allowance: any 13 spoiled patches, or 26 unknown ones, or a missing corner of 4 by 4
    it also needs one corner whole, and three sides of the frame if the picture isn't cropped

The file is a gray picture in PGM format, which most image programs can open and send to a printer. The
label is the smallest that holds the text, and its *allowance* is the damage that it can bear.

`--protection` chooses a smaller or larger allowance, and is `low`, `medium` (the default), `high` or
`extreme`. `--dot-size` is a dot's width in pixels, which is 8 by default. Put a detail that begins with
a dash after `--`, so that it isn't taken for an option.

    $ tmp/dotlabel print WH-1 --protection high --out tmp/other.pgm -- '-old anode replaced'
    label: 10 by 10 patches, holding 24 of 28 bytes
    allowance: any 26 spoiled patches, or 52 unknown ones, or a missing corner of 5 by 5
    it also needs one corner whole, and three sides of the frame if the picture isn't cropped

## Reading it back
Give `read` a gray PGM picture, and it shows the serial number and then each detail.

    $ tmp/dotlabel read tmp/label.pgm
    WH-204817
    Installed 2024-03-18

The picture can be a photograph as it was taken, once it has been converted to PGM. The tests have one
of a label beside a heater's rating plate, which you can unpack and try.

    $ gzip -dc test/plates/plate-one.pgm.gz > tmp/photo.pgm
    $ tmp/dotlabel read tmp/photo.pgm
    WH-377120
    Rheem XE50T10 50 gal electric
    Installed 2024-03-18
    Service 1-800-555-0142

If `read` had to repair anything, it adds a *repair report* on standard error, such as
`repaired patches: 18 unknown, 0 wrong`. That lets you replace a label before it's past repair.

In both commands, `-` in place of the picture is standard input or output. An option that's given twice
is a bad argument, even with the same value. The exit code is 1 if no label could be read or there's more
than one, 2 for a bad argument or file, and 3 if output was lost.

### Taking the photograph
The label has to be dark on light, and not mirrored. A flat label can be turned by any angle, and seen
from up to 30 degrees off square, from three label widths away or more. Its width should be at least an
eighth of the picture's shorter side, with three pixels or more to a dot everywhere. A label that's exactly
straight only needs two pixels to a dot.

The tank may have a pipe or two, the light may be uneven, and the picture may be a little noisy, but keep
the hard edge of a shadow off the label. The label keeps its whole allowance at any of these angles, and
the angle isn't reported as wear. If a label isn't found, crop the picture to its printed edges and try
again. [Limits](#limits) says where all this stops.

### More than one label
If a picture has labels with different texts, `read` shows none of them, and asks you to crop it to one.
They may differ in size, protection, angle, fading and wear, and may touch. Labels that all have the same
text count as one, and the repair report is for one of them. A label that's clear of a rating plate is
read, and counted, as if the plate weren't there.

A new label that's stuck on an old one, wholly or partly, is therefore refused if the old one can still be
repaired. Crop the picture to the new label to read it. If the old one is past repair, the new text is
shown.

### Saving a label
Add `--save` to keep a straightened picture of the label for your records.

    $ tmp/dotlabel read tmp/photo.pgm --save tmp/WH-377120.pgm
    WH-377120
    Rheem XE50T10 50 gal electric
    Installed 2024-03-18
    Service 1-800-555-0142

This answers as usual, and writes the label upright, square and cropped to its printed edges, as a
binary PGM with 8 pixels to a dot. Its grays are the photograph's, and whatever lay outside that is
white. Of several labels with the same text, it's the one that the repair report is for.

Reading the file gives the same text. To that end, if straightening would make a patch read worse than
it did in the photograph, the middles of its dots are evened out, in that patch's own grays. Reading
as the same text also comes before white outside the photograph: if a label runs off the edge, and white
there would spoil the text, the middles of those few dots aren't white.

The file is replaced whole, and only once the text has been shown. If it can't be written, the exit code
is 3. It can't be `-`, a pipe or a terminal.

### A photograph's notes
Add `--notes` to see the notes that a camera wrote in the picture. The first command here stands in for
the camera, by putting two notes after the first line of the label's file.

    $ { printf 'P5\n# Taken 2027-01-05 09:14\n# 12 Elm Street, basement\n'; tail -c +4 tmp/label.pgm; } > tmp/noted.pgm
    $ tmp/dotlabel read tmp/noted.pgm --notes
    WH-204817
    Installed 2024-03-18
    note: Taken 2027-01-05 09:14
    note: 12 Elm Street, basement

A note is a comment that comes before the picture's white level, from its `#` to the next line feed or
carriage return. That `#` and the spaces at either end are left off, and a note that's then empty is
skipped. Notes follow the text in the file's order, and are only shown if a text is.

They're read as UTF-8. A control code, such as a tab or an escape, is shown as `�`, and so is a byte that
isn't UTF-8, such as an accented letter in Latin-1. Notes have no checksum, and anyone who has the file
can change them.

With `--save` too, the saved picture has the notes in its own header, with their bytes as they came, and
its pixels are the same. Without `--notes`, it has no comments, even if it replaces the photograph.

## The allowance
A label's allowance is what it states when it's printed. Each byte is a *patch* of 3 by 3 dots. The
protection is the share of them that can be spoiled in any way: 10, 20, 30 or 40 percent. A patch
that's smudged to an even gray is marked *unknown*, and counts half.

A label of more than 16 by 16 patches has several interleaved blocks, and that share holds for each.
Its stated count is for the worst case, with all the damage in one block, so it usually survives much
more. The largest label holds 51,745 bytes at `low`, and 12,985 at `extreme`.

Each corner has a header of 2 by 2 patches. Damage to those isn't counted, so long as any 4 of their 16
patches are left. A picture that's cropped to the label's printed edges needs no frame. In any other, the
label is found by a search for its frame, which needs three sides.

## Limits
These are the known limits, and the rare misses among them are accepted. Most of the counts come from
trials with simulated pictures.

### Arguments and files
- Without `--out` or `--`, a detail that begins with `-o` names the output file. So
  `print WH-1 '-old anode replaced'` leaves that detail off, and writes a file called `ld anode replaced`.
- Only the first picture in a file is read, so a different label in a later one goes unnoticed.

### Damage
- Grainy rust can pass for dots, so the patches under it may count in full.
- Losing all four corners is outside the allowance.
- Forgery is outside it too. Someone who works out the patches can make one picture that's within the
  allowances of two labels, with different protections and texts, and `read` then goes by the headers'
  majority. Wear would have to match a CRC-32 by chance.

### Finding the frame
Seen square on, a label needs three sides of its frame, but at a slant it may need some of all four. In
these cases the search can miss a label that's within its allowance, above all at under three pixels to
a dot. That's why the message for an unread picture suggests cropping.
- A side of the frame is lost, and the picture is stretched. A stretch of 3% can be too much for 9 by 9
  patches, and 0.5% for 58 by 58, but it isn't always: the owner's labels were all read at 10%. Scaling
  a large label to two pixels a dot without smoothing can also be too much.
- Several dark lines, such as pipes, run right across the background.
- The blank gap inside the frame is dark all along one side, and another side is dirty or lost.

### Angle, light and ink
- The angles under "Taking the photograph" are for a label of up to 40 by 40 patches. Larger labels are
  usually read too, and so are those that take up less of the picture.
- Within those limits, 4 of 6,600 labels still went unread, and 2 had too much wear reported. All six had
  just three pixels to a dot, and five were at the very end of their allowance.
- A shadow's hard edge is reported as wear, as it was for 79 of 80 new labels under a pipe's shadow. It can
  also stop a label of `low` protection being read.
- A faded label in a soft close-up can be missed when it's turned, as 3 of 40 were.
- The ink may have worn thin, or spread, by up to a fifth of a dot at each edge. With five pixels or more
  to a dot, that's read at any angle and is seldom reported as wear. It was reported for 2 of 3,000 labels
  that were within a degree of straight, both unsmoothed and at exactly five pixels to a dot.
- A badly worn label that's exactly straight can get a smaller repair report than the straight search
  gave it, as 11 of some 4,000 did.

### Round tanks
A label on a round tank is read as if it were flat. This is the narrowest tank, in label widths across,
on which a new label still got no repair report:

| Patches | Square on | 15 degrees off | 30 degrees off |
|-|-|-|-|
| 9 by 9 | 3 | 6 | 12 |
| 14 by 14 | 4 | 8 | 20 |
| 20 by 20 | 6 | 20 | 30 |
| 40 by 40 | 12 | over 30 | over 30 |

So a label of 9 by 9 that's 5 cm wide can be seen from 30 degrees on a tank of 60 cm. The table held in
998 of 1,000 pictures.

On a tank that's half as wide as the table gives, a new label of up to 20 by 20 is usually still read, but
the curve is reported as wear, and uses up some of the allowance. A label of 9 by 9 isn't always read
there: 11 of 100 weren't found when they were seen square on.

### Noticing every label
- A label that's past repair, or that the search can't find, goes unnoticed, and another may then be
  shown. The search can miss one that lies on a cluttered background.
- The search stops after a fixed effort with no new label, so a worn one can be missed in a crowd or
  beside ruined ones. Stopping is never a reason to refuse a label that was read.
- In pictures of 2 to 8 labels, straight and crooked, a label was overlooked in 10 of 2,400, and in none
  of 200 at 12 megapixels. Each of those ten had a straight label at the end of its allowance, with under
  three pixels to a dot.
- A label that's stuck on another is looked for among the old one's spoiled patches, so it goes unnoticed
  if it spoils none. It was missed in 1 of 3,000 pictures where it was at least an eighth of the shorter
  side, and a smaller one is missed more often.

A rating plate caused the misses in the next table. Each picture had one or two new labels, was taken as
"Taking the photograph" says, and was answered rightly without the plate. The gap between a label and the
plate was 1 to 20 percent of the picture's height, and under 4 percent for about half of the labels.

| The pictures | How many | A lone label wasn't found | One of two was shown | False wear |
|-|-|-|-|-|
| 12 megapixels | 600 | 1 | 1 | 0 |
| the same, with two pipes | 200 | 0 | 0 | 1 |
| 0.5 to 3 megapixels | 800 | 1 | 6 | 0 |

### Time and memory
These times are for a 12-megapixel picture, on four cores.

| The picture | It takes about |
|-|-|
| a straight label on a plain tank | 6 to 15 ms, or up to 45 ms if its frame has lost a side |
| a crooked label on a plain tank | 20 ms, or up to 65 ms if it's nearly straight |
| either one, if it needs repair | up to 40 ms more, to look for a label on top of it, and under 100 ms in all |
| the largest label, crooked | 60 to 100 ms |
| a crooked, badly scarred label of over 100 by 100 patches | up to 150 ms |
| pipes, a plate, a few labels, or one that can't be read | up to 450 ms |
| one label in a text PGM, and not a binary one | 0.3 s |
| a sheet of 266 labels | 5 s |

A large, scarred label may take over a tenth of a second, since finding a label on top of it comes
before speed.

Saving adds about 25 ms for a label of 40 by 40 patches, and 250 ms for the largest. A crowded picture
of under 4 megapixels uses one core, and can take half a second. Printing takes 2 ms, or 30 ms for the
largest label, and most of that is the disk's.

A binary PGM file with 255 levels is read in place, a few rows at a time, if it only has a sound,
straight label on a plain tank, and its header is within 512 bytes. Any other picture, or one from a
pipe, is read into memory. `STET_CORES=1` keeps it to one core, which takes less CPU time and memory, but
the reads of a day's round then take nearly twice as long. bench/round.py makes and times such a round.

A picture's size isn't limited, and whatever its shape, it needs no more memory than five times its
file's size plus 50 MB, at any angle and while it saves. bench/memory.py measures that. Input is refused
as soon as its first 4 KB show that it isn't a PGM, even if it never ends.

## What is proved, and what is only tested
The compiler checks a proof for every possible input, whereas a test tries only some.
`stet prove --thorough` checks the proofs, and `stet test --thorough --scripts` runs the tests.

The proofs about a label start from its *grid*, which is its patches as patterns of dots. Drawing a grid,
and finding it again in a picture, are only tested. So it isn't proved that any given picture is read,
or that every label in it is noticed. src/promises.stet has the claims from a text to its grid and back.

These things are proved:
- **Repair.** If a printed grid's damage is within the allowance, and 4 header patches are whole, it
  gives its text back, in any rotation. The count and the corner that are worked out for `print` are
  each within the allowance. There's one exception: if the grid also passes its checksum when it's
  read with another turn or protection, that text may be shown. A forger can arrange this.
- **Rotation.** An undamaged grid gives its text in all four rotations, with no exception.
- **The checksum.** Apart from notes, `read` shows only a text that came from a grid that its search
  found, matches its CRC-32, and needed no more repair than the allowance. The CRC-32 is checked on every
  read, and it's proved that nothing gets around the check. Damage far beyond the allowance could still
  match by chance, about once in four billion tries.
- **More than one.** If the searches for straight and crooked labels, or the closer looks that follow
  them, come back with different texts, the picture counts as more than one label. It never does unless
  two different texts passed their checksums. That `read` then refuses just those pictures is only
  tested.
- **Saving.** `read` changes no file until it has shown a text. The straightened picture is read back
  before every save, and it's proved that none is saved unless that gave the same text. It's only tested
  that this check passes, and that reading the saved file agrees with it. For a label of over 164 by 164
  patches, the check doesn't look for a second label.
- **Notes.** None is shown or saved without `--notes`, or before the text has been shown. They're held
  as whole comment lines, so that none can pass for a saved picture's size or pixels. Finding them, and
  writing those lines out, is only tested.
- **Size.** `print` chooses the smallest label whose blocks hold the text and its checksum, and a text
  is too long only if no size will do. Each block has the protection asked for, and the longest has no
  more check bytes than that takes.
- **Patches.** Every byte has a patch of its own. Given the grays of its nine dots, a patch is read
  exactly if light and dark are clearly apart, and is unknown if they're all within 15 levels. On a
  crooked label, those grays may first be sharpened against their neighbors, and a faint patch may be
  taken for a smudge. Those two steps are only tested.
- **No crash.** No picture, file or argument can make any part of the program panic. That doesn't cover
  running out of memory, or taking too long.
- **No control codes.** Neither a label's text nor a note puts an ASCII control byte on standard output,
  apart from the line feed. A label's text is also checked for other control codes, from Stet's own
  list, whenever it's printed or read.

The proofs rely on the headers' table being consistent, which the build checks.

These things are only tested, and hold within the limits above:
- A grid is drawn as the format says, and sampling a picture at the right place gives that grid back,
  whether its pixels are in memory or are fetched from the file. A crop has the picture's pixels.
- The search gets to the right place and size, and its shortcuts don't drop a grid that could be read.
  Labels are found despite fading, uneven light, blur, noise, scratches, a dirty or cropped margin and
  a lost side of the frame. The pictures are simulated, not real photographs.
- A label is read as "Taking the photograph" says, by a simulated camera. The tests have just the first
  row of the table for round tanks, and the rest was measured once.
- An exactly straight label keeps the straight search's repair report.
- A saved label is upright, cropped and in the photograph's grays, and its file is replaced whole.
- Every note is shown, in order, and a saved picture gives the same ones. A note doesn't change the text
  or the repair report. Its control codes beyond ASCII, such as direction marks, are replaced too.
- The straight search, on one core or several, finds the same text and the same damage as a plain version in
  the tests. The repair, the layout and the drawing match plain versions too.
- Of several labels on a plain tank, each is noticed if it would be read alone. That includes a faded
  straight one beside a crooked one, one that's stuck on another, and one that's clear of a rating plate.
- An option that's given twice is refused, and nothing is written.
- A picture of one label is counted as one, with the text and the damage that the first search found.
- A scrape isn't said to have spoiled more patches than it touches.
- Input that isn't a PGM is refused without waiting for its end. Memory is only measured, by hand.
- The counts of repaired patches and the wording of the stated allowance are right, and the stated
  corner is the largest that's safe.
- The format hasn't changed. Pictures match a separate version of it, in test/full_size.py, up to the
  largest label.
- The examples on this page print what they show.

## Finding your way in the code
NOTES.md has the rules that a change has to keep. Each module in src/ begins with its part of the format,
or of the search. To follow a read, start at `count_labels` in src/census.stet, which lists the searches
in the order that they run.

| Module | Its job |
|-|-|
| main | the command line, and all use of files |
| message | the text, padding and the final checksum |
| layout | sizes, allowances, and which patches belong to which block |
| field, reed_solomon | the check bytes, and repair |
| patch, grid | a byte as nine dots, smudges, and a square of patches |
| header | the four corner headers, and the orientation |
| label | all of those together |
| drawing, picture | the frame, and PGM files |
| note | the comments in a picture's header, and how they're shown |
| census, tally | which search runs on which picture, and the rule that different texts mean several labels |
| find, ledger | a label that has been read, and the record of those so far |
| glance, islands | a quick look at where a photo isn't plain, and the parts that have plain tank around them |
| cover | what a label explains once it's read, and its scars, where another may be stuck on it |
| scan, trial | the straight search: the order of outlines and sizes to try, and what rules one out |
| averages, frame | the lines that may be the frame |
| ruler, sampler | which pixels stand for each dot, and reading patches in batches |
| photo, window, zones | fetching just the rows that a batch needs, on several cores |
| sweep, closeup, agenda | looking for more straight labels, around those found and on each island, and the effort for that |
| crop, profile | a part of the picture, whether it may hold a label, and where to cut it |
| false_wear | second opinions on a straight label that looks worn |
| crooked, seeding | the search for labels at any angle, and where it starts |
| view, edges, ruling | a photo in memory at several sizes, its edges, and the lines between dots |
| projection, pose, fit, lattice | following those lines across a label, to see how it's slanted |
| placing, dots | finding the frame among the lines, and sampling the dots |
| straightened, filing | the picture that's saved, and the check that it reads back |
| promises, polynomial, errors, proofs/ | the claims from end to end, and the lemmas behind them. None of it runs |
