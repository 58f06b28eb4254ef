# dotlabel

Prints square dot labels for rented water heaters, and reads them back despite scratches, rust spots
and a missing corner. Build it with `stet build -o tmp/dotlabel`.

    $ tmp/dotlabel print WH-204817 'Installed 2024-03-18' --out tmp/label.pgm
    label: 9 by 9 patches, holding 30 of 35 bytes
    allowance: any 13 spoiled patches, or 26 unknown ones, or a missing corner of 4 by 4
    it also needs one corner whole, and three sides of the frame if the picture isn't cropped
    $ tmp/dotlabel read tmp/label.pgm
    WH-204817
    Installed 2024-03-18

`print` takes a serial number and any number of service details. `--protection` is `low`, `medium`
(the default), `high` or `extreme`, and `--dot-size` is a dot's width in pixels (8 by default).
Pictures are gray PGM files, both ways, and `-` is standard input or output.

`read` takes a straightened picture, in any quarter turn, with any margin and at two pixels or more
to a dot. Straightened means square to the picture's edges, not mirrored, dark on light, and mostly
label. Any tilt that's left isn't corrected. It says on standard error if it had to repair anything.

The exit code is 1 if no label could be read or there's more than one, 2 for a bad argument or file, and
3 for lost output.

## More than one label
If a picture has labels with different texts, `read` shows none of them, and asks you to crop it to
one. They may differ in size, protection, turn and wear, and may touch. Labels that all have the same
text count as one, and the repair report is for one of them.

A label that's past repair, or that the search can't find, goes unnoticed, and another may then be
shown. The search can miss one that overlaps another or lies on a cluttered background. It also stops
after a fixed effort with no new label, so a worn one can be missed in a crowd or beside ruined ones.
That happened in about one of 1,000 simulated pictures of 2 to 4 labels with heavy wear, and more often
at 12 megapixels: 3 of 350, and 2 of 40 that had 5 to 12 labels.

## Speed
On four cores, a worn label in a 12-megapixel picture takes about 6 ms and 5 MB. The largest label
takes 10 ms, and giving up on one that can't be read takes up to about 55 ms and 11 MB. Clutter around
a label can add 50 ms. A few labels take about 25 ms. It can pass a tenth of a second if several of
them are ruined or have worn frames, or if there are some 40 with the same text. Printing takes 2 ms,
or 30 ms for the largest label, and most of that is the disk's.

A binary PGM file with 255 levels is read in place, a few rows at a time. A pipe, or any other kind of
PGM, is read into memory first. `STET_CORES=1` keeps it to one core, which takes less CPU time and
memory, but the reads of a day's round then take nearly twice as long. bench/round.py makes and times
such a round.

A picture's size isn't limited, and whatever its shape, it needs no more memory than five times its
file's size plus 50 MB. bench/memory.py measures that. Input is refused as soon as its first 4 KB show
that it isn't a PGM, even if it never ends.

## The allowance
A label's allowance is what it states when it's printed. Each byte is a *patch* of 3 by 3 dots. The
protection is the share of them that can be spoiled in any way: 10, 20, 30 or 40 percent. A patch
that's smudged to an even gray is marked *unknown*, and counts half. Grainy rust can pass for dots, so
the patches under it may count in full.

A label of more than 16 by 16 patches has several interleaved blocks, and that share holds for each.
Its stated count is for the worst case, with all the damage in one block, so it usually survives much
more. The largest label holds 51,745 bytes at `low`, and 12,985 at `extreme`.

Damage to the corner headers isn't counted, so long as any 4 of their 16 patches are left. Losing all
four corners is outside the allowance.

So is forgery. Someone who works out the patches can make one picture that's within the allowances of
two labels, with different protections and texts, and `read` then goes by the headers' majority. Wear
would have to match a CRC-32 by chance.

A picture that's cropped to the label's printed edges needs no frame. In any other, the label is found
by a search for its frame, which needs three sides. In these cases it can miss a label that's within
its allowance, so the message for an unread picture suggests cropping:
- A side of the frame is lost, and the picture is stretched. 3% is too much for 9 by 9 patches, and
  0.5% for 58 by 58. So, at times, is scaling a large label to two pixels a dot without smoothing.
- Several dark lines, such as pipes, run right across the background.
- The blank gap inside the frame is dark all along one side, and another side is dirty or lost.

## How sure is it?
The proofs about a label start from its *grid*, which is its patches as patterns of dots. Getting from
a grid to pixels and back is mostly tested. src/promises.stet has the claims from end to end.

Proved:
- **Repair.** If a printed grid's damage is within the allowance, and 4 header patches are whole, it
  gives its text back, in any rotation. The count and the corner that are worked out for `print` are
  each within the allowance. There's one exception: if the grid also passes its checksum when it's
  read with another turn or protection, that text may be shown. A forger can arrange this.
- **Rotation.** An undamaged grid gives its text in all four rotations, with no exception.
- **The checksum.** `read` shows only a text whose message ends with its CRC-32, and which is in a grid
  that the search sampled: no block was changed by more than its allowance. The CRC-32
  is checked on every read, and it's proved that nothing gets around the check. Damage far beyond the
  allowance could still match by chance, about once in four billion tries.
- **More than one.** No text is shown if the search came back with a different one from any part of the
  picture, and a picture is only refused as more than one if two different texts passed their
  checksums. Finding the labels is only tested.
- **Size.** `print` chooses the smallest label whose blocks hold the text and its checksum, and a text
  is too long only if no size will do. Each block has the protection asked for, and the longest has no
  more check bytes than that takes.
- **Patches.** Every byte has a patch of its own. From the grays of its nine dots alone, a patch is read
  exactly if light and dark are clearly apart, and is unknown if they're all within 15 levels.
- **No crash.** No picture, file or argument can make any part of the program panic. That doesn't cover
  running out of memory, or taking too long.
- **No control codes.** Text is checked for them whenever it's printed or read. Text that passes has no
  ASCII control byte but the line feed. The other characters that count are from Stet's own list.

The proofs rely on the headers' table being consistent, which the build checks.

Only tested:
- A grid is drawn as the format says, and sampling a picture at the right place gives that grid back,
  whether its pixels are in memory or are fetched from the file. A crop has the picture's pixels.
- The search gets to the right place and size, and its shortcuts don't drop a grid that could be read.
  Labels are found despite fading, uneven light, blur, noise, scratches, a dirty or cropped margin and
  a lost side of the frame. The pictures are simulated, not real photographs.
- The search, on one core or several, finds the same text and the same damage as a plain version in
  the tests. The repair, the layout and the drawing match plain versions too.
- Of several labels on a plain tank, each is noticed if it would be read alone. A picture of one label
  is counted as one, with the text and the damage that the first search found.
- A scrape isn't said to have spoiled more patches than it touches.
- Input that isn't a PGM is refused without waiting for its end. Memory is only measured, by hand.
- The counts of repaired patches, the wording of the stated allowance, and that the stated corner is
  the largest that's safe.
- The format hasn't changed. Pictures match a separate version of it, in test/full_size.py, up to the
  largest label.

## The format
Each module in src/ begins with its part of the format, or of the search. From the text to the picture, they are:

| Module | Its job |
|-|-|
| message | the text, padding and the final checksum |
| layout | sizes, allowances, and which patches belong to which block |
| field, reed_solomon | the check bytes, and repair |
| patch, grid | a byte as nine dots, smudges, and a square of patches |
| header | the four corner headers, and the orientation |
| label | all of those together |
| drawing, picture | the frame, and PGM files |
| averages, frame | the lines that may be the frame |
| census, agenda | looking for other labels around one, and the effort that it's given |
| crop, profile | a part of the picture, whether it may hold a label, and where to cut it |
| scan, trial | the order in which outlines and sizes are tried, and what rules one out |
| ruler, sampler | which pixels stand for each dot, and reading patches in batches |
| photo, window, zones | fetching just the rows that a batch needs, on several cores |
| promises, polynomial, errors, proofs/ | the claims from end to end, and the lemmas behind them. None of it runs |
