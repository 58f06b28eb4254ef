# dotlabel

Prints square dot labels for rented water heaters, and reads them back despite scratches, rust spots
and a missing corner. Build it with `stet build -o tmp/dotlabel`.

    $ tmp/dotlabel print WH-204817 'Installed 2024-03-18' --out tmp/label.pgm
    label: 9 by 9 patches, holding 30 of 35 bytes
    allowance: any 13 spoiled patches, or 26 unknown ones, or a missing corner of 4 by 4
    it also needs one corner whole, and three sides of the frame if the picture isn't cropped
    $ tmp/dotlabel read tmp/label.pgm
    WH-204817
    Installed 2024-03-18

`print` takes a serial number and any number of service details. `--protection` is `low`, `medium`
(the default), `high` or `extreme`, and `--dot-size` is a dot's width in pixels (8 by default).
Pictures are gray PGM files, and `-` is standard input or output.

`read` takes a straightened picture, in any quarter turn, with any margin and at two pixels or more
to a dot. It says on standard error if it had to repair anything.

The exit code is 1 if no label could be read, 2 for a bad argument or file, and 3 for lost output.

## Speed
On four cores, a worn label in a 12-megapixel picture takes about 4 ms and 5 MB. The largest label
takes 10 ms, and giving up on one that can't be read takes up to about 20 ms and 7 MB. Printing takes
2 ms, or 30 ms for the largest label, and most of that is the disk's.

A binary PGM file with 255 levels is read in place, a few rows at a time. A pipe, or any other kind of
PGM, is read into memory first. `STET_CORES=1` keeps it to one core, which takes less CPU time and
memory, but the reads of a day's round then take nearly twice as long. bench/round.py makes and times
such a round.

## The allowance
Each byte is a *patch* of 3 by 3 dots. The protection is the share of them that can be spoiled in any
way: 10, 20, 30 or 40 percent. A patch that's visibly smudged is marked *unknown*, and counts half.

A label of more than 16 by 16 patches has several interleaved blocks, and that share holds for each.
Its stated count is for the worst case, with all the damage in one block, so it usually survives much
more. The largest label holds 51,745 bytes at `low`, and 12,985 at `extreme`.

Damage to the corner headers isn't counted, so long as any 4 of their 16 patches are left. A picture
that's cropped to the label's printed edges needs no frame. In any other, the label is found by a
search for its frame, which a cluttered background can defeat. If so, crop the picture.

## How sure is it?
Proved:
- `read` shows nothing but text whose CRC-32 matches the one recovered with it. This is checked on
  every read, and it's proved that nothing gets around the check. Damage far beyond the allowance
  could still match by chance, about once in four billion tries.
- The size that's chosen is the smallest whose capacity is enough at the protection asked for, and a
  text is too long only if no size will do. Working out a size's capacity is only tested.
- Every byte has a patch of its own. From the grays of its nine dots alone, a patch is read exactly if
  light and dark are clearly apart, and is unknown if they're all within 15 levels. Finding the dots
  in the picture, and averaging their pixels, is only tested.
- No file can make the PGM parser panic. Fetching the pixels of a file that's read in place is only
  tested.

Only tested:
- Damage within the allowance is repaired: wrong and unknown patches, forged headers and torn corners.
- An undamaged label reads the same in all four rotations.
- Labels are found despite fading, uneven light, blur, noise, scratches and a lost side of the frame.
  The pictures are simulated, not real photographs.
- The search, on one core or several, finds the same text and the same damage as a plain version in
  the tests. The repair, the layout and the drawing match plain versions too.
- Pictures match a separate version of the format, in test/full_size.py, up to the largest label.
- The rest of the reader doesn't panic. Its indexes and sums are checked as it runs.

Text with control codes is refused, both when it's printed and when it's read.

## The format
Each module in src/ begins with its part of the format, or of the search. From the text to the picture, they are:

| Module | Its job |
|-|-|
| message | the text, padding and the final checksum |
| layout | sizes, allowances, and which patches belong to which block |
| field, reed_solomon | the check bytes, and repair |
| patch, grid | a byte as nine dots, smudges, and a square of patches |
| header | the four corner headers, and the orientation |
| label | all of those together |
| drawing, picture | the frame, and PGM files |
| averages, frame | the lines that may be the frame |
| scan, trial | the order in which outlines and sizes are tried, and what rules one out |
| ruler, sampler | which pixels stand for each dot, and reading patches in batches |
| photo, window, zones | fetching just the rows that a batch needs, on several cores |
