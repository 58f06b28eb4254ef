# Notes

## Open questions about the spec
- **Does "always repaired" cover forgery?** Someone who works out the patches can make one picture
  that's within the allowances of two labels, with different protections and texts. The last test in
  src/label.tests has one. No reader could keep rule 2 for both, and this one goes by the headers'
  majority. Wear would have to match a CRC-32 by chance. Ruling it out takes a new format.
- **What is "the stated allowance"?** The spec gives no number. Each label states its own when it's
  printed, as a count of patches and as the size of a corner. A label that has lost all four corners
  is outside it.
- **How far is a "straightened" image prepared?** It's taken to be square to the picture's edges,
  not mirrored, dark on light, and mostly label. The reader doesn't correct any tilt that's left.
- **Does the allowance have to hold in any uncropped picture?** In three cases the search can miss a
  label that's within it. Each is read once it's cropped to its printed edges. The alternative is a
  slower search that tries more lines, and stretches each frame.
  - A side of the frame is lost, and the picture isn't exact. The fourth side is put where a square's
    would be, so a stretch of 3% is too much for 9 by 9 patches, and 0.5% for 58 by 58. So, at times,
    is scaling a large label to about two pixels a dot without smoothing.
  - Several dark lines, such as pipes, run right across the background.
  - The blank gap inside the frame is dark all along one side, and another side is dirty or lost.
- **Is grainy rust a smudge?** A patch is judged by its own nine dots, so that faded ones still read.
  Rust whose dots differ by 16 levels or more is taken for a byte in about one patch in ten, and those
  don't count half. So a label that allows "26 unknown" patches usually fails under 25 of such rust. The
  alternative is to retry with the faintest patches as unknown.
- **What if a picture has two labels?** `read` shows one of them, and doesn't mention the other. Of two
  that are the same size, it prefers the less damaged. The alternative is to refuse, or to show both.
- **Should a picture's size be limited?** It isn't. One that's a single row or column takes about 32
  bytes of memory for each pixel, and a pipe or a file that isn't PGM is read whole before it's refused.
- **Which image format?** PGM, both ways. Other tools convert it to and from anything else.

## Rules that must always hold
1. I'm never shown text that fails its final checksum.
2. If the damage is within the allowance that my label stated, I get my text back.
3. An undamaged label reads the same whichever way up I hold it.
4. I get the smallest label that holds my text at the protection that I asked for.
5. A scrape costs only the patches that it touches, and a smudged patch is unknown, not guessed.
6. No picture crashes the reader, or makes it send control codes to my terminal.

## Other rules
- A label that's been printed stays readable, so the format never changes.
- A serial number is one line, and isn't blank. A detail may be empty, or have several lines.
- Tabs, marks that change the direction of text, and bytes that aren't UTF-8 count as control codes.
- A message whose padding isn't all zeros is refused, even if its checksum matches.
- A label has 6 to 255 patches on a side, since the header holds that number in a byte.
- A dot is 1 to 64 pixels wide, which keeps the largest picture under 2.5 GB.
- `print` replaces its output file whole, and states the allowance on standard error.
- `read` takes binary and text PGM of up to 16 bits, and only the first picture in a file.
- A comment may directly follow the white level in a text PGM. In a binary one it's refused, since it
  would be unclear where the pixels begin.
- If a picture's file is cut short while `read` is at work, that's a bad file, with exit code 2.
