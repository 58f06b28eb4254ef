# Notes

## Open questions about the spec
- **Does "always repaired" cover forgery?** Someone who works out the patches can make one picture
  that's within the allowances of two labels, with different protections and texts. The last test in
  src/label.tests has one. No reader could keep rule 2 for both, and this one goes by the headers'
  majority. Wear would have to forge a header and match a CRC-32 by chance. Ruling it out takes a new
  format.
 allowance"?** The spec gives no number. Each label states its own when it's
  printed, as a count of patches and as the size of a corner. A label that has lost all four corners
  is outside it.
- **How far is a "straightened" image prepared?** It's taken to be square to the picture's edges,
  not mirrored, dark on light, and mostly label. The reader doesn't correct any tilt that's left.
- **Which image format?** PGM, both ways. Other tools convert it to and from anything else.

## Rules that must always hold
1. I'm never shown text that fails its final checksum.
2. If the damage is within the allowance that my label stated, I get my text back.
3. An undamaged label reads the same whichever way up I hold it.
4. I get the smallest label that holds my text at the protection that I asked for.
5. A scrape costs only the patches that it touches, and a smudged patch is unknown, not guessed.
6. No picture crashes the reader, or makes it send control codes to my terminal.

## Other rules
- A label that's been printed stays readable, so the format never changes.
- A serial number is one line, and isn't blank. A detail may be empty, or have several lines.
- Tabs, marks that change the direction of text, and bytes that aren't UTF-8 count as control codes.
- A message whose padding isn't all zeros is refused, even if its checksum matches.
- A label has 6 to 255 patches on a side, since the header holds that number in a byte.
- A dot is 1 to 64 pixels wide, which keeps the largest picture under 2.5 GB.
- `print` replaces its output file whole, and states the allowance on standard error.
- `read` takes binary and text PGM of up to 16 bits, and only the first picture in a file.
- If a picture's file is cut short while `read` is at work, that's a bad file, with exit code 2.
