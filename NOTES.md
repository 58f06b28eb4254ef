# Notes

## Open questions about the spec
- **Which gives way on a crowded tank: finding every label, or the tenth of a second?** Each label
  that's found buys more time, so dozens with the same text, or a few worn ones, can take longer. But
  the search stops after a fixed effort that finds nothing, so among ruined labels or clutter it can
  overlook a good one, and show another. The alternative is to refuse any picture that it couldn't
  finish, which would refuse some pictures of one label.

## Rules that must always hold
1. I'm never shown text that fails its final checksum.
2. If my picture has one label, and its damage is within the allowance that it stated when it was
   printed, I get my text back. The exception is forgery: patches that someone has worked out to be
   within the allowances of two labels at once.
3. An undamaged label reads the same whichever way up I hold it.
4. I get the smallest label that holds my text at the protection that I asked for.
5. A scrape costs only the patches that it touches, and a smudged patch is unknown, not guessed.
6. No picture crashes the reader, or makes it send control codes to my terminal.
7. No file's shape makes the reader need far more memory than the file's size.
8. If my picture has two readable labels that say different things, I'm shown neither. README.md says
   where the search for them stops.
9. A picture of one label is never refused as more than one, and keeps its whole allowance.

## Other rules
- A label that's been printed stays readable, so the format never changes.
- A serial number is one line, and isn't blank. A detail may be empty, or have several lines.
- Tabs, marks that change the direction of text, and bytes that aren't UTF-8 count as control codes.
- A message whose padding isn't all zeros is refused, even if its checksum matches.
- A label has 6 to 255 patches on a side, since the header holds that number in a byte.
- A dot is 1 to 64 pixels wide, which keeps the largest picture under 2.5 GB.
- `print` replaces its output file whole, and states the allowance on standard error.
- `read` takes binary and text PGM of up to 16 bits, and only the first picture in a file.
- A comment may directly follow the white level in a text PGM. In a binary one it's refused, since it
  would be unclear where the pixels begin.
- A picture that's under 7 pixels wide or high has no label, and isn't searched.
- If a picture's file is cut short while `read` is at work, that's a bad file, with exit code 2.
