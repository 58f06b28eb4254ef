# Notes

## Rules that must always hold
The limits that README.md gives, including its rare misses, are accepted as limits of these rules.

1. I'm never shown text that fails its final checksum.
2. If my picture has one label, it's never refused as more than one. If that label's damage is within
   the allowance that it stated when it was printed, I get my text back. The exception is forgery:
   patches that someone has worked out to be within the allowances of two labels at once.
3. An undamaged label reads the same whichever way up I hold it. The camera's angle never changes my
   text, or makes a sound label look worn, even if its ink is up to a fifth of a dot thin or wide.
4. I get the smallest label that holds my text at the protection that I asked for.
5. A scrape costs only the patches that it touches, and a smudged patch is unknown, not guessed.
6. No picture crashes the reader, or makes it send control codes to my terminal, whatever its notes hold.
7. No file's shape or notes make the reader need far more memory than the file's size, at any angle or
   while it saves.
8. If my picture has two readable labels that say different things, I'm shown neither, even if one is
   crooked, faded, badly inked or stuck on the other.
9. A label that's clear of a rating plate is read, and counted, as if the plate weren't there.
10. A saved picture always reads as the text that I was shown.
11. I get every note that my photograph has, in order, and the same ones from the picture that I saved
    with them. A note never changes which text is read, or its repair report.
12. No option that I give silently replaces another.
13. A label that's been printed stays readable, so the format never changes.

## Other rules
- A serial number is one line, and isn't blank. A detail may be empty, or have several lines.
- Tabs, marks that change the direction of text, and bytes that aren't UTF-8 count as control codes.
  `print` refuses a text that has one, with exit code 2.
- A message whose padding isn't all zeros is refused, even if its checksum matches.
- A label has 6 to 255 patches on a side, since the header holds that number in a byte.
- A dot is 1 to 64 pixels wide, which keeps the largest picture under 2.5 GB.
- `print` replaces its output file whole, and states the allowance on standard error.
- `read` takes binary and text PGM of up to 16 bits.
- A comment may directly follow the white level in a text PGM. In a binary one it's refused, since it
  would be unclear where the pixels begin.
- A picture that's under 7 pixels wide or high has no label, and isn't searched.
- If a picture's file is cut short while `read` is at work, that's a bad file, with exit code 2.
- In a 12-megapixel file, one readable label on a plain tank takes under a tenth of a second at any
  angle, and a straight one that needs no repair at most 10 ms more than the straight search alone.
  Anything else may take half a second. README.md gives the exceptions. Finding a label that's stuck on
  another comes before speed.
- A label counts as exactly straight if each side is within a tenth of a dot of that. Up to 0.4 of a dot,
  the straight search's repair report stands unless the crooked search finds less damage.
- A worn, straight label with clutter elsewhere in the picture is read again from a crop, and the report
  with less damage stands.
- On a crooked label, a patch that's much fainter than the rest counts as smudged, unless it reads right.
- If a straightened picture wouldn't read as the same text, it isn't saved, and the exit code is 3.
- `--save` follows a link, and may name the picture that's being read.
- Notes have no limit on their size or number. A tab at either end of one isn't left off.
- The notes come after the text and the repair report, and before the save. If they can't be written,
  the exit code is 3 and nothing is saved.
