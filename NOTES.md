# Notes

## Open questions about the spec
- **What is "the stated allowance"?** The spec gives no number. Each label states its own when it's
  printed, as a count of patches and as the size of a corner.
- **How far is a "straightened" image prepared?** It's taken to be square to the picture's edges,
  not mirrored, and mostly label. It may have any scale, margin, lighting and quarter turn.
- **Which image format?** PGM, both ways. Other tools convert it to and from anything else.

## Rules that must always hold
1. I'm never shown text that fails its final checksum.
2. If the damage is within the allowance that my label stated, I get my text back.
3. An undamaged label reads the same whichever way up I hold it.
4. I get the smallest label that holds my text at the protection that I asked for.
5. A scrape costs only the patches that it touches, and a smudged patch is unknown, not guessed.
6. No picture crashes the reader, or makes it send control codes to my terminal.
