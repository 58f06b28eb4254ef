// The header is 2 by 2 patches, and is printed upright in all four corners. Its bytes are the
// label's side, its protection as a percentage, and the low 16 bits of those two bytes' CRC-32.
//
// The reader doesn't parse any one copy. It counts how many of the 16 patches agree with each
// possible header in each orientation, so the scraps of several corners are as good as a whole one.
import crc
import ./grid { Grid }
import ./layout { Layout, Protection, Side, header_side, max_side, min_side }
import ./patch { Pattern }

// One corner's worth.
const min_votes = header_side * header_side

// Pushed together, the corners make a small grid, whose patches are listed row by row.
pub const corners_side = 2 * header_side
pub const patch_count = corners_side * corners_side

// A way to read a label: the quarter turns clockwise that make it upright, and its layout.
pub data Guess { turns: Size, layout: Layout, votes: Size }

// Prints the header over the four corners of a label.
pub fn stamp(edit label: Grid, layout: Layout) {
  require label.side == layout.side

  header = header_of(layout)
  for row in 0..corners_side {
    for column in 0..corners_side {
      at = line_in_label(row, layout.side) * layout.side + line_in_label(column, layout.side)
      label.patches[at] = header.at(row % header_side, column % header_side)
    }
  }
}

// Returns the ways to read a label with this side that its corners support, the likeliest first.
pub simd fn guesses(side: Side, corners: [Pattern]) -> List<Guess> {
  require corners.size == patch_count

  var votes = [u16(0); way_count]
  for at in 0..patch_count {
    expected = expected_patterns[side][at / corners_side % header_side][at % header_side]
    for way in 0..way_count { votes[way] += u16(Int(expected[way] == corners[at])) }
  }

  var most = u16(0), found = List<Guess>()
  for way in 0..way_count { most = max(most, votes[way]) }
  if most < min_votes { return found }

  for way, count in votes {
    if count >= min_votes {
      (turns, layout) = way_to_read(side, way)
      found.push(Guess { turns, layout, votes: count })
    }
  }

  found.sort_by(guess => -guess.votes)
  found
}

// A label of a known side can be in any of four turns, with any of four protections.
const way_count = 16

fn way_to_read(side: Side, way: Size) -> (Size, Layout) {
  (
    way / Protection.all.size,
    Layout { side, protection: Protection.all[way % Protection.all.size] },
  )
}

// What a patch of the header looks like in each way of reading it, by side, row and column.
type HeaderLooks = [[[Pattern; way_count]; header_side]; header_side]

const expected_patterns = expected_pattern_table()

fn expected_pattern_table() -> [HeaderLooks; max_side + 1] {
  var entries = [[[[patch.unknown; way_count]; header_side]; header_side]; max_side + 1]
  for side in min_side..=max_side {
    for way in 0..way_count {
      (turns, layout) = way_to_read(side, way)
      for at, pattern in header_of(layout).turned(4 - turns).patches {
        entries[side][at / header_side][at % header_side][way] = pattern
      }
    }
  }

  entries
}

fn header_of(layout: Layout) -> Grid {
  fields = [u8(layout.side), layout.protection.percent]
  check = u16.wrap(crc.crc32(0, fields)).be_bytes()
  bytes = [fields[0], fields[1], check[0], check[1]]
  Grid { side: header_side, patches: bytes.map(byte => patch.of_byte(byte)) }
}

// Converts a row or a column of the four corners, pushed together, to one of the whole label.
pub fn line_in_label(line: Size, side: Side) -> Size {
  if line < header_side { line } else { side - corners_side + line }
}
