// The header is 2 by 2 patches, and is printed upright in all four corners. Its bytes are the
// label's side, its protection as a percentage, and the low 16 bits of those two bytes' CRC-32.
//
// The reader doesn't parse any one copy. It counts how many of the 16 patches agree with each
// possible header in each orientation, so the scraps of several corners are as good as a whole one.
import crc
import ./grid { Grid }
import ./layout { Layout, Protection, Side, header_side }
import ./patch { Pattern }

// One corner's worth.
const min_votes = header_side * header_side

// A way to read a label: the quarter turns clockwise that make it upright, and its layout.
pub data Guess { turns: Size, layout: Layout, votes: Size }

// Prints the header over the four corners of a label.
pub fn stamp(edit label: Grid, layout: Layout) {
  require label.side == layout.side

  header = header_of(layout)
  for row in 0..2 * header_side {
    for column in 0..2 * header_side {
      at = line_in_label(row, layout.side) * layout.side + line_in_label(column, layout.side)
      label.patches[at] = header.at(row % header_side, column % header_side)
    }
  }
}

// Returns the ways to read a label with this side that its corners support, the likeliest first. It
// only asks for the patches in the corners.
pub fn guesses(side: Side, patch_at: fn(Size, Size) -> Pattern) -> List<Guess> {
  // Pushed together, the corners make a small grid that turns just as the whole label does.
  var corners = grid.of(2 * header_side, (row, column) => {
    patch_at(line_in_label(row, side), line_in_label(column, side))
  })

  var found = List<Guess>()
  if corners.patches.count(pattern => patch.to_byte(pattern) is not none) < min_votes {
    return found
  }

  for turns in 0..4 {
    for protection in Protection.all {
      layout = Layout { side, protection }
      votes = count_votes(corners, header_of(layout))
      if votes >= min_votes { found.push(Guess { turns, layout, votes }) }
    }

    corners = corners.turned(1)
  }

  found.sort_by(guess => -guess.votes)
  found
}

fn count_votes(corners: Grid, header: Grid) -> Size {
  var votes: Size = 0
  for row in 0..corners.side {
    for column in 0..corners.side {
      votes += Int(corners.at(row, column) == header.at(row % header_side, column % header_side))
    }
  }

  votes
}

fn header_of(layout: Layout) -> Grid {
  fields = [u8(layout.side), layout.protection.percent]
  check = u16.wrap(crc.crc32(0, fields)).be_bytes()
  bytes = [fields[0], fields[1], check[0], check[1]]
  Grid { side: header_side, patches: bytes.map(byte => patch.of_byte(byte)) }
}

// Converts a row or a column of the four corners, pushed together, to one of the whole label.
fn line_in_label(line: Size, side: Side) -> Size {
  if line < header_side { line } else { side - 2 * header_side + line }
}
