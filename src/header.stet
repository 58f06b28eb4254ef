// The header is 2 by 2 patches, and is printed upright in all four corners. Its bytes are the
// label's side, its protection as a percentage, and the low 16 bits of those two bytes' CRC-32.
//
// The reader doesn't parse any one copy. It counts how many of the 16 patches agree with each
// possible header in each orientation, so the scraps of several corners are as good as a whole one.
import crc
import ./grid { Grid }
import ./layout { Layout, Protection, Side, header_side, max_side, min_side }
import ./patch { Pattern }

part proofs/header

// One corner's worth.
const min_votes = header_side * header_side

// Pushed together, the corners make a small grid, whose patches are listed row by row.
pub const corners_side = 2 * header_side
pub const patch_count = corners_side * corners_side

// A way to read a label: the quarter turns clockwise that make it upright, and its layout.
pub data Guess { turns: Size, layout: Layout, votes: Size }

// Prints the header over the four corners of a label.
pub fn stamp(edit label: Grid, layout: Layout) {
  require label.side == layout.side

  claim label.side == layout.side
  claim every n in 0..patch_count { is_whole(label, layout, n) }

  for n in 0..patch_count {
    invariant every done in 0..n {
      n == patch_count or place(done, layout.side) < place(n, layout.side)
    }

    label.patches[place(n, layout.side)] = printed_patch(layout, n)
  }
}

// The first four ways to read a label are the upright ones.
pub fn printed_patch(layout: Layout, n: Size) -> Pattern {
  headers.looks[layout.side][n / corners_side % header_side][n % header_side][Int(
    layout.protection
  )]
}

// Where the nth patch of the corners is in the whole label.
pub fn place(n: Size, side: Side) -> Size {
  require n < patch_count

  claim result < side * side

  line_in_label(n / corners_side, side) * side + line_in_label(n % corners_side, side)
}

// Whether the nth patch of an upright label's corners is just as it's printed for this layout.
pub spec fn is_whole(upright: Grid, layout: Layout, n: Int) -> Bool {
  upright.side == layout.side
    and 0 <= n < patch_count
    and upright.patches[place(n, layout.side)] == printed_patch(layout, n)
}

pub spec fn whole_count(upright: Grid, layout: Layout) -> Int {
  range_list(0, patch_count).count(n => is_whole(upright, layout, n))
}

pub spec fn are_corners(corners: [Pattern], seen: Grid) -> Bool {
  seen.side >= min_side
    and corners.size == patch_count
    and every n in 0..patch_count { corners[n] == seen.patches[place(n, seen.side)] }
}

// Returns the ways to read a label with this side that its corners support, the likeliest first.
pub simd fn guesses(side: Side, corners: [Pattern]) -> List<Guess> {
  require corners.size == patch_count

  // They're all the ways that have four votes or more. `votes_are_whole_patches` says what a vote
  // is.
  claim every guess in result { is_supported(guess, side, corners) }
  claim every way in 0..way_count {
    guess = guess_for(side, way, corners)
    guess.votes < 4 or result.has(guess)
  }

  claim every i in 0..result.size { result[i].votes <= result[0].votes }
  claim result.size <= way_count

  var votes = [u16(0); way_count]
  for at in 0..patch_count {
    invariant every way in 0..way_count { votes[way] == tally(side, way, corners, at) }

    expected = headers.looks[side][at / corners_side % header_side][at % header_side]
    for way in 0..way_count {
      invariant every k in 0..way_count { votes[k] == tally(side, k, corners, at + Int(k < way)) }

      votes[way] += u16(Int(expected[way] == corners[at]))
    }
  }

  var most = u16(0), found = List<Guess>()
  for way in 0..way_count {
    invariant every k in 0..way { votes[k] <= most }

    most = max(most, votes[way])
  }

  if most < min_votes { return found }

  for way, count in votes {
    invariant every guess in found { is_supported(guess, side, corners) }

    if count >= min_votes {
      (turns, layout) = way_to_read(side, way)
      found.push(Guess { turns, layout, votes: count })
    }
  }

  found.sort_by(guess => -guess.votes)
  found
}

// Four whole patches get a label's true orientation tried, and all sixteen get it tried first.
pub proof fn finds_orientation(seen: Grid, corners: [Pattern], turns: Size, layout: Layout) {
  require are_corners(corners, seen), layout.side == seen.side, turns < 4

  spec votes = whole_count(seen.turned(turns), layout)
  spec found = guesses(layout.side, corners)
  claim if votes >= 4 { found.has(Guess { turns, layout, votes }) }
  claim if votes == 16 { found.first() == Guess { turns, layout, votes } }

  votes_are_whole_patches(seen, corners, turns, layout)
  way = way_of(turns, layout)
  if votes == 16 {
    other = way_of(found[0].turns, found[0].layout)
    if other != way {
      one_way_gets_all(layout.side, max(way, other), min(way, other), corners)
    }
  }
}

pub spec fn is_supported(guess: Guess, side: Side, corners: [Pattern]) -> Bool {
  guess.layout.side == side
    and guess.turns < 4
    and guess.votes >= 4
    and guess.votes == tally(side, way_of(guess.turns, guess.layout), corners, patch_count)
}

// A label of a known side can be in any of four turns, with any of four protections.
pub const way_count = 16

fn way_to_read(side: Side, way: Size) -> (Size, Layout) {
  require way < way_count

  (
    way / Protection.all.size,
    Layout { side, protection: Protection.all[way % Protection.all.size] },
  )
}

// What a patch of the header looks like in each way of reading it, by side, row and column.
type HeaderLooks = [[[Pattern; way_count]; header_side]; header_side]

// The build tests the table against this `where`, and then the proofs can rely on it.
type HeaderTable { looks: [HeaderLooks; max_side + 1] }
  where every side in min_side..max_side + 1 {
    every way in 0..way_count {
      turns_upright(looks[side], way) and is_distinct(looks[side], way)
    }
  }

const headers = HeaderTable { looks: expected_pattern_table() }

fn turns_upright(looks: HeaderLooks, way: Size) -> Bool {
  require way < way_count

  every at in 0..4 {
    (row, column) = grid.before_turning(at / 2, at % 2, header_side, way / 4)
    patch.turned(looks[row][column][way], way / 4) == looks[at / 2][at % 2][way % 4]
  }
}

// Whether it differs from all the ways before it.
fn is_distinct(looks: HeaderLooks, way: Size) -> Bool {
  require way < way_count

  every other in 0..way {
    any at in 0..4 { looks[at / 2][at % 2][way] != looks[at / 2][at % 2][other] }
  }
}

fn expected_pattern_table() -> [HeaderLooks; max_side + 1] {
  var entries = [[[[patch.unknown; way_count]; header_side]; header_side]; max_side + 1]
  for side in min_side..=max_side {
    for way in 0..way_count {
      (turns, layout) = way_to_read(side, way)
      for at, pattern in header_of(layout).turned(4 - turns).patches {
        entries[side][at / header_side][at % header_side][way] = pattern
      }
    }
  }

  entries
}

fn header_of(layout: Layout) -> Grid {
  claim result.side == header_side

  fields = [u8(layout.side), layout.protection.percent]
  check = u16.wrap(crc.crc32(0, fields)).be_bytes()
  bytes = [fields[0], fields[1], check[0], check[1]]
  Grid { side: header_side, patches: bytes.map(byte => patch.of_byte(byte)) }
}

// Converts a row or a column of the four corners, pushed together, to one of the whole label.
pub fn line_in_label(line: Size, side: Side) -> Size {
  require line < corners_side

  if line < header_side { line } else { side - corners_side + line }
}
