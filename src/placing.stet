// Finds where a label is on a lattice of dots, and reads it. The inner edge of each side of the
// frame is a line whose edges all face one way. Any three such lines make a square to try.
import ./dots { Patches, inset }
import ./drawing
import ./find { Find }
import ./grid { Grid }
import ./header { Guess }
import ./label
import ./lattice { Lattice, Rises, max_reach }
import ./layout { Side }
import ./ledger { Ledger }
import ./patch { Pattern }
import ./pose { Pose }
import ./projection { Point }
import ./view { View }

// Whether a grid that was sampled from a view bears this text, with its checksum.
pub spec fn was_seen(text: Str) -> Bool {
  any Patches.at_least returned seen { label.bears(seen, text) }
}

// How many lines are tried as each side. The paper's edge, tears and rows of dots are rivals.
const lines_per_side = 8

// How many squares whose corners look like headers are read in full.
const max_reads = 8

// Each step takes about as long as following a lattice over this many tiles.
const effort_per_square = 0.8
const effort_per_read = 300.0
const effort_per_patch = 0.25

// The ruined labels that a search has come across so far, and how much more it may do.
pub data Progress { ruined: List<Pose> = [], effort_left: F64 }

// This many header patches are two corners' worth, which only a label in that very place would
// have.
const sure_votes = 8

// Returns a label that isn't known yet. The lattice was grown in `coarse`, and the dots are sampled
// in `fine`.
pub fn read_on_lattice(
  coarse: View,
  fine: View,
  grown: Lattice,
  known: Ledger,
  edit progress: Progress,
) -> Find? {
  claim if result is some(found) { was_seen(found.reading.text) }

  to_photo = grown.mesh.to_dots.inverse().then(coarse.to_photo())
  var reads: Size = 0
  for square in squares(grown) {
    rough = Pose { side: square.side, to_photo: projection.shift(square.corner).then(to_photo) }
    if known.has_label_at(rough) { continue }
    progress.effort_left -= effort_per_square
    guesses = guesses_for(rough.side, (row, column) => dots.peek(fine, rough, u8(row), u8(column)))
    if guesses.is_empty() { continue }
    progress.effort_left -= effort_per_read + effort_per_patch * F64(square.side * square.side)
    place = lattice.refit(coarse, rough, grown.mesh.ink_spread)?.pose else rough
    if read_at(fine, place) is some(found) { return found }
    if guesses[0].votes >= sure_votes { progress.ruined.push(rough) }
    reads += 1
    if reads >= max_reads or progress.effort_left <= 0.0 { break }
  }

  none
}

// Where a label's printed corner may be, in the lattice's dots.
data Square { corner: Point, side: Side, strength: F64 }

// A line of the lattice that may be the inner edge of a side of the frame.
data InnerEdge { at: F64, strength: F64 }

// Returns the squares to try, with the likeliest first.
fn squares(grown: Lattice) -> List<Square> {
  var found = squares_between(grown.upright_rises, grown.level_rises)
  for square in squares_between(grown.level_rises, grown.upright_rises) {
    found.push(Square { ..square, corner: Point { x: square.corner.y, y: square.corner.x } })
  }

  found.sort_by(square => -square.strength)
  var tried = Set<(u64, u64, Side)>()
  found.filter(square => tried.add((square.corner.x.bits(), square.corner.y.bits(), square.side)))
}

// Returns the squares that have a left side, a right side, and either a top or a bottom.
fn squares_between(across: Rises, down: Rises) -> List<Square> {
  (rights, tops, bottoms) = (
    strongest(across, gets_lighter: false),
    strongest(down, gets_lighter: true),
    strongest(down, gets_lighter: false),
  )
  var found = List<Square>()
  for left in strongest(across, gets_lighter: true) {
    for right in rights {
      width = right.at - left.at
      side = side_within(width) else continue
      var ends = bottoms.map(bottom => InnerEdge { ..bottom, at: bottom.at - width })
      ends.extend(tops)
      for top in ends {
        corner = Point { x: left.at - F64(inset), y: top.at - F64(inset) }
        found.push(Square { corner, side, strength: left.strength + right.strength + top.strength })
      }
    }
  }

  found
}

// The size of the label whose frame has this many dots inside it, if any has.
fn side_within(dots: F64) -> Side? {
  patches = (dots - 2.0 * F64(drawing.gap)) / F64(patch.side)
  if patches == patches.floor() { Side.of(try patches.to_int()) } else { none }
}

// A row of dots has as many edges one way as the other, so those cancel out. But a pipe may be in
// line with a side of the frame, so this share of a line's own edges always counts.
const uncanceled_share = 1.0 / 3.0

fn strongest(rises: Rises, gets_lighter: Bool) -> List<InnerEdge> {
  var lines = List<InnerEdge>()
  for i, weights in rises {
    (own, other) = if gets_lighter {
      (weights.lighter, weights.darker)
    } else {
      (weights.darker, weights.lighter)
    }

    if own > 0.0 {
      lines.push(InnerEdge {
        at: F64(i - max_reach),
        strength: max(own - other, uncanceled_share * own),
      })
    }
  }

  lines.sort_by(line => -line.strength)
  lines.truncate(lines_per_side)
  lines
}

// The ways to read a grid that its corners support.
fn guesses_in(seen: Grid) -> List<Guess> {
  claim every guess in result { guess.layout.side == seen.side }

  guesses_for(Side.of(seen.side) else return [], (row, column) => seen.at(row, column))
}

inline fn guesses_for(side: Side, patch_at: fn(Size, Size) -> Pattern) -> List<Guess> {
  claim every guess in result { guess.layout.side == side }

  corners = grid.of(header.corners_side, (row, column) => {
    patch_at(header.line_in_label(row, side), header.line_in_label(column, side))
  })

  header.guesses(side, corners.patches)
}

// Blur and noise can make a smudge look like faint dots, and a wrong patch costs twice what an
// unknown one does. So a patch with less than a share of the label's contrast is first taken for a
// smudge. It may only have faded, so smaller shares are tried too, and the least damage wins.
const faint_shares: List<F32> = [0.4, 0.25, 0.0]

fn read_at(fine: View, place: Pose) -> Find? {
  claim if result is some(found) { was_seen(found.reading.text) }

  sampled = dots.of(fine, place).patches()
  var best: Find? = none
  for share in faint_shares {
    seen = sampled.at_least(share)
    if best?.seen == seen { continue }
    reading = label.decode(seen, guesses_in(seen)) else continue
    if best is some(first) and first.reading.spoiled_patches() <= reading.spoiled_patches() {
      continue
    }

    best = Find { reading, seen, pose: place, bounds: fine.region_under(place) }
  }

  best
}
