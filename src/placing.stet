// Finds where a label is on a lattice of dots, and reads it. The inner edge of each side of the
// frame is a line whose edges all face one way. Any three such lines make a square to try.
import parallel
import ./drawing
import ./grid { Grid }
import ./header { Guess }
import ./label { Reading }
import ./lattice { Lattice, Rises, max_reach }
import ./layout { Side }
import ./patch { Pattern }
import ./pose { Pose }
import ./projection { Point }
import ./view { View }

// A label that was read, and its patches as they were seen in that pose.
pub data Find { reading: Reading, seen: Grid, pose: Pose }

// Whether a grid that was sampled from a view bears this text, with its checksum.
pub spec fn was_seen(text: Str) -> Bool {
  any sample returned seen { label.bears(seen, text) }
}

// How many lines are tried as each side. The paper's edge, tears and rows of dots are rivals.
const lines_per_side = 8

// How many squares whose corners look like headers are read in full.
const max_reads = 8

// Each step takes about as long as following a lattice over this many tiles.
const effort_per_square = 0.8
const effort_per_read = 300.0
const effort_per_patch = 0.25

// The frame's inner edge is this many dots inside the printed edge.
const inset = drawing.border - drawing.gap

// The lattice was grown in `coarse`, and the dots are sampled in `fine`. A label isn't read if
// `is_taken` says that its middle is another's.
pub fn read_label(
  coarse: View,
  fine: View,
  grown: Lattice,
  is_taken: fn(Point) -> Bool,
  edit effort_left: F64,
) -> Find? {
  claim if result is some(found) { was_seen(found.reading.text) }

  to_photo = grown.to_dots.inverse().then(coarse.to_photo())
  var reads: Size = 0
  for square in squares(grown) {
    rough = Pose { side: square.side, to_photo: projection.shift(square.corner).then(to_photo) }
    if is_taken(rough.center()) { continue }
    effort_left -= effort_per_square
    if guesses_at(fine, rough).is_empty() { continue }
    effort_left -= effort_per_read + effort_per_patch * F64(square.side * square.side)
    if read_at(fine, lattice.refit(coarse, rough) else rough) is some(found) { return found }
    reads += 1
    if reads >= max_reads or effort_left <= 0.0 { break }
  }

  none
}

// Where a label's printed corner may be, in the lattice's dots.
data Square { corner: Point, side: Side, strength: F64 }

data Line { at: F64, strength: F64 }

// Returns the squares to try, with the likeliest first.
fn squares(grown: Lattice) -> List<Square> {
  var found = squares_between(grown.upright_rises, grown.level_rises)
  for square in squares_between(grown.level_rises, grown.upright_rises) {
    found.push(Square { ..square, corner: Point { x: square.corner.y, y: square.corner.x } })
  }

  found.sort_by(square => -square.strength)
  var tried = Set<(u64, u64, Side)>()
  found.filter(square => tried.add((square.corner.x.bits(), square.corner.y.bits(), square.side)))
}

// Returns the squares that have a left side, a right side, and either a top or a bottom.
fn squares_between(across: Rises, down: Rises) -> List<Square> {
  (rights, tops, bottoms) = (strongest(across, -1.0), strongest(down, 1.0), strongest(down, -1.0))
  var found = List<Square>()
  for left in strongest(across, 1.0) {
    for right in rights {
      width = right.at - left.at
      side = side_within(width) else continue
      var ends = bottoms.map(bottom => Line { ..bottom, at: bottom.at - width })
      ends.extend(tops)
      for top in ends {
        corner = Point { x: left.at - F64(inset), y: top.at - F64(inset) }
        found.push(Square { corner, side, strength: left.strength + right.strength + top.strength })
      }
    }
  }

  found
}

// The size of the label whose frame has this many dots inside it, if any has.
fn side_within(dots: F64) -> Side? {
  patches = (dots - 2.0 * F64(drawing.gap)) / F64(patch.side)
  if patches == patches.floor() { Side.of(try patches.to_int()) } else { none }
}

fn strongest(rises: Rises, sign: F64) -> List<Line> {
  var lines = List<Line>()
  for i, rise in rises {
    if sign * rise > 0.0 {
      lines.push(Line { at: F64(i - max_reach), strength: sign * rise })
    }
  }

  lines.sort_by(line => -line.strength)
  lines.truncate(lines_per_side)
  lines
}

fn guesses_at(fine: View, place: Pose) -> List<Guess> {
  claim every guess in result { guess.layout.side == place.side }

  corners = grid.of(header.corners_side, (row, column) => {
    (y, x) = (header.line_in_label(row, place.side), header.line_in_label(column, place.side))
    patch.from_grays(grays_of(fine, place, none, y, x))
  })

  header.guesses(place.side, corners.patches)
}

// Blur and noise can make a smudge look like faint dots, and a wrong patch costs twice what an
// unknown one does. So a patch with less than this share of the label's contrast is first taken for
// a smudge. It may only have faded, so it's then tried as it looks.
const faint_share = 0.25

fn read_at(fine: View, place: Pose) -> Find? {
  claim if result is some(found) { was_seen(found.reading.text) }

  guesses = guesses_at(fine, place)
  grays = all_grays(fine, place)
  var best: Find? = none
  for least_contrast in [faint_share * best_contrast(grays), 0.0] {
    invariant if best is some(found) { was_seen(found.reading.text) }

    seen = sample(grays, place.side, least_contrast)
    if best?.seen == seen { break }
    reading = label.decode(seen, guesses) else continue
    if best is some(first) and first.reading.spoiled_patches() <= reading.spoiled_patches() {
      break
    }

    best = Find { reading, seen, pose: place }
  }

  best
}

type Grays = [u8; patch.dot_count]

fn sample(grays: [Grays], side: Side, least_contrast: F64) -> Grid {
  require grays.size == side * side

  claim result.side == side

  patches = grays.map(dots => {
    if F64(contrast_of(dots)) < least_contrast { patch.unknown } else { patch.from_grays(dots) }
  })

  Grid { side, patches }
}

fn contrast_of(dots: Grays) -> Int { Int(dots.max() else never) - Int(dots.min() else never) }

// Even a label at the end of its allowance has more than a tenth of its patches left.
fn best_contrast(grays: [Grays]) -> F64 {
  require grays.size > 0

  var contrasts = grays.map(dots => contrast_of(dots))
  contrasts.sort()
  F64(contrasts[grays.size * 9 / 10])
}

fn all_grays(fine: View, place: Pose) -> List<Grays> {
  claim result.size == place.side * place.side

  spread = spread_in(fine, place)
  parallel.filled_by(
    place.side * place.side,
    at => grays_of(fine, place, spread, at / place.side, at % place.side),
  )
}

// How far a dot's samples are from its middle, in dots. Each blends four pixels, and they keep to
// the middle half of the dot, away from its blurred edges. A small dot only has room for one.
fn spread_in(fine: View, place: Pose) -> F64? {
  dot_pixels = place.dot_pixels() / fine.scale
  if dot_pixels >= 4.0 { 0.25 - 0.75 / dot_pixels } else { none }
}

// With a spread, a dot's gray is the average of 2 by 2 samples.
simd fn grays_of(fine: View, place: Pose, spread: F64?, row: Size, column: Size) -> Grays {
  to_middle = F64(drawing.border) + F64(patch.side) / 2.0
  middle = Point { x: F64(column), y: F64(row) }.times(F64(patch.side))
    .plus(Point { x: to_middle, y: to_middle })
  (origin, (right, down)) = (place.to_photo.of(middle), place.to_photo.steps_at(middle))
  var grays = [u8(0); patch.dot_count]
  for dot in 0..patch.dot_count {
    center = origin
      .plus(right.times(F64(dot % patch.side - 1)))
      .plus(down.times(F64(dot / patch.side - 1)))
    gray = match spread {
      some(reach) => {
        (one, other) = (right.plus(down).times(reach), right.minus(down).times(reach))
        (
          fine.gray_at(center.plus(one)) + fine.gray_at(center.minus(one))
            + fine.gray_at(center.plus(other)) + fine.gray_at(center.minus(other))
        ) / 4.0
      }
      none => fine.gray_at(center)
    }

    grays[dot] = u8((gray + 0.5).to_int_clamped(0, 255))
  }

  grays
}
