// Samples the dots of a label in any pose, and makes patches of them.
import ./drawing
import ./grid { Grid }
import ./layout { Side }
import ./patch { Pattern }
import ./pose { Pose }
import ./projection { Point }
import ./view { View, rounded }

// The gray of each dot inside the frame, row by row.
pub type Dots { pub readonly side: Side, grays: List<u8> }
  where grays.size == width_for(side) * width_for(side)

inline fn width_for(side: Side) -> Size { side * patch.side + 2 * drawing.gap }

// The frame's inner edge is this many dots inside the printed edge.
pub const inset = drawing.border - drawing.gap

pub fn of(fine: View, place: Pose) -> Dots {
  claim result.side == place.side

  width = width_for(place.side)
  var grays = List.filled(width * width, u8(0))
  grays.parallel_chunks(
    width,
    (start, edit row) => sample_row(fine, place, start / width, edit row),
  )
  Dots { side: place.side, grays }
}

// A dot's gray is the average of four samples that keep to its middle half, away from its blurred
// edges. Each blends four pixels, so a dot that's smaller than this only has room for one.
const min_spread_pixels = 4.0

simd fn sample_row(fine: View, place: Pose, y: Size, edit row: [u8]) {
  dot_pixels = place.dot_pixels() / fine.scale
  spread = 0.25 - 0.75 / dot_pixels
  (right, down) = place.to_photo.steps_at(Point { x: place.width() / 2.0, y: F64(inset) + F64(y) })
  (one, other) = (right.plus(down).times(spread), right.minus(down).times(spread))
  for x, edit gray in row {
    center = middle_of(place, x, y)
    gray = rounded(
      if dot_pixels < min_spread_pixels {
        fine.gray_at(center)
      } else {
        diagonal = fine.gray_at(center.plus(one)) + fine.gray_at(center.minus(one))
        (diagonal + fine.gray_at(center.plus(other)) + fine.gray_at(center.minus(other))) / 4.0
      }
    )
  }
}

inline fn middle_of(place: Pose, x: Size, y: Size) -> Point {
  place.to_photo.of(Point { x: F64(x) + F64(inset) + 0.5, y: F64(y) + F64(inset) + 0.5 })
}

// A quick look at one patch, with one sample for each dot.
pub simd fn peek(fine: View, place: Pose, row: u8, column: u8) -> Pattern {
  var grays = [u8(0); patch.dot_count]
  for dot in 0..patch.dot_count {
    (x, y) = dot_of(row, column, dot)
    grays[dot] = rounded(fine.gray_at(middle_of(place, x, y)))
  }

  patch.from_grays(grays)
}

// Where one of a patch's dots is, counted from inside the frame.
inline fn dot_of(row: Size, column: Size, dot: Size) -> (Size, Size) {
  require row < 256, column < 256, dot < patch.dot_count

  (
    drawing.gap + column * patch.side + dot % patch.side,
    drawing.gap + row * patch.side + dot / patch.side,
  )
}

type Grays = [F32; patch.dot_count]

// Blur mixes each dot with those beside it. This pushes it away from four of them, by a share of
// the difference.
inline fn Dots.sharpened(self, row: Size, column: Size, share: F32) -> Grays {
  require row < @side, column < @side

  width = width_for(@side)
  var grays = [F32(0); patch.dot_count]
  for dot in 0..patch.dot_count {
    (x, y) = dot_of(row, column, dot)
    (above, here, below) =
      (@grays.chunk(y - 1, width), @grays.chunk(y, width), @grays.chunk(y + 1, width))
    beside = Int(above[x]) + Int(below[x]) + Int(here[x - 1]) + Int(here[x + 1])
    grays[dot] = F32(here[x]) + share * F32(4 * Int(here[x]) - beside)
  }

  grays
}

// Returns the darkest gray, and how much lighter the lightest is.
inline fn range_of(grays: Grays) -> (F32, F32) {
  var darkest = grays[0], lightest = grays[0]
  for gray in grays {
    darkest = if gray < darkest { gray } else { darkest }
    lightest = if gray > lightest { gray } else { lightest }
  }

  (darkest, lightest - darkest)
}

// How much to sharpen a label, and the contrast of a patch that's sound.
data Focus { sharpening: F32, contrast: F32 }

const sharpenings: [F32; 6] = [0.0, 0.04, 0.08, 0.13, 0.19, 0.26]

// The focus is judged from up to this many rows of patches, and as many columns.
const judged_lines = 20

// Returns the focus that makes the sound patches clearest. A sharp picture isn't sharpened at all.
fn Dots.focus(self) -> Focus {
  var judged = List<(F32, [F32; 6])>()
  step = @side.ceil_div(judged_lines)
  for row in 0..@side by step {
    for column in 0..@side by step {
      var hazes = [F32(0); 6]
      for i, share in sharpenings { hazes[i] = haze_of(@sharpened(row, column, share)) }
      judged.push((range_of(@sharpened(row, column, 0.0)).1, hazes))
    }
  }

  // Even at the end of its allowance, a label has more than a tenth of its patches left.
  judged.sort_by(((contrast, _)) => -contrast)
  contrast = judged[judged.size / 10].0
  judged.retain(((own, _)) => own >= contrast / 2.0)
  var best: Size = 0, least_haze = F32.infinity()
  for i in 0..sharpenings.size {
    haze = judged.sum(((_, hazes)) => hazes[i])
    if haze < least_haze { (best, least_haze) = (i, haze) }
  }

  Focus { sharpening: sharpenings[best], contrast }
}

// How far its dots are from being either the darkest or the lightest.
fn haze_of(grays: Grays) -> F32 {
  (darkest, contrast) = range_of(grays)
  grays.sum(gray => {
    share = (gray - darkest) / max(contrast, 1.0)
    min(share, 1.0 - share).powi(2)
  })
}

// A label's patches, and each one's contrast as a share of a sound one's.
pub type Patches { all: Grid, strengths: List<F32> } where strengths.size == all.patches.size

pub simd fn Dots.patches(self) -> Patches {
  claim result.side() == @side

  focus = @focus()
  var strengths = List.filled(@side * @side, F32(0))
  all = grid.of(@side, (row, column) => {
    // Blur can give a smudge its neighbors' contrast, and so can too much sharpening.
    grays = @sharpened(row, column, focus.sharpening)
    contrast = min(range_of(grays).1, range_of(@sharpened(row, column, 0.0)).1)
    strengths[row * @side + column] = contrast / focus.contrast

    var levels = [u8(0); patch.dot_count]
    for dot in 0..patch.dot_count { levels[dot] = rounded(F64(grays[dot])) }
    patch.from_grays(levels)
  })

  Patches { all, strengths }
}

pub spec fn Patches.side(self) -> Int { @all.side }

// Returns the grid, with any patch that has less than this strength taken for a smudge.
pub fn Patches.at_least(self, strength: F32) -> Grid {
  claim result.side == @side()

  var seen = @all
  for at, own in @strengths {
    if own < strength { seen.patches[at] = patch.unknown }
  }

  seen
}
