// The places where a picture goes from dark to light, to a fraction of a pixel. They're found a
// tile at a time, so that only the tiles near a label have to be looked at.
import ./picture { Picture }
import ./projection { Point }

pub const tile_size = 16

// Tiles are numbered from the picture's top left corner.
pub data Tile { column: Index, row: Index }

type Index = Int where 0 <= it < 1 << 27

// `toward_light` has a length of 1. The tile's strongest edges have a weight of 1.
pub data Edge { at: Point, toward_light: Point, weight: F64 }

// Returns none if the picture has no pixel in such a tile.
pub fn tile_in(image: Picture, column: Int, row: Int) -> Tile? {
  if column > (image.width - 1) / tile_size or row > (image.height - 1) / tile_size { return none }
  Tile { column: try Index.of(column), row: try Index.of(row) }
}

pub fn tile_at(image: Picture, point: Point) -> Tile? {
  place = point.times(1.0 / F64(tile_size))
  tile_in(image, try place.x.floor().to_int(), try place.y.floor().to_int())
}

pub fn Tile.center(self) -> Point {
  Point { x: F64(@column) + 0.5, y: F64(@row) + 0.5 }.times(F64(tile_size))
}

// Visits this tile, and the eight around it if they're in the picture.
pub inline fn Tile.each_nearby(self, image: Picture, visit: fn(Tile)) {
  for row in @row - 1..@row + 2 {
    for column in @column - 1..@column + 2 {
      if tile_in(image, column, row) is some(tile) { visit(tile) }
    }
  }
}

// A slope is in gray levels for each pixel. The faintest dots that can be read have about this
// much.
const min_slope: F32 = 5.0

// An edge that has less than this share of its tile's steepest slope is taken for noise.
const min_slope_share: F32 = 0.25

// A jagged edge has false peaks beside it, which are much less steep than the edge itself.
const min_share_of_neighbor: F32 = 0.75

// A tile's slopes go one pixel past it on each side, and each needs the pixels around it. Their
// rows are padded to fill whole vectors.
const slope_rows = tile_size + 2
const lanes = 24

type Slopes = [[F32; lanes]; slope_rows]

// Adds the tile's edges. Each is where the slope peaks along a row, or else down a column.
pub simd fn find(image: Picture, tile: Tile, edit found: List<Edge>) {
  (left, top) = (tile.column * tile_size, tile.row * tile_size)
  grays = block_at(image, left - 2, top - 2)
  var across: Slopes = [[0.0; lanes]; slope_rows], down = copy across, steepness = copy across
  var peaks = [F32(0); lanes]
  for y in 0..slope_rows {
    (a, b, c) = (grays[y], grays[y + 1], grays[y + 2])

    // Scharr's weights give nearly the same answer at every angle.
    for x in 0..lanes {
      dx = (3.0 * (a[x + 2] - a[x] + c[x + 2] - c[x]) + 10.0 * (b[x + 2] - b[x])) * 0.03125
      dy = (3.0 * (c[x] - a[x] + c[x + 2] - a[x + 2]) + 10.0 * (c[x + 1] - a[x + 1])) * 0.03125
      slope = (dx * dx + dy * dy).sqrt()
      (across[y][x], down[y][x], steepness[y][x]) = (dx, dy, slope)
      peaks[x] = if slope > peaks[x] { slope } else { peaks[x] }
    }
  }

  var steepest = F32(0)
  for peak in peaks[..slope_rows] {
    if peak > steepest { steepest = peak }
  }

  if steepest < min_slope { return }

  least = max(min_slope, min_slope_share * steepest)
  for y in 1..tile_size + 1 {
    // Nothing here branches, so that a row is done in vectors.
    var peak_bits = u32(0), offsets = [F32(0); tile_size]
    for k in 0..tile_size {
      (dx, dy, here) = (across[y][k + 1], down[y][k + 1], steepness[y][k + 1])
      is_along_row = dx.abs() >= dy.abs()
      share = 1.0 / choose(is_along_row, dx, dy)
      before = share * choose(is_along_row, across[y][k], down[y - 1][k + 1])
      after = share * choose(is_along_row, across[y][k + 2], down[y + 1][k + 1])
      one_side = choose(is_along_row, steepness[y - 1][k + 1], steepness[y][k])
      other_side = choose(is_along_row, steepness[y + 1][k + 1], steepness[y][k + 2])
      beside = min_share_of_neighbor * choose(one_side > other_side, one_side, other_side)
      is_peak = (here >= least) & (here >= beside) & (before < 1.0) & (after <= 1.0)
      peak_bits |= if is_peak { u32(1) << k } else { 0 }
      offsets[k] = peak_between(before, after)
    }

    while peak_bits != 0 {
      k = peak_bits.trailing_zeros() % tile_size
      peak_bits &= peak_bits - 1
      (dx, dy, here) = (across[y][k + 1], down[y][k + 1], steepness[y][k + 1])
      shift_across = offsets[k] * F32(Int(dx.abs() >= dy.abs()))
      found.push(Edge {
        at: Point {
          x: F64(left + k) + F64(0.5 + shift_across),
          y: F64(top + y - 1) + F64(0.5 + offsets[k] - shift_across),
        },
        toward_light: Point { x: F64(dx), y: F64(dy) }.times(F64(1.0 / here)),
        weight: F64(here / steepest),
      })
    }
  }
}

inline fn choose(is_first: Bool, first: F32, second: F32) -> F32 {
  if is_first { first } else { second }
}

// The top of the parabola through a slope of 1 and those on each side, in pixels from the middle
// one.
inline fn peak_between(before: F32, after: F32) -> F32 {
  (after - before) / (2.0 * (2.0 - before - after))
}

// Beyond the picture's edge, this is the nearest pixel.
inline fn block_at(image: Picture, left: Int, top: Int) -> [[F32; lanes + 8]; slope_rows + 2] {
  require -2 <= left < 1 << 31, -2 <= top < 1 << 31

  var block = [[F32(0); lanes + 8]; slope_rows + 2]
  for y in 0..slope_rows + 2 {
    row = image.pixels.chunk((top + y).clamp(0, image.height - 1), image.width)
    if 0 <= left and left + lanes <= row.size {
      for x in 0..lanes { block[y][x] = F32(row[left + x]) }
    } else {
      for x in 0..lanes { block[y][x] = F32(row[(left + x).clamp(0, row.size - 1)]) }
    }
  }

  block
}
