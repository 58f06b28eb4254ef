// Ranks the places where the crooked search may start, by the spots that a glance has left.
import ./edges { Tile, tile_size }
import ./frame { Span }
import ./glance { Glance }
import ./projection { Point }
import ./view { Halvings }
import ./window { Range }

// A place to look for a label's dots: a tile of the photo once it's been halved some times.
pub data Seed { halvings: Halvings, tile: Tile }

// In the photo's pixels.
pub fn Seed.center(self) -> Point { @tile.center().times(F64(1 << @halvings)) }

// The tiles around a seed are this many pixels across. The smallest label is a little wider, even
// at the fewest pixels to a dot, so a picture that's narrower has no seeds.
const window_size = 3 * tile_size

// A band crosses about this many edges in that window, if the dots are of a size that suits it. Far
// fewer are a pipe's edge, or much larger dots.
const best_crossings = 6.0
const min_crossings = 1.5

// Seeds that overlap tell much the same, so one in four goes ahead of its neighbors.
const neighbor_handicap = 0.5

// Returns the seeds, with the likeliest first.
pub fn all_in(seen: Glance) -> List<Seed> {
  if not seen.has_edges() { return [] }
  var ranked = List<(Int, Seed)>()
  for halvings in 0..view.max_halvings {
    scale = 1 << halvings
    if min(seen.width, seen.height) / scale < window_size { break }
    counts = counts_by_tile(seen, halvings)
    for row in 0..counts.size - 2 {
      (above, middle, below) = (counts[row], counts[row + 1], counts[row + 2])
      for column in 0..middle.size - 2 {
        around =
          blurred(blurred_at(above, column), blurred_at(middle, column), blurred_at(below, column))
        crossings = 3.0 * F64(around) / F64(scale)
        if crossings < min_crossings { continue }
        handicap = if row % 2 == 0 and column % 2 == 0 { 0.0 } else { neighbor_handicap }
        rank = ((crossings / best_crossings).ln().abs() + handicap) * 10.0
        ranked.push((rank.to_int_clamped(0, 100), Seed { halvings, tile: Tile { column, row } }))
      }
    }
  }

  // Among equals, the larger dots go first, since they have fewer seeds.
  ranked.reverse()
  ranked.sort_by_int(((rank, _)) => rank)
  ranked.map(((_, seed)) => seed)
}

// How many islands have a head start, and how many seeds each has for that at each halving.
const leading_islands = 24
const leading_seeds = 3

// Returns the likeliest few seeds in the middle of each island. Small print has a great many seeds,
// and they can all look likelier than a label's.
pub fn leaders(seeds: [Seed], seen: Glance) -> List<Seed> {
  middles = seen.islands()
    .first_items(leading_islands)
    .map(island => (middle_of(island.columns), middle_of(island.rows)))
  var taken = List.filled(middles.size, [u8(0); view.max_halvings + 1]), leaders = List<Seed>()
  for seed in seeds {
    center = seed.center()
    for i, (across, down) in middles {
      if not (across.start <= center.x <= across.end and down.start <= center.y <= down.end) {
        continue
      }

      edit count = taken[i][seed.halvings]
      if count < leading_seeds {
        count += 1
        leaders.push(seed)
      }
    }
  }

  leaders
}

fn middle_of(range: Range) -> Span {
  quarter = F64(range.size()) / 4.0
  Span { start: F64(range.start) + quarter, end: F64(range.end) - quarter }
}

// The seed's own tile counts the most, since a lattice grows from there.
inline fn blurred(before: F32, own: F32, after: F32) -> F32 { (before + own + own + after) / 4.0 }

inline fn blurred_at(counts: [F32], first: Size) -> F32 {
  require first + 2 < counts.size

  blurred(counts[first], counts[first + 1], counts[first + 2])
}

// How many spots each tile has, with a border of empty ones.
fn counts_by_tile(seen: Glance, halvings: Halvings) -> List<List<F32>> {
  size = tile_size * (1 << halvings)
  (columns, rows) = (seen.width.ceil_div(size), seen.height.ceil_div(size))
  var counts = List.filled(rows + 2, List.filled(columns + 2, F32(0)))
  for spot in seen.spots {
    place = spot.at.times(1.0 / F64(size))
    counts[1 + place.y.to_int_clamped(0, rows - 1)][
      1 + place.x.to_int_clamped(0, columns - 1)
    ] += 1.0
  }

  counts
}
