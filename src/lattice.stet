// Follows the lines between a label's dots outward from one tile, correcting the projection as it
// goes. Every edge on the label helps, so this needs no corner, and goes around tears and rust.
import ./crop { Region }
import ./drawing
import ./edges { Edge, Tile }
import ./fit { Crossing, Fit }
import ./frame { Span }
import ./layout
import ./patch
import ./photo { Photo }
import ./picture { Extent, Picture }
import ./pose { Pose }
import ./projection { Point }
import ./view { View }
import ./ruling { Mesh }

// A lattice may start anywhere on a label, so it has to reach the width of the largest, in dots.
pub const max_reach = layout.max_side * patch.side + 2 * drawing.border

// The weight of a line's edges that have the lighter dot after them, and of those that have the
// darker.
pub data EdgeWeights { lighter: F64 = 0.0, darker: F64 = 0.0 }

// These are for each line from `-max_reach` on.
pub type Rises = [EdgeWeights; 2 * max_reach + 1]

pub data Lattice {
  mesh: Mesh,         // in the view's pixels
  tiles: List<Tile>,  // These agree with it.
  tiles_seen: F64,    // how many times edges were found
  upright_rises: Rises,
  level_rises: Rises,
}

// How many tiles in a row may disagree, or be blank, before that way is given up.
const max_gap = 3

// Once this many tiles agree, fewer and fewer of the rest are looked at, down to this share. Those
// are scattered, so that no side of the frame can run between them.
const plenty_of_tiles = 400.0
const min_sampled_share = 0.125

fn is_sampled(tile: Tile, agreeing: Size) -> Bool {
  lot = F64(layout.scramble(u32.wrap(tile.row * 65_599 + tile.column))) / 256.0
  lot < min_sampled_share or lot * F64(agreeing) < plenty_of_tiles
}

// Returns a first guess from the tile and those around it, with dot (0, 0) in the tile.
pub fn guess_at(image: Picture, seed: Tile) -> Mesh? {
  var found = List<Edge>()
  seed.each_nearby(image, tile => edges.find(image, tile, edit found))
  ruling.find(found, seed.center())
}

// A tile counts as blank if `is_taken` says that it's another label's.
pub fn grow(
  image: Picture,
  seed: Tile,
  guess: Mesh,
  tolerance: F64,
  is_taken: fn(Tile) -> Bool,
) -> Lattice {
  var grown = Lattice {
    mesh: guess,
    tiles: [],
    tiles_seen: 0.0,
    upright_rises: [EdgeWeights {}; 2 * max_reach + 1],
    level_rises: [EdgeWeights {}; 2 * max_reach + 1],
  }

  var fitted = Fit(guess)
  var frontier = Frontier(image)
  var found = List<Edge>()
  var crossings = List<Crossing>()
  frontier.add_around(image, seed, 0)
  while frontier.next_ring() is some((gap, ring)) {
    for tile in ring {
      dot = grown.mesh.to_dots.of(tile.center())
      if not (max(dot.x.abs(), dot.y.abs()) <= F64(max_reach)) { continue }
      if not is_sampled(tile, grown.tiles.size) {
        frontier.add_around(image, tile, gap + 1)
        continue
      }

      found.clear()
      if not is_taken(tile) {
        edges.find(image, tile, edit found)
        grown.tiles_seen += 1.0
      }

      agrees = fit.match_edges(grown.mesh, tile.center(), found, edit crossings, tolerance)
      if agrees {
        fitted.add(crossings)
        grown.tiles.push(tile)
        frontier.settle(tile)
      }

      // A side of the frame may share its tile with a torn edge or a scratch.
      if agrees or gap == 0 { grown.add_rises(crossings) }
      if not grown.tiles.is_empty() {
        frontier.add_around(image, tile, if agrees { 0 } else { gap + 1 })
      }
    }

    grown.mesh = fitted.solved()
  }

  grown
}

fn Lattice.add_rises(edit self, crossings: [Crossing]) {
  for crossing in crossings {
    at = (crossing.line + F64(max_reach)).to_int(0, 2 * max_reach) else continue
    edit weights = if crossing.is_upright { @upright_rises[at] } else { @level_rises[at] }
    if crossing.rise > 0.0 {
      weights.lighter += crossing.rise
    } else {
      weights.darker -= crossing.rise
    }
  }
}

// The tiles that are still to be looked at, by how many lie between them and one that agrees. A
// tile gets another look if that gap narrows, since the fit is then better there.
type Frontier { columns: Extent, gaps: List<u8>, waiting: [List<Tile>; max_gap + 1] }

fn Frontier.new(image: Picture) -> Frontier {
  (columns, rows) = (image.width.ceil_div(edges.tile_size), image.height.ceil_div(edges.tile_size))
  gaps = List.filled(columns * rows, u8(max_gap + 1))
  Frontier { columns, gaps, waiting: [[], [], [], []] }
}

// Returns none for a tile that isn't in the picture.
inline fn Frontier.gap_at(self, tile: Tile) -> edit u8? {
  @gaps.get(tile.row * @columns + tile.column)
}

fn Frontier.add_around(edit self, image: Picture, center: Tile, gap: Size) {
  if gap > max_gap { return }
  center.each_nearby(image, tile => {
    if edit @gap_at(tile) is some(known) and gap < known {
      known = u8(gap)
      @waiting[gap].push(tile)
    }
  })
}

fn Frontier.settle(edit self, tile: Tile) {
  if edit @gap_at(tile) is some(known) { known = 0 }
}

// Returns the narrowest gap that any waiting tiles have, and those tiles.
fn Frontier.next_ring(edit self) -> (Size, List<Tile>)? {
  claim if result is some((gap, _)) { gap <= max_gap }

  for gap in 0..max_gap + 1 {
    ring = replace(edit @waiting[gap], []).filter(tile => @gap_at(tile) == u8(gap))
    if not ring.is_empty() { return (gap, ring) }
  }

  none
}

// A refit looks at up to this many tiles across and down.
const refit_lines = 13
const min_refit_tiles = 4.0
const refit_dot_pixels = 3.0

// It has a round at each of these. A slight tilt can leave the middle of a jagged picture exactly
// straight, and only show farther out, as a step of a whole pixel.
const refit_tolerances: List<F64> = [
  0.45,
  fit.wide_tolerance,
  fit.usual_tolerance,
  fit.usual_tolerance,
]

pub data Refit { pose: Pose, ink_spread: F64 }

// Corrects a pose that's nearly right, by the edges on that label alone. Returns none if too few of
// them agree.
pub fn refit(seen: View, place: Pose, ink_spread: F64 = 0.0) -> Refit? {
  claim if result is some(better) { better.pose.side == place.side }

  refit_to(pieces_in(seen, place), place, ink_spread)
}

// Like `refit` for a straight pose. To save time, it only fetches a few strips across the label.
pub fn refit_straight<P: Photo>(image: P, place: Pose) -> Refit? {
  claim if succeeds and result is some(better) { better.pose.side == place.side }

  halvings = view.halvings_for(place, refit_dot_pixels)
  reach = F64(edges.tile_size * (1 << halvings)) / 2.0
  columns = view.region_of(image, place, place.dot_pixels()).columns
  var pieces = List<Piece>()
  for line in 0..refit_lines by 2 {
    y = place.to_photo.of(Point { x: 0.0, y: refit_line(place, line) }).y
    rows = view.lines_near(Span { start: y, end: y }, reach, image.height())
    strip = view.of(image, Region { columns, rows }, halvings) else continue
    pieces.append(pieces_in(strip, place))
  }

  // Rust, or a pipe that shows through a tear, can pull a fit away from a pose that was right.
  refitted = try refit_to(pieces, place, 0.0)
  unmoved = Refit { ..refitted, pose: place }
  if support_for(unmoved, pieces) >= min_support_share * support_for(refitted, pieces) {
    unmoved
  } else {
    refitted
  }
}

// A straight pose stands if it has this share of a refit's edges within this many dots of their
// lines.
const min_support_share = 0.97
const close_tolerance = 0.08

fn support_for(place: Refit, pieces: [Piece]) -> F64 {
  mesh = Mesh { to_dots: place.pose.to_photo.inverse(), ink_spread: place.ink_spread }
  var total = 0.0, crossings = List<Crossing>()
  for piece in pieces {
    _ = fit.match_edges(mesh, piece.center, piece.edges, edit crossings, close_tolerance)
    total += crossings.sum(crossing => crossing.rise.abs())
  }

  total
}

// A tile's middle and its edges, in the photo's pixels.
data Piece { center: Point, edges: List<Edge> }

fn refit_to(pieces: [Piece], place: Pose, ink_spread: F64) -> Refit? {
  claim if result is some(better) { better.pose.side == place.side }

  middle = (place.width() / 2.0).floor()
  from_middle = projection.shift(Point { x: middle, y: middle })
  var mesh = Mesh { to_dots: from_middle.then(place.to_photo).inverse(), ink_spread }
  var crossings = List<Crossing>()
  for tolerance in refit_tolerances {
    var fitted = Fit(mesh), agreeing = 0.0
    for piece in pieces {
      if fit.match_edges(mesh, piece.center, piece.edges, edit crossings, tolerance) {
        fitted.add(crossings)
        agreeing += 1.0
      }
    }

    if agreeing < min_refit_tiles { return none }
    mesh = fitted.solved()
  }

  to_photo = mesh.to_dots.then(from_middle).inverse()
  Refit { pose: Pose { side: place.side, to_photo }, ink_spread: mesh.ink_spread }
}

// They're spread evenly from the middle of one side of the frame to the other.
fn refit_line(place: Pose, line: Size) -> F64 {
  2.5 + F64(line) * (place.width() - 5.0) / F64(refit_lines - 1)
}

// Returns the view's tiles where those lines meet, with the edges that aren't outside the frame.
fn pieces_in(seen: View, place: Pose) -> List<Piece> {
  to_photo = seen.to_photo()
  (to_view, to_dots) = (place.to_photo.then(to_photo.inverse()), place.to_photo.inverse())
  var tiles = Set<Tile>()
  for row in 0..refit_lines {
    for column in 0..refit_lines {
      dot = Point { x: refit_line(place, column), y: refit_line(place, row) }
      if edges.tile_at(seen.picture, to_view.of(dot)) is some(tile) { tiles.add(tile) }
    }
  }

  last = place.width() - 1.5
  tiles.keys().map(tile => {
    var found = List<Edge>()
    edges.find(seen.picture, tile, edit found)
    for edit edge in found { edge.at = to_photo.of(edge.at) }
    found.retain(edge => {
      dot = to_dots.of(edge.at)
      1.5 <= dot.x <= last and 1.5 <= dot.y <= last
    })

    Piece { center: to_photo.of(tile.center()), edges: found }
  })
}
