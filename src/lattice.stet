// Follows the lines between a label's dots outward from one tile, correcting the projection as it
// goes. Every edge on the label helps, so this needs no corner, and goes around tears and rust.
import ./edges { Edge, Tile }
import ./fit { Crossing, Fit }
import ./photo { Photo }
import ./picture { Picture }
import ./pose { Pose }
import ./projection { Point, Projection }
import ./view { View }
import ./ruling

// No part of a label is more than this many dots from any other, across or down.
pub const max_reach = 3 * 255 + 8

// For each line from `-max_reach` on, the total of its edges' rises.
pub type Rises = [F64; 2 * max_reach + 1]

pub data Lattice {
  to_dots: Projection,  // from the view's pixels
  tiles: List<Tile>,    // These agree with it.
  tiles_seen: Size,
  upright_rises: Rises,
  level_rises: Rises,
}

// How many tiles in a row may disagree, or be blank, before that way is given up.
const max_gap = 3

// Returns a first guess from the tile and those around it, with dot (0, 0) in the tile.
pub fn guess_at(image: Picture, seed: Tile) -> Projection? {
  var found = List<Edge>()
  seed.each_nearby(image, tile => edges.find(image, tile, edit found))
  ruling.find(found, seed.center())
}

// The edges of a tile don't count toward the rises if `is_taken` says that it's another label's.
pub fn grow(image: Picture, seed: Tile, guess: Projection, is_taken: fn(Tile) -> Bool) -> Lattice {
  var grown = Lattice {
    to_dots: guess,
    tiles: [],
    tiles_seen: 0,
    upright_rises: [0.0; 2 * max_reach + 1],
    level_rises: [0.0; 2 * max_reach + 1],
  }

  var fitted = Fit(guess), frontier = Frontier(), found = List<Edge>(), crossings = List<Crossing>()
  frontier.add_around(image, seed, 0)
  while frontier.next_ring() is some((gap, ring)) {
    for tile in ring {
      dot = grown.to_dots.of(tile.center())
      if not (max(dot.x.abs(), dot.y.abs()) <= F64(max_reach)) { continue }
      found.clear()
      edges.find(image, tile, edit found)
      agrees = fit.match_edges(grown.to_dots, tile, found, edit crossings)
      if agrees {
        fitted.add(crossings)
        grown.tiles.push(tile)
        frontier.settle(tile)
      }

      // A side of the frame may share its tile with a torn edge or a scratch.
      if (agrees or gap == 0) and not is_taken(tile) { grown.add_rises(crossings) }
      if not grown.tiles.is_empty() {
        frontier.add_around(image, tile, if agrees { 0 } else { gap + 1 })
      }
    }

    grown.to_dots = fitted.solved()
  }

  grown.tiles_seen = frontier.gaps.size
  grown
}

fn Lattice.add_rises(edit self, crossings: [Crossing]) {
  for crossing in crossings {
    at = (crossing.line + F64(max_reach)).to_int(0, 2 * max_reach) else continue
    if crossing.is_upright {
      @upright_rises[at] += crossing.rise
    } else {
      @level_rises[at] += crossing.rise
    }
  }
}

// The tiles that are still to be looked at, by how many lie between them and one that agrees. A
// tile gets another look if that gap narrows, since the fit is then better there.
type Frontier { gaps: Map<Tile, Size>, waiting: [List<Tile>; max_gap + 1] }

fn Frontier.new() -> Frontier { Frontier { gaps: Map(), waiting: [[], [], [], []] } }

fn Frontier.add_around(edit self, image: Picture, center: Tile, gap: Size) {
  if gap > max_gap { return }
  center.each_nearby(image, tile => {
    edit known = @gaps.get_or_insert(tile, max_gap + 1)
    if gap < known {
      known = gap
      @waiting[gap].push(tile)
    }
  })
}

fn Frontier.settle(edit self, tile: Tile) { @gaps[tile] = 0 }

// Returns the narrowest gap that any waiting tiles have, and those tiles.
fn Frontier.next_ring(edit self) -> (Size, List<Tile>)? {
  claim if result is some((gap, _)) { gap <= max_gap }

  for gap in 0..max_gap + 1 {
    ring = replace(edit @waiting[gap], []).filter(tile => @gaps.get(tile) == gap)
    if not ring.is_empty() { return (gap, ring) }
  }

  none
}

// A refit looks at about this many tiles across and down, and has this many rounds.
const refit_lines = 20
const refit_rounds = 3
const min_refit_tiles = 4
const refit_dot_pixels = 3.0

// Corrects a pose that's nearly right, by the edges on that label alone. Returns none if too few of
// them agree.
pub fn refit(seen: View, place: Pose) -> Pose? {
  claim if result is some(better) { better.side == place.side }

  middle = (place.width() / 2.0).floor()
  from_middle = projection.shift(Point { x: middle, y: middle })
  var to_dots = seen.to_photo().then(from_middle.then(place.to_photo).inverse())
  tiles = edges_on(seen, place)
  var crossings = List<Crossing>()
  for _ in 0..refit_rounds {
    var fitted = Fit(to_dots), agreeing = 0.0
    for (tile, found) in tiles {
      if fit.match_edges(to_dots, tile, found, edit crossings) {
        fitted.add(crossings)
        agreeing += 1.0
      }
    }

    if agreeing < F64(min_refit_tiles) { return none }
    to_dots = fitted.solved()
  }

  Pose { side: place.side, to_photo: to_dots.then(from_middle).inverse().then(seen.to_photo()) }
}

// Like `refit`, and fetches just what that needs.
pub fn refit_in<P: Photo>(image: P, place: Pose) -> Pose? {
  claim if succeeds and result is some(better) { better.side == place.side }

  refit(try view.around(image, place, refit_dot_pixels), place)
}

// Returns some tiles that are spread evenly from the label's frame inward, and their edges on it.
fn edges_on(seen: View, place: Pose) -> List<(Tile, List<Edge>)> {
  to_view = place.to_photo.then(seen.to_photo().inverse())
  to_dots = to_view.inverse()
  (first, last) = (1.5, place.width() - 1.5)
  var tiles = Set<Tile>()
  for row in 0..refit_lines {
    for column in 0..refit_lines {
      step = (last - first - 2.0) / F64(refit_lines - 1)
      dot = Point { x: first + 1.0 + F64(column) * step, y: first + 1.0 + F64(row) * step }
      if edges.tile_at(seen.picture, to_view.of(dot)) is some(tile) { tiles.add(tile) }
    }
  }

  tiles.keys().map(tile => {
    var found = List<Edge>()
    edges.find(seen.picture, tile, edit found)
    found.retain(edge => {
      dot = to_dots.of(edge.at)
      first <= dot.x <= last and first <= dot.y <= last
    })

    (tile, found)
  })
}
