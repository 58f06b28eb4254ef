// Groups points into islands, which have plain tank all around them. A label that's clear of any
// clutter is one, and can then be searched for as if it were alone.
//
// How wide a gap has to be depends on the size of the dots, which isn't known. So the points are
// grouped by cells of each size in turn, and one island may be part of another.
import ./crop { Region }
import ./edges { tile_size }
import ./picture { Extent }
import ./projection { Point }
import ./window { Range }

// A cell's height, in pixels.
type CellSize = Int where tile_size <= it < 1 << 31

// Cells are doubled for as long as this many fit down the shorter side. The last are then about as
// wide as a dot can be.
const min_cells = 10

// Once the cells have been doubled, an island has to reach across this many. A smaller one is just
// a few stray points, or was found before.
const min_doubled_span = 2

// Returns each island's bounds, with the largest first.
pub fn among(points: [Point], width: Extent, height: Extent) -> List<Region> {
  if points.is_empty() { return [] }
  var found = Set<Region>(), pieces = List<Region>()
  for point in points {
    (x, y) = (point.x.to_int_clamped(0, width - 1), point.y.to_int_clamped(0, height - 1))
    pieces.push(Region {
      columns: Range { start: x, end: x + 1 },
      rows: Range { start: y, end: y + 1 },
    })
  }

  var size: CellSize = tile_size, min_span: Size = tile_size
  loop {
    var cells = Cells(pieces, size, width, height)
    pieces = cells.bounds.filter_map(piece => piece)
    found.extend(cells.drain().filter(island => island.shorter_side() >= min_span))
    if min(width, height) / size < 2 * min_cells { break }
    size *= 2
    min_span = min_doubled_span * size
  }

  found.keys().sorted_by(island => -island.shorter_side())
}

// The bounds of the points in each cell, row by row.
type Cells { columns: Extent, bounds: List<Region?> }

// Each piece is all in one cell. The cells are half as wide as they're tall, since a glance's spots
// are closer together along its bands than between them.
fn Cells.new(pieces: [Region], size: CellSize, width: Extent, height: Extent) -> Cells {
  (columns, rows) = (width.ceil_div(size / 2), height.ceil_div(size))
  var bounds: List<Region?> = List.filled(columns * rows, none)
  for piece in pieces {
    column = min(piece.columns.start / (size / 2), columns - 1)
    edit cell = bounds[min(piece.rows.start / size, rows - 1) * columns + column]
    cell = piece.joined(cell else piece)
  }

  Cells { columns, bounds }
}

// Empties the cells, and returns the bounds of each group of them that touch, even at a corner.
fn Cells.drain(edit self) -> List<Region> {
  var groups = List<Region>(), waiting = List<Size>()
  for first in 0..@bounds.size {
    var group = @bounds[first].take() else continue
    waiting.push(first)
    while waiting.pop() is some(at) {
      (column, row) = (at % @columns, at / @columns)
      for y in max(row - 1, 0)..row + 2 {
        for x in max(column - 1, 0)..min(column + 2, @columns) {
          near = y * @columns + x
          if near >= @bounds.size { continue }
          group = group.joined(@bounds[near].take() else continue)
          waiting.push(near)
        }
      }
    }

    groups.push(group)
  }

  groups
}
