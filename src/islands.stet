// Groups a glance's points into islands, which have plain tank all around them. A label that's
// clear of any clutter is one, and can then be searched for as if it were alone.
//
// How wide a gap has to be depends on the size of the dots, which isn't known. So the points are
// grouped by cells of each size in turn, and one island may be part of another.
import ./crop { Region }
import ./edges { tile_size }
import ./picture { Extent }
import ./projection { Point }
import ./window { Range }

// A cell's height, in pixels. It's half as wide, since the points are closer together along a
// glance's bands than between them.
type CellSize = Int where tile_size <= it < 1 << 31

// Cells are doubled for as long as this many fit down the shorter side. The last are then at least
// as wide as a dot can be, and bridge the gaps in a faint label.
const min_cells = 4

// Returns each island's bounds, with the largest first.
pub fn among(points: [Point], width: Extent, height: Extent) -> List<Region> {
  if points.is_empty() { return [] }
  var cells = Cells(tile_size, width, height), found = Set<Region>()
  for point in points {
    (x, y) = (point.x.to_int_clamped(0, width - 1), point.y.to_int_clamped(0, height - 1))
    (columns, rows) = (Range { start: x, end: x + 1 }, Range { start: y, end: y + 1 })
    cells.add(Group { bounds: Region { columns, rows }, points: 1.0 })
  }

  loop {
    for group in cells.drain() {
      if group.is_island(cells.size) { found.add(group.bounds) }
    }

    if min(width, height) / cells.size < 2 * min_cells { break }
    finer = replace(edit cells, Cells(2 * cells.size, width, height))
    for piece in finer.groups { cells.add(piece) }
  }

  found.keys().sorted_by(island => -island.shorter_side())
}

data Group { bounds: Region, points: F64 }

fn Group.joined(self, other: Group) -> Group {
  Group { bounds: @bounds.joined(other.bounds), points: @points + other.points }
}

// A group that's smaller than a cell was found before. One with under a point for each band is
// noise.
fn Group.is_island(self, size: CellSize) -> Bool {
  @bounds.shorter_side() >= size and @points >= F64(@bounds.rows.size()) / F64(tile_size)
}

// `numbers` has one for each cell, row by row. It's 0 if the cell is empty, and otherwise says
// which of the groups, counting from 1, has its points.
type Cells {
  size: CellSize,
  columns: Extent,
  rows: Extent,
  numbers: List<Size>,
  groups: List<Group> = [],
} where numbers.size == columns * rows

fn Cells.new(size: CellSize, width: Extent, height: Extent) -> Cells {
  (columns, rows) = (width.ceil_div(size / 2), height.ceil_div(size))
  Cells { size, columns, rows, numbers: List.filled(columns * rows, 0) }
}

// The column and the row of the cell that's nearest to a piece's top left corner.
fn Cells.place_of(self, piece: Group) -> (Size, Size) {
  claim result.0 < @columns and result.1 < @rows

  Region { columns, rows } = piece.bounds
  (min(columns.start / (@size / 2), @columns - 1), min(rows.start / @size, @rows - 1))
}

fn Cells.add(edit self, piece: Group) {
  (column, row) = @place_of(piece)
  edit number = @numbers.chunk(row, @columns)[column]
  if edit @groups.get(number - 1) is some(group) {
    group = group.joined(piece)
  } else {
    @groups.push(piece)
    number = @groups.size
  }
}

// Empties a cell, and returns what it had.
fn Cells.remove(edit self, column: Int, row: Int) -> Group? {
  if not (0 <= column < @columns and 0 <= row < @rows) { return none }
  @groups.get(replace(edit @numbers.chunk(row, @columns)[column], 0) - 1)
}

// Empties the cells, and returns a group for each lot of them that touch, even at a corner.
fn Cells.drain(edit self) -> List<Group> {
  var lots = List<Group>(), waiting = List<Group>()
  for first in 0..@groups.size {
    (first_column, first_row) = @place_of(@groups[first])
    var lot = @remove(first_column, first_row) else continue
    waiting.push(lot)
    while waiting.pop() is some(piece) {
      (column, row) = @place_of(piece)
      for y in row - 1..row + 2 {
        for x in column - 1..column + 2 {
          near = @remove(x, y) else continue
          lot = lot.joined(near)
          waiting.push(near)
        }
      }
    }

    lots.push(lot)
  }

  lots
}
