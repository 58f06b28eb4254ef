// A square of patches, which is a label as it's printed, or as it was seen.
import ./layout { max_side }
import ./patch { Pattern }

pub type GridSide = Int where 1 <= it <= max_side

// The patches are listed row by row.
pub data Grid { side: GridSide, patches: List<Pattern> } where patches.size == side * side

// Makes a grid from a function of the row and the column.
pub fn of(side: GridSide, patch_at: fn(Size, Size) -> Pattern) -> Grid {
  var patches = List.filled(side * side, patch.unknown)
  for row in 0..side {
    for column, edit pattern in patches.chunk(row, side) { pattern = patch_at(row, column) }
  }

  Grid { side, patches }
}

pub fn Grid.at(self, row: Size, column: Size) -> Pattern {
  require row < @side, column < @side

  @patches[row * @side + column]
}

// Returns the grid after this many quarter turns clockwise.
pub fn Grid.turned(self, turns: Size) -> Grid {
  of(@side, (row, column) => {
    (from_row, from_column) = before_turning(row, column, @side, turns)
    patch.turned(@at(from_row, from_column), turns)
  })
}

// Returns the row and the column that a patch had before this many quarter turns clockwise.
pub fn before_turning(row: Size, column: Size, side: GridSide, turns: Size) -> (Size, Size) {
  require row < side, column < side

  last = side - 1
  match turns % 4 {
    0 => (row, column)
    1 => (last - column, row)
    2 => (last - row, last - column)
    else => (column, last - row)
  }
}
