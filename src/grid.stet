// A square of patches, which is a label as it's printed, or as it was seen.
import ./layout { max_side }
import ./patch { Pattern }

pub type GridSide = Int where 1 <= it <= max_side

// The patches are listed row by row.
pub data Grid { side: GridSide, patches: List<Pattern> } where patches.size == side * side

// Makes a grid from a function of the row and the column.
pub fn of(side: GridSide, patch_at: fn(Size, Size) -> Pattern) -> Grid {
  Grid { side, patches: List.filled_by(side * side, at => patch_at(at / side, at % side)) }
}

pub fn Grid.at(self, row: Size, column: Size) -> Pattern {
  require row < @side, column < @side

  @patches[row * @side + column]
}

// Returns the grid after this many quarter turns clockwise.
pub fn Grid.turned(self, turns: Size) -> Grid {
  var grid = copy self
  for _ in 0..turns {
    grid = of(@side, (row, column) => patch.turned(grid.at(@side - 1 - column, row)))
  }

  grid
}
