// A square of patches, which is a label as it's printed, or as it was seen.
import ./layout { max_side }
import ./patch { Pattern }

pub type GridSide = Int where 1 <= it <= max_side

// The patches are listed row by row.
pub data Grid { side: GridSide, patches: List<Pattern> } where patches.size == side * side

// Makes a grid from a function of the row and the column.
pub inline fn of(side: GridSide, patch_at: fn(Size, Size) -> Pattern) -> Grid {
  var patches = List.filled(side * side, patch.unknown)
  for row in 0..side {
    for column, edit pattern in patches.chunk(row, side) { pattern = patch_at(row, column) }
  }

  Grid { side, patches }
}

pub fn Grid.at(self, row: Size, column: Size) -> Pattern {
  require row < @side, column < @side

  @patches[row * @side + column]
}

// Returns the grid after this many quarter turns clockwise.
pub fn Grid.turned(self, turns: Size) -> Grid {
  claim result.side == @side
  claim every row in 0..@side {
    every column in 0..@side {
      (from_row, from_column) = before_turning(row, column, @side, turns)
      result.at(row, column) == patch.turned(@at(from_row, from_column), turns)
    }
  }

  of(@side, (row, column) => {
    (from_row, from_column) = before_turning(row, column, @side, turns)
    patch.turned(@at(from_row, from_column), turns)
  })
}

// A quarter turn takes the left column, from the bottom up, to the top row, and so on.
pub proof fn turns_clockwise(grid: Grid, row: Size, column: Size) {
  require row < grid.side, column < grid.side
  claim grid.turned(1).at(row, column) == patch.turned(grid.at(grid.side - 1 - column, row), 1)
}

pub proof fn turns_add_up(grid: Grid, first: Size, second: Size) {
  claim grid.turned(0) == grid
  claim grid.turned(first).turned(second) == grid.turned((first + second) % 4)

  twice = grid.turned(first).turned(second)
  once = grid.turned((first + second) % 4)
  prove every at in 0..grid.patches.size {
    twice.patches[at] == once.patches[at] and grid.turned(0).patches[at] == grid.patches[at]
  } by {
    patch_turns_add_up(grid, first, second, at / grid.side, at % grid.side)
  }
}

proof fn patch_turns_add_up(grid: Grid, first: Size, second: Size, row: Size, column: Size) {
  require row < grid.side, column < grid.side
  claim grid.turned(0).at(row, column) == grid.at(row, column)
  claim grid.turned(first).turned(second).at(row, column)
    == grid.turned((first + second) % 4).at(row, column)

  between = before_turning(row, column, grid.side, second)
  from = before_turning(between.0, between.1, grid.side, first)
  prove from == before_turning(row, column, grid.side, (first + second) % 4)

  patch.turns_add_up(grid.at(from.0, from.1), first, second)
  patch.turns_add_up(grid.at(row, column), 0, 0)
}

// Returns the row and the column that a patch had before this many quarter turns clockwise.
pub fn before_turning(row: Size, column: Size, side: GridSide, turns: Size) -> (Size, Size) {
  require row < side, column < side

  claim result.0 < side and result.1 < side

  last = side - 1
  match turns % 4 {
    0 => (row, column)
    1 => (last - column, row)
    2 => (last - row, last - column)
    else => (column, last - row)
  }
}
