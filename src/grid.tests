test "a quarter turn moves the patches, and turns each of them" {
  grid = Grid { side: 2, patches: [0b000_000_001, 0b000_010_000, 0, 0b111_000_000] }
  expect grid.turned(1).patches == [0, 0b000_000_100, 0b001_001_001, 0b000_010_000]
  expect grid.turned(0) == grid and grid.turned(4) == grid
}

test "several turns at once are the same as one after another" (patches: [Pattern; 9], turns: u8) {
  grid = Grid { side: 3, patches }
  expect grid.turned(Int(turns) + 1) == grid.turned(turns).turned(1)
}
