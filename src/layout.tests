import ./samples { blocks_of }

test "a label of one block, worked by hand" {
  // Of 84 patches, a fifth is 17, rounded up. A corner of 4 has 12 of them, and one of 5 has 21.
  layout = Layout { side: 10, protection: :medium }
  expect layout.patch_allowance() == 17 and layout.corner_allowance() == 4
  expect layout.capacity() == 84 - 2 * 17 - 4
  expect smallest(46, :medium) == layout
  expect smallest(47, :medium) == Layout { side: 11, protection: :medium }
}

test "the ends of the range" {
  expect smallest(1, :low)?.side == 6
  expect smallest(1, :extreme)?.side == 7
  expect smallest(51_745, :low)?.side == 255
  expect smallest(51_746, :low) is none
}

test "each patch outside the headers is in one block, which has the protection asked for" {
  layout = Layout { side: each(6, 7, 16, 17, 23, 40, 255), protection: each(Protection.all) }
  side = layout.side
  var uses = List.filled(side * side, 0)
  for block in blocks_of(layout) {
    expect layout.check_size() <= block.size <= 255
    expect 100 * layout.patch_allowance() >= block.size * Int(layout.protection.percent)
    for at in block { uses[at] += 1 }
  }

  edges = [0, 1, side - 2, side - 1]
  expect uses == List.filled_by(side * side, at => {
    if edges.has(at / side) and edges.has(at % side) { 0 } else { 1 }
  })
}

test "no straight scratch across a large label overloads a block" {
  layout = Layout { side: each(32, 51, 64, 102), protection: :low }
  side = layout.side
  for block in blocks_of(layout) {
    var hits = Map<(Int, Int), Int>()
    for at in block {
      (row, column) = (at / side, at % side)
      for direction, line in [row, column, row + column, row - column] {
        hits.increment((direction, line))
      }
    }

    expect hits.all((_, count) => count <= layout.patch_allowance())
  }
}

// Deals out every patch in turn.
fn Layout.plain_blocks(self) -> List<List<Size>> {
  body = List
    .filled_by(@side * @side, at => Size(at))
    .filter(at => not (is_near_edge(at / @side, @side) and is_near_edge(at % @side, @side)))
  var blocks = List.filled(@block_count(), List<Size>()), round = u32(0)
  for patches in body.chunks(blocks.size) {
    first = if patches.size == blocks.size { Int(scramble(round)) } else { 0 }
    for i, at in patches { blocks[(first + i) % @block_count()].push(at) }
    round += 1
  }

  blocks
}

// Sorts each block's patches by their distance from each corner.
fn Layout.plain_corner_allowance(self) -> Size {
  last = @side - 1
  var allowance: Size = @side
  for block in @plain_blocks() {
    for (row, column) in [(0, 0), (0, last), (last, 0), (last, last)] {
      distances = block.map(at => max((at / @side - row).abs(), (at % @side - column).abs()))
      allowance = min(allowance, distances.sorted()[@patch_allowance()])
    }
  }

  allowance
}

fn check_against_plain(layout: Layout) {
  expect blocks_of(layout) == layout.plain_blocks()
  expect layout.corner_allowance() == layout.plain_corner_allowance()
}

test "a small label's blocks and corner match the plain version" {
  check_against_plain(Layout { side: each(min_side..24), protection: each(Protection.all) })
}

test "any label's blocks and corner match the plain version" (layout: Layout) {
  check_against_plain(layout)
}
