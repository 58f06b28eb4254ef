// The arithmetic behind a layout's claims.
part of layout

// Every block has room for some data, and isn't too long for the code.
pub proof fn block_fits(layout: Layout, number: Int) {
  require number >= 0
  claim layout.check_size() < layout.block_size(number) <= reed_solomon.max_block_size

  prove 20 <= layout.block_size(layout.block_count()) and layout.block_size(0) <= 255 by {
    cases layout.side
  }

  prove layout.block_size(0) - 1 <= layout.block_size(number) <= layout.block_size(0)
  prove 100 * (layout.patch_allowance() - 1) < layout.block_size(0) * 40 by {
    cases layout.protection
  }
}

proof fn blocks_add_up(layout: Layout, count: Int) {
  require count >= 0
  decreases count

  spec patches = layout.side * layout.side - 16
  claim layout.data_before(count) >= count
  claim layout.data_before(count) + count * layout.check_size()
    == count * (patches / layout.block_count()) + min(count, patches % layout.block_count())

  if count > 0 {
    blocks_add_up(layout, count - 1)
    block_fits(layout, count - 1)
  }
}

pub proof fn divides(row: Int, column: Int, width: Int) {
  require 0 <= row, 0 <= column < width
  claim (row * width + column) / width == row, (row * width + column) % width == column
}

// Which patches are in the first two rows of a square, and the last two.
proof fn finds_row(at: Int, side: Int) {
  require 0 <= at, 0 < side

  spec row = at / side
  claim at == row * side + at % side
  claim (row < 1) == (at < side), (row < 2) == (at < 2 * side)
  claim (row < side - 2) == (at < side * side - 2 * side)
  claim (row < side - 1) == (at < side * side - side), (row < side) == (at < side * side)
}

// A block gets a patch in each round, until they run out.
proof fn is_dealt(layout: Layout, number: Int, round: Int) {
  require 0 <= number < layout.block_count(), 0 <= round <= Deal(layout).full_rounds

  spec index = Deal(layout).index_for(number, u32(round))
  claim (index < layout.body_size()) == (round < layout.block_size(number))
  claim index / layout.block_count() == round

  divides(round, index - round * layout.block_count(), layout.block_count())
}

// Which block a patch is in, and which of its bytes it holds. This undoes `place`.
pub spec fn Layout.byte_at(self, at: Int) -> (Int, Int) {
  opaque
  if not (0 <= at < @side * @side) or @is_in_header(at) { return (-1, -1) }
  index = @body_index(at / @side, at % @side)
  (Deal(self).block_of(index), index / @block_count())
}
