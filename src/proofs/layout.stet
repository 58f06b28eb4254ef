// The arithmetic behind a layout's claims.
part of layout

// Every block has room for some data, and isn't too long for the code.
pub proof fn block_fits(layout: Layout, number: Int) {
  require number >= 0
  claim layout.check_size() < layout.block_size(number) <= reed_solomon.max_block_size
}

proof fn blocks_add_up(layout: Layout, count: Int) {
  require count >= 0
  decreases count

  spec patches = layout.side * layout.side - 16
  claim layout.data_before(count) >= count
  claim layout.data_before(count) + count * layout.check_size()
    == count * (patches / layout.block_count()) + min(count, patches % layout.block_count())

  if count > 0 { blocks_add_up(layout, count - 1) }
}

pub proof fn divides(row: Int, column: Int, width: Int) {
  require 0 <= row, 0 <= column < width
  claim (row * width + column) / width == row, (row * width + column) % width == column
}

// Which patches are in the first two rows of a square, and the last two.
pub proof fn finds_row(at: Int, side: Int) {
  require 0 <= at, 0 < side

  spec row = at / side
  claim at == row * side + at % side
  claim (row < 1) == (at < side), (row < 2) == (at < 2 * side)
  claim (row < side - 2) == (at < side * side - 2 * side)
  claim (row < side - 1) == (at < side * side - side), (row < side) == (at < side * side)
}

// A block gets a patch in each round, until they run out.
proof fn is_dealt(layout: Layout, number: Int, round: Int) {
  require 0 <= number < layout.block_count(), 0 <= round <= Deal(layout).full_rounds

  spec index = Deal(layout).index_for(number, u32(round))
  claim (index < layout.body_size()) == (round < layout.block_size(number))
  claim index / layout.block_count() == round
}

// Which block a patch is in, and which of its bytes it holds. This undoes `place`.
pub spec fn Layout.byte_at(self, at: Int) -> (Int, Int) {
  opaque
  if not (0 <= at < @side * @side) or @is_in_header(at) { return (-1, -1) }
  index = @body_index(at / @side, at % @side)
  (Deal(self).block_of(index), index / @block_count())
}

// Whether `largest_square` has passed this patch, when it gets to this size and step.
spec fn Layout.is_torn(self, at: Int, corner: Int, size: Int, step: Int) -> Bool {
  down = if corner >= 2 { @side - 1 - at / @side } else { at / @side }
  across = if corner % 2 == 1 { @side - 1 - at % @side } else { at % @side }
  max(down, across) < size or (max(down, across) == size and down + size - across < step)
}

// How many of a block's first n patches it has passed.
spec fn Layout.torn_count(self, number: Int, n: Int, corner: Int, size: Int, step: Int) -> Int {
  decreases n

  if n <= 0 { return 0 }
  @torn_count(number, n - 1, corner, size, step)
    + Int(@is_torn(@place(number, n - 1), corner, size, step))
}

spec fn Layout.counts_tear(self, losses: [Int], corner: Int, size: Int, step: Int) -> Bool {
  opaque
  losses.size == @block_count() and every number in 0..losses.size {
    @torn_count(number, @block_size(number), corner, size, step) <= losses[number]
  }
}

proof fn counts_whole_squares(layout: Layout, number: Int, n: Int, corner: Int, size: Int) {
  require 0 <= number < layout.block_count(), 0 <= n <= layout.block_size(number), size >= 0
  decreases n

  spec torn = layout.torn_count(number, n, corner, size, 0)
  claim if size == header_side { torn == 0 }
  claim torn == layout.torn_count(number, n, corner, size - 1, 2 * size - 1)
  claim torn
    == range_list(0, n).count(i => layout.is_in_corner(layout.place(number, i), corner, size))

  if n > 0 { counts_whole_squares(layout, number, n - 1, corner, size) }
}

proof fn tear_starts(layout: Layout, corner: Int, losses: [Int]) {
  require losses.size == layout.block_count(), every loss in losses { loss == 0 }
  claim layout.counts_tear(losses, corner, header_side, 0)

  prove every number in 0..losses.size {
    layout.torn_count(number, layout.block_size(number), corner, header_side, 0) == 0
  } by {
    counts_whole_squares(layout, number, layout.block_size(number), corner, header_side)
  }
}

proof fn tear_widens(layout: Layout, losses: [Int], corner: Int, size: Int) {
  require size >= 0, layout.counts_tear(losses, corner, size, 2 * size + 1)
  claim layout.counts_tear(losses, corner, size + 1, 0)

  unfold layout.counts_tear(losses, corner, size, 2 * size + 1)
}

proof fn tear_is_spared(layout: Layout, losses: [Int], corner: Int, size: Int) {
  require size >= 0, layout.counts_tear(losses, corner, size, 0)
  require every loss in losses { loss <= layout.patch_allowance() }
  claim layout.can_lose(corner, size)

  prove every number in 0..losses.size {
    range_list(0, layout.block_size(number))
        .count(i => layout.is_in_corner(layout.place(number, i), corner, size))
      <= losses[number]
  } by {
    counts_whole_squares(layout, number, layout.block_size(number), corner, size)
  }
}

proof fn can_lose_less(layout: Layout, corner: Int, less: Int, size: Int) {
  require less <= size, layout.can_lose(corner, size)
  claim layout.can_lose(corner, less)

  prove every number in 0..layout.block_count() {
    bytes = range_list(0, layout.block_size(number))
    bytes.count(i => layout.is_in_corner(layout.place(number, i), corner, less))
      <= bytes.count(i => layout.is_in_corner(layout.place(number, i), corner, size))
  }
}

spec fn Layout.is_next_torn(
  self,
  row: Int,
  column: Int,
  corner: Int,
  size: Int,
  step: Int,
) -> Bool {
  (down, across) = (min(step, size), min(2 * size - step, size))
  0 <= step <= 2 * size
    and size < @side
    and row == (if corner >= 2 { @side - 1 - down } else { down })
    and column == (if corner % 2 == 1 { @side - 1 - across } else { across })
}

proof fn one_more_is_torn(
  layout: Layout,
  number: Int,
  n: Int,
  corner: Int,
  size: Int,
  step: Int,
  row: Int,
  column: Int,
) {
  require 0 <= number < layout.block_count(), 0 <= n <= layout.block_size(number)
  require layout.is_next_torn(row, column, corner, size, step)
  decreases n

  spec byte = layout.byte_at(row * layout.side + column)
  claim layout.torn_count(number, n, corner, size, step + 1)
    <= layout.torn_count(number, n, corner, size, step) + Int(byte.0 == number and 0 <= byte.1 < n)

  if n > 0 {
    one_more_is_torn(layout, number, n - 1, corner, size, step, row, column)
  }
}

proof fn tear_grows(
  layout: Layout,
  losses: [Int],
  corner: Int,
  size: Int,
  step: Int,
  row: Int,
  column: Int,
) {
  require layout.counts_tear(losses, corner, size, step), losses.size == layout.block_count()
  require layout.is_next_torn(row, column, corner, size, step)
  claim if is_near_edge(row, layout.side) and is_near_edge(column, layout.side) {
    layout.counts_tear(losses, corner, size, step + 1)
  } else {
    hit = Deal(layout).block_of(layout.body_index(row, column))
    layout.counts_tear(losses.with_item_at(hit, losses[hit] + 1), corner, size, step + 1)
  }

  at = row * layout.side + column
  prove every number in 0..losses.size {
    layout.torn_count(number, layout.block_size(number), corner, size, step + 1)
      <= losses[number] + Int(layout.byte_at(at).0 == number)
  } by {
    one_more_is_torn(layout, number, layout.block_size(number), corner, size, step, row, column)
  }
}
