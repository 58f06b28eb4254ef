// How a grid's patches add up to blocks, and its blocks to a message.
part of label

// The bytes of one block of an upright grid, with none for each that's unknown.
spec fn received_block(upright: Grid, layout: Layout, number: Int) -> [u8?] {
  opaque

  claim result.size == layout.block_size(number)
  claim every i in 0..result.size { result[i] == byte_at(upright, layout.place(number, i)) }

  range_list(0, layout.block_size(number)).map(i => byte_at(upright, layout.place(number, i)))
}

spec fn byte_at(upright: Grid, at: Int) -> u8? {
  opaque
  if 0 <= at < upright.patches.size { byte_for(upright.patches[at], at) } else { none }
}

spec fn printed_block(label: Grid, layout: Layout, number: Int) -> [u8] {
  opaque

  claim result.size == layout.block_size(number)
  claim every i in 0..result.size {
    result[i] == (byte_at(label, layout.place(number, i)) else 0)
  }

  range_list(0, layout.block_size(number)).map(i => byte_at(label, layout.place(number, i)) else 0)
}

// Whether its first `count` blocks are whole.
spec fn has_blocks(label: Grid, layout: Layout, count: Int) -> Bool {
  every number in 0..count { has_block(label, layout, number) }
}

spec fn has_block(label: Grid, layout: Layout, number: Int) -> Bool {
  opaque
  reed_solomon.is_block(printed_block(label, layout, number), layout.check_size())
    and every byte in received_block(label, layout, number) { byte is not none }
}

// The data in its first `count` blocks.
spec fn printed_message(label: Grid, layout: Layout, count: Int) -> [u8] {
  decreases count
  claim result.size == layout.data_before(count)

  if count <= 0 { return [] }
  proof block_fits(layout, count - 1)
  last = printed_block(label, layout, count - 1)
  printed_message(label, layout, count - 1) + last[..last.size - layout.check_size()]
}

proof fn data_grows(layout: Layout, from: Int, to: Int) {
  require 0 <= from <= to
  decreases to - from
  claim layout.data_before(from) <= layout.data_before(to)

  if from < to { data_grows(layout, from, to - 1) }
}

spec fn is_printed_over(label: Grid, before: Grid, block: [u8], places: [Size]) -> Bool {
  label.patches.size == before.patches.size
    and block.size == places.size
    and (every i in 0..places.size {
      places[i] < label.patches.size and label.patches[places[i]] == patch_for(block[i], places[i])
    })
    and every at in 0..label.patches.size {
      label.patches[at] == before.patches[at] or any i in 0..places.size { places[i] == at }
    }
}

spec fn lists_block(places: [Size], layout: Layout, number: Int) -> Bool {
  0 <= number < layout.block_count()
    and places.size == layout.block_size(number)
    and every i in 0..places.size { places[i] == layout.place(number, i) }
}

proof fn keeps_blocks(
  label: Grid,
  before: Grid,
  layout: Layout,
  number: Int,
  block: [u8],
  places: [Size],
  count: Int,
) {
  require is_printed_over(label, before, block, places), lists_block(places, layout, number)
  require 0 <= count <= number, has_blocks(before, layout, count)
  decreases count
  claim has_blocks(label, layout, count)
  claim printed_message(label, layout, count) == printed_message(before, layout, count)

  if count > 0 {
    last = count - 1
    keeps_blocks(label, before, layout, number, block, places, last)
    prove every i in 0..layout.block_size(last) {
      byte_at(label, layout.place(last, i)) == byte_at(before, layout.place(last, i))
    } by {
      prove every k in 0..places.size { layout.place(number, k) != layout.place(last, i) }
      unfold byte_at(label, layout.place(last, i))
    }

    prove printed_block(label, layout, last) == printed_block(before, layout, last)
    prove received_block(label, layout, last) == received_block(before, layout, last)
  }
}

proof fn adds_block(
  label: Grid,
  before: Grid,
  layout: Layout,
  number: Int,
  block: [u8],
  places: [Size],
) {
  require is_printed_over(label, before, block, places), lists_block(places, layout, number)
  require has_blocks(before, layout, number), reed_solomon.is_block(block, layout.check_size())
  require label.side == before.side, layout.check_size() <= block.size
  claim has_blocks(label, layout, number + 1)
  claim printed_message(label, layout, number + 1)
    == printed_message(before, layout, number) + block[..block.size - layout.check_size()]
  claim every n in 0..header.patch_count {
    if header.is_whole(before, layout, n) { header.is_whole(label, layout, n) }
  } by {
    header.is_in_header(layout, n)
    prove every k in 0..places.size { layout.place(number, k) != header.place(n, layout.side) }
  }

  keeps_blocks(label, before, layout, number, block, places, number)
  prove every i in 0..block.size { byte_at(label, layout.place(number, i)) == block[i] } by {
    prove places[i] == layout.place(number, i)
  }

  prove printed_block(label, layout, number) == block
  prove has_block(label, layout, number)
}

spec fn bytes_for(patterns: [Pattern], places: [Size]) -> [u8?] {
  opaque

  require patterns.size == places.size
  claim result.size == places.size
  claim every i in 0..places.size { result[i] == byte_for(patterns[i], places[i]) }

  range_list(0, places.size)
    .map(i => if 0 <= i < places.size { byte_for(patterns[i], places[i]) } else { none })
}

proof fn receives_block(
  upright: Grid,
  layout: Layout,
  number: Int,
  patterns: [Pattern],
  places: [Size],
) {
  require upright.side == layout.side,
    lists_block(places, layout, number),
    patterns.size == places.size
  require every i in 0..places.size { patterns[i] == upright.patches[layout.place(number, i)] }
  claim bytes_for(patterns, places) == received_block(upright, layout, number)
}
