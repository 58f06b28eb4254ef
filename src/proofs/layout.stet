// The arithmetic behind a layout's claims.
part of layout

// Every block has room for some data, and isn't too long for the code.
pub proof fn block_fits(layout: Layout, number: Int) {
  require number >= 0
  claim layout.check_size() < layout.block_size(number) <= reed_solomon.max_block_size

  prove 20 <= layout.block_size(layout.block_count()) and layout.block_size(0) <= 255 by {
    cases layout.side
  }

  prove layout.block_size(0) - 1 <= layout.block_size(number) <= layout.block_size(0)
  prove 100 * (layout.patch_allowance() - 1) < layout.block_size(0) * 40 by {
    cases layout.protection
  }
}

proof fn blocks_add_up(layout: Layout, count: Int) {
  require count >= 0
  decreases count

  spec patches = layout.side * layout.side - 16
  claim layout.data_before(count) >= count
  claim layout.data_before(count) + count * layout.check_size()
    == count * (patches / layout.block_count()) + min(count, patches % layout.block_count())

  if count > 0 {
    blocks_add_up(layout, count - 1)
    block_fits(layout, count - 1)
  }
}
