// Why damage within a label's allowance is within each block's reach.
part of label

spec fn is_worn_copy(upright: Grid, printed: Grid, layout: Layout) -> Bool {
  has_blocks(printed, layout, layout.block_count())
    and is_within_allowance(upright, printed, layout)
}

spec fn is_in_reach(sent: [u8], received: [u8?], check_size: Int) -> Bool {
  sent.size == received.size
    and reed_solomon.is_block(sent, check_size)
    and reed_solomon.damage(sent, received) <= check_size
}

proof fn cost_is_damage(worn: Grid, printed: Grid, layout: Layout, number: Int, n: Int) {
  require has_block(printed, layout, number), 0 <= n <= layout.block_size(number)
  decreases n

  spec received = received_block(worn, layout, number)
  claim reed_solomon.unknown_count(received, n)
      + 2 * reed_solomon.wrong_count(printed_block(printed, layout, number), received, n)
    <= range_list(0, n).sum(i => cost(worn, printed, layout.place(number, i)))

  if n > 0 {
    cost_is_damage(worn, printed, layout, number, n - 1)
    at = layout.place(number, n - 1)
    prove received_block(printed, layout, number)[n - 1] is not none
    unfold byte_at(worn, at)
    unfold byte_at(printed, at)
  }
}

proof fn block_is_in_reach(worn: Grid, printed: Grid, layout: Layout, number: Int) {
  require is_worn_copy(worn, printed, layout), 0 <= number < layout.block_count()
  claim is_in_reach(
    printed_block(printed, layout, number),
    received_block(worn, layout, number),
    layout.check_size(),
  )

  cost_is_damage(worn, printed, layout, number, layout.block_size(number))
}

// What a block's first n patches cost, leaving out those from patch number `end` on.
spec fn cost_below(
  worn: Grid,
  printed: Grid,
  layout: Layout,
  number: Int,
  n: Int,
  end: Int,
) -> Int {
  decreases n

  if n <= 0 { return 0 }
  at = layout.place(number, n - 1)
  cost_below(worn, printed, layout, number, n - 1, end)
    + if at < end { cost(worn, printed, at) } else { 0 }
}

proof fn cost_below_ends(worn: Grid, printed: Grid, layout: Layout, number: Int, n: Int) {
  require n >= 0
  decreases n
  claim cost_below(worn, printed, layout, number, n, 0) == 0
  claim cost_below(worn, printed, layout, number, n, layout.side * layout.side)
    == range_list(0, n).sum(i => cost(worn, printed, layout.place(number, i)))

  if n > 0 { cost_below_ends(worn, printed, layout, number, n - 1) }
}

proof fn patch_counts_once(
  worn: Grid,
  printed: Grid,
  layout: Layout,
  number: Int,
  n: Int,
  at: Size,
) {
  require 0 <= number < layout.block_count(), 0 <= n <= layout.block_size(number)
  decreases n
  claim cost_below(worn, printed, layout, number, n, at + 1)
    <= cost_below(worn, printed, layout, number, n, at)
      + if not layout.is_in_header(at) and layout.byte_at(at).1 < n {
        cost(worn, printed, at)
      } else {
        0
      }

  if n > 0 { patch_counts_once(worn, printed, layout, number, n - 1, at) }
}

proof fn block_costs_less(worn: Grid, printed: Grid, layout: Layout, number: Int, end: Size) {
  require 0 <= number < layout.block_count()
  decreases end
  claim cost_below(worn, printed, layout, number, layout.block_size(number), end)
    <= range_list(0, end)
      .sum(at => if layout.is_in_header(at) { 0 } else { cost(worn, printed, at) })

  cost_below_ends(worn, printed, layout, number, layout.block_size(number))
  if end > 0 {
    block_costs_less(worn, printed, layout, number, end - 1)
    patch_counts_once(worn, printed, layout, number, layout.block_size(number), end - 1)
  }
}
