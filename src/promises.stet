// What's proved of a label from printing it to reading it, once its patches have been sampled.
part of label

// If the damage is within the allowance, and four of the header patches are whole, the text comes
// back, whichever way up the label is. The one exception is that the corners also vote for another
// turn or protection, and the grid passes its checksum when it's read that way. See README.md.
pub proof fn allowance_is_repaired(
  text: LabelText,
  layout: Layout,
  worn: Grid,
  turns: Size,
  corners: [Pattern],
) {
  spec seen = worn.turned(turns)

  require text.size <= layout.capacity(), worn.side == layout.side, turns < 4
  require is_within_allowance(worn, encode(text, layout), layout),
    header.whole_count(worn, layout) >= 4
  require header.are_corners(corners, seen)

  spec guesses = header.guesses(layout.side, corners)
  spec back = (4 - turns) % 4
  claim decode(seen, guesses) is some(reading)
    and (reading.text == text or any rival in guesses {
      (rival.turns, rival.layout) != (back, layout) and bears_as(seen, rival, reading.text)
    })

  grid.turns_add_up(worn, turns, back)
  header.finds_orientation(seen, corners, back, layout)
  right = Guess { turns: back, layout, votes: header.whole_count(worn, layout) }
  prove guesses.has(right)
  prove every guess in guesses {
    if guess.turns == back and guess.layout == layout { is_right(guess, seen, text) }
  }
}

// An undamaged label gives its text in all four rotations.
pub proof fn rotations_agree(text: LabelText, layout: Layout, turns: Size, corners: [Pattern]) {
  require text.size <= layout.capacity(), turns < 4

  spec printed = encode(text, layout)
  spec seen = printed.turned(turns)

  require header.are_corners(corners, seen)

  spec reading = decode(seen, header.guesses(layout.side, corners))
  claim reading?.text == text

  back = (4 - turns) % 4
  grid.turns_add_up(printed, turns, back)
  prove header.whole_count(printed, layout) == 16
  header.finds_orientation(seen, corners, back, layout)
  stated_count_is_allowed(printed, printed, layout)
  prove is_right(header.guesses(layout.side, corners)[0], seen, text)
}

// Whether no block has more than its allowance of spoiled patches, with unknown ones counting half.
pub spec fn is_within_allowance(worn: Grid, printed: Grid, layout: Layout) -> Bool {
  every number in 0..layout.block_count() {
    range_list(0, layout.block_size(number)).sum(i => cost(worn, printed, layout.place(number, i)))
      <= 2 * layout.patch_allowance()
  }
}

// This is 0 for a patch that's as it was printed, 1 if it's unknown, and 2 if it's another byte.
spec fn cost(worn: Grid, printed: Grid, at: Int) -> Int {
  opaque

  claim 0 <= result <= 2

  pattern = worn.patches.get(at) else patch.unknown
  if printed.patches.get(at) == pattern {
    0
  } else if patch.to_byte(pattern) is none {
    1
  } else {
    2
  }
}

// The count that `print` states is within the allowance, wherever those patches are.
pub proof fn stated_count_is_allowed(worn: Grid, printed: Grid, layout: Layout) {
  spec size = layout.side * layout.side

  require range_list(0, size)
      .sum(at => if layout.is_in_header(at) { 0 } else { cost(worn, printed, at) })
    <= 2 * layout.patch_allowance()

  claim is_within_allowance(worn, printed, layout)

  prove every number in 0..layout.block_count() {
    range_list(0, layout.block_size(number)).sum(i => cost(worn, printed, layout.place(number, i)))
      <= 2 * layout.patch_allowance()
  } by {
    block_costs_less(worn, printed, layout, number, size)
    cost_below_ends(worn, printed, layout, number, layout.block_size(number))
  }
}

// So is the corner that it states, whatever shows through.
pub proof fn stated_corner_is_allowed(worn: Grid, printed: Grid, layout: Layout, corner: Size) {
  spec size = layout.corner_allowance()

  require corner < 4, worn.side == layout.side, printed.side == layout.side
  require every at in 0..worn.patches.size {
    layout.is_in_corner(at, corner, size) or worn.patches[at] == printed.patches[at]
  }

  claim is_within_allowance(worn, printed, layout)

  prove layout.can_lose(corner, size)
  prove every number in 0..layout.block_count() {
    bytes = range_list(0, layout.block_size(number))
    bytes.sum(i => cost(worn, printed, layout.place(number, i)))
      <= 2 * bytes.count(i => layout.is_in_corner(layout.place(number, i), corner, size))
  }
}
