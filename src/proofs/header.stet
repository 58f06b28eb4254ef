// Why the table's votes are those of the label, once it has been turned upright.
part of header

pub spec fn way_of(turns: Int, layout: Layout) -> Int { 4 * turns + Int(layout.protection) }

spec fn agrees(side: Side, way: Int, corners: [Pattern], n: Int) -> Bool {
  opaque
  0 <= n < corners.size
    and 0 <= way < way_count
    and headers.looks[side][n / corners_side % header_side][n % header_side][way] == corners[n]
}

// The votes of the first n patches.
pub spec fn tally(side: Side, way: Int, corners: [Pattern], n: Int) -> Int {
  decreases n
  claim 0 <= result <= max(n, 0)

  if n <= 0 {
    0
  } else {
    tally(side, way, corners, n - 1) + Int(agrees(side, way, corners, n - 1))
  }
}

pub spec fn guess_for(side: Side, way: Int, corners: [Pattern]) -> Guess {
  require 0 <= way < way_count

  (turns, layout) = way_to_read(side, way)
  Guess { turns, layout, votes: tally(side, way, corners, patch_count) }
}

// Which patch of the corners becomes the nth, after this many turns.
spec fn source(n: Int, turns: Size) -> Int {
  require 0 <= n < patch_count
  claim 0 <= result < patch_count

  (row, column) = grid.before_turning(n / corners_side, n % corners_side, corners_side, turns)
  row * corners_side + column
}

proof fn corners_turn_too(seen: Grid, turns: Size, n: Int) {
  require seen.side >= min_side, turns < 4, 0 <= n < patch_count
  claim 0 <= source(n, turns) < patch_count
    and seen.turned(turns).patches[place(n, seen.side)]
      == patch.turned(seen.patches[place(source(n, turns), seen.side)], turns)

  (row, column) = (line_in_label(n / 4, seen.side), line_in_label(n % 4, seen.side))
  from = source(n, turns)
  prove grid.before_turning(row, column, seen.side, turns)
    == (line_in_label(from / 4, seen.side), line_in_label(from % 4, seen.side))
}

proof fn entry_turns_upright(layout: Layout, turns: Size, n: Int) {
  require turns < 4, 0 <= n < patch_count

  spec from = source(n, turns)
  claim patch.turned(
    headers.looks[layout.side][from / 4 % 2][from % 2][way_of(turns, layout)],
    turns,
  ) == printed_patch(layout, n)

  at = n / 4 % 2 * 2 + n % 2
  prove grid.before_turning(at / 2, at % 2, header_side, turns) == (from / 4 % 2, from % 2)

  turned_entry(headers, layout.side, way_of(turns, layout), at)
}

proof fn turned_entry(entries: HeaderTable, side: Side, way: Int, at: Int) {
  require 0 <= way < way_count, 0 <= at < 4

  spec from = grid.before_turning(at / 2, at % 2, header_side, way / 4)
  claim patch.turned(entries.looks[side][from.0][from.1][way], way / 4)
    == entries.looks[side][at / 2][at % 2][way % 4]

  prove turns_upright(entries.looks[side], way)
}

proof fn distinct_entry(entries: HeaderTable, side: Side, way: Int, other: Int) {
  require 0 <= other < way < way_count
  claim any at in 0..4 {
    entries.looks[side][at / 2][at % 2][way] != entries.looks[side][at / 2][at % 2][other]
  }

  prove is_distinct(entries.looks[side], way)
}

proof fn vote_is_whole_patch(seen: Grid, corners: [Pattern], turns: Size, layout: Layout, n: Int) {
  require are_corners(corners, seen), layout.side == seen.side, turns < 4, 0 <= n < patch_count
  claim agrees(layout.side, way_of(turns, layout), corners, source(n, turns))
    == is_whole(seen.turned(turns), layout, n)

  from = source(n, turns)
  corners_turn_too(seen, turns, n)
  entry_turns_upright(layout, turns, n)
  patch.turns_add_up(corners[from], turns, 4 - turns)
  patch.turns_add_up(
    headers.looks[layout.side][from / 4 % 2][from % 2][way_of(turns, layout)],
    turns,
    4 - turns,
  )
}

proof fn tally_is_count(side: Side, way: Int, corners: [Pattern], n: Int) {
  require n >= 0
  decreases n
  claim tally(side, way, corners, n)
    == range_list(0, n).sum(k => Int(agrees(side, way, corners, k)))

  if n > 0 { tally_is_count(side, way, corners, n - 1) }
}

proof fn sum_ignores_turns(votes: [Int], turns: Size) {
  require turns < 4, votes.size == patch_count
  claim range_list(0, 16).sum(n => votes[n])
      == range_list(0, 16).sum(n => votes[source(n, turns)]) by {
    prove range_list(0, 16) == [0, 1, 2, 3, 4, 5, 6, 7, 8, 9, 10, 11, 12, 13, 14, 15]
    cases turns
  }
}

proof fn tally_ignores_order(side: Side, way: Int, corners: [Pattern], turns: Size) {
  require turns < 4
  claim tally(side, way, corners, patch_count)
    == range_list(0, patch_count).count(n => agrees(side, way, corners, source(n, turns)))

  votes = range_list(0, 16).map(n => Int(agrees(side, way, corners, n)))
  tally_is_count(side, way, corners, 16)
  sum_ignores_turns(votes, turns)
  prove range_list(0, 16).sum(n => votes[source(n, turns)])
    == range_list(0, 16).count(n => agrees(side, way, corners, source(n, turns)))
}

// A way to read a label gets a vote for each header patch that's whole, once it's turned that way.
pub proof fn votes_are_whole_patches(seen: Grid, corners: [Pattern], turns: Size, layout: Layout) {
  require are_corners(corners, seen), layout.side == seen.side, turns < 4
  claim tally(layout.side, way_of(turns, layout), corners, patch_count)
    == whole_count(seen.turned(turns), layout)

  prove every n in 0..patch_count {
    agrees(layout.side, way_of(turns, layout), corners, source(n, turns))
      == is_whole(seen.turned(turns), layout, n)
  } by {
    vote_is_whole_patch(seen, corners, turns, layout, n)
  }

  tally_ignores_order(layout.side, way_of(turns, layout), corners, turns)
}

proof fn one_way_gets_all(side: Side, way: Int, other: Int, corners: [Pattern]) {
  require 0 <= other < way < way_count
  claim tally(side, way, corners, patch_count) + tally(side, other, corners, patch_count)
    < 2 * patch_count

  if tally(side, way, corners, patch_count) == patch_count
      and tally(side, other, corners, patch_count) == patch_count {
    distinct_entry(headers, side, way, other)
  }
}

pub proof fn is_in_header(chosen: Layout, n: Int) {
  require 0 <= n < patch_count
  claim chosen.is_in_header(place(n, chosen.side))
}
