import random
import ./samples { guesses_for }

fn stamped(layout: Layout) -> Grid {
  var label = grid.of(layout.side, (_, _) => patch.unknown)
  stamp(edit label, layout)
  label
}

test "whole headers leave no doubt about any layout's orientation" {
  for side in layout.min_side..=layout.max_side {
    for protection in Protection.all {
      printed = Layout { side, protection }
      label = stamped(printed)
      found = guesses_for(label)
      expect found[0] == Guess { turns: 0, layout: printed, votes: 16 }
      expect found.count(guess => guess.votes == 16) == 1
    }
  }
}

test "the turns are those that make the label upright" {
  turns = each(0..4)
  label = stamped(Layout { side: 9, protection: :high }).turned(turns)
  expect guesses_for(label)[0].turns == (4 - turns) % 4
}

test "one patch from each corner is enough, and three in all aren't" {
  printed = Layout { side: 6, protection: :low }
  whole = stamped(printed)
  var label = grid.of(6, (row, column) => {
    if row % 5 == 0 and column % 5 == 0 { whole.at(row, column) } else { patch.unknown }
  })

  expect guesses_for(label) == [Guess { turns: 0, layout: printed, votes: 4 }]
  label.patches[0] = patch.unknown
  expect guesses_for(label).is_empty()
}

// Turns the corners instead of the header, and works out each header afresh.
fn plain_guesses(side: Side, take corners: Grid) -> List<Guess> {
  var found = List<Guess>()
  for turns in 0..4 {
    for protection in Protection.all {
      layout = Layout { side, protection }
      votes = count_votes(corners, header_of(layout))
      if votes >= min_votes { found.push(Guess { turns, layout, votes }) }
    }

    corners = corners.turned(1)
  }

  found.sort_by(guess => -guess.votes)
  found
}

fn count_votes(corners: Grid, header: Grid) -> Size {
  var votes: Size = 0
  for row in 0..corners.side {
    for column in 0..corners.side {
      votes += Int(corners.at(row, column) == header.at(row % header_side, column % header_side))
    }
  }

  votes
}

test "the votes match the plain version, for any mix of headers" (side: Side, seed: u32) {
  var rng = random.new(seed)
  headers = List.filled_by(1 + rng.below(4), _ => {
    header_of(Layout { side, protection: Protection.all[rng.below(4)] }).turned(rng.below(4))
  })

  corners = grid.of(corners_side, (row, column) => {
    if rng.chance(0.3) { return u16(rng.below(512)) }
    headers[rng.below(headers.size)].at(row % header_side, column % header_side)
  })

  expect guesses(side, corners.patches) == plain_guesses(side, corners)
}
