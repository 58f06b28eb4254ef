fn stamped(layout: Layout) -> Grid {
  var label = grid.of(layout.side, (_, _) => patch.unknown)
  stamp(edit label, layout)
  label
}

fn guesses_for(label: Grid) -> List<Guess> {
  guesses(label.side, (row, column) => label.at(row, column))
}

test "whole headers leave no doubt about any layout's orientation" {
  for side in layout.min_side..=layout.max_side {
    for protection in Protection.all {
      printed = Layout { side, protection }
      label = stamped(printed)
      found = guesses_for(label)
      expect found[0] == Guess { turns: 0, layout: printed, votes: 16 }
      expect found.count(guess => guess.votes == 16) == 1
    }
  }
}

test "the turns are those that make the label upright" {
  turns = each(0..4)
  label = stamped(Layout { side: 9, protection: :high }).turned(turns)
  expect guesses_for(label)[0].turns == (4 - turns) % 4
}

test "one patch from each corner is enough, and three in all aren't" {
  printed = Layout { side: 6, protection: :low }
  whole = stamped(printed)
  var label = grid.of(6, (row, column) => {
    if row % 5 == 0 and column % 5 == 0 { whole.at(row, column) } else { patch.unknown }
  })

  expect guesses_for(label) == [Guess { turns: 0, layout: printed, votes: 4 }]
  label.patches[0] = patch.unknown
  expect guesses_for(label).is_empty()
}
