import random
import ./basement
import ./picture { Picture }
import ./samples { SharedPicture, drawn, random_label, worn_out }

fn outline_around(image: Picture) -> Outline {
  span = Span { start: 0.0, end: F64(image.width) }
  Outline { across: span, down: span, inset: F64(drawing.border) }
}

// The proofs in promises.stet start from a grid, and this is what joins them to a picture.
test "any grid that's drawn is sampled exactly" (seed: u32) {
  var rng = random.new(seed)
  side = min_side + rng.below(30)
  printed = grid.of(side, (_, _) => u16(rng.below(511)))  // The 512th is all dark, and so unknown.
  image = SharedPicture { image: drawn(printed), cores: 1 + rng.below(4) }
  outline = outline_around(image.image)
  axis = Ruler(outline.across, outline.inset, side, image.width())
  candidate = Candidate { outline: 0, side, across: axis, down: axis, guesses: [] }
  expect candidate.grid(image, side * side + 1) == printed
}

test "screening keeps the right guess at the very end of the allowance, in any turn" (seed: u32) {
  var rng = random.new(seed)
  (text, chosen) = random_label(edit rng)
  wrong = rng.below(chosen.patch_allowance() + 1)
  worn = worn_out(label.encode(text, chosen), chosen, wrong, edit rng)
  for turns in 0..4 {
    image = SharedPicture { image: drawn(worn.turned(4 - turns)), cores: 1 + rng.below(4) }
    outline = outline_around(image.image)
    var found = candidates(image, [outline, outline], chosen.side, chosen.side)
    screen(edit found, image)
    expect found.count(each => each.guesses.has(Guess { turns, layout: chosen, votes: 4 })) == 2
  }
}

test "a grid isn't given up on until it has the limit of unknown patches" {
  // An odd side has a patch in each row that's sampled twice.
  side = each(8, 9)
  printed = grid.of(side, (row, _) => if row < side - 2 { patch.unknown } else { patch.of_byte(1) })
  image = basement.resized(drawn(printed), 600, 600)
  outline = outline_around(image)
  axis = Ruler(outline.across, outline.inset, side, image.width)
  candidate = Candidate { outline: 0, side, across: axis, down: axis, guesses: [] }
  expect candidate.grid(image, (side - 2) * side + 1) == printed
  expect candidate.grid(image, side) is none
}

test "a frame that hangs off the widest picture is still tried" {
  widest = F64(1 << 31)
  span = Span { start: -widest, end: 2.0 * widest }
  expect Outline { across: span, down: span, inset: each(1.5, 4.0) }.is_plausible()
}
