import random
import ./basement { Area, paint, painted, photographed, resized, rotated }
import ./layout { Layout }
import ./message { LabelText }
import ./samples { heater, is_in_corner, random_label }

const heater_layout = Layout { side: 11, protection: :medium }

fn printed(text: LabelText, chosen: Layout, dot_pixels: Int) -> Picture {
  image = drawing.draw(label.encode(text, chosen))
  resized(image, image.width * dot_pixels, image.height * dot_pixels)
}

fn undamaged(text: LabelText) -> Reading { Reading { text, wrong_patches: 0, unknown_patches: 0 } }

test "an undamaged label reads the same in all four rotations, at any scale" (seed: u32) {
  var rng = random.new(seed)
  (text, chosen) = random_label(edit rng)
  small = printed(text, chosen, 1)
  stretched = resized(small, 2 * small.width + rng.below(50), 2 * small.width + rng.below(50))
  for turns in 0..4 {
    expect find_label(rotated(small, turns)) == undamaged(text)
    expect find_label(rotated(stretched, turns)) == undamaged(text)
  }
}

test "fading, uneven light, blur and noise cost nothing" (seed: u32) {
  var rng = random.new(seed)
  expect find_label(photographed(printed(heater, heater_layout, 4), edit rng)) == undamaged(heater)
}

test "the allowance is repaired, even with the border and 12 header patches gone too" (seed: u32) {
  var rng = random.new(seed)
  (text, chosen) = random_label(edit rng)
  side = chosen.side
  whole = printed(text, chosen, 1)
  var image = painted(whole.width, whole.height, (_, _) => rng.below(256))
  headers = List
    .filled_by(side * side, at => Size(at))
    .filter(at => [0, 1, 2, 3].any(corner => is_in_corner(at, side, corner, 2)))
  spoiled = rng.sample(chosen.blocks()[0], chosen.patch_allowance()) + rng.sample(headers, 12)
  for at in 0..side * side {
    area = Area { x: 4 + at % side * 3, y: 4 + at / side * 3, width: 3, height: 3 }
    paint(edit image, area, (x, y) => {
      if spoiled.has(at) { u8(255 * rng.below(2)) } else { whole.pixels[y * whole.width + x] }
    })
  }

  expect find_label(rotated(image, rng.below(4)))?.text == text
}

test "a rust spot marks the patches under it as unknown, and costs no others" {
  // It covers 5 by 6 patches, which is more than could be repaired if they were guessed at.
  var image = printed(heater, heater_layout, 2), rng = random.new(1)
  paint(edit image, Area { x: 26, y: 20, width: 30, height: 36 }, (_, _) => u8(80 + rng.below(12)))
  expect heater_layout.patch_allowance() == 21
  expect find_label(image) == Reading { text: heater, wrong_patches: 0, unknown_patches: 30 }
}

test "a picture of anything else has no label" (seed: u32, width: u8, height: u8) {
  var rng = random.new(seed)
  expect find_label(painted(1 + Int(width), 1 + Int(height), (_, _) => 255 * rng.below(2))) is none
}
