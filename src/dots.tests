import random
import ./basement { painted, resized }
import ./crop { Region }
import ./picture { Picture }
import ./samples { drawn }

fn dots_in(image: Picture, side: Side) -> (Dots, View, Pose) {
  seen = view.of(image, Region.of_all(image), 0) else never
  zoom = F64(image.width) / F64(drawing.width_in_dots(side))
  place = Pose { side, to_photo: projection.stretch(zoom, zoom, Point { x: 0.0, y: 0.0 }) }
  (of(seen, place), seen, place)
}

test "any grid that's drawn is sampled exactly, and isn't sharpened" (seed: u32) {
  var rng = random.new(seed)
  side = 6 + rng.below(10)
  printed = grid.of(side, (_, _) => u16(rng.below(511)))  // The 512th is all dark, and so unknown.
  width = drawing.width_in_dots(side) * (1 + rng.below(6))
  (sampled, seen, place) = dots_in(resized(drawn(printed), width, width), side)
  expect sampled.focus() == Focus { sharpening: 0.0, contrast: 255.0 }
  expect sampled.patches().at_least(0.0) == printed
  expect peek(seen, place, 2, 5) == printed.at(2, 5)
}

test "sharpening brings back the patches that blur had hidden" (seed: u32) {
  var rng = random.new(seed)
  printed = grid.of(20, (_, _) => patch.of_byte(u8(rng.below(256))))
  sharp = drawn(printed)
  blurred = painted(68, 68, (x, y) => {
    var total = 0
    for dy in -1..=1 {
      for dx in -1..=1 {
        weight = (if dx == 0 { 72 } else { 14 }) * if dy == 0 { 72 } else { 14 }
        total += weight * Int(sharp.pixels[(y + dy).clamp(0, 67) * 68 + (x + dx).clamp(0, 67)])
      }
    }

    50 + total / 20_000
  })

  (sampled, _, _) = dots_in(blurred, 20)
  expect sampled.focus().sharpening > 0.0
  expect sampled.patches().at_least(0.0) == printed
}
