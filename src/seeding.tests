import random
import ./basement { painted, photographed }
import ./samples { heater_photo }

test "the first seeds are within a tile of the label, and some are at a size that suits its dots" {
  dot_pixels = each(3.0, 7.0, 16.0)
  image = heater_photo(dot_pixels, 30.0)
  first = copy all_in(glance.of(image)).first_items(8)
  middle = Point { x: F64(image.width) / 2.0, y: F64(image.width) / 2.0 }
  for seed in first {
    scale = F64(1 << seed.halvings)
    expect seed.tile.center().times(scale).minus(middle).length()
      < 29.0 * dot_pixels + F64(tile_size) * scale
  }

  expect first.any(seed => 2.4 < dot_pixels / F64(1 << seed.halvings) < 7.6)
}

test "a picture that's too thin for a label has no seeds" {
  (width, height) = each((1, 300), (300, 1), (47, 300), (300, 47))
  expect all_in(glance.of(painted(width, height, (x, y) => (x / 8 + y / 8) % 2 * 255))).is_empty()
}

test "a bare tank has no seeds, despite uneven light and noise" (seed: u32) {
  var rng = random.new(seed)
  expect all_in(glance.of(photographed(painted(200, 150, (_, _) => 230), edit rng))).is_empty()
}
