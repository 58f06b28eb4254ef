import random
import ./basement { Area, mounted, painted }

fn any_range(extent: Int, edit rng: random.Rng) -> Range {
  start = rng.below(extent)
  Range { start, end: start + 1 + rng.below(extent - start) }
}

fn any_region(width: Int, height: Int, edit rng: random.Rng) -> Region {
  Region { columns: any_range(width, edit rng), rows: any_range(height, edit rng) }
}

test "any run of a crop's pixels is that of a picture that was really cropped" (seed: u32) {
  var rng = random.new(seed)
  image = painted(1 + rng.below(6), 1 + rng.below(20), (_, _) => rng.below(256))
  region = any_region(image.width, image.height, edit rng)
  Region { columns, rows } = region
  area = Area { x: -columns.start, y: -rows.start, width: columns.size(), height: rows.size() }
  expected = mounted(image, area, 0)

  cropped = of(image, region) else panic("it fits")
  expect (cropped.width(), cropped.height()) == (expected.width, expected.height)
  run = any_range(expected.pixels.size, edit rng)
  var pixels = List.filled(run.size(), u8(0))
  cropped.fetch(run.start, edit pixels)
  expect pixels == expected.pixels[run.start..run.end]
}

test "the parts around a hole hold just the rectangles that miss it" (seed: u32) {
  var rng = random.new(seed)
  (whole, hole) = (any_region(6, 6, edit rng), any_region(6, 6, edit rng))
  for _ in 0..50 {
    other = any_region(6, 6, edit rng)
    expect whole.around(hole).any(part => part.contains(other))
      == (whole.contains(other) and not other.overlaps(hole))
  }
}
