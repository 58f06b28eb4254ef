import random
import ./basement { painted }

fn whole(image: Picture, halvings: Halvings) -> View {
  of(image, Region.of_all(image), halvings) else panic("the picture is large enough")
}

test "a view has each pixel's own gray at its middle, and is white outside" (seed: u32) {
  var rng = random.new(seed)
  image = painted(9, 7, (_, _) => rng.below(256))
  region = Region { columns: Range { start: 2, end: 7 }, rows: Range { start: 1, end: 5 } }
  part = of(image, region, 0) else panic("the region is in the picture")
  for at, pixel in image.pixels {
    (x, y) = (at % 9, at / 9)
    expected = if 2 <= x < 7 and 1 <= y < 5 { pixel } else { white }
    expect part.gray_at(Point { x: F64(x) + 0.5, y: F64(y) + 0.5 }) == F64(expected)
  }
}

test "halving a slope of grays doesn't move it" {
  ramp = painted(43, 37, (x, y) => 2 * x + 4 * y)
  gray = whole(ramp, each(0..4)).gray_at(Point { x: 17.25, y: 12.75 })
  expect gray == 2.0 * 16.75 + 4.0 * 12.25
}

test "a view is the same whether it's halved as it's fetched, or afterward" (seed: u32) {
  var rng = random.new(seed)
  image = painted(8 + rng.below(90), 8 + rng.below(20), (_, _) => rng.below(256))
  for halvings in 0..3 {
    expect whole(image, halvings).halved() == whole(image, halvings + 1)
  }
}

test "a picture can't be halved to nothing" {
  image = painted(9, 3, (_, _) => 0)
  expect of(image, Region.of_all(image), 2) is none and whole(image, 1).halved() is none
}

test "a view around a label keeps enough pixels for each dot" {
  image = painted(400, 400, (_, _) => 0)
  span = Span { start: 50.0, end: 50.0 + 29.0 * 13.0 }
  near = around(image, pose.straight(7, span, span), 3.0) else panic("it's in the picture")
  expect near.scale == 4.0
  expect near.to_photo().of(Point { x: 1.0, y: 0.0 }) == Point { x: 15.0, y: 11.0 }
}

test "a row that's drawn at once is what each of its points would give" (seed: u32) {
  var rng = random.new(seed)
  image = painted(41, 37, (_, _) => rng.below(256))
  region = Region { columns: Range { start: 2, end: 41 }, rows: Range { start: 1, end: 36 } }
  part = of(image, region, rng.below(3)) else panic("the region is in the picture")
  to_photo = Projection {
    rows: [[0.713, -0.3, 0.137], [rng.float(), 0.9, -9.31], [0.001, 0.002, 1.0]],
  }

  (first, y) = (u16(rng.below(20)), u16(rng.below(40)))
  var row = List.filled(rng.below(70), u8(0))
  part.draw_row(to_photo, first, y, edit row)
  for i, gray in row {
    point = to_photo.of(Point { x: F64(first) + F64(i), y: F64(y) })

    // Right at the view's edge, rounding could put it on either side.
    is_near = [-0.001, 0.001].any(
      nudge => (part.gray_at(point.plus(Point { x: nudge, y: nudge })) - F64(gray)).abs() <= 1.0
    )
    expect is_near or (part.gray_at(point) - F64(gray)).abs() <= 1.0
  }
}
