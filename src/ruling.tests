import random
import ./basement { painted }
import ./camera { Shot, snapshot }
import ./picture { Picture }

fn found_at_middle(image: Picture) -> Mesh? {
  middle = image.width / 2 / edges.tile_size
  tile = edges.tile_in(image, middle, middle) else never
  var found = List<Edge>()
  tile.each_nearby(image, near => edges.find(image, near, edit found))
  find(found, tile.center())
}

test "the ruling of a label's dots is found at any angle, and isn't mirrored" (seed: u32) {
  var rng = random.new(seed)
  dots = painted(30, 30, (_, _) => 255 * rng.below(2))
  (pitch, roll) = (3.0 + 3.0 * rng.float(), 360.0 * rng.float())
  image = snapshot(dots, Shot { width: 30.0 * pitch, roll }, 128)
  to_dots = found_at_middle(image)?.to_dots else panic("no ruling was found")

  // Four dots meet at the picture's middle.
  middle = Point { x: F64(image.width) / 2.0, y: F64(image.width) / 2.0 }
  corner = to_dots.of(middle)
  expect corner.minus(Point { x: corner.x.round(), y: corner.y.round() }).length() < 0.2

  (right, down) = to_dots.inverse().steps_at(corner)
  expect (right.length() / pitch - 1.0).abs() < 0.04
  expect down.minus(right.turned()).length() < 0.08 * pitch
}

test "a blank picture has no ruling, and nor do stripes" {
  expect found_at_middle(painted(80, 80, (_, _) => 200)) is none
  expect found_at_middle(painted(80, 80, (x, _) => x / 4 % 2 * 200)) is none
}

test "ink that's thin or wide is measured, and doesn't move the lines" (seed: u32) {
  var rng = random.new(seed)
  tenths = rng.below(5) - 2
  dots = basement.inked(painted(20, 20, (_, _) => 255 * rng.below(2)), tenths)
  image = snapshot(dots, Shot { width: 20.0 * 5.5, roll: 360.0 * rng.float() }, 128)
  mesh = found_at_middle(image) else panic("no ruling was found")
  expect (mesh.ink_spread - F64(tenths) / 10.0).abs() < 0.05

  corner = mesh.to_dots.of(Point { x: F64(image.width) / 2.0, y: F64(image.width) / 2.0 })
  expect corner.minus(Point { x: corner.x.round(), y: corner.y.round() }).length() < 0.2
}
