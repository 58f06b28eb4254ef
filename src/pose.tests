// It's 29 dots wide, at 4 pixels each across and 3 down.
fn upright() -> Pose {
  straight(7, Span { start: 10.0, end: 126.0 }, Span { start: 20.0, end: 107.0 })
}

fn tilted(degrees: F64) -> Pose {
  (sin, cos) = (degrees.to_radians().sin(), degrees.to_radians().cos())
  turn = Projection { rows: [[cos, -sin, 0.0], [sin, cos, 0.0], [0.0, 0.0, 1.0]] }
  Pose { side: 7, to_photo: upright().to_photo.then(turn) }
}

test "a straight label is where its spans say" {
  expect upright().bounds() == (Span { start: 10.0, end: 126.0 }, Span { start: 20.0, end: 107.0 })
  expect upright().center() == Point { x: 68.0, y: 63.5 }
  expect upright().dot_pixels() == 3.0
}

test "a label is straight in any quarter turn, but not at a quarter of a degree from one" {
  degrees = each(0.0, 90.0, 180.0, 270.0)
  expect tilted(degrees).is_straight() and tilted(degrees).is_like(tilted(degrees + 0.01))
  expect not tilted(degrees + 0.25).is_straight()
  expect not tilted(degrees + 0.25).is_clearly_crooked()
    and tilted(degrees + 1.0).is_clearly_crooked()
  expect not tilted(degrees).is_like(tilted(degrees + 0.25))
}

test "a turned label covers its middle, but not the corners of its bounds" {
  diamond = tilted(45.0)
  (across, down) = diamond.bounds()
  expect diamond.covers(diamond.center())
  expect not diamond.covers(Point { x: across.start + 1.0, y: down.start + 1.0 })
}

test "leeway is in pixels" {
  outside = Point { x: 5.0, y: 50.0 }
  expect is_inside(upright().corners(), outside, 5.1)
  expect not is_inside(upright().corners(), outside, 4.9)
}

test "a quarter turn clockwise takes the bottom left corner to the top left" {
  [a, b, c, d] = upright().corners()
  expect upright().turned(1).corners() == [d, a, b, c]
  expect upright().turned(4) == upright()
}
