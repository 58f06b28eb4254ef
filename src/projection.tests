const slanted = Projection { rows: [[3.0, -1.0, 40.0], [1.5, 2.5, 7.0], [0.002, -0.001, 1.0]] }

fn is_near(a: Point, b: Point) -> Bool { a.minus(b).length() < 1e-9 }

test "an inverse takes each point back" (x: u8, y: u8) {
  point = Point { x: F64(x), y: F64(y) }
  expect is_near(slanted.inverse().of(slanted.of(point)), point)
}

test "one projection and then another is the same as each in turn" (x: u8, y: u8) {
  (point, first) = (Point { x: F64(x), y: F64(y) }, stretch(2.0, 0.5, Point { x: 3.0, y: -4.0 }))
  expect first.of(point) == Point { x: 2.0 * point.x + 3.0, y: 0.5 * point.y - 4.0 }
  expect is_near(first.then(slanted).of(point), slanted.of(first.of(point)))
}

expect stretch(2.0, 3.0, Point { x: 5.0, y: 5.0 }).steps_at(Point { x: 1.0, y: 1.0 })
  == (Point { x: 2.0, y: 0.0 }, Point { x: 0.0, y: 3.0 })
