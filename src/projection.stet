// How one plane looks from another, such as a flat label in a photo. It keeps straight lines
// straight.

// Pixel n covers the positions from n to n + 1, and so does dot n. The y axis points down.
pub data Point { x: F64, y: F64 }

pub inline fn Point.plus(self, other: Point) -> Point { Point { x: @x + other.x, y: @y + other.y } }

pub inline fn Point.minus(self, other: Point) -> Point {
  Point { x: @x - other.x, y: @y - other.y }
}

pub inline fn Point.times(self, factor: F64) -> Point { Point { x: @x * factor, y: @y * factor } }

// How far it reaches in a direction, times that direction's length.
pub inline fn Point.along(self, direction: Point) -> F64 { @x * direction.x + @y * direction.y }

pub inline fn Point.length(self) -> F64 { @along(self).sqrt() }

pub inline fn Point.unit(self) -> Point { @times(1.0 / @length()) }

// A quarter turn clockwise.
pub inline fn Point.turned(self) -> Point { Point { x: -@y, y: @x } }

// A matrix that takes (x, y, 1) to a multiple of the new (x, y, 1).
pub data Projection { rows: [[F64; 3]; 3] }

// Stretches each axis, and then moves (0, 0) to `origin`.
pub fn stretch(across: F64, down: F64, origin: Point) -> Projection {
  Projection { rows: [[across, 0.0, origin.x], [0.0, down, origin.y], [0.0, 0.0, 1.0]] }
}

pub fn shift(origin: Point) -> Projection { stretch(1.0, 1.0, origin) }

pub inline fn Projection.of(self, point: Point) -> Point {
  [x, y, w] = @rows
  scale = 1.0 / (w[0] * point.x + w[1] * point.y + w[2])
  Point {
    x: (x[0] * point.x + x[1] * point.y + x[2]) * scale,
    y: (y[0] * point.x + y[1] * point.y + y[2]) * scale,
  }
}

pub fn Projection.then(self, next: Projection) -> Projection {
  var rows = [[0.0; 3]; 3]
  for i in 0..3 {
    for j in 0..3 {
      for k in 0..3 { rows[i][j] += next.rows[i][k] * @rows[k][j] }
    }
  }

  Projection { rows }
}

// Any multiple of a matrix is the same projection, so this needn't divide by the determinant.
pub fn Projection.inverse(self) -> Projection {
  var rows = [[0.0; 3]; 3]
  for i in 0..3 {
    for j in 0..3 {
      (a, b) = (@rows[(j + 1) % 3], @rows[(j + 2) % 3])
      rows[i][j] = a[(i + 1) % 3] * b[(i + 2) % 3] - a[(i + 2) % 3] * b[(i + 1) % 3]
    }
  }

  Projection { rows }
}

// What a step to the right becomes at this point, and what a step down does.
pub fn Projection.steps_at(self, point: Point) -> (Point, Point) {
  here = @of(point)
  (
    @of(Point { x: point.x + 1.0, y: point.y }).minus(here),
    @of(Point { x: point.x, y: point.y + 1.0 }).minus(here),
  )
}
