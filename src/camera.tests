// A pinhole camera that's held at any angle. It traces rays, and shares no geometry with the
// reader.
import math { tau }
import random
import ./basement { painted }
import ./picture { Picture }
import ./projection { Point }

// Angles are in degrees, and distances in label widths.
pub data Shot {
  width: F64,       // how many pixels wide the label would be if it were seen square on
  roll: F64 = 0.0,  // clockwise
  slant: F64 = 0.0,
  slant_toward: F64 = 0.0,
  distance: F64 = 3.0,
  is_jagged: Bool = false,   // All of a pixel's rays then go through its middle.
  tank_radius: F64? = none,  // The label is flat without one.
}

// Returns a shot within README.md's limits, for a label of this many dots. It's often at the limit.
pub fn any_shot(dots: Int, edit rng: random.Rng, min_dot_pixels: F64 = 3.0) -> Shot {
  slant = if rng.chance(0.5) { 30.0 } else { 30.0 * rng.float() }
  distance = if rng.chance(0.5) { 3.0 } else { 3.0 + 10.0 * rng.float() }
  farthest = 1.0 + 0.71 * slant.to_radians().sin() / distance
  dot_pixels = min_dot_pixels * if rng.chance(0.5) { 1.0 } else { 1.0 + rng.float() }
  Shot {
    width: F64(dots) * dot_pixels * farthest * farthest / slant.to_radians().cos(),
    roll: 360.0 * rng.float(),
    slant,
    slant_toward: 360.0 * rng.float(),
    distance,
  }
}

type Vector = [F64; 3]

// Turns a direction from the camera's axes to the label's.
fn Shot.in_label(self, ray: Vector) -> Vector {
  [x, y, z] = spun(ray, -@slant_toward)
  [slanted_x, slanted_z, _] = spun([x, z, 0.0], @slant)
  spun([slanted_x, y, slanted_z], @slant_toward - @roll)
}

fn spun(vector: Vector, degrees: F64) -> Vector {
  (sin, cos) = (degrees.to_radians().sin(), degrees.to_radians().cos())
  [vector[0] * cos - vector[1] * sin, vector[0] * sin + vector[1] * cos, vector[2]]
}

// Where a ray from the eye meets the label, which reaches from -0.5 to 0.5 each way.
fn Shot.hit(self, eye: Vector, ray: Vector) -> Point? {
  radius = @tank_radius
    else return Point { x: eye[0] - eye[2] * ray[0] / ray[2], y: eye[1] - eye[2] * ray[1] / ray[2] }

  depth = eye[2] - radius
  (a, b) = (ray[0] * ray[0] + ray[2] * ray[2], eye[0] * ray[0] + depth * ray[2])
  square = b * b - a * (eye[0] * eye[0] + depth * depth - radius * radius)
  if square < 0.0 { return none }
  reach = (-b - square.sqrt()) / a
  Point { x: radius * ((eye[0] + reach * ray[0]) / radius).asin(), y: eye[1] + reach * ray[1] }
}

// Adds a label to the picture, with its middle at `center`. Each pixel averages four rays.
pub fn shoot(edit image: Picture, label: Picture, shot: Shot, center: Point) {
  (right, down) = (shot.in_label([1.0, 0.0, 0.0]), shot.in_label([0.0, 1.0, 0.0]))
  ahead = shot.in_label([0.0, 0.0, 1.0])
  eye = [-shot.distance * ahead[0], -shot.distance * ahead[1], -shot.distance * ahead[2]]
  focus = shot.width * shot.distance
  for at, edit pixel in image.pixels {
    (x, y) = (F64(at % image.width) - center.x, F64(at / image.width) - center.y)
    if max(x.abs(), y.abs()) > 0.8 * shot.width { continue }
    var total = 0
    for (dx, dy) in [(0.375, 0.125), (0.875, 0.375), (0.625, 0.875), (0.125, 0.625)] {
      (a, b) = if shot.is_jagged {
        ((x + 0.5) / focus, (y + 0.5) / focus)
      } else {
        ((x + dx) / focus, (y + dy) / focus)
      }

      ray = [
        ahead[0] + a * right[0] + b * down[0],
        ahead[1] + a * right[1] + b * down[1],
        ahead[2] + a * right[2] + b * down[2],
      ]

      total += gray_on(label, shot.hit(eye, ray)) else pixel
    }

    pixel = u8(total / 4)
  }
}

// Wherever a label has this gray, what's behind it shows.
pub const tear: u8 = 1

fn gray_on(label: Picture, hit: Point?) -> u8? {
  Point { x, y } = try hit
  if not (x.abs() < 0.5 and y.abs() < 0.5) { return none }
  column = ((x + 0.5) * F64(label.width)).to_int_clamped(0, label.width - 1)
  row = ((y + 0.5) * F64(label.height)).to_int_clamped(0, label.height - 1)
  gray = label.pixels[row * label.width + column]
  if gray == tear { none } else { gray }
}

// Returns a square picture, with the label in the middle of a plain tank.
pub fn snapshot(label: Picture, shot: Shot, tank: Int) -> Picture {
  size = (1.5 * shot.width).to_int_clamped(1, 10_000)
  var image = painted(size, size, (_, _) => tank)
  shoot(edit image, label, shot, Point { x: F64(size) / 2.0, y: F64(size) / 2.0 })
  image
}

// Lays a pipe across the picture, at any angle.
pub fn add_pipe(edit image: Picture, edit rng: random.Rng) {
  (angle, gray) = (tau * rng.float(), u8(rng.below(256)))
  (sin, cos) = (angle.sin(), angle.cos())
  offset = rng.float() * F64(image.width) * cos + rng.float() * F64(image.height) * sin
  radius = 1.0 + rng.float() * F64(image.width) / 12.0
  for at, edit pixel in image.pixels {
    if (F64(at % image.width) * cos + F64(at / image.width) * sin - offset).abs() < radius {
      pixel = gray
    }
  }
}

// Where a point of a snapshot is on its label, in dots.
pub fn Shot.dot_at(self, image: Picture, point: Point, dots: Int) -> Point {
  ahead = @in_label([0.0, 0.0, 1.0])
  eye = [-@distance * ahead[0], -@distance * ahead[1], -@distance * ahead[2]]
  middle = F64(image.width) / 2.0
  ray = @in_label([point.x - middle, point.y - middle, @width * @distance])
  (@hit(eye, ray) else panic("the ray misses")).plus(Point { x: 0.5, y: 0.5 }).times(F64(dots))
}
