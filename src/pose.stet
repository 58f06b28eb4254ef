// Where a label is in a photo, however it's turned or slanted.
import ./drawing
import ./frame { Span }
import ./layout { Side }
import ./projection { Point, Projection }

// It takes the label's dots, counted from one of its printed corners, to the photo's pixels.
pub data Pose { side: Side, to_photo: Projection }

// Corners that are this many dots apart, or less, are in the same place.
const max_corner_error = 0.1

// A label that's square to the photo, with its printed edges at the ends of these spans.
pub fn straight(side: Side, across: Span, down: Span) -> Pose {
  dots = F64(drawing.width_in_dots(side))
  origin = Point { x: across.start, y: down.start }
  Pose { side, to_photo: projection.stretch(across.length() / dots, down.length() / dots, origin) }
}

// In dots.
pub fn Pose.width(self) -> F64 { F64(drawing.width_in_dots(@side)) }

pub fn Pose.center(self) -> Point { @to_photo.of(Point { x: @width() / 2.0, y: @width() / 2.0 }) }

// They go clockwise.
pub fn Pose.corners(self) -> [Point; 4] {
  width = @width()
  [
    @to_photo.of(Point { x: 0.0, y: 0.0 }),
    @to_photo.of(Point { x: width, y: 0.0 }),
    @to_photo.of(Point { x: width, y: width }),
    @to_photo.of(Point { x: 0.0, y: width }),
  ]
}

// The width of a dot along the shortest side.
pub fn Pose.dot_pixels(self) -> F64 {
  [a, b, c, d] = @corners()
  min(min(a.minus(b).length(), b.minus(c).length()), min(c.minus(d).length(), d.minus(a).length()))
    / @width()
}

// How far it reaches across the photo, and down.
pub fn Pose.bounds(self) -> (Span, Span) {
  [a, b, c, d] = @corners()
  (span_of(a.x, b.x, c.x, d.x), span_of(a.y, b.y, c.y, d.y))
}

fn span_of(a: F64, b: F64, c: F64, d: F64) -> Span {
  Span { start: min(min(a, b), min(c, d)), end: max(max(a, b), max(c, d)) }
}

// Whether a point is on the label, or no more than this many pixels outside each side.
pub inline fn is_inside(corners: [Point; 4], point: Point, leeway: F64) -> Bool {
  for i in 0..4 {
    inward = corners[(i + 1) % 4].minus(corners[i]).turned()
    depth = point.minus(corners[i]).along(inward)
    if not (depth >= 0.0 or depth * depth <= leeway * leeway * inward.along(inward)) {
      return false
    }
  }

  true
}

pub fn Pose.covers(self, point: Point) -> Bool { is_inside(@corners(), point, 0.0) }

// Whether each of its sides is square to the photo.
pub fn Pose.is_straight(self) -> Bool { @tilt() <= max_corner_error }

// Rust or a tear can make a straight label seem a little tilted, but seldom by this many dots.
const clear_tilt = 0.4

pub fn Pose.is_clearly_crooked(self) -> Bool { @tilt() > clear_tilt }

// How many dots its worst side is from being square to the photo.
fn Pose.tilt(self) -> F64 {
  corners = @corners()
  var most = 0.0
  for i in 0..4 {
    side = corners[(i + 1) % 4].minus(corners[i])
    most = max(most, min(side.x.abs(), side.y.abs()))
  }

  most / @dot_pixels()
}

pub fn Pose.is_like(self, other: Pose) -> Bool {
  (ours, theirs) = (@corners(), other.corners())
  for i in 0..4 {
    if not (ours[i].minus(theirs[i]).length() <= max_corner_error * @dot_pixels()) { return false }
  }

  true
}

// Two labels whose corners are within this share of their width cover too much of each other for
// both to be read.
const near_share = 1.0 / 6.0

// Whether they can only be one label, whichever corners their dots are counted from.
pub fn Pose.is_near(self, other: Pose) -> Bool {
  if not other.covers(@center()) { return false }
  (theirs, reach) = (other.corners(), near_share * @width() * @dot_pixels())
  @corners().all(corner => theirs.any(their => their.minus(corner).length() <= reach))
}

// The same label, with its dots counted as they are after this many quarter turns clockwise.
pub fn Pose.turned(self, turns: Size) -> Pose {
  turn_back = Projection { rows: [[0.0, 1.0, 0.0], [-1.0, 0.0, @width()], [0.0, 0.0, 1.0]] }
  var to_photo = @to_photo
  for _ in 0..turns { to_photo = turn_back.then(to_photo) }
  Pose { side: @side, to_photo }
}
