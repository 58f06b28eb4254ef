// Corrects a projection from pixels to dots, so that a picture's edges fall between the dots. It's
// a least-squares fit, to which a tile is only added if most of its edges are nearly there already.
import ./edges { Edge }
import ./projection { Point, Projection }
import ./ruling { Mesh, min_alignment }

// An edge that's on a line between dots. If it's upright, the line is where x is `line`, and
// otherwise y is. `rise` is its weight, and is negative if the next dot is the darker one.
pub data Crossing { at: Point, is_upright: Bool, line: F64, rise: F64 }

// How many dots an edge may be from its line. The wide tolerance takes in a pixel of the smallest
// dots.
pub const usual_tolerance = 0.25
pub const wide_tolerance = 0.36

// A tile agrees if this many of its edges are on lines, and this share of their weight. By chance
// it would be about a third.
const min_crossings = 8
const min_agreement = 0.6

// Takes a tile's middle and its edges. Lists those that are on lines, and returns whether it
// agrees.
pub simd fn match_edges(
  mesh: Mesh,
  center: Point,
  found: [Edge],
  edit crossings: List<Crossing>,
  tolerance: F64 = usual_tolerance,
) -> Bool {
  crossings.clear()
  Mesh { to_dots, ink_spread } = mesh
  (right, down) = to_dots.steps_at(center)
  (x_axis, y_axis) =
    (Point { x: right.x, y: down.x }.unit(), Point { x: right.y, y: down.y }.unit())
  var total = 0.0, agreeing = 0.0
  for edge in found {
    total += edge.weight
    (along_x, along_y) = (edge.toward_light.along(x_axis), edge.toward_light.along(y_axis))
    is_upright = along_x.abs() > along_y.abs()
    dot = to_dots.of(edge.at)
    (seen_at, facing) = if is_upright { (dot.x, along_x) } else { (dot.y, along_y) }
    position = seen_at - ink_spread * 1.0.copysign(facing)
    line = (position + 0.5).floor()
    if facing.abs() >= min_alignment and (position - line).abs() <= tolerance {
      crossings.push(Crossing { at: edge.at, is_upright, line, rise: edge.weight.copysign(facing) })
      agreeing += edge.weight
    }
  }

  crossings.size >= min_crossings and agreeing >= min_agreement * total
}

// The correction is a matrix that's the identity plus eight small numbers, row by row, and then a
// change in the ink's spread.
const unknowns = 9

// How hard each of them is held at zero, for want of edges. The largest two are the perspective.
const stiffness = [16.0, 16.0, 0.1, 16.0, 16.0, 0.1, 4000.0, 4000.0, 4.0]

// A crossing only bears on these of them: the first list if it's level, and else the second.
const bearings: [[Unknown; 6]; 2] = [[3, 4, 5, 6, 7, 8], [0, 1, 2, 6, 7, 8]]

type Unknown = Int where 0 <= it < unknowns

// It keeps the normal equations for each kind of crossing. A row has those six terms and then its
// right-hand side, and is padded to fill whole vectors.
pub type Fit { first_guess: Mesh, sums: [[[F64; 8]; 6]; 2] = [[[0.0; 8]; 6]; 2] }

// The guess should have dot (0, 0) among the edges, since that's where it's held.
pub fn Fit.new(first_guess: Mesh) -> Fit { Fit { first_guess } }

pub simd fn Fit.add(edit self, crossings: [Crossing]) {
  for crossing in crossings {
    (dot, weight) = (@first_guess.to_dots.of(crossing.at), crossing.rise.abs())
    toward_light = 1.0.copysign(crossing.rise)
    line = crossing.line + toward_light * @first_guess.ink_spread
    miss = line - if crossing.is_upright { dot.x } else { dot.y }
    terms = [dot.x, dot.y, 1.0, -line * dot.x, -line * dot.y, -toward_light, miss, 0.0]
    edit sums = @sums[Int(crossing.is_upright)]
    for i in 0..6 {
      for j in 0..8 { sums[i][j] += weight * terms[i] * terms[j] }
    }
  }
}

// The equations are symmetric and positive, so they need no pivoting.
pub fn Fit.solved(self) -> Mesh {
  var rows = [[0.0; unknowns]; unknowns], misses = [0.0; unknowns]
  for i in 0..unknowns { rows[i][i] = stiffness[i] }
  for kind, places in bearings {
    for i, row in places {
      for j, column in places { rows[row][column] += @sums[kind][i][j] }
      misses[row] += @sums[kind][i][6]
    }
  }

  for i in 0..unknowns {
    for below in i + 1..unknowns {
      factor = rows[i][below] / rows[i][i]
      for j in below..unknowns { rows[below][j] -= factor * rows[i][j] }
      misses[below] -= factor * misses[i]
    }
  }

  var found = [0.0; unknowns]
  for i in reverse 0..unknowns {
    var rest = misses[i]
    for j in i + 1..unknowns { rest -= rows[i][j] * found[j] }
    found[i] = rest / rows[i][i]
  }

  [a, b, c, d, e, f, g, h, wider] = found
  correction = Projection { rows: [[1.0 + a, b, c], [d, 1.0 + e, f], [g, h, 1.0]] }
  Mesh {
    to_dots: @first_guess.to_dots.then(correction),
    ink_spread: @first_guess.ink_spread + wider,
  }
}
