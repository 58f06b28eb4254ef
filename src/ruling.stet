// The edges of a label's dots lie on two sets of evenly spaced lines, like those of graph paper.
// This finds both sets in a small piece of a picture, where they're as good as parallel.
import math { tau }
import ./edges { Edge }
import ./projection { Point, Projection }

// The lines have to be this many pixels apart. It's more than a factor of two, so that some halving
// of a picture suits any label, even at a slant.
pub const min_pitch = 2.4
const max_pitch = 7.6

// How many spacings are tried in that range.
const pitch_count = 32

// The cosine of 30 degrees. An edge that faces further than that from a line isn't on it.
pub const min_alignment = 0.866

// Jagged edges lean toward the rows and columns of pixels, so the lines are also tried at these
// slopes to the edges' own direction.
const trial_slopes: List<F64> = [
  0.0, -0.03, 0.03, -0.06, 0.06, -0.09, 0.09, -0.12, 0.12, -0.15, 0.15, -0.18, 0.18,
]

// These are the least shares of the edges that have to be at right angles, and then in step.
const min_squareness = 0.2
const min_coherence = 0.5

// Edges are more often in step by chance if each kind is taken by itself, so that counts for less.
const separate_share = 0.7

const min_edge_weight = 8.0

// Where a label's edges are. The projection takes the lines to whole numbers, and each edge is
// `ink_spread` dots to the light side of its line. That's negative for ink that has worn thin.
pub data Mesh { to_dots: Projection, ink_spread: F64 = 0.0 }

// One set of lines, across which `point.along(direction)` goes up by one. Uneven ink moves the
// edges that get lighter that way against those that get darker, so each kind has a wave of its
// own.
data Ruling { direction: Point, lighter: Point, darker: Point }

// The mesh isn't a mirror image.
pub fn find(found: [Edge], center: Point) -> Mesh? {
  axis = try main_axis(found)
  first = try ruling_near(found, center, axis)
  second = try ruling_near(found, center, axis.turned())

  // Spreads that are half a dot apart look the same here, and this gives the smaller.
  lead = first.lead().plus(second.lead())
  ink_spread = lead.y.atan2(lead.x) / (2.0 * tau)
  rows = [first.row(ink_spread), second.row(ink_spread), [0.0, 0.0, 1.0]]
  Mesh { to_dots: projection.shift(center.times(-1.0)).then(Projection { rows }), ink_spread }
}

// Its angle is how far the one wave is ahead of the other.
fn Ruling.lead(self) -> Point {
  Point { x: @lighter.along(@darker), y: @lighter.along(@darker.turned()) }
}

fn Ruling.row(self, ink_spread: F64) -> [F64; 3] {
  (sin, cos) = ((tau * ink_spread).sin(), (tau * ink_spread).cos())
  wave = @lighter.plus(@darker).times(cos).plus(@darker.minus(@lighter).turned().times(sin))
  [@direction.x, @direction.y, -wave.y.atan2(wave.x) / tau]
}

// Directions that are at right angles agree once their angles are doubled twice.
fn main_axis(found: [Edge]) -> Point? {
  var total = Point { x: 0.0, y: 0.0 }, weight = 0.0
  for edge in found {
    total = total.plus(doubled(doubled(edge.toward_light)).times(edge.weight))
    weight += edge.weight
  }

  if not (total.length() > min_squareness * weight) { return none }
  angle = total.y.atan2(total.x) / 4.0
  Point { x: angle.cos(), y: angle.sin() }
}

inline fn doubled(unit: Point) -> Point {
  Point { x: unit.x * unit.x - unit.y * unit.y, y: 2.0 * unit.x * unit.y }
}

// Finds the lines that run across this axis, more or less.
fn ruling_near(found: [Edge], center: Point, axis: Point) -> Ruling? {
  facing = found.filter(edge => edge.toward_light.along(axis).abs() >= min_alignment)
  var total = Point { x: 0.0, y: 0.0 }, weight = 0.0
  for edge in facing {
    total = total.plus(edge.toward_light.times(edge.weight.copysign(edge.toward_light.along(axis))))
    weight += edge.weight
  }

  if not (weight >= min_edge_weight) { return none }
  lightening = facing.filter(edge => edge.toward_light.along(axis) > 0.0)
  darkening = facing.filter(edge => edge.toward_light.along(axis) < 0.0)
  var best: Ruling? = none, best_score = 0.0
  for slope in trial_slopes {
    normal = total.plus(total.turned().times(slope)).unit()
    (rises, falls) = (spectrum(lightening, center, normal), spectrum(darkening, center, normal))
    for k in 0..pitch_count {
      lighter = Point { x: F64(rises.0[k]), y: F64(rises.1[k]) }
      darker = Point { x: F64(falls.0[k]), y: F64(falls.1[k]) }
      apart = separate_share * (lighter.length() + darker.length())
      coherence = max(lighter.plus(darker).length(), apart) / weight
      frequency = F64(frequency_of(k))

      // Lines that are half as far apart fit as well, so wider ones are favored.
      score = coherence * (1.0 - frequency)
      if coherence >= min_coherence and score > best_score {
        best = Ruling { direction: normal.times(frequency), lighter, darker }
        best_score = score
      }
    }
  }

  best
}

// In lines for each pixel.
inline fn frequency_of(k: Size) -> F32 {
  F32(1.0 / max_pitch) + F32(k) * F32((1.0 / min_pitch - 1.0 / max_pitch) / F64(pitch_count - 1))
}

// The Fourier transform of the edges' positions along `normal`.
simd fn spectrum(
  facing: [Edge],
  center: Point,
  normal: Point,
) -> ([F32; pitch_count], [F32; pitch_count]) {
  var frequencies = [F32(0); pitch_count]
  for k in 0..pitch_count { frequencies[k] = frequency_of(k) }

  var cosines = [F32(0); pitch_count], sines = [F32(0); pitch_count]
  for edge in facing {
    (position, weight) = (F32(edge.at.minus(center).along(normal)), F32(edge.weight))
    for k in 0..pitch_count {
      cosines[k] += weight * rough_sine(position * frequencies[k] + 0.25)
      sines[k] += weight * rough_sine(position * frequencies[k])
    }
  }

  (cosines, sines)
}

// It's made of parabolas, which are near enough, and suit vectors.
inline fn rough_sine(turns: F32) -> F32 {
  part = turns - (turns + 0.5).floor()
  8.0 * part * (1.0 - 2.0 * part.abs())
}
