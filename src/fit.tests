import random

const graph_paper = Mesh { to_dots: projection.stretch(0.25, 0.25, Point { x: 0.0, y: 0.0 }) }

test "exact edges give back the projection and the ink that made them" (seed: u32) {
  var rng = random.new(seed)
  (g, h) = (0.001 * (rng.float() - 0.5), 0.001 * (rng.float() - 0.5))
  truth = Projection { rows: [[0.26, 0.01, 0.2], [-0.01, 0.24, -0.1], [g, h, 1.0]] }
  ink_spread = 0.4 * rng.float() - 0.2
  var crossings = List<Crossing>()
  for line in -20..=20 {
    for other in -20..=20 {
      (a, b) = (F64(line), F64(other) + 0.5)
      rise = if other % 2 == 0 { 1.0 } else { -1.0 }
      crossings.extend([
        Crossing {
          at: truth.inverse().of(Point { x: a + rise * ink_spread, y: b }),
          is_upright: true,
          line: a,
          rise,
        },
        Crossing {
          at: truth.inverse().of(Point { x: b, y: a - rise * ink_spread }),
          is_upright: false,
          line: a,
          rise: -rise,
        },
      ])
    }
  }

  var fit = Fit(Mesh { ..graph_paper, ink_spread }), unaware = Fit(graph_paper)
  fit.add(crossings)
  unaware.add(crossings)
  corner = Point { x: 80.0, y: -80.0 }
  expect fit.solved().to_dots.of(corner).minus(truth.of(corner)).length() < 0.001
  expect (unaware.solved().ink_spread - ink_spread).abs() < 0.001
}

test "with no edges, the guess stands" { expect Fit(graph_paper).solved() == graph_paper }

test "a tile agrees if its edges are on the lines, and face across them" {
  (x, facing, agrees) = each((8.5, 0.0, true), (10.0, 0.0, false), (8.0, 40.0, false))
  toward_light = Point { x: -facing.to_radians().cos(), y: facing.to_radians().sin() }
  found = List.filled_by(16, y => Edge { at: Point { x, y: F64(y) }, toward_light, weight: 1.0 })
  var crossings = List<Crossing>()
  expect match_edges(graph_paper, Point { x: 8.0, y: 8.0 }, found, edit crossings) == agrees
  expect crossings.all(one => one.is_upright and one.line == 2.0 and one.rise == -1.0)
}
