// The corners of a square's cells, which are `step` pixels apart.
fn square(left: Int, top: Int, size: Int, step: Int) -> List<Point> {
  count = size / step + 1
  List.filled_by(count * count, at => Point {
    x: F64(left + at % count * step),
    y: F64(top + at / count * step),
  })
}

fn bounds(left: Int, top: Int, size: Int) -> Region {
  Region {
    columns: Range { start: left, end: left + size + 1 },
    rows: Range { start: top, end: top + size + 1 },
  }
}

test "a group that's four of its own steps from the rest is an island, whatever their size" (
  shift: u8,
) {
  step = each(8, 10, 25, 60)
  (left, top) = (1200 + 4 * step + shift, 100 + Int(shift))
  found = among(square(shift, 0, 1200, 40) + square(left, top, 20 * step, step), 4000, 3000)
  expect found.has(bounds(left, top, 20 * step))
  expect found.map(island => -island.shorter_side()).is_sorted()
}

test "stray points and thin lines aren't islands" {
  line = List.filled_by(100, y => Point { x: 500.0, y: F64(16 * y) })
  expect among(line + square(2000, 50, 900, 300), 4000, 3000).is_empty()
  expect among([], 1, 1).is_empty()
}
