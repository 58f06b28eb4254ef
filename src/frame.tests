import ./basement { painted }
import ./plain_scan

fn dark_lines(grays: [F64]) -> List<DarkLine> {
  var lines = List<DarkLine>()
  each_dark_line(grays, line => lines.push(line))
  lines
}

test "the lines that are kept are the deepest, and then the outermost" (levels: List<u8>) {
  grays = levels.map(level => F64(level / 32))
  lines = dark_lines(grays)
  var expected = copy lines.sorted_by(line => -line.middle.depth).first_items(4)
  for line in lines.first_items(2) + lines.last_items(2) { expected.push_unique(line) }
  expect likely_lines(grays) == expected
}

test "a line is placed at its middle, even at an edge or between two pixels" {
  expect dark_lines([0.0, 200.0, 200.0, 40.0, 40.0, 200.0, 195.0, 200.0]).map(line => line.middle)
    == [Mark { position: 0.5, depth: 0.0 }, Mark { position: 4.0, depth: 160.0 }]
}

test "a line's inner edge stays put, whatever is on its other side" {
  outside = each(0.0, 60.0, 200.0)
  [line] = dark_lines([outside, outside, 0.0, 0.0, 200.0, 200.0]) else panic("there's one line")
  expect line.start(:inner_edges) == Mark { position: 4.0, depth: 200.0 }
}

test "a plain picture has no frame" {
  expect plain_scan.find_lines(painted(each(1, 30), each(1, 30), (_, _) => 200)).frames().is_empty()
}

test "the darkest lines that make a square come first" {
  image = painted(60, 50, (x, y) => {
    if x == 10 or x == 40 or y == 5 or y == 35 { 0 } else if x == 43 or y == 20 { 150 } else { 255 }
  })

  down = Span { start: 5.5, end: 35.5 }
  expect plain_scan.find_lines(image).whole_frames(:middles) == [
    Frame { across: Span { start: 10.5, end: 40.5 }, down, gauge: :middles },
    Frame { across: Span { start: 10.5, end: 43.5 }, down, gauge: :middles },
  ]
}

test "any picture can be searched" (grays: List<u8>, width: u8) {
  columns = 1 + Int(width) % 8
  if grays.size < columns { return }
  image = painted(columns, grays.size / columns, (x, y) => grays[y * columns + x])
  expect plain_scan.find_lines(image)
    .whole_frames(:middles)
    .all(frame => 0.0 < frame.across.start < frame.across.end < F64(columns))
}
