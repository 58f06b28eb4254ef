import ./samples { drawn }

test "the patches are drawn inside a frame" {
  image = drawn(Grid { side: 2, patches: [0b000_000_011, 0b000_010_000, 0, 0b100_100_000] })
  dots = image.pixels.map(gray => if gray == 0 { "#" } else { "." })
  expect dots.chunks(image.width).map(row => row.join("")).join("\n") == """
    ..............
    ..............
    ..##########..
    ..#........#..
    ..#.##.....#..
    ..#.....#..#..
    ..#........#..
    ..#........#..
    ..#......#.#..
    ..#......#.#..
    ..#........#..
    ..##########..
    ..............
    ..............
    """
}

test "each dot matches the plain version" (patches: [patch.Pattern; 16], size: u8) {
  side = 1 + Int(size) % 4
  label = Grid { side, patches: patches[..side * side] }
  width = width_in_dots(side)
  expect drawn(label).pixels == List.filled_by(width * width, at => {
    if is_dark(label, at / width, at % width) { ink } else { paper }
  })
}

fn is_dark(label: Grid, y: Size, x: Size) -> Bool {
  last = width_in_dots(label.side) - 1
  depth = min(min(x, last - x), min(y, last - y))
  if depth < border { return depth == margin }

  (row, column) = (y - border, x - border)
  pattern = label.at(row / patch.side, column / patch.side)
  patch.is_dark(pattern, row % patch.side * patch.side + column % patch.side)
}
