test "the patches are drawn inside a frame" {
  picture = draw(Grid { side: 2, patches: [0b000_000_011, 0b000_010_000, 0, 0b100_100_000] })
  dots = picture.pixels.map(gray => if gray == 0 { "#" } else { "." })
  expect dots.chunks(picture.width).map(row => row.join("")).join("\n") == """
    ..............
    ..............
    ..##########..
    ..#........#..
    ..#.##.....#..
    ..#.....#..#..
    ..#........#..
    ..#........#..
    ..#......#.#..
    ..#......#.#..
    ..#........#..
    ..##########..
    ..............
    ..............
    """
}
