import random
import ./basement { painted }
import ./camera { Shot, snapshot }

fn edges_of(image: Picture, column: Int, row: Int) -> List<Edge> {
  var found = List<Edge>()
  find(image, tile_in(image, column, row) else panic("it's in the picture"), edit found)
  found
}

test "an edge at any angle is found to within a quarter of a pixel, and 15 degrees" {
  degrees = each(0..360)
  halves = painted(2, 2, (x, _) => 200 * x)
  image = snapshot(halves, Shot { width: 53.5, roll: F64(degrees) }, 0)
  angle = F64(degrees).to_radians()
  light = Point { x: angle.cos(), y: angle.sin() }
  found = edges_of(image, 2, 2)
  expect image.width == 80 and 15 <= found.size <= 24
  for edge in found {
    expect edge.at.minus(Point { x: 40.0, y: 40.0 }).along(light).abs() < 0.25
    expect edge.toward_light.along(light) > 15.0.to_radians().cos()
  }
}

test "uneven light, slight noise and the picture's own border aren't edges" (seed: u32) {
  var rng = random.new(seed)
  image = painted(21, 19, (x, y) => 100 + x + y + rng.below(5))
  expect edges_of(image, each(0, 1), each(0, 1)).is_empty()
}

test "a tile's neighbors keep to the picture" {
  image = painted(17, 48, (_, _) => 0)
  var seen = List<(Int, Int)>()
  Tile { column: 1, row: 0 }.each_nearby(image, tile => seen.push((tile.column, tile.row)))
  expect seen == [(0, 0), (1, 0), (0, 1), (1, 1)]
}
