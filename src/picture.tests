import random

fn written(picture: Picture, zoom: Zoom) -> List<u8> {
  var file = List<u8>()
  write(
    picture.width,
    picture.height,
    zoom,
    (y, edit row) => row.copy_from(picture.pixels.chunk(y, picture.width)),
    bytes => file.extend(bytes),
  )

  file
}

fn parsed(file: [u8]) -> Picture { parse(copy file) }

test "writing makes each pixel a square" {
  picture = Picture { width: 2, height: 1, pixels: [7, 9] }
  expect written(picture, 2) == concat(["P5\n4 2\n255\n", [7, 7, 9, 9, 7, 7, 9, 9]])
}

test "nothing is lost where one piece of the file ends and the next begins" {
  (width, height, zoom) = each((70_000, 2, 1), (1100, 1, 61), (33, 31, 9), (255, 257, 1))
  pixels = List.filled_by(width * height, at => u8.wrap(at * 7))
  var expected = concat(["P5\n{width * zoom} {height * zoom}\n255\n"])
  for row in pixels.chunks(width) {
    expected.extend(row.flat_map(pixel => List.filled(zoom, pixel)).repeat(zoom))
  }

  expect written(Picture { width, height, pixels }, zoom) == expected
}

test "parsing undoes writing, even if the pixels look like whitespace or a comment" (
  rest: List<u8>,
) {
  pixels = concat([each("\n", "#", "7"), rest])
  picture = Picture { width: 1, height: pixels.size, pixels }
  expect parsed(written(picture, 1)) == picture
}

test "every kind of PGM is scaled to 255 levels" {
  expected = Picture { width: 3, height: 1, pixels: [0, 85, 255] }
  expect parsed("P2\r\n# scanned\r\n#\n3 # wide\n1\t3\n0 1\n3") == expected
  expect parsed(concat(["P5 3 1 15\n", [0, 5, 15]])) == expected
  expect parsed(concat(["P5 3 1 65535\n", [0, 0, 0x55, 0x55, 0xff, 0xff]])) == expected
  expect parsed(concat(["P5 3 1 255\n", [0, 85, 255], "P5 and a second picture"])) == expected
}

test "any whitespace and comments can follow any number of a text PGM" (seed: u32) {
  var rng = random.new(seed), file = "P2"
  fillers = [" ", "\t", "\r\n", "#\n", "#7 # 8\r", "#from the van\n"]
  for number in [3, 1, 15, 0, 5, 15] {
    for _ in 0..1 + rng.below(3) { file.add(fillers[rng.below(fillers.size)]) }
    file.add("{number}")
  }

  expect parsed(file + each("", "\n", "#")) == Picture { width: 3, height: 1, pixels: [0, 85, 255] }
}

test "a bad file is refused, with the reason" {
  expect parsed(each("", "P6 1 1 255\nabc")) fails :not_pgm
  expect parsed(each("P5", "P5 0 1 255\na", "P5 1 1 0\na", "P5 1 1 65536\nab")) fails :bad_header
  expect parsed(each("P5 99999999999999999999 1 255\na", "P5 1 1 255ab")) fails :bad_header
  expect parsed(each("P5 2000000000 2000000000 255\na", "P5 1 1 256\na")) fails :cut_short
  expect parsed(each("P5 1 1 255", "P2 2 1 9\n1  ")) fails :cut_short
  expect parsed(each("P5 1 1 9\na", "P2 1 1 9\n10", "P2 1 1 9\n-1")) fails :bad_pixel
}
