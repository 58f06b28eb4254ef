import ./basement { Area, mounted, paint }
import ./frame { Span }
import ./picture { Picture }
import ./samples { heater, heater_layout, printed }

// The label's printed edges are at `start` and `end`, both ways.
fn saved_from(image: Picture, start: Int, end: Int, turns: Size = 0) -> Picture {
  span = Span { start: F64(start), end: F64(end) }
  made = of(image, pose.straight(11, span, span).turned(turns)) else panic("it's in the picture")
  var file = List<u8>()
  made.write(Notes(), bytes => file.extend(bytes))
  expect file.starts_with("P5\n328 328\n255\n") and file.size == 15 + 328 * 328
  saved = picture.parse(file) catch e { panic("it wrote a bad file: {e.message}") }

  var fetched = [u8(0); 700]
  made.fetch(9000, edit fetched)
  expect fetched[..] == saved.pixels[9000..9700]
  saved
}

test "a label that was printed at that size, or a double of it, comes back exactly" {
  (dot_pixels, turns) = (each(8, 16, 32), each(0..4))
  image = basement.rotated(printed(heater, heater_layout, dot_pixels), (4 - turns) % 4)
  expect saved_from(image, 0, image.width, turns) == printed(heater, heater_layout, 8)
}

test "rust shows in its own gray" {
  var image = printed(heater, heater_layout, 5)
  paint(edit image, Area { x: 50, y: 100, width: 20, height: 20 }, (_, _) => 97)
  expect saved_from(image, 0, image.width).pixels[176 * 328 + 96] == 97
}

test "whatever lay outside the photograph is white" {
  cut = mounted(
    printed(heater, heater_layout, 8),
    Area { x: -40, y: -40, width: 288, height: 288 },
    0,
  )
  expect saved_from(cut, -40, 288)
    == mounted(cut, Area { x: 40, y: 40, width: 328, height: 328 }, 255)
}
