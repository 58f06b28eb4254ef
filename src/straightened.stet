// A label's picture as the office files it: upright, square, and cropped to its printed edges. The
// largest has 38 million pixels, so they're worked out from the photo each time that they're
// needed.
import ./drawing
import ./layout { Side }
import ./photo { CoreCount, Photo }
import ./picture { Extent }
import ./pose { Pose }
import ./projection { Point, Projection }
import ./view { View }

// This is also what `print` uses by default.
pub const dot_size = 8

pub type Straightened { pub readonly side: Side, source: View, to_photo: Projection }

// Takes the pose of an upright label. Returns none if the label is nowhere in the photo.
pub fn of<P: Photo>(image: P, upright: Pose) -> Straightened? {
  claim if succeeds and result is some(made) { made.side == upright.side }

  source = try view.around(image, upright, F64(dot_size))
  to_dots = projection.stretch(
    1.0 / F64(dot_size),
    1.0 / F64(dot_size),
    Point { x: 0.5, y: 0.5 }.times(1.0 / F64(dot_size)),
  )
  Straightened { side: upright.side, source, to_photo: to_dots.then(upright.to_photo) }
}

inline fn Straightened.place_of(self, x: Size, y: Size) -> Point {
  @to_photo.of(Point { x: F64(x), y: F64(y) })
}

inline fn Straightened.gray_at(self, x: Size, y: Size) -> u8 {
  view.rounded(@source.gray_at(@place_of(x, y)))
}

// Fills `pixels`, starting at pixel number `at`.
simd fn Straightened.draw(self, at: Size, edit pixels: [u8]) {
  width = @width()
  var x = at % width, y = at / width
  for edit pixel in pixels {
    pixel = @gray_at(x, y)
    (x, y) = if x + 1 < width { (x + 1, y) } else { (0, y + 1) }
  }
}

pub Straightened is Photo {
  fn width(self) -> Extent { drawing.width_in_dots(@side) * dot_size }
  fn height(self) -> Extent { @width() }
  fn core_count(self) -> CoreCount { photo.cores_for(@width(), @width()) }
  fn fetch(self, at: Size, edit pixels: [u8]) { @draw(at, edit pixels) }
}

// This many rows are drawn at once, on all cores.
const band_rows = 128

// Passes its PGM file to `add`, in pieces.
pub fn Straightened.write<E>(self, add: fn([u8]) fails E) {
  width = @width()
  add(picture.raw_header(width, width))
  var band = List.filled(band_rows * width, u8(0))
  for top in 0..width by band_rows {
    band.truncate((width - top) * width)
    band.parallel_chunks(width, (start, edit row) => @draw(top * width + start, edit row))
    add(band)
  }
}
