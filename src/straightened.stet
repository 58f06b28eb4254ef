// A label's picture as the office files it: upright, square, and cropped to its printed edges. The
// largest has 38 million pixels, so they're worked out from the photo each time that they're
// needed.
import ./drawing
import ./frame { Span }
import ./layout { Side }
import ./note { Notes }
import ./patch { Pattern }
import ./photo { CoreCount, Photo }
import ./picture { Extent }
import ./pose { Pose }
import ./projection { Point, Projection }
import ./ruler { Ruler, samples_per_dot }
import ./view { View }

// This is also what `print` uses by default.
pub const dot_size = 8

pub type Grays = [u8; patch.dot_count]

// `touches` is empty, or says for each patch what gray the middle of each dot is to have instead.
pub type Straightened {
  pub readonly side: Side,
  source: View,
  to_photo: Projection,
  touches: List<Grays?> = [],
}

// A dot's middle is these of its pixels, across and down. The reader's samples are all in it.
const middle_start = 2
const middle_end = 6

inline fn is_in_middle(line: Size) -> Bool { middle_start <= line % dot_size < middle_end }

// Takes the pose of an upright label. Returns none if the label is nowhere in the photo.
pub fn of<P: Photo>(image: P, upright: Pose) -> Straightened? {
  claim if succeeds and result is some(made) { made.side == upright.side }

  source = try view.around(image, upright, F64(dot_size))
  to_dots = projection.stretch(
    1.0 / F64(dot_size),
    1.0 / F64(dot_size),
    Point { x: 0.5, y: 0.5 }.times(1.0 / F64(dot_size)),
  )
  Straightened { side: upright.side, source, to_photo: to_dots.then(upright.to_photo) }
}

inline fn Straightened.place_of(self, x: Size, y: Size) -> Point {
  @to_photo.of(Point { x: F64(x), y: F64(y) })
}

inline fn Straightened.touch_at(self, x: Size, y: Size) -> u8? {
  if not (is_in_middle(x) and is_in_middle(y)) { return none }
  (across, down) = (x / dot_size - drawing.border, y / dot_size - drawing.border)
  if not (0 <= across < @side * patch.side and 0 <= down < @side * patch.side) { return none }
  grays = try try @touches.get(down / patch.side * @side + across / patch.side)
  grays[down % patch.side * patch.side + across % patch.side]
}

pub fn Straightened.touch_up(edit self, take touches: List<Grays?>) {
  @touches = if touches.all(touch => touch is none) { [] } else { touches }
}

// The grays that the reader would find for the dots of each patch in a row, before any touching up.
pub simd fn Straightened.grays_in_row(self, row: u8) -> List<Grays> {
  claim result.size == @side

  span = Span { start: 0.0, end: F64(@width()) }
  axis = Ruler(span, F64(drawing.border), @side, @width())
  lines = axis.patch_samples(row)
  var pixels = List.filled(lines.size * @width(), u8(0))
  for i, y in lines {
    @source.draw_row(@to_photo, 0, u16(y), edit pixels.chunk(i, @width()))
  }

  List.filled_by(@side, column => {
    columns = axis.patch_samples(u8(column))
    var grays = [u8(0); patch.dot_count]
    for dot in 0..patch.dot_count {
      var total = 0
      for i in 0..samples_per_dot {
        line = pixels.chunk(dot / patch.side * samples_per_dot + i, @width())
        for k in 0..samples_per_dot {
          total += line[columns[dot % patch.side * samples_per_dot + k]]
        }
      }

      grays[dot] = u8(total / (samples_per_dot * samples_per_dot))
    }

    grays
  })
}

// Returns a bit for each of a patch's dots whose middle isn't all in the photo.
pub fn Straightened.dots_outside(self, row: u8, column: u8) -> Pattern {
  var outside: Pattern = 0
  for dot in 0..patch.dot_count {
    left = (drawing.border + Int(column) * patch.side + dot % patch.side) * dot_size
    top = (drawing.border + Int(row) * patch.side + dot / patch.side) * dot_size
    ends = [middle_start, middle_end - 1]
    if ends.any(x => ends.any(y => not @source.has(@place_of(left + x, top + y)))) {
      outside |= u16(1) << dot
    }
  }

  outside
}

// Fills `pixels`, starting at pixel number `at`.
fn Straightened.draw(self, at: Size, edit pixels: [u8]) {
  proved require at + pixels.size <= @width() * @width()

  var done: Size = 0
  while done < pixels.size {
    (y, first) = ((at + done) / @width(), (at + done) % @width())
    end = min(done + @width() - first, pixels.size)
    edit row = pixels[done..end]
    @source.draw_row(@to_photo, u16(first), u16(y), edit row)
    if not @touches.is_empty() and is_in_middle(y) {
      for i, edit pixel in row { pixel = @touch_at(first + i, y) else pixel }
    }

    done = end
  }
}

pub Straightened is Photo {
  fn width(self) -> Extent { drawing.width_in_dots(@side) * dot_size }
  fn height(self) -> Extent { @width() }
  fn core_count(self) -> CoreCount { photo.cores_for(@width(), @width()) }
  fn fetch(self, at: Size, edit pixels: [u8]) { @draw(at, edit pixels) }
}

// This many rows are drawn at once, on all cores.
const band_rows = 128

// Passes its PGM file to `add`, in pieces.
pub fn Straightened.write<E>(self, notes: Notes, add: fn([u8]) fails E) {
  width = @width()
  picture.write_raw_header(width, width, notes.comments, add)
  var band = List.filled(band_rows * width, u8(0))
  for top in 0..width by band_rows {
    band.truncate((width - top) * width)
    band.parallel_chunks(width, (start, edit row) => @draw(top * width + start, edit row))
    add(band)
  }
}
