// The plain version of the search for a label, which has the whole picture in memory.
import ./drawing
import ./frame { Frame, Span }
import ./grid
import ./header
import ./label { Reading }
import ./layout { Side }
import ./patch { Pattern }
import ./picture { Extent, Picture }

// Dots can't be told apart at less than a pixel each. This leaves room for an error of measurement.
const min_dot_pixels = 0.9

// A dot's gray is the average of 3 by 3 samples.
const samples_per_dot = 3

// Where a label may be. Its patches begin `inset` dots inside each end of the two spans.
data Outline { across: Span, down: Span, inset: F64 }

// Where the dots are along one axis of a picture.
pub data Ruler { first_dot: F64, dot_pixels: F64, extent: Extent }

pub fn find_label(image: Picture) -> Reading? {
  // A picture that's cropped to the label's edges is read without the frame, which may be gone.
  whole_picture = Outline {
    across: Span { start: 0.0, end: F64(image.width) },
    down: Span { start: 0.0, end: F64(image.height) },
    inset: F64(drawing.border),
  }

  outlines = [whole_picture] + find_lines(image).frames().map(found => Outline {
    across: found.across,
    down: found.down,
    inset: if found.gauge is :middles { 1.5 } else { 1.0 },
  })

  for i, outline in outlines {
    for side in layout.min_side..=layout.max_side {
      reading = read_trial(image, outline, side) else continue
      return improved(image, reading, outline, outlines[i + 1..])
    }
  }

  none
}

// A frame that's a little off can still be read, but shows damage that isn't there. So this only
// stops early for a perfect label.
fn improved(image: Picture, take best: Reading, used: Outline, others: [Outline]) -> Reading {
  for outline in others {
    if best.spoiled_patches() == 0 { break }
    if is_like(image, outline, used, best.layout.side) { continue }
    reading = read_trial(image, outline, best.layout.side) else continue
    if reading.text == best.text and reading.spoiled_patches() < best.spoiled_patches() {
      best = reading
    }
  }

  best
}

// Whether each edge of the patches is within 0.12 of a dot of where `used` has it.
fn is_like(image: Picture, outline: Outline, used: Outline, side: Side) -> Bool {
  axes = [(outline.across, used.across, image.width), (outline.down, used.down, image.height)]
  axes.all(((span, used_span, extent)) => {
    (ours, theirs) =
      (Ruler(span, outline.inset, side, extent), Ruler(used_span, used.inset, side, extent))
    [-0.5, F64(side * patch.side) - 0.5].all(dot => {
      shift = ours.first_dot - theirs.first_dot + dot * (ours.dot_pixels - theirs.dot_pixels)
      shift.abs() <= 0.12 * theirs.dot_pixels
    })
  })
}

fn read_trial(image: Picture, outline: Outline, side: Side) -> Reading? {
  across = Ruler(outline.across, outline.inset, side, image.width)
  down = Ruler(outline.down, outline.inset, side, image.height)
  if min(across.dot_pixels, down.dot_pixels) < min_dot_pixels { return none }

  // The corners rule out a wrong size before the rest is looked at.
  corners = grid.of(header.corners_side, (row, column) => {
    read_patch(
      image,
      down.samples(header.line_in_label(row, side)),
      across.samples(header.line_in_label(column, side)),
    )
  })

  guesses = header.guesses(side, corners.patches)
  if guesses.is_empty() { return none }
  rows = List.filled_by(side, row => down.samples(row))
  columns = List.filled_by(side, column => across.samples(column))
  label.decode(
    grid.of(side, (row, column) => read_patch(image, rows[row], columns[column])),
    guesses,
  )
}

fn Ruler.new(span: Span, inset: F64, side: Side, extent: Extent) -> Ruler {
  dot_pixels = span.length() / (F64(side * patch.side) + 2.0 * inset)
  Ruler { first_dot: span.start + (inset + 0.5) * dot_pixels, dot_pixels, extent }
}

// The pixels to look at along one axis, for each of a patch's dots.
pub type Samples = [[Size; samples_per_dot]; patch.side]

// The samples keep to the middle half of each dot, away from its blurred edges. In a dot of two
// pixels or less, they're all the same pixel.
pub fn Ruler.samples(self, line: Size) -> Samples {
  spread = max(@dot_pixels / 4.0 - 0.5, 0.0)
  var pixels: Samples = [[0; samples_per_dot]; patch.side]
  for dot in 0..patch.side {
    center = @first_dot + F64(line * patch.side + dot) * @dot_pixels
    for i, position in [center - spread, center, center + spread] {
      pixels[dot][i] = position.to_int_clamped(0, @extent - 1)
    }
  }

  pixels
}

pub fn read_patch(image: Picture, rows: Samples, columns: Samples) -> Pattern {
  var grays = [u8(0); patch.dot_count]
  for dot in 0..patch.dot_count {
    var total = 0
    for y in rows[dot / patch.side] {
      for x in columns[dot % patch.side] { total += image.pixels[y * image.width + x] }
    }

    grays[dot] = u8(total / (samples_per_dot * samples_per_dot))
  }

  patch.from_grays(grays)
}

pub fn find_lines(image: Picture) -> frame.DarkLines {
  (column_grays, row_grays) = average_grays(image)
  frame.find_lines(column_grays, row_grays)
}

// Returns the average of each column, and of each row.
pub fn average_grays(image: Picture) -> (List<F64>, List<F64>) {
  var column_totals = List.filled(image.width, 0), row_grays = List<F64>()
  for row in image.pixels.chunks(image.width) {
    var row_total = 0
    for x, gray in row {
      column_totals[x] += gray
      row_total += gray
    }

    row_grays.push(F64(row_total) / F64(image.width))
  }

  (column_totals.map(total => F64(total) / F64(image.height)), row_grays)
}
