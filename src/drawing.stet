// How a label looks. From the outside in, it has a blank margin, a dark frame, a blank gap and then
// the patches. The frame and the gap are each one dot thick.
import ./grid { Grid, GridSide }
import ./patch
import ./picture { Zoom }

const margin = 2
pub const gap = 1

// How many dots there are between the label's edge and its patches.
pub const border = margin + 1 + gap

const ink: u8 = 0
const paper: u8 = 255

// The width in dots of a label with this many patches along each side, including its border.
pub fn width_in_dots(side: GridSide) -> Size { side * patch.side + 2 * border }

// Passes the label's PGM file to `add`, in pieces.
pub fn write<E>(label: Grid, dot_pixels: Zoom, add: fn([u8]) fails E) {
  width = width_in_dots(label.side)
  picture.write(width, width, dot_pixels, (y, edit row) => draw_row(label, y, edit row), add)
}

// Draws one row of dots, with a pixel for each.
fn draw_row(label: Grid, y: Size, edit row: [u8]) {
  require y < row.size, row.size == width_in_dots(label.side)

  last = row.size - 1
  depth = min(y, last - y)
  row.fill(paper)
  if depth == margin { row[margin..row.size - margin].fill(ink) }
  if depth > margin { (row[margin], row[last - margin]) = (ink, ink) }
  if depth < border { return }

  first_dot = (y - border) % patch.side * patch.side
  for column, pattern in label.patches.chunk((y - border) / patch.side, label.side) {
    for dot, edit pixel in row[border..].chunk(column, patch.side) {
      pixel = paper - (paper - ink) * u8(Int(patch.is_dark(pattern, first_dot + dot)))
    }
  }
}
