// How a label looks. From the outside in, it has a blank margin, a dark frame, a blank gap and then
// the patches. The frame and the gap are each one dot thick.
import ./grid { Grid }
import ./patch
import ./picture { Picture }

pub const margin = 2

// How many dots there are between the label's edge and its patches.
pub const border = margin + 2

const ink: u8 = 0
const paper: u8 = 255

// The width in dots of a label with this many patches along each side, including its border.
pub fn width_in_dots(side: Size) -> Size { side * patch.side + 2 * border }

// Returns a picture with one pixel for each dot.
pub fn draw(label: Grid) -> Picture {
  width = width_in_dots(label.side)
  pixels = List.filled_by(width * width, at => {
    if is_dark(label, at / width, at % width) { ink } else { paper }
  })

  Picture { width, height: width, pixels }
}

fn is_dark(label: Grid, y: Size, x: Size) -> Bool {
  last = width_in_dots(label.side) - 1
  depth = min(min(x, last - x), min(y, last - y))
  if depth < border { return depth == margin }

  (row, column) = (y - border, x - border)
  pattern = label.at(row / patch.side, column / patch.side)
  patch.is_dark(pattern, row % patch.side * patch.side + column % patch.side)
}
