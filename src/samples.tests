// Labels for the tests of several modules.
import random
import ./drawing
import ./grid { Grid }
import ./header { Guess }
import ./layout { Layout, Protection }
import ./message { LabelText }
import ./photo { CoreCount, Photo }
import ./picture { Extent, Picture }

pub const heater: LabelText = "WH-204817\nInstalled 2024-03-18\nAnode rod due 2028"

// Returns a layout of one to three blocks, and a text that fits it and often fills it.
pub fn random_label(edit rng: random.Rng) -> (LabelText, Layout) {
  layout = Layout { side: 7 + rng.below(18), protection: Protection.all[rng.below(4)] }
  size = if rng.chance(0.5) { layout.capacity() } else { 1 + rng.below(layout.capacity()) }
  var text = ""
  for _ in 0..size { text.push(u8(' ' + rng.below(95))) }
  (text, layout)
}

// Whether the patch is in the square of this size at a corner, numbered from 0 to 3.
pub fn is_in_corner(at: Size, side: Size, corner: Size, size: Size) -> Bool {
  row = if corner < 2 { at / side } else { side - 1 - at / side }
  column = if corner % 2 == 0 { at % side } else { side - 1 - at % side }
  row < size and column < size
}

pub fn blocks_of(layout: Layout) -> List<List<Size>> {
  List.filled_by(layout.block_count(), number => layout.block(number))
}

// Returns a picture with one pixel for each dot.
pub fn drawn(label: Grid) -> Picture {
  var file = List<u8>()
  drawing.write(label, 1, bytes => file.extend(bytes))
  picture.parse(file) catch e { panic("it printed a bad file: {e.message}") }
}

pub fn guesses_for(label: Grid) -> List<Guess> {
  corners = grid.of(header.corners_side, (row, column) => {
    label.at(header.line_in_label(row, label.side), header.line_in_label(column, label.side))
  })

  header.guesses(label.side, corners.patches)
}

// A picture of any size whose work is shared among some cores, as a large one's is.
pub data SharedPicture { image: Picture, cores: CoreCount }

pub SharedPicture is Photo {
  fn width(self) -> Extent { @image.width }
  fn height(self) -> Extent { @image.height }
  fn core_count(self) -> CoreCount { @cores }
  fn fetch(self, at: Size, edit pixels: [u8]) { @image.fetch(at, edit pixels) }
}
