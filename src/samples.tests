// Labels for the tests of several modules.
import random
import ./drawing
import ./grid { Grid }
import ./header { Guess }
import ./layout { Layout, Protection }
import ./message { LabelText }
import ./patch
import ./photo { CoreCount, Photo }
import ./picture { Extent, Picture }

pub const heater: LabelText = "WH-204817\nInstalled 2024-03-18\nAnode rod due 2028"

// Returns a layout of one to three blocks, and a text that fits it and often fills it.
pub fn random_label(edit rng: random.Rng) -> (LabelText, Layout) {
  layout = Layout { side: 7 + rng.below(18), protection: Protection.all[rng.below(4)] }
  size = if rng.chance(0.5) { layout.capacity() } else { 1 + rng.below(layout.capacity()) }
  var text = ""
  for _ in 0..size { text.push(u8(' ' + rng.below(95))) }
  (text, layout)
}

// Whether the patch is in the square of this size at a corner, numbered from 0 to 3.
pub fn is_in_corner(at: Size, side: Size, corner: Size, size: Size) -> Bool {
  row = if corner < 2 { at / side } else { side - 1 - at / side }
  column = if corner % 2 == 0 { at % side } else { side - 1 - at % side }
  row < size and column < size
}

// Spends each block's whole allowance, on this many wrong patches and the rest unknown, and blanks
// 12 header patches. The damage is as near the top as it can be, or else anywhere.
pub fn worn_out(take label: Grid, layout: Layout, wrong: Size, edit rng: random.Rng) -> Grid {
  is_at_top = rng.chance(0.5)
  count = 2 * layout.patch_allowance() - wrong
  for places in blocks_of(layout) {
    spoiled = if is_at_top { copy places[..count] } else { rng.sample(places, count) }
    for i, at in spoiled {
      byte = patch.to_byte(label.patches[at]) else panic("the patch was already spoiled")
      label.patches[at] = if i < wrong {
        patch.of_byte(byte ^ u8(1 + rng.below(255)))
      } else {
        patch.unknown
      }
    }
  }

  headers = List.filled_by(header.patch_count, n => header.place(n, layout.side))
  for at in rng.sample(headers, 12) { label.patches[at] = patch.unknown }
  label
}

pub fn blocks_of(layout: Layout) -> List<List<Size>> {
  List.filled_by(layout.block_count(), number => layout.block(number))
}

// Returns a picture with one pixel for each dot.
pub fn drawn(label: Grid) -> Picture {
  var file = List<u8>()
  drawing.write(label, 1, bytes => file.extend(bytes))
  picture.parse(file) catch e { panic("it printed a bad file: {e.message}") }
}

pub fn guesses_for(label: Grid) -> List<Guess> {
  corners = grid.of(header.corners_side, (row, column) => {
    label.at(header.line_in_label(row, label.side), header.line_in_label(column, label.side))
  })

  header.guesses(label.side, corners.patches)
}

// A picture of any size whose work is shared among some cores, as a large one's is.
pub data SharedPicture { image: Picture, cores: CoreCount }

pub SharedPicture is Photo {
  fn width(self) -> Extent { @image.width }
  fn height(self) -> Extent { @image.height }
  fn core_count(self) -> CoreCount { @cores }
  fn fetch(self, at: Size, edit pixels: [u8]) { @image.fetch(at, edit pixels) }
}
