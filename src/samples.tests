// Labels for the tests of several modules.
import random
import ./camera { Shot, snapshot }
import ./census
import ./drawing
import ./find { Find }
import ./grid { Grid }
import ./header { Guess }
import ./label { Reading }
import ./layout { Layout, Protection }
import ./message { LabelText }
import ./patch
import ./photo { CoreCount, Photo }
import ./picture { Extent, Picture, Zoom }

pub const heater: LabelText = "WH-204817\nInstalled 2024-03-18\nAnode rod due 2028"
pub const heater_layout = Layout { side: 11, protection: :medium }
pub const small_layout = Layout { side: 7, protection: :medium }

// Returns a layout of one to three blocks, and a text that fits it and often fills it.
pub fn random_label(edit rng: random.Rng) -> (LabelText, Layout) {
  layout = Layout { side: 7 + rng.below(18), protection: Protection.all[rng.below(4)] }
  size = if rng.chance(0.5) { layout.capacity() } else { 1 + rng.below(layout.capacity()) }
  var text = ""
  for _ in 0..size { text.push(u8(' ' + rng.below(95))) }
  (text, layout)
}

// Whether the patch is in the square of this size at a corner, numbered from 0 to 3.
pub fn is_in_corner(at: Size, side: Size, corner: Size, size: Size) -> Bool {
  row = if corner < 2 { at / side } else { side - 1 - at / side }
  column = if corner % 2 == 0 { at % side } else { side - 1 - at % side }
  row < size and column < size
}

// Spends each block's whole allowance, on this many wrong patches and the rest unknown, and blanks
// 12 header patches. The damage is as near the top as it can be, or else anywhere.
pub fn worn_out(take patches: Grid, layout: Layout, wrong: Size, edit rng: random.Rng) -> Grid {
  is_at_top = rng.chance(0.5)
  count = 2 * layout.patch_allowance() - wrong
  for places in blocks_of(layout) {
    spoiled = if is_at_top { copy places[..count] } else { rng.sample(places, count) }
    for i, at in spoiled {
      byte = patch.to_byte(patches.patches[at]) else panic("the patch was already spoiled")
      patches.patches[at] = if i < wrong {
        patch.of_byte(byte ^ u8(1 + rng.below(255)))
      } else {
        patch.unknown
      }
    }
  }

  headers = List.filled_by(header.patch_count, n => header.place(n, layout.side))
  for at in rng.sample(headers, 12) { patches.patches[at] = patch.unknown }
  patches
}

// Turns the first few patches of the first block into other bytes.
pub fn with_wrong_patches(take patches: Grid, layout: Layout, count: Size) -> Grid {
  for at in layout.block(0).first_items(count) {
    patches.patches[at] = patch.of_byte(~(patch.to_byte(patches.patches[at]) else never))
  }

  patches
}

pub fn blocks_of(layout: Layout) -> List<List<Size>> {
  List.filled_by(layout.block_count(), number => layout.block(number))
}

pub fn drawn(patches: Grid, dot_pixels: Zoom = 1) -> Picture {
  var file = List<u8>()
  drawing.write(patches, dot_pixels, bytes => file.extend(bytes))
  picture.parse(file) catch e { panic("it printed a bad file: {e.message}") }
}

// A new label's picture.
pub fn printed(text: LabelText, layout: Layout, dot_pixels: Zoom = 1) -> Picture {
  drawn(label.encode(text, layout), dot_pixels)
}

// The heater's label on a plain tank, seen square on.
pub fn heater_photo(dot_pixels: F64, roll: F64) -> Picture {
  snapshot(printed(heater, heater_layout), Shot { width: 41.0 * dot_pixels, roll }, 150)
}

pub fn guesses_for(seen: Grid) -> List<Guess> {
  corners = grid.of(header.corners_side, (row, column) => {
    seen.at(header.line_in_label(row, seen.side), header.line_in_label(column, seen.side))
  })

  header.guesses(seen.side, corners.patches)
}

// The label that `read` would show, if it would show one.
pub fn found_in(image: Picture) -> Find? {
  if census.count_labels(image) is :one(found) { found } else { none }
}

// A reading without its turn, which depends on the corner that a search happens to count from.
pub data Report {
  text: LabelText,
  layout: Layout,
  wrong_patches: Size = 0,
  unknown_patches: Size = 0,
}

pub fn report_of(reading: Reading?) -> Report? {
  Reading { text, layout, wrong_patches, unknown_patches, .. } = try reading
  Report { text, layout, wrong_patches, unknown_patches }
}

// A picture of any size whose work is shared among some cores, as a large one's is.
pub data SharedPicture { image: Picture, cores: CoreCount }

pub SharedPicture is Photo {
  fn width(self) -> Extent { @image.width }
  fn height(self) -> Extent { @image.height }
  fn core_count(self) -> CoreCount { @cores }
  fn fetch(self, at: Size, edit pixels: [u8]) { @image.fetch(at, edit pixels) }
}
