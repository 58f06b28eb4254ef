import random
import ./basement { Area, mounted, painted, photographed, rotated }
import ./camera { Shot, snapshot }
import ./label
import ./layout { Layout }
import ./note { Notes }
import ./picture { Picture }
import ./samples { drawn, found_in, heater, heater_layout, printed, worn_out }
import ./grid

// Saves the label in a picture, and checks that the file has the same text and no more damage.
fn saved_from(image: Picture) -> Picture {
  found = found_in(image) else panic("the label is readable")
  made = picture_of(image, found) else panic("no picture was made")
  var file = List<u8>()
  made.write(Notes(), bytes => file.extend(bytes))
  saved = picture.parse(file) catch e { panic("it wrote a bad file: {e.message}") }
  again = found_in(saved)?.reading else panic("the saved picture isn't read")
  expect again.text == found.reading.text
  expect again.spoiled_patches() <= found.reading.spoiled_patches()
  saved
}

// Whether the middle of each dot is as it was printed, out to the edges of the margin.
fn is_upright_print(saved: Picture, original: Picture) -> Bool {
  middles = List.filled_by(original.pixels.size, at => {
    Int(saved.pixels[(at / original.width * 8 + 4) * saved.width + at % original.width * 8 + 4])
  })

  saved.width == 8 * original.width
    and saved.height == saved.width
    and middles.map(gray => gray > 128) == original.pixels.map(gray => gray > 128)
}

test "a label is saved upright and cropped, from any angle" (seed: u32) {
  var rng = random.new(seed)
  original = printed("WH-1", Layout { side: 7 + rng.below(4), protection: :medium })
  image = snapshot(original, camera.any_shot(original.width, edit rng), rng.below(256))
  expect is_upright_print(saved_from(image), original)
}

test "a slight tilt that cost nothing to read is still taken out" {
  original = printed(heater, heater_layout)
  saved =
    saved_from(snapshot(original, Shot { width: 41.0 * 8.0, roll: each(0.0, 0.5, 90.5) }, 255))
  exact = printed(heater, heater_layout, 8)

  // Only the outermost pixels of each dot may be blurred.
  for at, gray in saved.pixels {
    if 1 <= at % 8 < 7 and 1 <= at / 328 % 8 < 7 {
      expect (Int(gray) - Int(exact.pixels[at])).abs() < 32
    }
  }
}

fn worn_label(edit rng: random.Rng) -> Picture {
  chosen = Layout { side: 7 + rng.below(6), protection: layout.Protection.all[rng.below(4)] }
  wrong = rng.below(chosen.patch_allowance() + 1)
  drawn(worn_out(label.encode("7", chosen), chosen, wrong, edit rng))
}

test "a blurred, noisy label at the end of its allowance still reads when it's saved" (seed: u32) {
  var rng = random.new(seed)
  worn = worn_label(edit rng)
  _ = saved_from(photographed(snapshot(worn, camera.any_shot(worn.width, edit rng), 150), edit rng))
}

test "so does a straight one that's faint, and has one pixel to a dot" (seed: u32) {
  var rng = random.new(seed)
  worn = worn_label(edit rng)
  faint = painted(worn.width, worn.width, (x, y) => 100 + Int(worn.pixels[y * worn.width + x]) / 15)
  _ = saved_from(rotated(faint, rng.below(4)))
}

// Saves a label of 11 by 11 patches, whose last rows of dots are off the picture.
fn cut_short(patches: grid.Grid, lost_dots: Int) -> Picture {
  whole = drawn(patches, 4)
  saved_from(mounted(whole, Area { x: 0, y: 0, width: 41 * 4, height: (41 - lost_dots) * 4 }, 0))
}

test "what lay outside the photo is white, unless the text depends on it" {
  chosen = heater_layout
  var patches = label.encode(heater, chosen)
  expect cut_short(patches, 5).pixels.last_items(5 * 8 * 328).all(gray => gray == 255)

  // The straight search takes a lost row of dots for the row above it, so some patches are still
  // right. Here all the others are smudged, and so is as much more as the label can bear.
  var spare = 2 * chosen.patch_allowance(), lucky = 0
  for at in chosen.block(0).filter(at => at >= 10 * 11) {
    pattern = patches.patches[at]
    if pattern >= 64 and pattern >> 6 == (pattern >> 3) & 7 {
      lucky += 1
    } else {
      (patches.patches[at], spare) = (patch.unknown, spare - 1)
    }
  }

  for at in chosen.block(0).first_items(spare) { patches.patches[at] = patch.unknown }
  expect lucky > 0
  expect cut_short(patches, 5).pixels.last_items(5 * 8 * 328).any(gray => gray != 255)
}
