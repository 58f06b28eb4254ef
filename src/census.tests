import random
import ./basement { Area, paint, painted, photographed, resized, rotated, stick }
import ./camera { Shot }
import ./drawing
import ./label
import ./layout { Layout, Protection }
import ./message { LabelText }
import ./picture { Picture }
import ./samples { drawn, worn_out }
import ./projection
import ./patch

// A label, and where it's stuck on a tank.
data Stuck { image: Picture, x: Int, y: Int }

fn Stuck.overlaps(self, other: Stuck) -> Bool {
  -@image.width < @x - other.x < other.image.width
    and -@image.width < @y - other.y < other.image.width
}

// Returns a label of any size, protection and turn. Its wear may be more than it can bear.
fn any_label(text: LabelText, edit rng: random.Rng) -> Picture {
  chosen = Layout { side: 8 + rng.below(6), protection: Protection.all[rng.below(4)] }
  var patches = label.encode(text, chosen)
  is_worn_out = rng.chance(0.3)
  if is_worn_out {
    patches = worn_out(patches, chosen, rng.below(chosen.patch_allowance() + 1), edit rng)
  }

  var image = drawn(patches)
  (dots, torn) = (image.width, drawing.border + 3 * chosen.corner_allowance())
  scrapes = [
    Area { x: 0, y: 0, width: drawing.border, height: dots },
    Area { x: 0, y: rng.below(dots - 1), width: dots, height: 1 + rng.below(2) },
    Area { x: dots - torn, y: 0, width: torn, height: torn },
  ]

  for scrape in scrapes.first_items(if is_worn_out { 1 } else { scrapes.size }) {
    gray = u8(if rng.chance(0.5) { 255 } else { rng.below(256) })
    if rng.chance(0.3) { paint(edit image, scrape, (_, _) => gray) }
  }

  width = dots * (2 + rng.below(2))
  resized(rotated(image, rng.below(4)), width, width)
}

// Puts the label beside one of the others, and often right against it.
fn beside(others: [Stuck], image: Picture, edit rng: random.Rng) -> Stuck {
  if others.is_empty() { return Stuck { image, x: 0, y: 0 } }
  loop {
    other = others[rng.below(others.size)]
    gap = rng.below(1 << rng.below(6))
    away = if rng.chance(0.5) { other.image.width + gap } else { -image.width - gap }
    along = rng.below(1 << rng.below(7)) * (2 * rng.below(2) - 1)
    (x, y) = if rng.chance(0.5) { (away, along) } else { (along, away) }
    placed = Stuck { image, x: other.x + x, y: other.y + y }
    if not others.any(each => each.overlaps(placed)) { return placed }
  }
}

// Returns a picture of some labels on a plain tank, and the texts of those that would be read if
// the others weren't there.
fn tank_with(texts: [LabelText], edit rng: random.Rng) -> (Picture, List<LabelText>) {
  var labels = List<Stuck>()
  for text in texts {
    labels.push(beside(labels, any_label(text, edit rng), edit rng))
  }

  left = (labels.map(each => each.x).min() else never) - rng.below(12)
  top = (labels.map(each => each.y).min() else never) - rng.below(12)
  right = (labels.map(each => each.x + each.image.width).max() else never) + rng.below(12)
  bottom = (labels.map(each => each.y + each.image.width).max() else never) + rng.below(12)

  gray = if rng.chance(0.3) { 255 } else { rng.below(256) }
  bare = painted(right - left, bottom - top, (_, _) => gray)
  var together = copy bare, readable = List<LabelText>()
  for each in labels {
    var alone = copy bare
    stick(edit alone, each.image, each.x - left, each.y - top)
    stick(edit together, each.image, each.x - left, each.y - top)
    if scan.find_label(alone).sighting?.reading is some(reading) {
      readable.push_unique(reading.text)
    }
  }

  (together, readable)
}

test "a picture has each label that would be read if the others weren't there" (seed: u32) {
  var rng = random.new(seed)

  // Only one of them differs, so none can be overlooked.
  var texts: List<LabelText> = List.filled(2 + rng.below(3), "WH-1")
  texts[rng.below(texts.size)] = "WH-2"
  (image, readable) = tank_with(texts, edit rng)
  count = count_labels(image)
  if count is :one(shown) { expect readable.all(text => text == shown.reading.text) }
  expect readable.is_empty() or count is not :no_label
}

test "labels that all have the same text count as one" (seed: u32) {
  var rng = random.new(seed)
  texts: List<LabelText> = List.filled(2 + rng.below(3), "WH-1")
  (image, readable) = tank_with(texts, edit rng)
  count = count_labels(image)
  expect (count is :one(shown) and shown.reading.text == "WH-1")
    or (count is :no_label and readable.is_empty())
}

fn small_label(text: LabelText, dot_pixels: Int) -> Picture {
  small = drawn(label.encode(text, Layout { side: 7, protection: :medium }))
  resized(small, small.width * dot_pixels, small.width * dot_pixels)
}

test "labels are noticed when larger, ruined ones hide their frames" {
  var ruined = small_label("WH-0", 4), image = painted(390, 320, (_, _) => 200)
  paint(edit ruined, Area { x: 16, y: 30, width: 84, height: 56 }, (_, _) => 90)
  stick(edit image, ruined, 2, 2)
  stick(edit image, ruined, 270, 200)
  stick(edit image, small_label("WH-1", 2), 130, 130)
  expect scan.find_label(image).sighting is none
  expect count_labels(image) is :one(shown) and shown.reading.text == "WH-1"

  stick(edit image, small_label("WH-2", 2), 200, 130)
  expect scan.find_label(image).sighting is none
  expect count_labels(image) is :several
}

test "one odd label is noticed anywhere on a sheet of them" {
  odd = each(0, 7, 12, 24)
  var sheet = painted(5 * 58, 5 * 58, (_, _) => 255)
  for at in 0..25 {
    text: LabelText = if at == odd { "WH-2" } else { "WH-1" }
    stick(edit sheet, small_label(text, 2), at % 5 * 58, at / 5 * 58)
  }

  expect count_labels(sheet) is :several
}

test "a label that's found in a crop is placed in the whole picture, with the patches that it showed" {
  var ruined = small_label("WH-0", 4), image = painted(390, 320, (_, _) => 200)
  paint(edit ruined, Area { x: 16, y: 30, width: 84, height: 56 }, (_, _) => 90)
  stick(edit image, ruined, 2, 2)
  stick(edit image, ruined, 270, 200)
  stick(edit image, small_label("WH-1", 2), 130, 140)
  :one(shown) = count_labels(image) else panic("one is readable")
  expect shown.seen == label.encode("WH-1", Layout { side: 7, protection: :medium })
  expect shown.pose.corners()[0].minus(projection.Point { x: 130.0, y: 140.0 }).length() < 0.5
}

test "a label that's slightly off straight shows its own wear, and no more" {
  roll = each(0.0, 0.1, -0.3, 0.7, -1.0, 1.5, 2.0, -3.0, 89.0)
  (side, wrong) = each((9, 0), (9, 5), (20, 0))
  chosen = Layout { side, protection: :extreme }
  var patches = label.encode("WH-1", chosen), rng = random.new(1)
  for at in chosen.block(0).first_items(wrong) {
    patches.patches[at] = patch.of_byte(~(patch.to_byte(patches.patches[at]) else never))
  }

  shot = Shot { width: 3.3 * F64(drawing.width_in_dots(side)), roll }
  image = photographed(camera.snapshot(drawn(patches), shot, 150), edit rng)
  expect count_labels(image) is :one(shown)
    and shown.reading
      == label.Reading { text: "WH-1", side, wrong_patches: wrong, unknown_patches: 0 }
}

test "a jagged picture is read at the angles where its edges mislead most" {
  roll = each(-0.4, 0.6, 20.0, 21.0, 69.0, 70.0)
  side = each(7, 30)
  sticker = drawn(label.encode("WH-1", Layout { side, protection: :high }))
  shot = Shot { width: 3.0 * F64(sticker.width), roll, is_jagged: true }
  expect count_labels(camera.snapshot(sticker, shot, 150)) is :one(shown)
    and shown.reading.spoiled_patches() == 0
}
