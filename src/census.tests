import math
import random
import ./basement { Area, paint, painted, photographed, resized, rotated, stick }
import ./camera { Shot }
import ./drawing
import ./label
import ./layout { Layout, Protection }
import ./message { LabelText }
import ./picture { Picture }
import ./samples {
  Report, drawn, found_in, printed, random_label, report_of, small_layout, with_wrong_patches,
  worn_out,
}
import ./projection { Point }

// A label, and where it's stuck on a tank.
data Stuck { image: Picture, x: Int, y: Int }

fn Stuck.overlaps(self, other: Stuck) -> Bool {
  -@image.width < @x - other.x < other.image.width
    and -@image.width < @y - other.y < other.image.width
}

// Returns a label of any size, protection and turn. Its wear may be more than it can bear.
fn any_label(text: LabelText, edit rng: random.Rng) -> Picture {
  chosen = Layout { side: 8 + rng.below(6), protection: Protection.all[rng.below(4)] }
  var patches = label.encode(text, chosen)
  is_worn_out = rng.chance(0.3)
  if is_worn_out {
    patches = worn_out(patches, chosen, rng.below(chosen.patch_allowance() + 1), edit rng)
  }

  var image = drawn(patches)
  (dots, torn) = (image.width, drawing.border + 3 * chosen.corner_allowance())
  scrapes = [
    Area { x: 0, y: 0, width: drawing.border, height: dots },
    Area { x: 0, y: rng.below(dots - 1), width: dots, height: 1 + rng.below(2) },
    Area { x: dots - torn, y: 0, width: torn, height: torn },
  ]

  for scrape in scrapes.first_items(if is_worn_out { 1 } else { scrapes.size }) {
    gray = u8(if rng.chance(0.5) { 255 } else { rng.below(256) })
    if rng.chance(0.3) { paint(edit image, scrape, (_, _) => gray) }
  }

  width = dots * (2 + rng.below(2))
  resized(rotated(image, rng.below(4)), width, width)
}

// Puts the label beside one of the others, and often right against it.
fn beside(others: [Stuck], image: Picture, edit rng: random.Rng) -> Stuck {
  if others.is_empty() { return Stuck { image, x: 0, y: 0 } }
  loop {
    other = others[rng.below(others.size)]
    gap = rng.below(1 << rng.below(6))
    away = if rng.chance(0.5) { other.image.width + gap } else { -image.width - gap }
    along = rng.below(1 << rng.below(7)) * (2 * rng.below(2) - 1)
    (x, y) = if rng.chance(0.5) { (away, along) } else { (along, away) }
    placed = Stuck { image, x: other.x + x, y: other.y + y }
    if not others.any(each => each.overlaps(placed)) { return placed }
  }
}

// Returns a picture of some labels on a plain tank, and the texts of those that would be read if
// the others weren't there.
fn tank_with(texts: [LabelText], edit rng: random.Rng) -> (Picture, List<LabelText>) {
  var labels = List<Stuck>()
  for text in texts {
    labels.push(beside(labels, any_label(text, edit rng), edit rng))
  }

  left = (labels.map(each => each.x).min() else never) - rng.below(12)
  top = (labels.map(each => each.y).min() else never) - rng.below(12)
  right = (labels.map(each => each.x + each.image.width).max() else never) + rng.below(12)
  bottom = (labels.map(each => each.y + each.image.width).max() else never) + rng.below(12)

  gray = if rng.chance(0.3) { 255 } else { rng.below(256) }
  bare = painted(right - left, bottom - top, (_, _) => gray)
  var together = copy bare, readable = List<LabelText>()
  for each in labels {
    var alone = copy bare
    stick(edit alone, each.image, each.x - left, each.y - top)
    stick(edit together, each.image, each.x - left, each.y - top)
    if scan.find_label(alone).found?.reading is some(reading) { readable.push_unique(reading.text) }
  }

  (together, readable)
}

test "a picture has each label that would be read if the others weren't there" (seed: u32) {
  var rng = random.new(seed)

  // Only one of them differs, so none can be overlooked.
  var texts: List<LabelText> = List.filled(2 + rng.below(3), "WH-1")
  texts[rng.below(texts.size)] = "WH-2"
  (image, readable) = tank_with(texts, edit rng)
  count = count_labels(image)
  if count is :one(shown) { expect readable.all(text => text == shown.reading.text) }
  expect readable.is_empty() or count is not :no_label
}

test "labels that all have the same text count as one" (seed: u32) {
  var rng = random.new(seed)
  texts: List<LabelText> = List.filled(2 + rng.below(3), "WH-1")
  (image, readable) = tank_with(texts, edit rng)
  count = count_labels(image)
  expect (count is :one(shown) and shown.reading.text == "WH-1")
    or (count is :no_label and readable.is_empty())
}

test "labels are noticed when larger, ruined ones hide their frames" {
  var ruined = printed("WH-0", small_layout, 4), image = painted(390, 320, (_, _) => 200)
  paint(edit ruined, Area { x: 16, y: 30, width: 84, height: 56 }, (_, _) => 90)
  stick(edit image, ruined, 2, 2)
  stick(edit image, ruined, 270, 200)
  stick(edit image, printed("WH-1", small_layout, 2), 130, 130)
  expect scan.find_label(image).found is none
  expect count_labels(image) is :one(shown) and shown.reading.text == "WH-1"

  stick(edit image, printed("WH-2", small_layout, 2), 200, 130)
  expect scan.find_label(image).found is none
  expect count_labels(image) is :several
}

test "one odd label is noticed anywhere on a sheet of them" {
  odd = each(0, 7, 12, 24)
  var sheet = painted(5 * 58, 5 * 58, (_, _) => 255)
  for at in 0..25 {
    text: LabelText = if at == odd { "WH-2" } else { "WH-1" }
    stick(edit sheet, printed(text, small_layout, 2), at % 5 * 58, at / 5 * 58)
  }

  expect count_labels(sheet) is :several
}

test "a label that's found in a crop is placed in the whole picture, with the patches that it showed" {
  var ruined = printed("WH-0", small_layout, 4), image = painted(390, 320, (_, _) => 200)
  paint(edit ruined, Area { x: 16, y: 30, width: 84, height: 56 }, (_, _) => 90)
  stick(edit image, ruined, 2, 2)
  stick(edit image, ruined, 270, 200)
  stick(edit image, printed("WH-1", small_layout, 2), 130, 140)
  :one(shown) = count_labels(image) else panic("one is readable")
  expect shown.seen == label.encode("WH-1", small_layout)
  expect shown.pose.corners()[0].minus(Point { x: 130.0, y: 140.0 }).length() < 0.5
}

test "a label that's slightly off straight shows its own wear, and no more" {
  roll = each(0.0, 0.1, -0.3, 0.7, -1.0, 1.5, 2.0, -3.0, 89.0)
  (side, wrong) = each((9, 0), (9, 5), (20, 0))
  chosen = Layout { side, protection: :extreme }
  patches = with_wrong_patches(label.encode("WH-1", chosen), chosen, wrong)
  var rng = random.new(1)
  shot = Shot { width: 3.3 * F64(drawing.width_in_dots(side)), roll }
  image = photographed(camera.snapshot(drawn(patches), shot, 150), edit rng)
  expect report_of(found_in(image)?.reading)
    == Report { text: "WH-1", layout: chosen, wrong_patches: wrong }
}

test "a jagged picture is read at the angles where its edges mislead most" {
  roll = each(-0.4, 0.6, 20.0, 21.0, 21.5, 22.3, 69.0, 70.0)
  side = each(7, 30)
  sticker = printed("WH-1", Layout { side, protection: :high })
  shot = Shot { width: 3.0 * F64(sticker.width), roll, is_jagged: true }
  expect count_labels(camera.snapshot(sticker, shot, 150)) is :one(shown)
    and shown.reading.spoiled_patches() == 0
}

// Returns a noisy, unevenly lit picture of the label, with up to two pipes behind it.
fn in_basement(sticker: Picture, shot: Shot, edit rng: random.Rng) -> Picture {
  size = (1.5 * shot.width).to_int_clamped(1, 10_000) + rng.below(40)
  gray = rng.below(256)
  var image = painted(size, size, (_, _) => gray)
  for _ in 0..rng.below(3) { camera.add_pipe(edit image, edit rng) }
  camera.shoot(edit image, sticker, shot, Point { x: F64(size) / 2.0, y: F64(size) / 2.0 })
  photographed(image, edit rng)
}

fn check_undamaged(text: LabelText, chosen: Layout, edit rng: random.Rng) {
  sticker = printed(text, chosen)
  image = in_basement(sticker, camera.any_shot(sticker.width, edit rng), edit rng)
  expect report_of(found_in(image)?.reading) == Report { text, layout: chosen }
}

test "an undamaged label is read from any angle, and shows no wear" (seed: u32) {
  var rng = random.new(seed)
  (text, chosen) = random_label(edit rng)
  check_undamaged(text, chosen, edit rng)
}

test "so is one of 40 by 40 patches" {
  var rng = random.new(each(0..3))
  check_undamaged("WH-1", Layout { side: 40, protection: :low }, edit rng)
}

test "ink that's off by up to a fifth of a dot shows no wear from any angle" (seed: u32) {
  var rng = random.new(seed)
  chosen = Layout { side: 8 + rng.below(6), protection: Protection.all[rng.below(4)] }
  sound = printed("WH-1", chosen)
  sticker = basement.inked(sound, [-2, -2, -1, 1, 2, 2][rng.below(6)])
  var shot = camera.any_shot(sound.width, edit rng, min_dot_pixels: 5.0)

  // A label that's nearly straight is first read by the straight search.
  if rng.chance(0.3) { (shot.slant, shot.roll) = (0.0, 6.0 * rng.float() - 3.0) }
  expect report_of(found_in(in_basement(sticker, shot, edit rng))?.reading)
    == Report { text: "WH-1", layout: chosen }
}

test "the whole allowance is repaired from any angle, and the report counts just that" (seed: u32) {
  var rng = random.new(seed)
  (text, chosen) = random_label(edit rng)
  wrong = rng.below(chosen.patch_allowance() + 1)
  sticker = drawn(worn_out(label.encode(text, chosen), chosen, wrong, edit rng))
  image = in_basement(sticker, camera.any_shot(sticker.width, edit rng), edit rng)
  expect report_of(found_in(image)?.reading) == Report {
    text,
    layout: chosen,
    wrong_patches: chosen.block_count() * wrong,
    unknown_patches: 12 + chosen.block_count() * 2 * (chosen.patch_allowance() - wrong),
  }
}

test "a label is read from any angle with its stated corner torn off" (seed: u32) {
  var rng = random.new(seed)
  (text, chosen) = random_label(edit rng)
  var sticker = printed(text, chosen)
  torn = drawing.border + 3 * chosen.corner_allowance()
  paint(edit sticker, Area { x: 0, y: 0, width: torn, height: torn }, (_, _) => camera.tear)
  shot = camera.any_shot(sticker.width, edit rng)
  expect found_in(in_basement(rotated(sticker, rng.below(4)), shot, edit rng))?.reading.text == text
}

test "seen square on at any angle, three sides keep the whole allowance" (seed: u32) {
  var rng = random.new(seed)
  (text, chosen) = random_label(edit rng)
  wrong = rng.below(chosen.patch_allowance() + 1)
  worn = worn_out(label.encode(text, chosen), chosen, wrong, edit rng)
  var sticker = drawn(worn.turned(rng.below(4)))
  gray = [camera.tear, 255, u8(rng.below(256))][rng.below(3)]
  paint(
    edit sticker,
    Area { x: 0, y: 0, width: drawing.border, height: sticker.width },
    (_, _) => gray,
  )
  shot = Shot { ..camera.any_shot(sticker.width, edit rng), slant: 0.0 }
  expect found_in(in_basement(sticker, shot, edit rng))?.reading.text == text
}

// Returns a picture of two labels that don't overlap. The second is at any angle.
fn pair_of(
  first: LabelText,
  second: LabelText,
  is_first_straight: Bool,
  edit rng: random.Rng,
) -> Picture {
  stickers = [first, second].map(text => {
    printed(text, Layout { side: 8 + rng.below(4), protection: :medium })
  })

  var shots = stickers.map(sticker => camera.any_shot(sticker.width, edit rng))
  if is_first_straight {
    shots[0] = Shot { width: F64(stickers[0].width * (2 + rng.below(3))) }
  }

  (apart, angle) = (0.72 * (shots[0].width + shots[1].width), math.tau * rng.float())
  offset = Point { x: (apart * angle.cos()).round(), y: (apart * angle.sin()).round() }
  border = (0.8 * max(shots[0].width, shots[1].width)).round()
  center = Point { x: border + max(-offset.x, 0.0), y: border + max(-offset.y, 0.0) }
  gray = rng.below(256)
  var image = painted(
    (offset.x.abs() + 2.0 * border).to_int_clamped(1, 10_000),
    (offset.y.abs() + 2.0 * border).to_int_clamped(1, 10_000),
    (_, _) => gray,
  )

  half_pixel = shots[0].width / 2.0 - (shots[0].width / 2.0).floor()
  camera.shoot(edit image, stickers[0], shots[0], center.plus(Point {
    x: half_pixel,
    y: half_pixel,
  }))

  camera.shoot(edit image, stickers[1], shots[1], center.plus(offset))
  image
}

test "a crooked label stops its neighbor being shown, straight or crooked" (seed: u32) {
  var rng = random.new(seed)
  expect count_labels(pair_of("WH-1", "WH-2", rng.chance(0.5), edit rng)) is :several
}

test "a crooked label and a neighbor with the same text count as one" (seed: u32) {
  var rng = random.new(seed)
  expect found_in(pair_of("WH-1", "WH-1", rng.chance(0.5), edit rng))?.reading.text == "WH-1"
}

test "a straight label that's too small for the crooked search is noticed beside a crooked one" {
  // The first is tucked into a corner of the crooked label's bounds.
  (x, y) = each((4, 4), (330, 120))
  var image = painted(400, 320, (_, _) => 200)
  camera.shoot(
    edit image,
    printed("WH-1", small_layout),
    Shot { width: 210.0, roll: 45.0 },
    Point { x: 160.0, y: 160.0 },
  )
  stick(edit image, printed("WH-2", small_layout, 2), x, y)
  expect count_labels(image) is :several
}

test "a small label shows no wear at a steep slant, whatever the size of its dots" {
  set_time_limit(120s)
  sticker = printed("7", Layout { side: 7, protection: :extreme })
  shot = Shot {
    width: F64(5 * each(30..=40)),
    roll: each(85.0, 345.0),
    slant: 30.0,
    slant_toward: each(0.0, 50.0, 130.0),
  }

  expect found_in(camera.snapshot(sticker, shot, 150))?.reading.spoiled_patches() == 0
}

test "a pipe that's in line with one of the frame's three sides doesn't hide it" {
  // Seen square on, the pipe can be drawn as part of the sticker. Its edge faces the other way.
  var sticker = painted(111, 111, (_, y) => if 44 <= y < 54 { 20 } else { camera.tear })
  stick(edit sticker, printed("WH-1", small_layout), 41, 41)
  paint(edit sticker, Area { x: 41, y: 41, width: 4, height: 29 }, (_, _) => 255)
  expect found_in(
    camera.snapshot(sticker, Shot { width: 111.0 * 3.5, roll: 25.0 }, 220)
  )?.reading.text == "WH-1"
}

test "an exactly straight label keeps the straight search's report, whatever shows through a tear" (
  seed: u32,
) {
  var rng = random.new(seed)
  chosen = Layout { side: 9, protection: :high }
  var image = printed("WH-1", chosen, 4)
  (torn, pipe) = (4 * (drawing.border + 3 * chosen.corner_allowance()), rng.below(50))
  paint(
    edit image,
    Area { x: 0, y: 0, width: torn, height: torn },
    (x, _) => if 0 <= x - pipe < 13 { 60 } else { 170 },
  )
  image = photographed(rotated(image, rng.below(4)), edit rng)
  expect report_of(found_in(image)?.reading) is some(report)
    and report == report_of(scan.find_label(image).found?.reading)
}

test "a label of 9 by 9 patches shows no wear on the round tanks that README.md gives" (seed: u32) {
  var rng = random.new(seed)
  sticker = printed("WH-1", Layout { side: 9, protection: :medium })
  (slant, diameter) = [(0.0, 3.0), (15.0, 6.0), (30.0, 12.0)][rng.below(3)]
  shot = Shot {
    ..camera.any_shot(35, edit rng),
    width: 35.0 * 5.5,
    slant,
    tank_radius: diameter / 2.0,
  }

  expect found_in(camera.snapshot(sticker, shot, 150))?.reading.spoiled_patches() == 0
}

// Returns a tank with a rating plate down its middle, and a new label clear of it on one side or
// both. Each is at any angle, or else straight, with as few as two pixels to a dot.
fn beside_plate(texts: [LabelText], edit rng: random.Rng) -> Picture {
  gray = 60 + rng.below(160)
  var image = painted(1500, 700, (_, _) => gray)
  stroke = 3 + rng.below(4)
  print = basement.rating_plate(720 / stroke, 660 / stroke, edit rng)
  stick(edit image, resized(print, 700 + rng.below(20), 660), 390, 20)
  first_side = rng.below(2)
  for i, text in texts {
    sticker = printed(text, Layout { side: 10 + rng.below(4), protection: :medium })
    var shot = Shot { width: F64(sticker.width * (2 + rng.below(3))) }
    if rng.chance(0.5) {
      shot = camera.any_shot(sticker.width, edit rng)
      shot.width = min(shot.width, 220.0)
    }

    away = 385.0 + 0.8 * shot.width
    x = if (first_side + i) % 2 == 0 { 750.0 - away } else { 750.0 + away }
    corner = Point { x: (x - shot.width / 2.0).round(), y: F64(70 + rng.below(330)) }
    camera.shoot(edit image, sticker, shot, corner.plus(Point { x: 0.5, y: 0.5 }.times(shot.width)))
  }

  image
}

test "a label that's clear of a rating plate is read, and counted, as if that weren't there" {
  set_time_limit(120s)
  var rng = random.new(each(0..12))
  expect found_in(beside_plate(["WH-1"], edit rng))?.reading is some(reading)
    and reading.text == "WH-1"
    and reading.spoiled_patches() == 0
  expect count_labels(beside_plate(["WH-1", "WH-2"], edit rng)) is :several
}

// Each pixel is the average of those within this many of it in its row, and then in its column.
fn softened(image: Picture, reach: Int) -> Picture {
  var soft = image
  for _ in 0..2 {
    sharp = rotated(soft, 1)
    soft = painted(sharp.width, sharp.height, (x, y) => {
      near = sharp.pixels.chunk(y, sharp.width)[max(x - reach, 0)..min(x + reach + 1, sharp.width)]
      near.sum(gray => Int(gray)) / near.size
    })
  }

  rotated(soft, 2)
}

test "a label that's read alone is counted beside a crooked one, however faint it is" (seed: u32) {
  var rng = random.new(seed)
  dot_pixels = [2, 2, 3, 5, 12][rng.below(5)]
  (ink, size) = (165 + rng.below(18), 29 * dot_pixels)
  faint = basement.faded(printed("WH-2", small_layout, dot_pixels), ink, 200)
  var image = painted(size + 200, size + 200, (_, _) => 200)

  // It's often tucked into a corner of the crooked label's bounds.
  gap = rng.below(1 << rng.below(7))
  basement.stick(edit image, faint, 130 + gap, 130 + rng.below(gap + 1))
  image = softened(image, dot_pixels / 4)
  expect found_in(image)?.reading.text == "WH-2"

  shot = Shot { width: 120.0, roll: 90.0 * F64(rng.below(4)) + 20.0 + 50.0 * rng.float() }
  dark = basement.faded(printed("WH-1", small_layout), 10, 200)
  camera.shoot(edit image, dark, shot, Point { x: 85.0, y: 85.0 })
  expect count_labels(rotated(image, rng.below(4))) is :several
}

// It's straight half the time, and may then have just two pixels to a dot.
fn flat_shot(sticker: Picture, edit rng: random.Rng) -> Shot {
  if rng.chance(0.5) {
    return Shot { width: F64(sticker.width * (2 + rng.below(3))) }
  }

  Shot { width: F64(sticker.width) * (3.0 + rng.float()), roll: 360.0 * rng.float() }
}

// Returns a picture of a new label that lies wholly or partly on an old one, which has the
// allowance to bear that. Also returns it cropped to the new label's bounds.
fn relabeled(old_text: LabelText, new_text: LabelText, edit rng: random.Rng) -> (Picture, Picture) {
  newer = printed(new_text, small_layout)
  older = printed(old_text, Layout { side: 22 + rng.below(8), protection: :extreme })
  (under, over) = (flat_shot(older, edit rng), flat_shot(newer, edit rng))
  if over.width > 0.4 * under.width { return relabeled(old_text, new_text, edit rng) }

  size = 2 * (0.75 * under.width + over.width).to_int_clamped(1, 10_000)
  (gray, middle) = (60 + rng.below(180), F64(size) / 2.0)
  var image = painted(size, size, (_, _) => gray)
  (reach, angle) = (0.6 * under.width * rng.float().sqrt(), math.tau * rng.float())
  spot = Point { x: middle + reach * angle.cos(), y: middle + reach * angle.sin() }
  for (sticker, shot, center) in [
    (older, under, Point { x: middle, y: middle }),
    (newer, over, spot),
  ] {
    half = shot.width / 2.0
    aligned = Point { x: (center.x - half).round() + half, y: (center.y - half).round() + half }
    camera.shoot(edit image, sticker, shot, aligned)
  }

  turn = over.roll.to_radians()
  half = over.width * (turn.sin().abs() + turn.cos().abs()) / 2.0
  [left, top, width] = [spot.x - half, spot.y - half, 2.0 * half].map(
    n => n.round().to_int_clamped(0, size)
  ) else never
  (image, basement.mounted(image, Area { x: -left, y: -top, width, height: width }, gray))
}

test "a label that's stuck on another is refused with it, and is read in a crop" (seed: u32) {
  var rng = random.new(seed)
  (image, cropped) = relabeled("WH-1", "WH-2", edit rng)
  expect count_labels(image) is :several
  expect found_in(cropped)?.reading.text == "WH-2"
}

test "a label that's stuck on one with the same text counts as one with it" (seed: u32) {
  var rng = random.new(seed)
  expect found_in(relabeled("WH-1", "WH-1", edit rng).0)?.reading.text == "WH-1"
}
