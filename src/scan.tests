import random
import ./basement { Area, mounted, paint, painted, photographed, resized, rotated }
import ./census
import ./crop { Region }
import ./label { Reading }
import ./layout { Layout }
import ./message { LabelText }
import ./picture { Picture }
import ./plain_scan
import ./projection { Point }
import ./samples {
  Report, SharedPicture, drawn, heater, heater_layout, is_in_corner, printed, random_label,
  report_of, worn_out,
}
import ./window { Range }

// Every picture in these tests is also read by the plain version, and on several cores, and all
// three have to agree.
fn checked_reading(image: Picture) -> Reading? {
  reading = find_label(image).found?.reading
  expect reading == plain_scan.find_label(image)
  expect reading == find_label(SharedPicture { image, cores: 2 + image.width % 3 }).found?.reading
  reading
}

// Nor may looking for other labels change what's found in a picture of one.
fn checked_report(image: Picture) -> Report? {
  report = report_of(checked_reading(image))
  count = census.count_labels(image)
  expect count is not :several
  if report is not none {
    expect count is :one(shown) and report_of(shown.reading) == report
  }

  report
}

fn undamaged(text: LabelText, chosen: Layout) -> Report { Report { text, layout: chosen } }

test "an undamaged label reads the same in all four rotations, at any scale" (seed: u32) {
  var rng = random.new(seed)
  (text, chosen) = random_label(edit rng)
  small = printed(text, chosen)
  stretched = resized(small, 2 * small.width + rng.below(50), 2 * small.width + rng.below(50))
  for turns in 0..4 {
    expect checked_report(rotated(small, turns)) == undamaged(text, chosen)
    expect checked_report(rotated(stretched, turns)) == undamaged(text, chosen)
  }
}

test "fading, uneven light, blur and noise cost nothing" (seed: u32) {
  var rng = random.new(seed)
  expect checked_report(photographed(printed(heater, heater_layout, 4), edit rng))
    == undamaged(heater, heater_layout)
}

test "the allowance is repaired, even with the border and 12 header patches gone too" (seed: u32) {
  var rng = random.new(seed)
  (text, chosen) = random_label(edit rng)
  side = chosen.side
  whole = printed(text, chosen)
  var image = painted(whole.width, whole.height, (_, _) => rng.below(256))
  headers = List
    .filled_by(side * side, at => Size(at))
    .filter(at => [0, 1, 2, 3].any(corner => is_in_corner(at, side, corner, 2)))
  spoiled = rng.sample(chosen.block(0), chosen.patch_allowance()) + rng.sample(headers, 12)
  for at in 0..side * side {
    area = Area { x: 4 + at % side * 3, y: 4 + at / side * 3, width: 3, height: 3 }
    paint(edit image, area, (x, y) => {
      if spoiled.has(at) { u8(255 * rng.below(2)) } else { whole.pixels[y * whole.width + x] }
    })
  }

  expect checked_report(rotated(image, rng.below(4)))?.text == text
}

// The search gives up early on a grid with too many unknown patches, and this is the most it may
// have.
test "every block can lose its whole allowance at once, along with 12 header patches" (seed: u32) {
  var rng = random.new(seed)
  (text, chosen) = random_label(edit rng)
  small = drawn(worn_out(label.encode(text, chosen), chosen, 0, edit rng).turned(rng.below(4)))

  // It only gives up between two fetches, so the picture has to be too large for one.
  image = resized(small, 600, 600)
  unknown_patches = 12 + chosen.block_count() * 2 * chosen.patch_allowance()
  expect checked_report(image) == Report { text, layout: chosen, unknown_patches }
}

test "a rust spot marks the patches under it as unknown, and costs no others" {
  // It covers 5 by 6 patches, which is more than could be repaired if they were guessed at.
  var image = printed(heater, heater_layout, 2), rng = random.new(1)
  paint(edit image, Area { x: 26, y: 20, width: 30, height: 36 }, (_, _) => u8(80 + rng.below(12)))
  expect heater_layout.patch_allowance() == 21
  expect checked_report(image)
    == Report { text: heater, layout: heater_layout, unknown_patches: 30 }
}

test "a picture of anything else has no label" (seed: u32, width: u8, height: u8) {
  var rng = random.new(seed)
  expect checked_report(painted(1 + Int(width), 1 + Int(height), (_, _) => 255 * rng.below(2)))
    is none
}

test "a sliver of a label is only passed over if the plain version can't read it either" {
  image = printed("7", Layout { side: 7, protection: :extreme })
  rows = each(1..=12)
  sliver = mounted(image, Area { x: 0, y: -2, width: image.width, height: rows }, 0)
  report = checked_report(rotated(sliver, each(0..4)))
  expect rows < 12 or report?.text == "7"
}

// Puts the label on a tank of any gray, with up to a third of its width around it on each side.
fn on_tank(image: Picture, edit rng: random.Rng) -> Picture {
  most = image.width / 3
  (x, y) = (rng.below(most), rng.below(most))
  (width, height) = (x + image.width + rng.below(most), y + image.height + rng.below(most))
  mounted(image, Area { x, y, width, height }, rng.below(256))
}

test "a label is found on any background, at any scale and in any rotation" (seed: u32) {
  var rng = random.new(seed)
  (text, chosen) = random_label(edit rng)
  small = printed(text, chosen)
  width = 3 * small.width + rng.below(small.width)
  image = photographed(on_tank(resized(small, width, width + rng.below(9)), edit rng), edit rng)
  expect checked_report(rotated(image, rng.below(4))) == undamaged(text, chosen)
}

test "a find says where the label is, whichever way it was found" {
  var image = printed(heater, heater_layout, 4)
  if each(false, true) { soil_edges(edit image, 2 * 4, 30) }
  tank = each(0, 20)
  seen = find_label(surrounded(image, tank, 30)).found else panic("it's readable")
  (across, down) = seen.pose.bounds()
  for span in [across, down] {
    expect (span.start - F64(tank)).abs() < 0.5
    expect (span.end - F64(tank + image.width)).abs() < 0.5
  }
}

test "a label that's found in a crop is placed in the whole photo" {
  image =
    mounted(printed(heater, heater_layout, 2), Area { x: 60, y: 30, width: 200, height: 150 }, 200)
  region = Region { columns: Range { start: 50, end: 140 }, rows: Range { start: 20, end: 130 } }
  found = find_label(crop.of(image, region) else never).found else panic("it's readable")
  expect found.pose.center().minus(Point { x: 101.0, y: 71.0 }).length() < 0.5

  // The crop cuts off two pixels of the label's right margin.
  expect found.bounds.columns == Range { start: 60, end: 140 }
  expect found.bounds.rows == Range { start: 30, end: 112 }
}

test "a label is found at only two to three pixels to a dot" (seed: u32) {
  var rng = random.new(seed)
  (text, chosen) = random_label(edit rng)
  small = printed(text, chosen)
  width = 2 * small.width + rng.below(small.width)
  expect checked_report(on_tank(resized(small, width, width), edit rng)) == undamaged(text, chosen)
}

test "a label is found if its margin is cropped, as far as the frame" {
  dot_pixels = each(1, 2, 5)
  image = printed(heater, heater_layout, dot_pixels)
  for crop in 1..=2 * dot_pixels {
    area = Area { x: -crop, y: -crop, width: image.width - 2 * crop, height: image.height - crop }
    expect checked_report(mounted(image, area, 0)) == undamaged(heater, heater_layout)
  }
}

test "a label is found with its stated corner torn off, frame and all" (seed: u32) {
  var rng = random.new(seed)
  (text, chosen) = random_label(edit rng)
  var image = printed(text, chosen, 3)
  torn = 3 * (4 + 3 * chosen.corner_allowance())
  behind = u8(rng.below(256))
  (x, y) = (rng.below(2) * (image.width - torn), rng.below(2) * (image.width - torn))
  paint(edit image, Area { x, y, width: torn, height: torn }, (_, _) => behind)
  expect checked_report(on_tank(image, edit rng))?.text == text
}

test "a label is found with straight scratches through it, light or dark" (seed: u32) {
  var rng = random.new(seed)
  var image = printed(heater, Layout { side: 17, protection: :extreme }, 3)
  for _ in 0..3 {
    at = rng.below(image.width - 2)
    gray = u8(255 * rng.below(2))
    paint(edit image, Area { x: at, y: 0, width: 2, height: image.height }, (_, _) => gray)
  }

  expect checked_report(on_tank(image, edit rng))?.text == heater
}

fn check_lost_frame_side(seed: u32) {
  var rng = random.new(seed)
  (text, chosen) = random_label(edit rng)
  var image = printed(text, chosen, 3)
  gray = u8(rng.below(256))
  paint(edit image, Area { x: 0, y: 0, width: 3 * 4, height: image.height }, (_, _) => gray)
  expect checked_report(on_tank(rotated(image, rng.below(4)), edit rng))?.text == text
}

test "a label is found with one side of its frame scraped off or rusted over" (seed: u32) {
  check_lost_frame_side(seed)
}

test "a dark background isn't taken for the frame's other sides" { check_lost_frame_side(239) }

// Paints a border of this many pixels, just inside the picture's edges.
fn soil_edges(edit image: Picture, pixels: Int, gray: u8) {
  size = image.width
  for at in [0, size - pixels] {
    paint(edit image, Area { x: at, y: 0, width: pixels, height: size }, (_, _) => gray)
    paint(edit image, Area { x: 0, y: at, width: size, height: pixels }, (_, _) => gray)
  }
}

// Paints over the left border, as far as the patches.
fn lose_left_side(edit image: Picture, dot_pixels: Int, gray: u8) {
  area = Area { x: 0, y: 0, width: drawing.border * dot_pixels, height: image.height }
  paint(edit image, area, (_, _) => gray)
}

// Adds this many pixels of tank on every side, or crops the picture if that's negative.
fn surrounded(image: Picture, pixels: Int, tank: Int) -> Picture {
  size = image.width + 2 * pixels
  mounted(image, Area { x: pixels, y: pixels, width: size, height: size }, tank)
}

test "a label is found with rust all over its margin" {
  var image = printed(heater, heater_layout, 4)
  soil_edges(edit image, 2 * 4, each(u8(30), u8(110)))
  expect checked_report(surrounded(image, 20, each(30, 255))) == undamaged(heater, heater_layout)
}

test "a label that has lost a side is found if it's cropped to its frame" {
  var image = printed(heater, heater_layout, 4)
  lose_left_side(edit image, 4, 255)
  expect checked_report(surrounded(image, -2 * 4, 0)) == undamaged(heater, heater_layout)
}

test "a label that has lost a side is found with a line of dirt around its edge" {
  var image = printed(heater, heater_layout, 4)
  lose_left_side(edit image, 4, 255)
  soil_edges(edit image, 4, 0)
  expect checked_report(surrounded(image, 20, 255)) == undamaged(heater, heater_layout)
}

test "the whole allowance is repaired with three sides, whatever is outside the frame" (seed: u32) {
  var rng = random.new(seed)
  (text, chosen) = random_label(edit rng)
  wrong = rng.below(chosen.patch_allowance() + 1)
  var image = drawn(worn_out(label.encode(text, chosen), chosen, wrong, edit rng), 3)
  if rng.chance(0.5) { lose_left_side(edit image, 3, u8(rng.below(256))) }
  for dots in [2, 1] {
    if rng.chance(0.5) { soil_edges(edit image, 3 * dots, u8(rng.below(256))) }
  }

  // Each side of the picture is anywhere from the frame outward.
  [left, top, right, bottom] =
    List.filled_by(4, _ => rng.below(1 << rng.below(7)) - 2 * 3) else never
  (width, height) = (left + image.width + right, top + image.height + bottom)
  image = mounted(image, Area { x: left, y: top, width, height }, rng.below(256))
  expect checked_report(rotated(image, rng.below(4)))?.text == text
}

test "rust over one side of the frame isn't reported as damage to the patches" {
  var image = printed(heater, heater_layout, 4)
  paint(edit image, Area { x: 4, y: 0, width: 2 * 4, height: image.height }, (_, _) => 0)
  expect checked_report(surrounded(image, 20, 255)) == undamaged(heater, heater_layout)
}

test "a scrape is never said to have spoiled more patches than it touches" (seed: u32) {
  var rng = random.new(seed)
  (text, chosen) = random_label(edit rng)
  var image = printed(text, chosen, 3)
  dots = drawing.width_in_dots(chosen.side)

  // Half of them run the label's whole length, and most are near its edge, where the frame is.
  (x, width) =
    (rng.below(if rng.chance(0.8) { drawing.border } else { dots - 4 }), 1 + rng.below(4))
  y = if rng.chance(0.5) { 0 } else { rng.below(dots) }
  gray = u8(rng.below(256))
  area = Area { x: 3 * x, y: 3 * y, width: 3 * width, height: 3 * (dots - y) }
  paint(edit image, area, (_, _) => gray)

  touched = patches_under(x, x + width, chosen.side) * patches_under(y, dots, chosen.side)
  report = checked_report(on_tank(rotated(image, rng.below(4)), edit rng))
  expect report?.text == text or (report is none and touched > chosen.patch_allowance())
  if report is some(sure) { expect sure.wrong_patches + sure.unknown_patches <= touched }
}

// How many of a label's columns, or rows, of patches have a dot in this range.
fn patches_under(start: Int, end: Int, side: Int) -> Int {
  List
    .filled_by(side, line => drawing.border + 3 * line)
    .count(first_dot => first_dot < end and start < first_dot + 3)
}

// Returns a label with rust, scratches or noise on it, which may be far more than it can bear.
fn battered(chosen: Layout, dot_pixels: Int, edit rng: random.Rng) -> Picture {
  serial = "WH-{rng.below(10)}"
  var image = printed(serial.last_bytes(chosen.capacity()), chosen, dot_pixels)
  size = image.width
  for _ in 0..rng.below(5) {
    (width, height) = (1 + rng.below(size >> rng.below(5)), 1 + rng.below(size >> rng.below(3)))
    area = Area { x: rng.below(size - width + 1), y: rng.below(size - height + 1), width, height }
    (gray, is_noise) = (u8(rng.below(256)), rng.chance(0.3))
    paint(edit image, area, (_, _) => if is_noise { u8(255 * rng.below(2)) } else { gray })
  }

  rotated(image, rng.below(4))
}

fn check_any_damage(seed: u32) {
  var rng = random.new(seed)
  chosen = Layout { side: 7 + rng.below(30), protection: layout.Protection.all[rng.below(4)] }
  image = battered(chosen, 1 + rng.below(2), edit rng)
  _ = checked_report(if rng.chance(0.8) { on_tank(image, edit rng) } else { image })
}

test "any damage gives the plain version's answer, down to the counts" (seed: u32) {
  check_any_damage(seed)
}

test "so does damage to a label that holds just one byte" { check_any_damage(21) }

test "of two labels, it stops at the one that the plain version does" (seed: u32) {
  var rng = random.new(seed)
  sides = [7 + rng.below(3), 7 + rng.below(3)]
  labels = sides.map(side => battered(Layout { side, protection: :high }, 2, edit rng))
  var image = painted(160, 160, (_, _) => 255)
  for i, each_label in labels {
    (x, y, width) = (80 * i, 80 * rng.below(2), each_label.width)
    area = Area { x, y, width, height: width }
    paint(edit image, area, (at_x, at_y) => each_label.pixels[(at_y - y) * width + at_x - x])
  }

  _ = checked_reading(image)
}

test "a find isn't of one label's place and another's text" {
  var image = painted(170, 90, (_, _) => 200)
  var worn = printed("WH-1", heater_layout, 2)
  paint(edit worn, Area { x: 30, y: 30, width: 12, height: 12 }, (_, _) => 90)
  (worn_x, whole_x) = each((2, 86), (86, 2))
  basement.stick(edit image, worn, worn_x, 4)
  basement.stick(edit image, printed("WH-2", heater_layout, 2), whole_x, 4)
  seen = find_label(image).found else panic("both are readable")
  expect seen.pose.corners()[0].x.round()
    == F64(if seen.reading.text == "WH-1" { worn_x } else { whole_x })
}

test "every outline is tried at every size once, in order" {
  count = each(0, 1, 2, likely_outlines, 40)
  var next = 0
  for attempt in attempts(count) {
    for outline in attempt.first..attempt.end {
      for side in attempt.smallest..=attempt.largest {
        expect (outline, side) == (next / 250, min_side + next % 250)
        next += 1
      }
    }
  }

  expect next == 250 * count
}
