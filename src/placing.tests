import random
import ./basement { Area, paint, painted, photographed }
import ./camera { Shot, snapshot }
import ./crop { Region }
import ./edges
import ./fit
import ./label { Reading }
import ./picture { Picture }
import ./samples { Report, heater, heater_layout, printed, report_of }

// Takes a picture of the label, and reads it on the lattice that grows from its middle.
fn read_from_middle(sticker: Picture, roll: F64) -> Find? {
  var rng = random.new(1)
  shot = Shot { width: 41.0 * 4.5, roll, slant: 30.0, slant_toward: 20.0 }
  image = photographed(snapshot(sticker, shot, 150), edit rng)
  seen = view.of(image, Region.of_all(image), 0) else never
  start = edges.tile_at(image, Point { x: 138.0, y: 138.0 }) else never
  guess = lattice.guess_at(image, start) else panic("it has no ruling")
  var progress = Progress { effort_left: 10_000.0 }
  grown = lattice.grow(image, start, guess, fit.usual_tolerance, _ => false)
  read_on_lattice(seen, seen, grown, Ledger(image), edit progress)
}

test "a label is placed on its lattice by any three sides of its frame" {
  var sticker = printed(heater, heater_layout)
  paint(edit sticker, Area { x: 0, y: 0, width: drawing.border, height: 41 }, (_, _) => 255)
  expect report_of(read_from_middle(sticker, each(20.0, 110.0, 200.0, 290.0))?.reading)
    == Report { text: heater, layout: heater_layout }
}

test "a mirror image isn't read" {
  sticker = printed(heater, heater_layout)
  mirrored = painted(41, 41, (x, y) => sticker.pixels[y * 41 + 40 - x])
  expect read_from_middle(mirrored, each(20.0, 110.0)) is none
}

fn read_in_place(sticker: Picture) -> Reading? {
  seen = view.of(sticker, Region.of_all(sticker), 0) else never
  read_at(seen, Pose { side: 11, to_photo: projection.shift(Point { x: 0.0, y: 0.0 }) })?.reading
}

test "a smudge with faint marks is unknown, and isn't guessed" {
  // It covers 3 by 11 patches, which is more than could be repaired if they were wrong.
  var sticker = printed(heater, heater_layout)
  area = Area { x: 4, y: 16, width: 33, height: 9 }
  paint(edit sticker, area, (x, _) => if x % 3 == 0 { 160 } else { 115 })
  expect read_in_place(sticker) == Reading {
    text: heater,
    layout: heater_layout,
    turns: 0,
    wrong_patches: 0,
    unknown_patches: 33,
  }
}

test "dots that have only faded aren't counted as spoiled" {
  whole = printed(heater, heater_layout)
  var sticker = copy whole
  paint(edit sticker, Area { x: 4, y: 28, width: 33, height: 9 }, (x, y) => {
    200 + whole.pixels[y * 41 + x] / 5
  })

  expect read_in_place(sticker)?.spoiled_patches() == 0
}
