import random
import ./basement { painted, photographed }
import ./camera { Shot, snapshot }
import ./frame { Span }
import ./pose
import ./layout { Layout }
import ./samples { heater, heater_photo, printed }

test "a tank is plain despite uneven light and noise" (seed: u32) {
  var rng = random.new(seed)
  seen = of(photographed(painted(200, 150, (_, _) => 230), edit rng))
  expect not seen.has_edges() and not seen.has_edges_outside_scars() and not seen.has_upright_edge()
  expect seen.islands().is_empty()
}

test "a photo is plain once its label is erased, and not if that's in the wrong place" {
  var seen = of(heater_photo(4.0, 0.0))
  (whole, shifted) = (Span { start: 41.0, end: 205.0 }, Span { start: 61.0, end: 225.0 })
  seen.erase(Cover(pose.straight(11, shifted, whole)))
  expect seen.has_edges_outside_scars()
  seen.erase(Cover(pose.straight(11, whole, whole)))
  expect not seen.has_edges_outside_scars()
}

test "only a straight label has an upright edge" {
  roll = each(0.0, 90.0, 10.0, 45.0)
  expect of(heater_photo(10.0, roll)).has_upright_edge() == (roll == 0.0 or roll == 90.0)
}

test "a straight label has an upright edge even if it has lost a side, and a corner of the side across from it" {
  chosen = Layout { side: 20, protection: :extreme }
  var sticker = printed(heater, chosen)
  torn = 4 + 3 * chosen.corner_allowance()
  basement.paint(
    edit sticker,
    basement.Area { x: 0, y: 0, width: torn, height: torn },
    (_, _) => 255,
  )
  basement.paint(edit sticker, basement.Area { x: 64, y: 0, width: 4, height: 68 }, (_, _) => 255)
  expect of(snapshot(sticker, Shot { width: 68.0 * 10.0 }, 255)).has_upright_edge()
}

test "a label that's too faint for spots is still an island" {
  dot_pixels = each(2.0, 5.0, 12.0)
  seen = of(basement.faded(heater_photo(dot_pixels, 0.0), 190, 204))
  expect not seen.has_edges_outside_scars()

  // It has 35 dots inside its frame, and the nearest band may be a tile from each end.
  least = 35.0 * dot_pixels - F64(2 * tile_size)
  expect seen.islands().any(island => F64(island.shorter_side()) >= least)
}
