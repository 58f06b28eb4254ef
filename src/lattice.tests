import random
import ./basement { Area, paint, photographed }
import ./camera { Shot, snapshot }
import ./crop { Region }
import ./frame { Span }
import ./samples { heater, heater_layout, printed }

test "a lattice reaches the frame all around a slanted label, past a rusty band" (seed: u32) {
  var rng = random.new(seed)
  var rusty = printed(heater, heater_layout)
  paint(edit rusty, Area { x: 0, y: 28, width: 41, height: 8 }, (_, _) => 110)
  shot = Shot { ..camera.any_shot(41, edit rng), width: 41.0 * 4.5 }
  image = photographed(snapshot(rusty, shot, 150), edit rng)
  start = edges.tile_at(image, Point { x: 138.0, y: 138.0 }) else never
  grown = grow(
    image,
    start,
    guess_at(image, start) else panic("it has no ruling"),
    fit.usual_tolerance,
    _ => false,
  )

  // The lattice's own dots are numbered from elsewhere, and may be a quarter turn away.
  var on_label = 0
  for x in -45..=45 {
    for y in -45..=45 {
      dot = shot.dot_at(image, grown.mesh.to_dots.inverse().of(Point { x: F64(x), y: F64(y) }), 41)
      if not (1.5 < dot.x < 39.5 and 1.5 < dot.y < 39.5) { continue }
      expect dot.minus(Point { x: dot.x.round(), y: dot.y.round() }).length() < 0.15
      on_label += 1
    }
  }

  expect on_label == 38 * 38
}

test "a refit finds the tilt in a label that was taken for straight" {
  shot = Shot { width: 41.0 * 4.0, roll: each(0.0, 0.3, -1.0) }
  image = snapshot(printed(heater, heater_layout), shot, 150)
  seen = view.of(image, Region.of_all(image), 0) else never
  span = Span { start: 41.5, end: 204.5 }
  rough = pose.straight(11, span, span)
  place =
    each(refit(seen, rough), refit_straight(image, rough))?.pose else panic("its edges are clear")
  expect place.is_straight() == (shot.roll == 0.0)
  expect shot.dot_at(image, place.corners()[2], 41).minus(Point { x: 41.0, y: 41.0 }).length()
    < 0.05
}

test "a refit gives up on a blank picture" {
  image = basement.painted(200, 200, (_, _) => 150)
  span = Span { start: 10.0, end: 174.0 }
  expect refit(view.of(image, Region.of_all(image), 0) else never, pose.straight(11, span, span))
    is none
}
