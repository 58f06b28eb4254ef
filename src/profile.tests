import random

fn has_any_line(grays: [F64]) -> Bool { has_line(grays, Range { start: 0, end: grays.size }) }

test "a faint line shows on a plain tank, but only in its own range" {
  grays = List.filled_by(100, at => if at == 60 { 199.9 } else { 200.0 })
  expect has_line(grays, Range { start: 50, end: 100 })
  expect not has_line(grays, Range { start: 0, end: 50 })
}

test "noise and uneven light aren't lines, and don't hide one" (seed: u32) {
  var rng = random.new(seed)
  var grays = List.filled_by(1000, at => 100.0 + (F64(at) - 400.0).abs() / 50.0 + rng.float())
  expect not has_any_line(grays)
  grays[1 + rng.below(998)] -= 6.0
  expect has_any_line(grays)
}

test "dots of one pixel aren't taken for noise" {
  expect has_any_line(List.filled_by(30, at => F64(at % 2 * 20)))
}

test "the lane is between two labels, on a light tank or a dark one" {
  dots = List.filled_by(40, at => if at / 2 % 2 == 0 { 220.0 } else { 100.0 }) + [220.0, 220.0]
  grays = dots + List.filled(30, each(220.0, 20.0)) + dots
  lane = of(grays)?.lane else panic("there's a gap")
  expect lane.span.end >= 42.0 and lane.span.start <= 72.0
  expect lane.span.end <= 74.0 and lane.span.start >= 40.0
}
