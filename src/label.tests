import random
import ./samples { guesses_for, heater, is_in_corner, random_label }

fn read_grid(seen: Grid) -> Reading? { decode(seen, guesses_for(seen)) }

// The worst thing that can happen to a patch is to become another byte.
fn falsify(edit label: Grid, at: Size, edit rng: random.Rng) {
  byte = patch.to_byte(label.patches[at]) else panic("the patch was already spoiled")
  label.patches[at] = patch.of_byte(byte ^ u8(1 + rng.below(255)))
}

test "an undamaged label reads the same in all four rotations" (text: LabelText) {
  chosen = layout.smallest(text.size, each(layout.Protection.all)) else panic("it's too long")
  label = encode(text, chosen)
  for turns in 0..4 {
    expect read_grid(label.turned(turns)) == Reading {
      text,
      layout: chosen,
      turns: (4 - turns) % 4,
      wrong_patches: 0,
      unknown_patches: 0,
    }
  }
}

test "the whole allowance is repaired, in one block and with three headers forged" (seed: u32) {
  var rng = random.new(seed)
  (text, chosen) = random_label(edit rng)
  var label = encode(text, chosen)
  for at in rng.sample(chosen.block(rng.below(chosen.block_count())), chosen.patch_allowance()) {
    falsify(edit label, at, edit rng)
  }

  // The forged headers outvote the true one, for another protection and orientation.
  var forged = copy label
  header.stamp(edit forged, Layout { ..chosen, protection: layout.Protection.all[rng.below(4)] })
  forged = forged.turned(rng.below(4))
  spared = rng.below(4)
  for at in 0..label.patches.size {
    if [0, 1, 2, 3].any(corner => corner != spared and is_in_corner(at, chosen.side, corner, 2)) {
      label.patches[at] = forged.patches[at]
    }
  }

  expect read_grid(label.turned(rng.below(4)))?.text == text
}

test "twice the allowance is repaired if the patches are unknown" (seed: u32) {
  var rng = random.new(seed)
  (text, chosen) = random_label(edit rng)
  var label = encode(text, chosen)
  count = 2 * chosen.patch_allowance()
  for at in rng.sample(chosen.block(0), count) { label.patches[at] = patch.unknown }
  expect read_grid(label)
    == Reading { text, layout: chosen, turns: 0, wrong_patches: 0, unknown_patches: count }
}

test "a corner of the stated size is repaired, whatever shows through" (seed: u32) {
  var rng = random.new(seed)
  (text, chosen) = random_label(edit rng)
  var label = encode(text, chosen)
  corner = rng.below(4)
  size = chosen.corner_allowance()
  for at in 0..label.patches.size {
    if is_in_corner(at, chosen.side, corner, size) { falsify(edit label, at, edit rng) }
  }

  expect read_grid(label)
    == Reading { text, layout: chosen, turns: 0, wrong_patches: size * size, unknown_patches: 0 }
}

test "with any amount of damage, the result is the text or nothing" (seed: u32) {
  var rng = random.new(seed)
  (text, chosen) = random_label(edit rng)
  var label = encode(text, chosen)
  places = chosen.block(0)
  for at in rng.sample(places, rng.below(places.size + 1)) {
    if rng.chance(0.8) {
      label.patches[at] = patch.unknown
    } else {
      falsify(edit label, at, edit rng)
    }
  }

  expect (read_grid(label)?.text else text) == text
}

test "a repair that goes wrong is caught by the checksum" {
  // With every check byte spent on unknown patches, one wrong patch can't be noticed in its block.
  chosen = Layout { side: 11, protection: :medium }
  var label = encode(heater, chosen), rng = random.new(1)
  places = chosen.block(0)
  for at in places.last_items(chosen.check_size()) { label.patches[at] = patch.unknown }
  falsify(edit label, places[0], edit rng)
  expect repaired_message(label, chosen) is not none
  expect read_grid(label) is none
}

test "a label's check bytes can't pass for a weaker label's padding" {
  (strong, weak) =
    (Layout { side: 16, protection: :extreme }, Layout { side: 16, protection: :low })
  honest = encode("WH-1", strong)

  // A block is also one with fewer check bytes. So a forger need only change a letter, the weaker
  // label's checksum, half of its check bytes and three corners.
  places = weak.block(0)
  var bytes = repaired_message(honest, weak) else panic("it's undamaged")
  bytes[3] = '2'
  bytes.truncate(bytes.size - message.checksum_size)
  bytes.extend(message.pack("WH-2", 8)[4..])
  block = reed_solomon.Encoder(weak.check_size()).encode(bytes)
  kept = places.size - weak.patch_allowance()
  var forged = copy honest
  print_block(edit forged, block[..kept], places[..kept])
  expect places.count(at => forged.patches[at] != honest.patches[at]) <= strong.patch_allowance()

  header.stamp(edit forged, weak)
  for at in [0, 1, 16, 17] { forged.patches[at] = honest.patches[at] }
  expect read_grid(forged)?.text == "WH-1"
}

// This is the exception in `allowance_is_repaired`. No reader could give both labels their text.
test "a forged grid can be within the allowances of two labels, and the headers then decide" {
  (strong, weak) = (Layout { side: 8, protection: :extreme }, Layout { side: 8, protection: :high })
  (first, second) = (encode("6818", strong), encode("68180#sep.IKlA", weak))
  differing = strong.block(0).filter(at => first.patches[at] != second.patches[at])
  expect differing.size <= strong.patch_allowance() + weak.patch_allowance()

  var forged = copy first
  for at in differing[..strong.patch_allowance()] { forged.patches[at] = second.patches[at] }
  expect read_grid(forged)?.text == "6818"

  header.stamp(edit forged, weak)
  for at in [0, 1, 8, 9] { forged.patches[at] = first.patches[at] }
  expect read_grid(forged)?.text == "68180#sep.IKlA"
}
