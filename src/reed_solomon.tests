import random
import ./plain_reed_solomon

// QR codes use the same code, and this is their well-known example, "HELLO WORLD" at level 1-M.
test "the check bytes match a published example" {
  data: List<u8> = [32, 91, 11, 120, 209, 114, 220, 77, 67, 64, 236, 17, 236, 17, 236, 17]
  checks: List<u8> = [196, 35, 39, 119, 235, 215, 231, 226, 93, 23]
  expect Encoder(10).encode(data) == data + checks
}

// Makes some bytes wrong and others unknown, at random positions.
fn damaged(block: [u8], wrong: Size, unknown: Size, edit rng: random.Rng) -> List<u8?> {
  var received: List<u8?> = block.map(byte => some(byte))
  for n, at in rng.sample(List.filled_by(block.size, i => i), wrong + unknown) {
    received[at] = if n < wrong { some(block[at] ^ u8(1 + rng.below(255))) } else { none }
  }

  received
}

test "any mix of wrong and unknown bytes that the check bytes cover is repaired" (seed: u32) {
  var rng = random.new(seed)
  size = if rng.chance(0.2) { max_block_size } else { 1 + rng.below(max_block_size) }
  check_size = rng.below(size + 1)
  block = Encoder(check_size).encode(rng.bytes(size - check_size))
  wrong = rng.below(check_size / 2 + 1)
  most_unknown = check_size - 2 * wrong
  for unknown in [0, rng.below(most_unknown + 1), most_unknown] {
    expect repair(damaged(block, wrong, unknown, edit rng), check_size) == block
  }
}

test "in a small block, every placement of the damage is repaired" {
  block = Encoder(4).encode([0, 200, 7])
  for placement in 0..Int(3).pow(block.size) {
    // Each digit in base 3 is how many check bytes one position uses up.
    costs = List.filled_by(block.size, i => placement / Int(3).pow(i) % 3)
    received: List<u8?> = List.filled_by(block.size, i => match costs[i] {
      0 => some(block[i])
      1 => none
      else => some(block[i] ^ u8(1 + placement % 255))
    })

    if costs.sum() <= 4 { expect repair(received, 4) == block }
  }
}

test "whatever arrives, a result is a true block within reach of it" (seed: u32) {
  var rng = random.new(seed)
  size = 8 + rng.below(max_block_size - 7)
  check_size = rng.below(7)
  received = damaged(rng.bytes(size), 0, rng.below(8), edit rng)
  if repair(received, check_size) is some(block) {
    expect block == Encoder(check_size).encode(block[..size - check_size])
    wrong = List.filled_by(size, i => i).count(i => received[i] is some(byte) and byte != block[i])
    expect received.count(byte => byte is none) + 2 * wrong <= check_size
  }
}

expect repair([none, none, none, 0], 2) is none

test "encoding and repair match the plain version, on both sides of the limit" (seed: u32) {
  var rng = random.new(seed)
  size = if rng.chance(0.2) { max_block_size } else { 1 + rng.below(max_block_size) }
  check_size = rng.below(1 + if rng.chance(0.3) { min(size, 6) } else { size })
  data = rng.bytes(size - check_size)
  block = Encoder(check_size).encode(data)
  expect block == plain_reed_solomon.encode(data, check_size)

  unknown = rng.below(check_size + 1)
  wrong = min((check_size - unknown) / 2 + rng.below(3), size - unknown)
  received = damaged(block, wrong, unknown, edit rng)
  expect repair(received, check_size) == plain_reed_solomon.repair(received, check_size)
}
