import ./plain_reed_solomon

// Multiplies by shifts, with no tables.
fn plain_multiply(a: u8, b: u8) -> u8 {
  var product = 0
  for bit in reverse 0..8 {
    product <<= 1
    if product >= 256 { product ^= 0x11d }
    if (b >> bit) & 1 == 1 { product ^= Int(a) }
  }

  u8(product)
}

test "every product matches long multiplication, and division undoes it" {
  for a in 0..256 {
    for b in 0..256 {
      product = multiply(u8(a), u8(b))
      expect product == plain_multiply(u8(a), u8(b))
      if b != 0 { expect divide(product, u8(b)) == u8(a) }
    }
  }
}

test power {
  0   => 1
  7   => 128
  8   => 0x1d
  255 => 1
  -1  => 0x8e
}

// 3x^2 + 5, at 1 and 2.
expect evaluate([3, 0, 5], 2) == [6, 9]

test "the vector loops match one product at a time" (bytes: List<u8>, factor: u8, count: u8) {
  terms = bytes.first_items(256)
  var sums = terms.reversed()
  add_multiple(edit sums, terms, factor)
  expect sums
    == List.filled_by(terms.size, i => terms[terms.size - 1 - i] ^ multiply(terms[i], factor))

  points = List.filled_by(Int(count) + 1, i => power(i))
  expect evaluate(terms, points.size) == plain_reed_solomon.evaluate(terms, points)
}
