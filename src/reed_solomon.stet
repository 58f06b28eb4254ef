// A Reed-Solomon code over bytes. A block is its data and then its check bytes. Read as a
// polynomial with the highest coefficient first, it's zero at 2^0, 2^1, …, once for each check
// byte.
import ./errors { is_product, scaled, total, weight }
import ./field { term, times, two_to, value }
import ./polynomial { is_sum }

part proofs/encoder, proofs/locator, proofs/repair

pub const max_block_size = field.order

// Whether these bytes are a block with this many check bytes.
pub spec fn is_block(bytes: [u8], check_size: Int) -> Bool {
  every n in 0..check_size { value(bytes, bytes.size, two_to(n)) == 0 }
}

// How many check bytes it takes to repair what was received.
pub spec fn damage(sent: [u8], received: [u8?]) -> Int {
  unknown_count(received, received.size) + 2 * wrong_count(sent, received, received.size)
}

// These count among the first n bytes.
pub spec fn unknown_count(received: [u8?], n: Int) -> Int {
  require n <= received.size
  claim result >= 0

  if n <= 0 {
    0
  } else {
    unknown_count(received, n - 1) + Int(received[n - 1] is none)
  }
}

pub spec fn wrong_count(sent: [u8], received: [u8?], n: Int) -> Int {
  require n <= received.size
  claim result >= 0

  if n <= 0 { return 0 }
  wrong_count(sent, received, n - 1)
    + Int(received[n - 1] is some(byte) and byte != term(sent, n - 1))
}

// The divisor is the product of (x + 2^i) for each check byte, without its leading 1. Zeros pad it
// to a whole number of vectors.
pub type Encoder { pub readonly check_size: Size, divisor: List<u8> }
  where check_size <= divisor.size <= max_block_size + 1
  claim is_generator([u8(1)] + @divisor, @check_size)

pub fn Encoder.new(check_size: Size) -> Encoder {
  require check_size <= max_block_size

  claim result.check_size == check_size

  var product = List.filled(1 + check_size.round_up(field.lanes), u8(0))
  product[0] = 1
  for done in 0..check_size {
    invariant product[0] == 1, is_generator(product, done)

    root = field.power(done)
    spec before = product
    for i in reverse 0..done + 1 { product[i + 1] ^= field.multiply(root, product[i]) }

    proof generator_grows(before, product, done)
  }

  Encoder { check_size, divisor: product[1..] }
}

// Returns the data followed by its check bytes.
pub fn Encoder.encode(self, data: [u8]) -> List<u8> {
  require data.size + @check_size <= max_block_size

  claim result.size == data.size + @check_size and result[..data.size] == data
  claim is_block(result, @check_size)

  // Long division leaves the remainder at the end, and the quotient where the data belongs.
  var block = copy data
  block.grow_by(@divisor.size, 0)
  spec dividend = block
  spec size = data.size + @check_size
  for i in 0..data.size {
    // What's left has the dividend's value at each of the generator's roots.
    invariant is_remainder(block, i, dividend, size, @check_size)

    spec before = block
    factor = block[i]
    field.add_multiple(edit block[i + 1..i + 1 + @divisor.size], @divisor, factor)
    proof division_goes_on(before, block, i, dividend, size, @divisor, @check_size)
  }

  spec remainder = block
  block[..data.size].copy_from(data)
  block.truncate(data.size + @check_size)
  proof division_ends(remainder, dividend, block, @check_size)
  block
}

// Returns the block that was sent, given what arrived, with none for each byte that's unknown. An
// unknown byte uses up one check byte, and a wrong one two. If the damage needs more than there
// are, the result is none, or by bad luck another block, so the data needs a checksum of its own.
pub fn repair(received: [u8?], check_size: Size) -> List<u8>? {
  require check_size <= received.size <= max_block_size

  // Any damage that the check bytes cover is repaired.
  claim every sent: List<u8> {
    if sent.size == received.size
        and is_block(sent, check_size)
        and damage(sent, received) <= check_size {
      result == sent
    }
  }

  // It never changes more than they cover.
  claim if result is some(repaired) {
    repaired.size == received.size and damage(repaired, received) <= check_size
  }

  // Each position is known by a power of 2, which is called its locator.
  last = received.size - 1
  var block = List.filled(received.size, u8(0)), unknown = List<u8>()
  for i, byte in received {
    if byte is some(known) { block[i] = known } else { unknown.push(field.power(last - i)) }
  }

  if unknown.size > check_size { return none }
  syndromes = field.evaluate(block, check_size)
  spec arrived = block
  if syndromes.all(syndrome => syndrome == 0) {
    proof is_undamaged(received, arrived, unknown, syndromes)
    return block
  }

  // The damaged positions are the polynomial's roots, and all of those have to be in the block.
  proof locator_is_found(received, arrived, unknown, syndromes)
  (locator, degree) = try find_locator(syndromes, unknown)
  values = field.evaluate(locator.polynomial[..degree + 1], block.size)
  proof counts_roots(values, locator.polynomial, degree, values.size)
  proof has_all_its_roots(locator, degree, received, arrived, unknown, syndromes)
  if values.count(each => each == 0) != degree { return none }

  // This is Forney's formula. `evaluate` reads both lists backward, which multiplies the two halves
  // of the fraction by the same power of the locator.
  derivative = List.filled_by(degree, i => if i % 2 == 0 { locator.polynomial[i + 1] } else { 0 })
  numerators = field.evaluate(locator.product[..degree], block.size)
  denominators = field.evaluate(derivative, block.size)
  for exponent, found in values {
    invariant every i in 0..block.size {
      if i > last - exponent {
        locator.corrects(degree, last - i, arrived[i], block[i])
      } else {
        block[i] == arrived[i]
      }
    }

    proof polynomial.prefix_value(locator.polynomial, degree + 1, degree + 1, two_to(exponent))
    if found != 0 { continue }
    proof forney(locator, degree, derivative, exponent, block.size)
    fraction = field.divide(numerators[exponent], denominators[exponent])
    block[last - exponent] ^= field.multiply(field.power(exponent), fraction)
  }

  proof is_repaired(block, locator, degree, received, arrived, unknown, syndromes)
  block
}

// A polynomial with the lowest coefficient first. It has room for a vector to run past its end.
type Coefficients = [u8; max_block_size + 1 + field.lanes]

// A polynomial and its product with the syndromes. Keeping the product up to date takes only whole
// vectors, where working out one of its coefficients would take a byte at a time.
data Locator { polynomial: Coefficients, product: Coefficients }

// Adds `other` times factor * x^shift. Only the terms up to x^top mean anything afterward.
fn Locator.add(edit self, other: Locator, factor: u8, shift: Size, top: Size) {
  require shift <= top <= max_block_size

  claim @is_sum(old self, factor, other, shift, top)

  proof field.times_zero(factor)
  count = (top + 1 - shift).round_up(field.lanes)
  field.add_multiple(edit @polynomial[shift..shift + count], other.polynomial[..count], factor)
  field.add_multiple(edit @product[shift..shift + count], other.product[..count], factor)
}

// Returns the product of (1 + locator * x) over the damaged positions, and its degree, or none if
// there are too many. This is Berlekamp-Massey, started from the unknown bytes.
fn find_locator(syndromes: [u8], unknown: [u8]) -> (Locator, Size)? {
  require unknown.size <= syndromes.size <= max_block_size

  claim if result is some((found, degree)) {
    unknown.size <= degree
      and 2 * degree - unknown.size <= syndromes.size
      and found.fits(degree, syndromes, unknown)
      and found.predicts(degree, syndromes.size)
      and is_needed(degree, syndromes, unknown)
  }

  claim if result is none {
    is_needed((syndromes.size + unknown.size) / 2 + 1, syndromes, unknown)
  }

  zero: Coefficients = [0; max_block_size + 1 + field.lanes]
  var current = Locator { polynomial: zero, product: zero }, degree = unknown.size
  current.polynomial[0] = 1
  current.product[..syndromes.size].copy_from(syndromes)
  proof search_starts(current, syndromes, unknown)
  for done, locator in unknown {
    spec before = current
    current.add(copy current, locator, 1, syndromes.size)
    proof takes_in_unknown(current, before, done, syndromes, unknown)
  }

  // These are from before the degree last grew.
  var earlier = current, earlier_discrepancy = u8(1), shift: Size = 0
  for step in unknown.size..syndromes.size {
    spec earlier_degree = step + unknown.size - degree - shift
    spec earlier_step = step - shift - 1

    invariant unknown.size <= degree, degree + shift <= step, earlier_discrepancy != 0

    // The polynomial predicts the syndromes so far, and no less damage could explain them.
    invariant current.fits(degree, syndromes, unknown),
      current.predicts(degree, step),
      is_needed(degree, syndromes, unknown)

    // The earlier one first went wrong by its discrepancy, so a multiple of it cancels the next.
    invariant earlier.fits(earlier_degree, syndromes, unknown)
    invariant if degree > unknown.size {
      earlier.predicts(earlier_degree, earlier_step)
        and term(earlier.product, earlier_step) == earlier_discrepancy
    }

    shift += 1
    discrepancy = current.product[step]
    if discrepancy == 0 { continue }

    before = current
    factor = field.divide(discrepancy, earlier_discrepancy)
    current.add(earlier, factor, shift, syndromes.size)
    spec grown = step + 1 + unknown.size - degree
    proof correction_fits(
      current, before, degree, factor, earlier, grown, shift, syndromes, unknown,
    )
    proof correction_predicts(
      current, before, degree, factor, earlier, grown, shift, step, syndromes.size,
    )
    proof growth_is_needed(before, degree, step, syndromes, unknown)
    if 2 * degree <= step + unknown.size {
      degree = step + 1 + unknown.size - degree
      (earlier, earlier_discrepancy, shift) = (before, discrepancy, 0)
    }
  }

  wrong = degree - unknown.size
  if unknown.size + 2 * wrong > syndromes.size { return none }
  (current, degree)
}
