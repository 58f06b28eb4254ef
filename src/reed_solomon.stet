// A Reed-Solomon code over bytes. A block is its data and then its check bytes. Read as a
// polynomial with the highest coefficient first, it's zero at 2^0, 2^1, …, once for each check
// byte.
import ./field

pub const max_block_size = field.order

pub type Encoder { generator: List<u8> } where generator.size > 0

pub fn Encoder.new(check_size: Size) -> Encoder {
  Encoder { generator: product_of_factors(roots(check_size)) }
}

// Returns the data followed by its check bytes.
pub fn Encoder.encode(self, data: [u8]) -> List<u8> {
  require data.size + @generator.size - 1 <= max_block_size

  divisor = @generator[1..]

  // Long division leaves the remainder at the end, and the quotient where the data belongs.
  var block = copy data
  block.grow_by(divisor.size, 0)
  for i in 0..data.size {
    factor = block[i]
    field.add_multiple(edit block[i + 1..i + 1 + divisor.size], divisor, factor)
  }

  block[..data.size].copy_from(data)
  block
}

// Returns the block that was sent, given what arrived, with none for each byte that's unknown. An
// unknown byte uses up one check byte, and a wrong one two. If the damage needs more than there
// are, the result is none, or by bad luck another block, so the data needs a checksum of its own.
pub fn repair(received: [u8?], check_size: Size) -> List<u8>? {
  require check_size <= received.size <= max_block_size

  claim if result is some(repaired) { repaired.size == received.size }

  // Each position is known by a power of 2, which is called its locator.
  locators = List.filled_by(received.size, i => field.power(received.size - 1 - i))
  var block = List.filled(received.size, u8(0)), unknown = List<u8>()
  for i, byte in received {
    if byte is some(known) { block[i] = known } else { unknown.push(locators[i]) }
  }

  if unknown.size > check_size { return none }
  syndromes = field.evaluate(block, roots(check_size))
  if syndromes.all(syndrome => syndrome == 0) { return block }

  // The damaged positions are the polynomial's roots, and all of those have to be in the block.
  polynomial = try locator_polynomial(syndromes, unknown)
  var damaged = List<Size>()
  for i, value in field.evaluate(polynomial, locators) {
    if value == 0 { damaged.push(i) }
  }

  if damaged.size != polynomial.size - 1 { return none }
  for i, change in changes(syndromes, polynomial, damaged.map(at => locators[at])) {
    block[damaged[i]] ^= change
  }

  block
}

// Returns the product of (1 + locator * x) over the damaged positions, with the lowest coefficient
// first, or none if there are too many. This is Berlekamp-Massey, started from the unknown bytes.
fn locator_polynomial(syndromes: [u8], unknown: [u8]) -> List<u8>? {
  require unknown.size <= syndromes.size

  var polynomial = product_of_factors(unknown), degree = unknown.size
  polynomial.grow_to(syndromes.size + 1, 0)

  // This is the polynomial from before the degree last grew, scaled, and shifted once each step.
  var earlier = copy polynomial
  for step in unknown.size..syndromes.size {
    _ = earlier.pop()
    earlier.insert(0, 0)
    discrepancy = product_coefficient(polynomial, syndromes, step)
    if discrepancy == 0 { continue }

    var corrected = copy polynomial
    field.add_multiple(edit corrected, earlier, discrepancy)
    if 2 * degree <= step + unknown.size {
      degree = step + 1 + unknown.size - degree
      earlier.fill(0)
      field.add_multiple(edit earlier, polynomial, field.divide(1, discrepancy))
    }

    polynomial = corrected
  }

  wrong_count = degree - unknown.size
  if unknown.size + 2 * wrong_count > syndromes.size { return none }
  polynomial.truncate(degree + 1)
  polynomial
}

// Returns what to add at each damaged position, by Forney's formula. `evaluate` reads both lists
// backward, which multiplies the two halves of the fraction by the same power of the locator.
fn changes(syndromes: [u8], polynomial: [u8], locators: [u8]) -> List<u8> {
  evaluator = List.filled_by(locators.size, i => product_coefficient(polynomial, syndromes, i))
  derivative = List.filled_by(locators.size, i => if i % 2 == 0 { polynomial[i + 1] } else { 0 })
  numerators = field.evaluate(evaluator, locators)
  denominators = field.evaluate(derivative, locators)
  List.filled_by(locators.size, i => {
    field.multiply(locators[i], field.divide(numerators[i], denominators[i]))
  })
}

// Returns the coefficient of x^exponent in a product of polynomials that have the lowest first.
fn product_coefficient(a: [u8], b: [u8], exponent: Size) -> u8 {
  require exponent < a.size, exponent < b.size

  var sum = u8(0)
  for i in 0..=exponent { sum ^= field.multiply(a[i], b[exponent - i]) }
  sum
}

fn roots(check_size: Size) -> List<u8> { List.filled_by(check_size, i => field.power(i)) }

// Multiplies out (x + a)(x + b)…, with the highest coefficient first. The same list, read with the
// lowest first, is (1 + ax)(1 + bx)….
fn product_of_factors(constants: [u8]) -> List<u8> {
  var product = List.filled(constants.size + 1, u8(0))
  product[0] = 1
  for done, constant in constants {
    for i in reverse 0..=done { product[i + 1] ^= field.multiply(product[i], constant) }
  }

  product
}
