// The plain version of reed_solomon.stet, which works on one byte at a time.
import ./field

// Returns the data followed by its check bytes.
pub fn encode(data: [u8], check_size: Size) -> List<u8> {
  divisor = product_of_factors(roots(check_size))[1..]
  var block = copy data
  block.grow_by(divisor.size, 0)
  for i in 0..data.size {
    factor = block[i]
    add_multiple(edit block[i + 1..i + 1 + divisor.size], divisor, factor)
  }

  block[..data.size].copy_from(data)
  block
}

pub fn repair(received: [u8?], check_size: Size) -> List<u8>? {
  // Each position is known by a power of 2, which is called its locator.
  locators = List.filled_by(received.size, i => field.power(received.size - 1 - i))
  var block = List.filled(received.size, u8(0)), unknown = List<u8>()
  for i, byte in received {
    if byte is some(known) { block[i] = known } else { unknown.push(locators[i]) }
  }

  if unknown.size > check_size { return none }
  syndromes = evaluate(block, roots(check_size))
  if syndromes.all(syndrome => syndrome == 0) { return block }

  // The damaged positions are the polynomial's roots, and all of those have to be in the block.
  polynomial = try locator_polynomial(syndromes, unknown)
  var damaged = List<Size>()
  for i, value in evaluate(polynomial, locators) {
    if value == 0 { damaged.push(i) }
  }

  if damaged.size != polynomial.size - 1 { return none }
  for i, change in changes(syndromes, polynomial, damaged.map(at => locators[at])) {
    block[damaged[i]] ^= change
  }

  block
}

// Returns the product of (1 + locator * x) over the damaged positions, with the lowest coefficient
// first, or none if there are too many. This is Berlekamp-Massey, started from the unknown bytes.
fn locator_polynomial(syndromes: [u8], unknown: [u8]) -> List<u8>? {
  require unknown.size <= syndromes.size

  var polynomial = product_of_factors(unknown), degree = unknown.size
  polynomial.grow_to(syndromes.size + 1, 0)

  // This is the polynomial from before the degree last grew, scaled, and shifted once each step.
  var earlier = copy polynomial
  for step in unknown.size..syndromes.size {
    _ = earlier.pop()
    earlier.insert(0, 0)
    discrepancy = product_coefficient(polynomial, syndromes, step)
    if discrepancy == 0 { continue }

    var corrected = copy polynomial
    add_multiple(edit corrected, earlier, discrepancy)
    if 2 * degree <= step + unknown.size {
      degree = step + 1 + unknown.size - degree
      earlier.fill(0)
      add_multiple(edit earlier, polynomial, field.divide(1, discrepancy))
    }

    polynomial = corrected
  }

  wrong_count = degree - unknown.size
  if unknown.size + 2 * wrong_count > syndromes.size { return none }
  polynomial.truncate(degree + 1)
  polynomial
}

// Returns what to add at each damaged position, by Forney's formula. `evaluate` reads both lists
// backward, which multiplies the two halves of the fraction by the same power of the locator.
fn changes(syndromes: [u8], polynomial: [u8], locators: [u8]) -> List<u8> {
  evaluator = List.filled_by(locators.size, i => product_coefficient(polynomial, syndromes, i))
  derivative = List.filled_by(locators.size, i => if i % 2 == 0 { polynomial[i + 1] } else { 0 })
  numerators = evaluate(evaluator, locators)
  denominators = evaluate(derivative, locators)
  List.filled_by(locators.size, i => {
    field.multiply(locators[i], field.divide(numerators[i], denominators[i]))
  })
}

// Returns the coefficient of x^exponent in a product of polynomials that have the lowest first.
fn product_coefficient(a: [u8], b: [u8], exponent: Size) -> u8 {
  require exponent < a.size, exponent < b.size

  var sum = u8(0)
  for i in 0..=exponent { sum ^= field.multiply(a[i], b[exponent - i]) }
  sum
}

fn roots(check_size: Size) -> List<u8> { List.filled_by(check_size, i => field.power(i)) }

// Multiplies out (x + a)(x + b)…, with the highest coefficient first. The same list, read with the
// lowest first, is (1 + ax)(1 + bx)….
fn product_of_factors(constants: [u8]) -> List<u8> {
  var product = List.filled(constants.size + 1, u8(0))
  product[0] = 1
  for done, constant in constants {
    for i in reverse 0..=done { product[i + 1] ^= field.multiply(product[i], constant) }
  }

  product
}

fn add_multiple(edit sums: [u8], terms: [u8], factor: u8) {
  for i, term in terms { sums[i] ^= field.multiply(term, factor) }
}

// Returns the value at each point of a polynomial whose highest coefficient comes first.
pub fn evaluate(coefficients: [u8], points: [u8]) -> List<u8> {
  var values = List.filled(points.size, u8(0))
  for coefficient in coefficients {
    for i, point in points { values[i] = field.multiply(values[i], point) ^ coefficient }
  }

  values
}
