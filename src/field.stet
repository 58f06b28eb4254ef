// Arithmetic on bytes as the field GF(256), with the polynomial x^8 + x^4 + x^3 + x^2 + 1.
// Adding and subtracting are both `^`.

// How many bytes aren't zero. Each of them is a power of 2.
pub const order = 255

// Zero has no logarithm. Its stand-in is so large that any sum with it lands in the zeros at the
// end of `powers`, which saves `multiply` a branch.
const log_of_zero = 2 * order

type Logarithm = u16 where it <= log_of_zero

const powers = power_table()
const logarithms = logarithm_table()

fn power_table() -> [u8; 2 * log_of_zero + 1] {
  var entries = [u8(0); 2 * log_of_zero + 1], value = u8(1)
  for exponent in 0..log_of_zero {
    entries[exponent] = value
    value = (value <<% 1) ^ if value >= 0x80 { 0x1d } else { 0 }
  }

  entries
}

fn logarithm_table() -> [Logarithm; 256] {
  var entries: [Logarithm; 256] = [log_of_zero; 256]
  for exponent in 0..order { entries[powers[exponent]] = u16(exponent) }
  entries
}

// Returns 2 to the power of the exponent, which may be negative.
pub fn power(exponent: Int) -> u8 { powers[exponent.floor_mod(order)] }

pub inline fn multiply(a: u8, b: u8) -> u8 { powers[logarithms[a] + logarithms[b]] }

pub fn divide(a: u8, b: u8) -> u8 {
  require b != 0

  multiply(a, power(-Int(logarithms[b])))
}

// Adds `factor` times each term to the matching byte of `sums`.
pub fn add_multiple(edit sums: [u8], terms: [u8], factor: u8) {
  require sums.size == terms.size

  for i, term in terms { sums[i] ^= multiply(term, factor) }
}

// Returns the value at each point of a polynomial whose highest coefficient comes first. The points
// are the inner loop, so that no lookup has to wait for the one before it.
pub fn evaluate(coefficients: [u8], points: [u8]) -> List<u8> {
  claim result.size == points.size

  var values = List.filled(points.size, u8(0))
  for coefficient in coefficients {
    for i, point in points { values[i] = multiply(values[i], point) ^ coefficient }
  }

  values
}
