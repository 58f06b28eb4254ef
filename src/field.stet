// Arithmetic on bytes as the field GF(256), with the polynomial x^8 + x^4 + x^3 + x^2 + 1.
// Adding and subtracting are both `^`.
part proofs/field

// How many bytes aren't zero. Each of them is a power of 2.
pub const order = 255

// Zero has no logarithm. Its stand-in is so large that any sum with it lands in the zeros at the
// end of `powers`, which saves `multiply` a branch.
const log_of_zero = 2 * order

type Logarithm = u16 where it <= log_of_zero

const powers = power_table()
const logarithms = logarithm_table()

// How many bytes are multiplied at once. A list is quickest if it's padded to a multiple of this.
pub const lanes = 32

// A factor's products with each value of a byte's two halves. A vector looks these up by shuffles.
data Multiplier { low: [u8; 16], high: [u8; 16] }

const multipliers = multiplier_table()

// Row n has the nth powers of 2^0, 2^1, ….
const power_rows = power_row_table()

fn power_table() -> [u8; 2 * log_of_zero + 1] {
  var entries = [u8(0); 2 * log_of_zero + 1], value = u8(1)
  for exponent in 0..log_of_zero {
    entries[exponent] = value
    value = (value <<% 1) ^ if value >= 0x80 { 0x1d } else { 0 }
  }

  entries
}

fn logarithm_table() -> [Logarithm; 256] {
  var entries: [Logarithm; 256] = [log_of_zero; 256]
  for exponent in 0..order { entries[powers[exponent]] = u16(exponent) }
  entries
}

fn multiplier_table() -> [Multiplier; 256] {
  var entries = [Multiplier { low: [0; 16], high: [0; 16] }; 256]
  for factor, edit entry in entries {
    for half in 0..16 {
      entry.low[half] = multiply(u8(factor), u8(half))
      entry.high[half] = multiply(u8(factor), u8(half << 4))
    }
  }

  entries
}

fn power_row_table() -> [[u8; 256]; 256] {
  var rows = [[u8(0); 256]; 256]
  for n in 0..256 {
    for exponent in 0..256 { rows[n][exponent] = power(n * exponent) }
  }

  rows
}

// Returns 2 to the power of the exponent, which may be negative.
pub fn power(exponent: Int) -> u8 {
  claim result == two_to(exponent)

  powers[exponent.floor_mod(order)]
}

pub inline fn multiply(a: u8, b: u8) -> u8 {
  claim result == times(a, b)

  powers[logarithms[a] + logarithms[b]]
}

pub fn divide(a: u8, b: u8) -> u8 {
  require b != 0

  claim times(result, b) == a

  proof division_is_undone(a, b)
  multiply(a, power(-Int(logarithms[b])))
}

// Adds `factor` times each term to the matching byte of `sums`.
pub simd fn add_multiple(edit sums: [u8], terms: [u8], factor: u8) {
  require sums.size == terms.size

  claim every i in 0..sums.size { sums[i] == (old sums)[i] ^ times(factor, terms[i]) }

  Multiplier { low, high } = multipliers[factor]
  for i, term in terms {
    proof halves_add_up(factor, term)
    sums[i] ^= low[term & 15] ^ high[term >> 4]
  }
}

// Returns the values at 2^0, 2^1, … of a polynomial whose highest coefficient comes first.
pub simd fn evaluate(coefficients: [u8], count: Size) -> List<u8> {
  require coefficients.size <= 256, count <= 256

  claim result.size == count
  claim every n in 0..count {
    result[n] == value(coefficients, coefficients.size, two_to(n))
  }

  var values = List<u8>()
  for first in 0..count by lanes {
    invariant values.size == first

    var sums = [u8(0); lanes]
    for i, coefficient in coefficients {
      invariant every k in 0..lanes { sums[k] == first_terms(coefficients, i, first + k) }

      Multiplier { low, high } = multipliers[coefficient]
      terms = power_rows[coefficients.size - 1 - i][first..first + lanes]
      for k in 0..lanes {
        invariant every j in 0..k { sums[j] == first_terms(coefficients, i + 1, first + j) }

        proof halves_add_up(coefficient, terms[k])
        proof one_more_term(coefficients, i, first + k)
        sums[k] ^= low[terms[k] & 15] ^ high[terms[k] >> 4]
      }
    }

    values.extend(sums[..min(lanes, count - first)])
  }

  values
}

// The value at x of the polynomial that the first `count` coefficients make, with the highest
// first.
pub spec fn value(coefficients: [u8], count: Int, x: u8) -> u8 {
  decreases count

  if count <= 0 { return 0 }
  times(value(coefficients, count - 1, x), x) ^ term(coefficients, count - 1)
}

// A polynomial's coefficients are zero outside its list.
pub spec fn term(coefficients: [u8], i: Int) -> u8 {
  if 0 <= i < coefficients.size { coefficients[i] } else { 0 }
}
