// A Reed-Solomon code over bytes. A block is its data and then its check bytes. Read as a
// polynomial with the highest coefficient first, it's zero at 2^0, 2^1, …, once for each check
// byte.
import ./field

pub const max_block_size = field.order

pub type Encoder { generator: List<u8> } where generator.size > 0

pub fn Encoder.new(check_size: Size) -> Encoder {
  Encoder { generator: product_of_factors(roots(check_size)) }
}

// Returns the data followed by its check bytes.
pub fn Encoder.encode(self, data: [u8]) -> List<u8> {
  require data.size + @generator.size - 1 <= max_block_size

  divisor = @generator[1..]

  // Long division leaves the remainder at the end, and the quotient where the data belongs.
  var block = copy data
  block.grow_by(divisor.size, 0)
  for i in 0..data.size {
    factor = block[i]
    field.add_multiple(edit block[i + 1..i + 1 + divisor.size], divisor, factor)
  }

  block[..data.size].copy_from(data)
  block
}

fn roots(check_size: Size) -> List<u8> { List.filled_by(check_size, i => field.power(i)) }

// Multiplies out (x + a)(x + b)…, with the highest coefficient first. The same list, read with the
// lowest first, is (1 + ax)(1 + bx)….
fn product_of_factors(constants: [u8]) -> List<u8> {
  var product = List.filled(constants.size + 1, u8(0))
  product[0] = 1
  for done, constant in constants {
    for i in reverse 0..=done { product[i + 1] ^= field.multiply(product[i], constant) }
  }

  product
}
