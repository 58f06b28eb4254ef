// Why the encoder makes blocks: long division by the generator changes no value at its roots.
part of reed_solomon

spec fn is_generator(p: [u8], degree: Int) -> Bool {
  (every n in 0..degree { value(p, degree + 1, two_to(n)) == 0 })
    and every i in degree + 1..p.size { term(p, i) == 0 }
}

proof fn generator_grows(before: [u8], after: [u8], degree: Int) {
  require 0 <= degree, degree + 1 < before.size, after.size == before.size
  require is_generator(before, degree)
  require every k in 0..after.size {
    after[k]
      == if 0 < k <= degree + 1 {
        before[k] ^ times(two_to(degree), before[k - 1])
      } else {
        before[k]
      }
  }

  claim is_generator(after, degree + 1)

  prove every n in 0..degree + 1 { value(after, degree + 2, two_to(n)) == 0 } by {
    polynomial.gains_root(after, before, two_to(degree), degree + 1, two_to(n))
  }
}

// The division keeps its quotient where the remainder has zeros.
spec fn without_quotient(block: [u8], done: Int) -> [u8] {
  opaque

  claim result.size == block.size
  claim every i in 0..block.size {
    result[i] == if i < done { 0 } else { block[i] }
  }

  range_list(0, block.size).map(i => if i < done { u8(0) } else { term(block, i) })
}

spec fn is_remainder(block: [u8], done: Int, dividend: [u8], size: Int, check_size: Int) -> Bool {
  opaque
  every n in 0..check_size {
    value(without_quotient(block, done), size, two_to(n)) == value(dividend, size, two_to(n))
  }
}

proof fn division_goes_on(
  before: [u8],
  after: [u8],
  done: Int,
  dividend: [u8],
  size: Int,
  divisor: [u8],
  check_size: Int,
) {
  require 0 <= done,
    0 <= check_size,
    done + check_size < size <= before.size,
    after.size == before.size
  require is_generator([u8(1)] + divisor, check_size)
  require is_remainder(before, done, dividend, size, check_size)
  require every i in done + 1..size {
    after[i]
      == if i <= done + divisor.size {
        before[i] ^ times(before[done], divisor[i - done - 1])
      } else {
        before[i]
      }
  }

  claim is_remainder(after, done + 1, dividend, size, check_size)

  generator = [u8(1)] + divisor
  was = without_quotient(before, done)
  now = without_quotient(after, done + 1)
  field.times_zero(before[done])
  field.times_one(before[done])
  prove is_sum(now, was, before[done], generator, done, size)
  prove every n in 0..check_size { value(now, size, two_to(n)) == value(was, size, two_to(n)) } by {
    polynomial.values_add(now, was, before[done], generator, done, size, two_to(n))
    polynomial.root_stays(generator, check_size + 1, size - done, two_to(n))
  }
}

proof fn division_ends(remainder: [u8], dividend: [u8], block: [u8], check_size: Int) {
  spec data_size = block.size - check_size

  require 0 <= check_size <= block.size, block.size <= remainder.size, block.size <= dividend.size
  require is_remainder(remainder, data_size, dividend, block.size, check_size)
  require every i in 0..data_size { block[i] == dividend[i] }
  require every i in data_size..block.size { block[i] == remainder[i] and dividend[i] == 0 }

  claim is_block(block, check_size)

  left = without_quotient(remainder, data_size)

  prove every n in 0..check_size { value(block, block.size, two_to(n)) == 0 } by {
    polynomial.values_add(block, dividend, 1, left, 0, block.size, two_to(n))
    field.times_one(value(left, block.size, two_to(n)))
  }
}
