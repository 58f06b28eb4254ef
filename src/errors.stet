// Facts about a block's errors, for the proofs of the repair. Nothing here runs.
//
// The errors are what was added to each byte on the way, so most of them are zero. The repair sees
// only sums of them, each multiplied by some polynomial's value at its position's locator.
import ./field {
  associates, commutes, distributes, exponents_add, term, times, times_one, times_zero, two_to,
  value, zero_product,
}
import ./polynomial { horner_step, is_sum, quotient, values_add }

pub spec fn locator(errors: [u8], i: Int) -> u8 { two_to(errors.size - 1 - i) }

pub spec fn total(bytes: [u8]) -> u8 { value(bytes, bytes.size, 1) }

// How many of the first n bytes aren't zero.
pub spec fn weight(bytes: [u8], n: Int) -> Int {
  decreases n
  claim result >= 0

  if n <= 0 { 0 } else { weight(bytes, n - 1) + Int(term(bytes, n - 1) != 0) }
}

// Each error, times the value at its locator of p's first k coefficients.
pub spec fn scaled(errors: [u8], p: [u8], k: Int) -> [u8] {
  opaque

  claim result.size == errors.size
  claim every i in 0..errors.size {
    result[i] == times(errors[i], value(p, k, locator(errors, i)))
  }

  range_list(0, errors.size).map(i => times(term(errors, i), value(p, k, locator(errors, i))))
}

proof fn scaling_adds(error: u8, a: u8, factor: u8, b: u8) {
  claim times(error, a ^ times(factor, b)) == times(error, a) ^ times(factor, times(error, b))

  distributes(error, a, times(factor, b))
  associates(error, factor, b)
  associates(factor, error, b)
}

pub proof fn totals_add(errors: [u8], sum: [u8], p: [u8], factor: u8, q: [u8], shift: Int, k: Int) {
  require shift >= 0, is_sum(sum, p, factor, q, shift, k)

  spec whole = scaled(errors, sum, k)
  spec first = scaled(errors, p, k)
  spec second = scaled(errors, q, k - shift)
  claim total(whole) == total(first) ^ times(factor, total(second))

  prove every i in 0..errors.size { whole[i] == first[i] ^ times(factor, second[i]) } by {
    x = locator(errors, i)
    values_add(sum, p, factor, q, shift, k, x)
    scaling_adds(errors[i], value(p, k, x), factor, value(q, k - shift, x))
  }

  values_add(whole, first, factor, second, 0, errors.size, 1)
}

pub proof fn total_of_one(bytes: [u8], at: Int, n: Int) {
  require every i in 0..n { i == at or term(bytes, i) == 0 }
  decreases n
  claim value(bytes, n, 1) == if at < n { term(bytes, at) } else { 0 }

  if n > 0 {
    total_of_one(bytes, at, n - 1)
    times_one(value(bytes, n - 1, 1))
  }
}

pub proof fn total_of_nothing(errors: [u8], p: [u8], k: Int) {
  require k <= 0
  claim total(scaled(errors, p, k)) == 0

  prove every i in 0..errors.size { scaled(errors, p, k)[i] == 0 } by { times_zero(errors[i]) }

  total_of_one(scaled(errors, p, k), -1, errors.size)
}

// Each byte, times its own locator.
spec fn twisted(bytes: [u8]) -> [u8] {
  opaque

  claim result.size == bytes.size
  claim every i in 0..bytes.size { result[i] == times(bytes[i], locator(bytes, i)) }

  range_list(0, bytes.size).map(i => times(term(bytes, i), locator(bytes, i)))
}

proof fn twist_moves_on(bytes: [u8], k: Int, n: Int) {
  require 0 <= k <= bytes.size
  decreases k

  spec left = bytes.size - k
  claim value(twisted(bytes), k, two_to(n)) == times(value(bytes, k, two_to(n + 1)), two_to(left))

  if k > 0 {
    twist_moves_on(bytes, k - 1, n)
    so_far = value(bytes, k - 1, two_to(n + 1))
    distributes(two_to(left), times(so_far, two_to(n + 1)), term(bytes, k - 1))
    associates(so_far, two_to(left + 1), two_to(n))
    exponents_add(n + 1, left)
  }
}

proof fn next_syndrome(bytes: [u8], n: Int) {
  claim value(twisted(bytes), bytes.size, two_to(n)) == value(bytes, bytes.size, two_to(n + 1))

  twist_moves_on(bytes, bytes.size, n)
  times_one(value(bytes, bytes.size, two_to(n + 1)))
}

// Past the end of p, the totals are the syndromes of the scaled errors.
pub proof fn totals_are_syndromes(errors: [u8], p: [u8], k: Int, n: Int) {
  require n >= 0, every i in k..k + n { term(p, i) == 0 }
  decreases n
  claim total(scaled(errors, p, k + n)) == value(scaled(errors, p, k), errors.size, two_to(n))

  if n > 0 {
    totals_are_syndromes(errors, p, k + 1, n - 1)
    prove every i in 0..errors.size {
      scaled(errors, p, k + 1)[i] == twisted(scaled(errors, p, k))[i]
    } by {
      x = locator(errors, i)
      horner_step(p, k + 1, x)
      associates(errors[i], value(p, k, x), x)
    }

    next_syndrome(scaled(errors, p, k), n - 1)
  }
}

pub proof fn is_lighter(light: [u8], heavy: [u8], at: Int, n: Int) {
  require every i in 0..n { term(heavy, i) != 0 or term(light, i) == 0 }
  decreases n
  claim weight(light, n) + Int(at < n and term(light, at) == 0 and term(heavy, at) != 0)
    <= weight(heavy, n)

  if n > 0 { is_lighter(light, heavy, at, n - 1) }
}

// No `count` errors can make `count` syndromes all zero. The proof cancels them one at a time.
pub proof fn few_errors_show(errors: [u8], count: Int, at: Int) {
  spec size = errors.size

  require 0 <= at < size <= field.order, weight(errors, size) <= count
  require every n in 0..count { value(errors, size, two_to(n)) == 0 }
  decreases count

  claim errors[at] == 0

  if errors[at] != 0 {
    others = without(errors, at)
    prove every i in 0..size { (others[i] == 0) == (errors[i] == 0 or i == at) } by {
      zero_product(errors[i], locator(errors, i) ^ locator(errors, at))
      field.powers_differ(size - 1 - i, size - 1 - at)
    }

    is_lighter(others, errors, at, size)
    prove every n in 0..count - 1 { value(others, size, two_to(n)) == 0 } by {
      syndrome_without(errors, at, n)
    }

    prove every i in 0..size { others[i] == 0 } by { few_errors_show(others, count - 1, i) }
    total_of_one(errors, at, size)
    times_one(0)
  }
}

spec fn without(errors: [u8], at: Int) -> [u8] {
  opaque

  claim result.size == errors.size
  claim every i in 0..errors.size {
    result[i] == times(errors[i], locator(errors, i) ^ locator(errors, at))
  }

  range_list(0, errors.size)
    .map(i => times(term(errors, i), locator(errors, i) ^ locator(errors, at)))
}

proof fn syndrome_without(errors: [u8], at: Int, n: Int) {
  require value(errors, errors.size, two_to(n)) == 0, value(errors, errors.size, two_to(n + 1)) == 0
  claim value(without(errors, at), errors.size, two_to(n)) == 0

  x = locator(errors, at)
  prove every i in 0..errors.size {
    without(errors, at)[i] == twisted(errors)[i] ^ times(x, errors[i])
  } by {
    distributes(errors[i], locator(errors, i), x)
  }

  values_add(without(errors, at), twisted(errors), x, errors, 0, errors.size, two_to(n))
  next_syndrome(errors, n)
  times_zero(x)
}

// Whether the first `count` coefficients of `product` are those of p times the errors' syndromes.
pub spec fn is_product(product: [u8], errors: [u8], p: [u8], count: Int) -> Bool {
  every k in 0..count { term(product, k) == total(scaled(errors, p, k + 1)) }
}

// Each error's share of the value at x of the product's first k coefficients.
spec fn shares(errors: [u8], p: [u8], degree: Int, k: Int, x: u8) -> [u8] {
  opaque

  claim result.size == errors.size
  claim every i in 0..errors.size {
    result[i] == times(errors[i], value(quotient(p, degree, locator(errors, i)), k, x))
  }

  range_list(0, errors.size)
    .map(i => times(term(errors, i), value(quotient(p, degree, locator(errors, i)), k, x)))
}

proof fn shares_add_up(product: [u8], errors: [u8], p: [u8], degree: Int, k: Int, x: u8) {
  require 0 <= k <= degree, is_product(product, errors, p, degree)
  decreases k

  spec now = shares(errors, p, degree, k, x)
  claim value(product, k, x) == total(now)

  if k == 0 {
    total_of_one(now, -1, errors.size)
  } else {
    shares_add_up(product, errors, p, degree, k - 1, x)
    was = shares(errors, p, degree, k - 1, x)
    prove every i in 0..errors.size { now[i] == scaled(errors, p, k)[i] ^ times(x, was[i]) } by {
      left = quotient(p, degree, locator(errors, i))
      horner_step(left, k, x)
      commutes(x, value(left, k - 1, x))
      scaling_adds(errors[i], value(p, k, locator(errors, i)), x, value(left, k - 1, x))
    }

    values_add(now, scaled(errors, p, k), x, was, 0, errors.size, 1)
  }
}

// If every error's locator is a root of p, then at any one root, only that error has a share.
pub proof fn one_share(product: [u8], errors: [u8], p: [u8], degree: Int, at: Int) {
  spec x = locator(errors, at)

  require degree >= 0, 0 <= at < errors.size <= field.order, is_product(product, errors, p, degree)
  require value(p, degree + 1, x) == 0
  require every i in 0..errors.size {
    errors[i] == 0 or value(p, degree + 1, locator(errors, i)) == 0
  }

  claim value(product, degree, x) == times(errors[at], value(quotient(p, degree, x), degree, x))

  shares_add_up(product, errors, p, degree, degree, x)
  all = shares(errors, p, degree, degree, x)
  prove every i in 0..errors.size { i == at or all[i] == 0 } by {
    field.powers_differ(errors.size - 1 - i, errors.size - 1 - at)
    if errors[i] != 0 {
      polynomial.quotient_keeps_root(p, degree, locator(errors, i), x)
    }

    zero_product(errors[i], value(quotient(p, degree, locator(errors, i)), degree, x))
  }

  total_of_one(all, at, errors.size)
}
