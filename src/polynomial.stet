// Facts about polynomials over the field, for the proofs of the Reed-Solomon code. Nothing here
// runs.
import ./field {
  associates, commutes, distributes, term, times, times_one, times_zero, two_to, value,
  zero_product,
}

// Whether the first n coefficients of `sum` are p's, plus `factor` times q's moved along by
// `shift`.
pub spec fn is_sum(sum: [u8], p: [u8], factor: u8, q: [u8], shift: Int, n: Int) -> Bool {
  every i in 0..n {
    term(sum, i) == term(p, i) ^ times(factor, term(q, i - shift))
  }
}

pub proof fn horner_step(p: [u8], n: Int, x: u8) {
  claim value(p, n, x) == times(value(p, n - 1, x), x) ^ term(p, n - 1)

  times_zero(x)
}

proof fn steps_add(a: u8, next_a: u8, factor: u8, b: u8, next_b: u8, x: u8) {
  claim times(a ^ times(factor, b), x) ^ (next_a ^ times(factor, next_b))
    == (times(a, x) ^ next_a) ^ times(factor, times(b, x) ^ next_b)

  distributes(x, a, times(factor, b))
  distributes(factor, times(b, x), next_b)
  associates(factor, b, x)
  regroup(times(a, x), times(factor, times(b, x)), next_a, times(factor, next_b))
}

proof fn regroup(a: u8, b: u8, c: u8, d: u8) {
  claim (a ^ b) ^ (c ^ d) == (a ^ c) ^ (b ^ d) by bits
}

pub proof fn values_add(sum: [u8], p: [u8], factor: u8, q: [u8], shift: Int, n: Int, x: u8) {
  require shift >= 0, is_sum(sum, p, factor, q, shift, n)
  decreases n
  claim value(sum, n, x) == value(p, n, x) ^ times(factor, value(q, n - shift, x))

  if n <= 0 {
    times_zero(factor)
  } else {
    values_add(sum, p, factor, q, shift, n - 1, x)
    horner_step(sum, n, x)
    horner_step(p, n, x)
    horner_step(q, n - shift, x)
    steps_add(
      value(p, n - 1, x),
      term(p, n - 1),
      factor,
      value(q, n - 1 - shift, x),
      term(q, n - 1 - shift),
      x,
    )
    prove term(sum, n - 1) == term(p, n - 1) ^ times(factor, term(q, n - 1 - shift))
  }
}

pub proof fn same_terms(p: [u8], q: [u8], n: Int, x: u8) {
  require every i in 0..n { term(p, i) == term(q, i) }
  decreases n
  claim value(p, n, x) == value(q, n, x)

  if n > 0 { same_terms(p, q, n - 1, x) }
}

// Zeros at the end don't spoil a root.
pub proof fn root_stays(p: [u8], m: Int, n: Int, x: u8) {
  require m <= n, value(p, m, x) == 0, every i in m..n { term(p, i) == 0 }
  decreases n - m
  claim value(p, n, x) == 0

  if m < n {
    root_stays(p, m, n - 1, x)
    horner_step(p, n, x)
    times_zero(x)
  }
}

// Multiplying by (x + root) adds that root, and keeps the others.
pub proof fn gains_root(product: [u8], p: [u8], root: u8, n: Int, x: u8) {
  require is_sum(product, p, root, p, 1, n + 1), term(p, n) == 0
  require x == root or value(p, n, x) == 0
  claim value(product, n + 1, x) == 0

  values_add(product, p, root, p, 1, n + 1, x)
  horner_step(p, n + 1, x)
  commutes(root, value(p, n, x))
  times_zero(x)
  times_zero(root)
}
