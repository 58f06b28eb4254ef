// Facts about polynomials over the field, for the proofs of the Reed-Solomon code. Nothing here
// runs.
import ./field {
  associates, commutes, distributes, term, times, times_one, times_zero, two_to, value,
  zero_product,
}

// Whether the first n coefficients of `sum` are p's, plus `factor` times q's moved along by
// `shift`.
pub spec fn is_sum(sum: [u8], p: [u8], factor: u8, q: [u8], shift: Int, n: Int) -> Bool {
  every i in 0..n {
    term(sum, i) == term(p, i) ^ times(factor, term(q, i - shift))
  }
}

pub proof fn horner_step(p: [u8], n: Int, x: u8) {
  claim value(p, n, x) == times(value(p, n - 1, x), x) ^ term(p, n - 1)

  times_zero(x)
}

proof fn steps_add(a: u8, next_a: u8, factor: u8, b: u8, next_b: u8, x: u8) {
  claim times(a ^ times(factor, b), x) ^ (next_a ^ times(factor, next_b))
    == (times(a, x) ^ next_a) ^ times(factor, times(b, x) ^ next_b)

  distributes(x, a, times(factor, b))
  distributes(factor, times(b, x), next_b)
  associates(factor, b, x)
  regroup(times(a, x), times(factor, times(b, x)), next_a, times(factor, next_b))
}

proof fn regroup(a: u8, b: u8, c: u8, d: u8) {
  claim (a ^ b) ^ (c ^ d) == (a ^ c) ^ (b ^ d) by bits
}

pub proof fn values_add(sum: [u8], p: [u8], factor: u8, q: [u8], shift: Int, n: Int, x: u8) {
  require shift >= 0, is_sum(sum, p, factor, q, shift, n)
  decreases n
  claim value(sum, n, x) == value(p, n, x) ^ times(factor, value(q, n - shift, x))

  if n > 0 {
    values_add(sum, p, factor, q, shift, n - 1, x)
    horner_step(sum, n, x)
    steps_add(
      value(p, n - 1, x),
      term(p, n - 1),
      factor,
      value(q, n - 1 - shift, x),
      term(q, n - 1 - shift),
      x,
    )
  }
}

pub proof fn prefix_value(p: [u8], size: Int, n: Int, x: u8) {
  require 0 <= n <= size <= p.size
  decreases n
  claim value(p[..size], n, x) == value(p, n, x)

  if n > 0 { prefix_value(p, size, n - 1, x) }
}

// Zeros at the end don't spoil a root.
pub proof fn root_stays(p: [u8], m: Int, n: Int, x: u8) {
  require m <= n, value(p, m, x) == 0, every i in m..n { term(p, i) == 0 }
  decreases n - m
  claim value(p, n, x) == 0

  if m < n {
    root_stays(p, m, n - 1, x)
    times_zero(x)
  }
}

// Multiplying by (x + root) adds that root, and keeps the others.
pub proof fn gains_root(product: [u8], p: [u8], root: u8, n: Int, x: u8) {
  require is_sum(product, p, root, p, 1, n + 1), term(p, n) == 0
  require x == root or value(p, n, x) == 0
  claim value(product, n + 1, x) == 0

  values_add(product, p, root, p, 1, n + 1, x)
  horner_step(p, n + 1, x)
  commutes(root, value(p, n, x))
  times_zero(x)
  times_zero(root)
}

// The first n coefficients of what's left when p is divided by (x + root).
pub spec fn quotient(p: [u8], n: Int, root: u8) -> [u8] {
  opaque

  claim every k in 0..n { term(result, k) == value(p, k + 1, root) }

  range_list(0, n).map(k => value(p, k + 1, root))
}

proof fn division_step(at_x: u8, at_root: u8, left: u8, next: u8, root: u8, x: u8) {
  require at_x == at_root ^ times(left, x ^ root)
  claim times(at_x, x) ^ next
    == (times(at_root, root) ^ next) ^ times(times(left, x) ^ at_root, x ^ root)

  distributes(x ^ root, times(left, x), at_root)
  distributes(at_root, x, root)
  distributes(x, at_root, times(left, x ^ root))
  associates(left, x, x ^ root)
  associates(left, x ^ root, x)
  cancel(times(at_root, x), times(times(left, x ^ root), x), next, times(at_root, root))
}

proof fn cancel(a: u8, b: u8, c: u8, d: u8) { claim (a ^ b) ^ c == (d ^ c) ^ (b ^ (a ^ d)) by bits }

proof fn divides(p: [u8], degree: Int, k: Int, root: u8, x: u8) {
  require 0 <= k <= degree
  decreases k

  spec left = quotient(p, degree, root)
  claim value(p, k + 1, x) == value(p, k + 1, root) ^ times(value(left, k, x), x ^ root)

  horner_step(p, k + 1, x)
  if k == 0 {
    times_zero(x)
    times_zero(root)
    times_zero(x ^ root)
  } else {
    divides(p, degree, k - 1, root, x)
    division_step(value(p, k, x), value(p, k, root), value(left, k - 1, x), term(p, k), root, x)
  }
}

pub proof fn quotient_keeps_root(p: [u8], degree: Int, root: u8, other: u8) {
  require degree >= 0,
    root != other,
    value(p, degree + 1, root) == 0,
    value(p, degree + 1, other) == 0
  claim value(quotient(p, degree, root), degree, other) == 0

  divides(p, degree, degree, root, other)
  zero_product(value(quotient(p, degree, root), degree, other), other ^ root)
}

// How many of 2^0 up to 2^(end - 1) are roots.
pub spec fn root_count(p: [u8], degree: Int, end: Int) -> Int {
  decreases end

  if end <= 0 { return 0 }
  root_count(p, degree, end - 1) + Int(value(p, degree + 1, two_to(end - 1)) == 0)
}

proof fn quotient_keeps_roots(p: [u8], degree: Int, exponent: Int, end: Int) {
  spec root = two_to(exponent)
  spec left = quotient(p, degree, root)

  require degree >= 0,
    0 <= exponent < field.order,
    end <= field.order,
    value(p, degree + 1, root) == 0
  decreases end

  claim root_count(p, degree, end)
    <= root_count(left, degree - 1, end) + Int(exponent < end and value(left, degree, root) != 0)

  if end > 0 {
    quotient_keeps_roots(p, degree, exponent, end - 1)
    field.powers_differ(exponent, end - 1)
    if exponent != end - 1 and value(p, degree + 1, two_to(end - 1)) == 0 {
      quotient_keeps_root(p, degree, root, two_to(end - 1))
    }
  }
}

pub proof fn constant(p: [u8], x: u8) { claim value(p, 1, x) == term(p, 0) }

pub proof fn few_roots(p: [u8], degree: Int, end: Int) {
  require degree >= 0, 0 <= end <= field.order, term(p, 0) == 1
  decreases degree + end
  claim root_count(p, degree, end) <= degree

  if end > 0 {
    x = two_to(end - 1)
    constant(p, x)
    if value(p, degree + 1, x) == 0 {
      quotient_keeps_roots(p, degree, end - 1, end)
      few_roots(quotient(p, degree, x), degree - 1, end)
    } else {
      few_roots(p, degree, end - 1)
    }
  }
}

// If a polynomial has as many roots as it can, none of them is double.
pub proof fn root_is_simple(p: [u8], degree: Int, exponent: Int, end: Int) {
  spec root = two_to(exponent)

  require degree >= 0, 0 <= exponent < end <= field.order, term(p, 0) == 1
  require root_count(p, degree, end) == degree, value(p, degree + 1, root) == 0

  claim value(quotient(p, degree, root), degree, root) != 0

  constant(p, root)
  quotient_keeps_roots(p, degree, exponent, end)
  few_roots(quotient(p, degree, root), degree - 1, end)
}

// In this field, 1 + 1 is 0, so a derivative has just the odd terms.
pub spec fn is_derivative(derivative: [u8], p: [u8], degree: Int) -> Bool {
  every i in 0..degree {
    term(derivative, i) == if i % 2 == 0 { term(p, i + 1) } else { 0 }
  }
}

pub proof fn derivative_is_quotient(derivative: [u8], p: [u8], degree: Int, k: Int, x: u8) {
  require 0 <= k <= degree, is_derivative(derivative, p, degree)
  decreases k

  spec left = quotient(p, degree, x)
  claim times(value(left, k, x), x)
    == if k % 2 == 0 {
      value(derivative, k, x)
    } else {
      value(derivative, k, x) ^ value(p, k + 1, x)
    }

  if k > 0 {
    derivative_is_quotient(derivative, p, degree, k - 1, x)
    horner_step(left, k, x)
    horner_step(derivative, k, x)
    prove term(left, k - 1) == value(p, k, x)
    if k % 2 == 0 {
      prove value(left, k, x) == value(derivative, k - 1, x)
    } else {
      horner_step(p, k + 1, x)
      prove term(derivative, k - 1) == term(p, k)
      distributes(x, value(derivative, k - 1, x), value(p, k, x))
      regroup(
        times(value(derivative, k - 1, x), x),
        term(p, k),
        times(value(p, k, x), x),
        term(p, k),
      )
    }
  }
}
