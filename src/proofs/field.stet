// The tables obey the laws of a field. Other proofs use just these laws, and never the tables.
part of field

pub spec fn times(a: u8, b: u8) -> u8 {
  opaque
  powers[logarithms[a] + logarithms[b]]
}

pub spec fn two_to(exponent: Int) -> u8 {
  opaque
  powers[exponent.floor_mod(order)]
}

fn doubled(a: u8) -> u8 {
  (a <<% 1) ^ if a >= 0x80 { 0x1d } else { 0 }
}

// The prover checks the tables an entry at a time.
proof fn power_entry(n: Int) {
  require 0 <= n < order
  claim powers[n] != 0, logarithms[powers[n]] == n, powers[n + order] == powers[n]
  claim powers[n + 1] == doubled(powers[n])
}

proof fn has_logarithm(a: u8) {
  claim if a != 0 { logarithms[a] < order and two_to(logarithms[a]) == a }
}

pub proof fn times_zero(a: u8) { claim times(a, 0) == 0, times(0, a) == 0 }

pub proof fn powers_differ(m: Int, n: Int) {
  claim two_to(m) != 0
  claim if 0 <= m < order and 0 <= n < order and m != n { two_to(m) != two_to(n) }

  power_entry(m.floor_mod(order))
  power_entry(n.floor_mod(order))
}

pub proof fn exponents_add(m: Int, n: Int) {
  claim times(two_to(m), two_to(n)) == two_to(m + n)

  power_entry(m.floor_mod(order))
  power_entry(n.floor_mod(order))
  power_entry((m + n).floor_mod(order))
}

pub proof fn commutes(a: u8, b: u8) { claim times(a, b) == times(b, a) }

pub proof fn times_one(a: u8) { claim two_to(0) == 1, times(a, 1) == a, times(1, a) == a }

pub proof fn zero_product(a: u8, b: u8) {
  claim (times(a, b) == 0) == (a == 0 or b == 0)

  has_logarithm(a)
  has_logarithm(b)
  times_zero(a)
  times_zero(b)
  exponents_add(logarithms[a], logarithms[b])
  powers_differ(logarithms[a] + logarithms[b], 0)
}

pub proof fn associates(a: u8, b: u8, c: u8) {
  claim times(times(a, b), c) == times(a, times(b, c))

  if a == 0 or b == 0 or c == 0 {
    zero_product(a, b)
  } else {
    has_logarithm(a)
    (i, j, k) = (Int(logarithms[a]), Int(logarithms[b]), Int(logarithms[c]))
    exponents_add(i, j)
    exponents_add(j, k)
    exponents_add(i + j, k)
    exponents_add(i, j + k)
  }
}

proof fn twice(a: u8) { claim times(two_to(1), a) == doubled(a) }

// Doubling distributes, bit by bit, and so doubling n times does.
proof fn power_distributes(n: Int, a: u8, b: u8) {
  require n >= 0
  decreases n
  claim times(two_to(n), a ^ b) == times(two_to(n), a) ^ times(two_to(n), b)

  if n == 0 {
    times_one(a)
    times_one(b)
    times_one(a ^ b)
  } else {
    power_distributes(n - 1, doubled(a), doubled(b))
    prove doubled(a ^ b) == doubled(a) ^ doubled(b) by bits
    prove every x: u8 { times(two_to(n), x) == times(two_to(n - 1), doubled(x)) } by {
      twice(x)
      exponents_add(n - 1, 1)
      associates(two_to(n - 1), two_to(1), x)
    }
  }
}

pub proof fn distributes(factor: u8, a: u8, b: u8) {
  claim times(factor, a ^ b) == times(factor, a) ^ times(factor, b)
  claim times(a ^ b, factor) == times(a, factor) ^ times(b, factor)

  if factor > 0 {
    has_logarithm(factor)
    power_distributes(logarithms[factor], a, b)
  }
}

proof fn division_is_undone(a: u8, b: u8) {
  require b != 0
  claim times(times(a, two_to(-Int(logarithms[b]))), b) == a

  has_logarithm(b)
  associates(a, two_to(-Int(logarithms[b])), b)
  exponents_add(-Int(logarithms[b]), logarithms[b])
  times_one(a)
}

fn has_every_product(entries: [Multiplier; 256]) -> Bool {
  every factor in 0..256 {
    every half in 0..16 {
      entries[factor].low[half] == multiply(u8(factor), u8(half))
        and entries[factor].high[half] == multiply(u8(factor), u8(16 * half))
    }
  }
}

proof fn multiplier_entry(entries: [Multiplier; 256], factor: Int, half: Int) {
  require has_every_product(entries), 0 <= factor < 256, 0 <= half < 16
  claim entries[factor].low[half] == times(u8(factor), u8(half))
  claim entries[factor].high[half] == times(u8(factor), u8(16 * half))
}

proof fn halves_add_up(factor: u8, term: u8) {
  claim multipliers[factor].low[term & 15] ^ multipliers[factor].high[term >> 4]
    == times(factor, term)

  multiplier_entry(multipliers, factor, term & 15)
  multiplier_entry(multipliers, factor, term >> 4)
  prove (term & 15) ^ u8(16 * (term >> 4)) == term by bits
  distributes(factor, term & 15, u8(16 * (term >> 4)))
}

fn has_nth_powers(n: u8) -> Bool {
  every exponent in 0..256 { power_rows[n][exponent] == powers[Int(n) * exponent % order] }
}

proof fn power_row_is_right(n: u8) { claim has_nth_powers(n) }

// What the first `count` terms of the whole polynomial add up to, at 2^n.
spec fn first_terms(coefficients: [u8], count: Int, n: Int) -> u8 {
  opaque

  claim if count == 0 { result == 0 } by { times_zero(two_to((coefficients.size - count) * n)) }
  claim if count == coefficients.size { result == value(coefficients, count, two_to(n)) } by {
    times_one(value(coefficients, count, two_to(n)))
  }

  times(value(coefficients, count, two_to(n)), two_to((coefficients.size - count) * n))
}

proof fn one_more_term(coefficients: [u8], i: Int, n: Int) {
  require 0 <= i < coefficients.size <= 256, 0 <= n < 256

  spec left = coefficients.size - 1 - i
  claim first_terms(coefficients, i + 1, n)
    == first_terms(coefficients, i, n) ^ times(coefficients[i], power_rows[left][n])
  power_row_is_right(u8(left))
  so_far = value(coefficients, i, two_to(n))
  distributes(two_to(left * n), times(so_far, two_to(n)), coefficients[i])
  associates(so_far, two_to(n), two_to(left * n))
  exponents_add(n, left * n)
}
