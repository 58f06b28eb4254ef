// Why the repair gives back the block that was sent: the locator's roots are just the damaged
// positions, and Forney's formula gives the error at each.
part of reed_solomon

// What `repair` works out first. The bytes that `arrived` have a zero for each unknown one.
spec fn describes(received: [u8?], arrived: [u8], unknown: [u8], syndromes: [u8]) -> Bool {
  size = received.size
  arrived.size == size
    and explains(arrived, syndromes)
    and unknown.size == unknown_count(received, size)
    and (every i in 0..size { arrived[i] == (received[i] else 0) })
    and every i in 0..size { received[i] is not none or unknown.has(two_to(size - 1 - i)) }
}

spec fn may_have_sent(sent: [u8], received: [u8?], check_size: Int) -> Bool {
  sent.size == received.size and is_block(sent, check_size) and damage(sent, received) <= check_size
}

spec fn difference(arrived: [u8], sent: [u8]) -> [u8] {
  opaque

  claim result.size == arrived.size
  claim every i in 0..arrived.size { result[i] == arrived[i] ^ term(sent, i) }

  range_list(0, arrived.size).map(i => term(arrived, i) ^ term(sent, i))
}

proof fn errors_are_few(
  sent: [u8],
  received: [u8?],
  arrived: [u8],
  unknown: [u8],
  syndromes: [u8],
  n: Int,
) {
  require describes(received, arrived, unknown, syndromes), 0 <= n <= received.size
  decreases n

  spec added = difference(arrived, sent)
  claim weight(added, n) <= unknown_count(received, n) + wrong_count(sent, received, n)
  claim weight(unmarked(added, unknown), n) <= wrong_count(sent, received, n)

  if n > 0 {
    errors_are_few(sent, received, arrived, unknown, syndromes, n - 1)
    prove if received[n - 1] == term(sent, n - 1) { added[n - 1] == 0 }
  }
}

proof fn difference_explains(sent: [u8], arrived: [u8], syndromes: [u8]) {
  require explains(arrived, syndromes), sent.size == arrived.size, is_block(sent, syndromes.size)

  spec added = difference(arrived, sent)
  claim explains(added, syndromes)

  prove every i in 0..sent.size { added[i] == arrived[i] ^ times(1, sent[i]) } by {
    field.times_one(sent[i])
  }

  prove every n in 0..syndromes.size { syndromes[n] == value(added, added.size, two_to(n)) } by {
    polynomial.values_add(added, arrived, 1, sent, 0, added.size, two_to(n))
  }
}

proof fn is_undamaged(received: [u8?], arrived: [u8], unknown: [u8], syndromes: [u8]) {
  require describes(received, arrived, unknown, syndromes),
    every n in 0..syndromes.size { syndromes[n] == 0 }
  claim damage(arrived, received) == unknown.size
  claim every sent: List<u8> {
    if may_have_sent(sent, received, syndromes.size) { arrived == sent }
  } by {
    difference_explains(sent, arrived, syndromes)
    errors_are_few(sent, received, arrived, unknown, syndromes, received.size)
    prove every i in 0..arrived.size { arrived[i] == sent[i] } by {
      errors.few_errors_show(difference(arrived, sent), syndromes.size, i)
    }
  }
}

proof fn locator_is_found(received: [u8?], arrived: [u8], unknown: [u8], syndromes: [u8]) {
  require describes(received, arrived, unknown, syndromes)
  claim every sent: List<u8> {
    if may_have_sent(sent, received, syndromes.size) {
      not is_needed((syndromes.size + unknown.size) / 2 + 1, syndromes, unknown)
    }
  } by {
    difference_explains(sent, arrived, syndromes)
    errors_are_few(sent, received, arrived, unknown, syndromes, received.size)
  }
}

proof fn counts_roots(values: [u8], p: [u8], degree: Int, end: Int) {
  require 0 <= degree < p.size, 0 <= end <= values.size
  require every n in 0..end { values[n] == value(p[..degree + 1], degree + 1, two_to(n)) }
  decreases end
  claim values[..end].count(each => each == 0) == polynomial.root_count(p, degree, end)

  if end > 0 { counts_roots(values, p, degree, end - 1) }
}

// Whether there's a root at each position where the received byte isn't the block's.
spec fn covers(p: [u8], degree: Int, block: [u8], received: [u8?]) -> Bool {
  every i in 0..received.size {
    received[i] == term(block, i) or value(p, degree + 1, two_to(received.size - 1 - i)) == 0
  }
}

proof fn damage_takes_roots(p: [u8], degree: Int, block: [u8], received: [u8?], n: Int) {
  require 0 <= n <= received.size, covers(p, degree, block, received)
  decreases n
  claim unknown_count(received, n) + wrong_count(block, received, n)
    <= polynomial.root_count(p, degree, received.size)
      - polynomial.root_count(p, degree, received.size - n)

  if n > 0 { damage_takes_roots(p, degree, block, received, n - 1) }
}

proof fn has_all_its_roots(
  found: Locator,
  degree: Int,
  received: [u8?],
  arrived: [u8],
  unknown: [u8],
  syndromes: [u8],
) {
  require describes(received, arrived, unknown, syndromes), is_needed(degree, syndromes, unknown)
  require found.fits(degree, syndromes, unknown), found.predicts(degree, syndromes.size)
  claim term(found.polynomial, 0) == 1
  claim every sent: List<u8> {
    if may_have_sent(sent, received, syndromes.size) {
      covers(found.polynomial, degree, sent, received)
        and polynomial.root_count(found.polynomial, degree, received.size) == degree
    }
  } by {
    added = difference(arrived, sent)
    difference_explains(sent, arrived, syndromes)
    errors_are_few(sent, received, arrived, unknown, syndromes, received.size)
    prove degree <= unknown.size + weight(unmarked(added, unknown), added.size)
    finds_every_error(found, degree, syndromes.size, added, syndromes, unknown)
    prove every i in 0..received.size {
      received[i] == term(sent, i)
        or value(found.polynomial, degree + 1, errors.locator(added, i)) == 0
    } by {
      prove scaled(added, found.polynomial, degree + 1)[i] == 0
      field.zero_product(added[i], value(found.polynomial, degree + 1, errors.locator(added, i)))
    }

    damage_takes_roots(found.polynomial, degree, sent, received, received.size)
    polynomial.few_roots(found.polynomial, degree, received.size)
  }
}

// Whether this is what Forney's formula makes of the byte whose locator is 2^exponent.
spec fn Locator.corrects(self, degree: Int, exponent: Int, was: u8, now: u8) -> Bool {
  x = two_to(exponent)
  if value(@polynomial, degree + 1, x) != 0 { return now == was }
  times(was ^ now, value(polynomial.quotient(@polynomial, degree, x), degree, x))
    == value(@product, degree, x)
}

proof fn forney(found: Locator, degree: Int, derivative: [u8], exponent: Int, size: Int) {
  spec x = two_to(exponent)
  spec numerator = value(found.product[..degree], degree, x)
  spec denominator = value(derivative, degree, x)

  require 0 <= degree <= max_block_size, 0 <= exponent < size <= max_block_size
  require term(found.polynomial, 0) == 1, value(found.polynomial, degree + 1, x) == 0
  require polynomial.root_count(found.polynomial, degree, size) == degree
  require polynomial.is_derivative(derivative, found.polynomial, degree)

  claim denominator != 0
  claim every was: u8 {
    every fraction: u8 {
      if times(fraction, denominator) == numerator {
        found.corrects(degree, exponent, was, was ^ times(x, fraction))
      }
    }
  }

  left = value(polynomial.quotient(found.polynomial, degree, x), degree, x)
  polynomial.root_is_simple(found.polynomial, degree, exponent, size)
  polynomial.derivative_is_quotient(derivative, found.polynomial, degree, degree, x)
  polynomial.prefix_value(found.product, degree, degree, x)
  field.zero_product(left, x)
  prove denominator == times(left, x)
  prove every fraction: u8 {
    times(times(x, fraction), left) == times(fraction, denominator)
  } by {
    field.associates(fraction, x, left)
  }
}

proof fn byte_is_repaired(now: u8, i: Int, found: Locator, degree: Int, sent: [u8], arrived: [u8]) {
  spec added = difference(arrived, sent)
  spec exponent = arrived.size - 1 - i

  require 0 <= i < arrived.size <= max_block_size, 0 <= degree, term(found.polynomial, 0) == 1
  require polynomial.root_count(found.polynomial, degree, arrived.size) == degree
  require is_product(found.product, added, found.polynomial, degree)
  require every k in 0..added.size {
    added[k] == 0 or value(found.polynomial, degree + 1, errors.locator(added, k)) == 0
  }

  require found.corrects(degree, exponent, arrived[i], now)

  claim now == term(sent, i)

  x = two_to(exponent)
  if value(found.polynomial, degree + 1, x) == 0 {
    left = value(polynomial.quotient(found.polynomial, degree, x), degree, x)
    errors.one_share(found.product, added, found.polynomial, degree, i)
    polynomial.root_is_simple(found.polynomial, degree, exponent, arrived.size)
    field.distributes(left, added[i], arrived[i] ^ now)
    field.zero_product(added[i] ^ (arrived[i] ^ now), left)
    prove added[i] == arrived[i] ^ now
  } else {
    prove added[i] == 0
  }
}

proof fn is_repaired(
  block: [u8],
  found: Locator,
  degree: Int,
  received: [u8?],
  arrived: [u8],
  unknown: [u8],
  syndromes: [u8],
) {
  spec size = received.size

  require describes(received, arrived, unknown, syndromes), block.size == size
  require found.fits(degree, syndromes, unknown)
  require polynomial.root_count(found.polynomial, degree, size) == degree
  require every i in 0..size { found.corrects(degree, size - 1 - i, arrived[i], block[i]) }

  claim damage(block, received) <= 2 * degree - unknown.size by {
    unfold found.fits(degree, syndromes, unknown)
    damage_takes_roots(found.polynomial, degree, block, received, size)
  }

  claim every sent: List<u8> {
    if may_have_sent(sent, received, syndromes.size)
        and covers(found.polynomial, degree, sent, received) {
      block == sent
    }
  } by {
    difference_explains(sent, arrived, syndromes)
    prove every i in 0..size { block[i] == sent[i] } by {
      byte_is_repaired(block[i], i, found, degree, sent, arrived)
    }
  }
}
