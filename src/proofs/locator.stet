// Why Berlekamp-Massey finds the damage. The search doesn't know which errors were added to the
// block, so each fact here is about all the lists of errors that explain the syndromes.
part of reed_solomon

spec fn explains(added: [u8], syndromes: [u8]) -> Bool {
  added.size <= max_block_size
    and every n in 0..syndromes.size { syndromes[n] == value(added, added.size, two_to(n)) }
}

// The errors in bytes that weren't marked as unknown.
spec fn unmarked(added: [u8], unknown: [u8]) -> [u8] {
  opaque

  claim result.size == added.size
  claim every i in 0..added.size {
    result[i] == if unknown.has(errors.locator(added, i)) { 0 } else { added[i] }
  }

  range_list(0, added.size)
    .map(i => if unknown.has(errors.locator(added, i)) { u8(0) } else { term(added, i) })
}

// Whether it takes at least this many damaged bytes to explain the syndromes.
spec fn is_needed(count: Int, syndromes: [u8], unknown: [u8]) -> Bool {
  opaque
  every added: List<u8> {
    if explains(added, syndromes) {
      count <= unknown.size + weight(unmarked(added, unknown), added.size)
    }
  }
}

spec fn Locator.has_product(self, syndromes: [u8]) -> Bool {
  opaque
  every added: List<u8> {
    if explains(added, syndromes) { is_product(@product, added, @polynomial, syndromes.size) }
  }
}

// Whether the polynomial has at most this degree and at least these roots, and the product is
// right.
spec fn Locator.fits(self, degree: Int, syndromes: [u8], roots: [u8]) -> Bool {
  opaque
  0 <= degree <= syndromes.size
    and term(@polynomial, 0) == 1
    and (every i in degree + 1..syndromes.size + 1 { term(@polynomial, i) == 0 })
    and (every root in roots { value(@polynomial, degree + 1, root) == 0 })
    and @has_product(syndromes)
}

// Whether it predicts each syndrome up to `end` from the `degree` before it.
spec fn Locator.predicts(self, degree: Int, end: Int) -> Bool {
  every k in degree..end { term(@product, k) == 0 }
}

spec fn Locator.is_sum(
  self,
  first: Locator,
  factor: u8,
  second: Locator,
  shift: Int,
  top: Int,
) -> Bool {
  is_sum(@polynomial, first.polynomial, factor, second.polynomial, shift, top + 1)
    and is_sum(@product, first.product, factor, second.product, shift, top + 1)
}

proof fn search_starts(one: Locator, syndromes: [u8], unknown: [u8]) {
  require term(one.polynomial, 0) == 1,
    every i in 1..syndromes.size + 1 { term(one.polynomial, i) == 0 }
  require every k in 0..syndromes.size { term(one.product, k) == syndromes[k] }
  claim one.fits(0, syndromes, unknown[..0]), is_needed(unknown.size, syndromes, unknown)

  prove every added: List<u8> {
    if explains(added, syndromes) {
      is_product(one.product, added, one.polynomial, syndromes.size)
    }
  } by {
    prove every i in 0..added.size { scaled(added, one.polynomial, 1)[i] == added[i] } by {
      polynomial.constant(one.polynomial, errors.locator(added, i))
      field.times_one(added[i])
    }

    prove every k in 0..syndromes.size {
      total(scaled(added, one.polynomial, k + 1)) == syndromes[k]
    } by {
      errors.totals_are_syndromes(added, one.polynomial, 1, k)
    }
  }
}

proof fn sum_has_product(
  sum: Locator,
  first: Locator,
  factor: u8,
  second: Locator,
  shift: Int,
  syndromes: [u8],
) {
  require shift >= 0, sum.is_sum(first, factor, second, shift, syndromes.size)
  require first.has_product(syndromes), second.has_product(syndromes)
  claim sum.has_product(syndromes)

  prove every added: List<u8> {
    if explains(added, syndromes) {
      is_product(sum.product, added, sum.polynomial, syndromes.size)
    }
  } by {
    prove every k in 0..syndromes.size {
      term(sum.product, k) == total(scaled(added, sum.polynomial, k + 1))
    } by {
      errors.totals_add(
        added,
        sum.polynomial,
        first.polynomial,
        factor,
        second.polynomial,
        shift,
        k + 1,
      )
      if k < shift {
        errors.total_of_nothing(added, second.polynomial, k + 1 - shift)
      }
    }
  }
}

proof fn takes_in_unknown(
  now: Locator,
  before: Locator,
  done: Int,
  syndromes: [u8],
  unknown: [u8],
) {
  require 0 <= done < unknown.size <= syndromes.size, before.fits(done, syndromes, unknown[..done])
  require now.is_sum(before, unknown[done], before, 1, syndromes.size)
  claim now.fits(done + 1, syndromes, unknown[..done + 1])

  sum_has_product(now, before, unknown[done], before, 1, syndromes)
  field.times_zero(unknown[done])
  prove every i in 0..done + 1 { value(now.polynomial, done + 2, unknown[i]) == 0 } by {
    polynomial.gains_root(now.polynomial, before.polynomial, unknown[done], done + 1, unknown[i])
  }
}

// `grown` is the degree of the earlier polynomial, once it has been shifted.
proof fn correction_fits(
  now: Locator,
  before: Locator,
  degree: Int,
  factor: u8,
  earlier: Locator,
  grown: Int,
  shift: Int,
  syndromes: [u8],
  unknown: [u8],
) {
  require shift >= 1,
    grown <= syndromes.size,
    now.is_sum(before, factor, earlier, shift, syndromes.size)
  require before.fits(degree, syndromes, unknown), earlier.fits(grown - shift, syndromes, unknown)
  claim now.fits(max(degree, grown), syndromes, unknown)

  sum_has_product(now, before, factor, earlier, shift, syndromes)
  field.times_zero(factor)
  count = max(degree, grown) + 1
  prove every root in unknown { value(now.polynomial, count, root) == 0 } by {
    polynomial.values_add(
      now.polynomial, before.polynomial, factor, earlier.polynomial, shift, count, root,
    )
    polynomial.root_stays(before.polynomial, degree + 1, count, root)
    polynomial.root_stays(earlier.polynomial, grown - shift + 1, count - shift, root)
  }
}

proof fn correction_predicts(
  now: Locator,
  before: Locator,
  degree: Int,
  factor: u8,
  earlier: Locator,
  grown: Int,
  shift: Int,
  step: Int,
  top: Int,
) {
  require 0 <= degree,
    step < top,
    now.is_sum(before, factor, earlier, shift, top),
    before.predicts(degree, step)
  require if grown <= step {
    earlier.predicts(grown - shift, step - shift)
      and times(factor, term(earlier.product, step - shift)) == term(before.product, step)
  }

  claim now.predicts(max(degree, grown), step + 1)

  field.times_zero(factor)
}

// A polynomial that predicts a syndrome for each unmarked error has all the errors among its roots.
proof fn finds_every_error(
  found: Locator,
  degree: Int,
  end: Int,
  added: [u8],
  syndromes: [u8],
  unknown: [u8],
) {
  require explains(added, syndromes),
    found.fits(degree, syndromes, unknown),
    found.predicts(degree, end)
  require degree + weight(unmarked(added, unknown), added.size) <= end <= syndromes.size

  spec missed = scaled(added, found.polynomial, degree + 1)
  claim every i in 0..added.size { missed[i] == 0 }

  prove is_product(found.product, added, found.polynomial, syndromes.size)
  prove every i in 0..added.size { unmarked(added, unknown)[i] != 0 or missed[i] == 0 } by {
    field.zero_product(added[i], value(found.polynomial, degree + 1, errors.locator(added, i)))
  }

  prove every n in 0..end - degree { value(missed, added.size, two_to(n)) == 0 } by {
    errors.totals_are_syndromes(added, found.polynomial, degree + 1, n)
  }

  prove every i in 0..added.size { missed[i] == 0 } by {
    errors.few_errors_show(missed, end - degree, i)
  }
}

// So if it fails to predict one, there are more errors than it has predicted syndromes.
proof fn growth_is_needed(found: Locator, degree: Int, step: Int, syndromes: [u8], unknown: [u8]) {
  require degree <= step < syndromes.size, found.fits(degree, syndromes, unknown)
  require found.predicts(degree, step), term(found.product, step) != 0

  spec grown = step + 1 + unknown.size - degree
  claim is_needed(grown, syndromes, unknown)

  prove every added: List<u8> {
    if explains(added, syndromes) {
      grown <= unknown.size + weight(unmarked(added, unknown), added.size)
    }
  } by {
    finds_every_error(found, degree, step, added, syndromes, unknown)
    errors.totals_are_syndromes(added, found.polynomial, degree + 1, step - degree)
    polynomial.root_stays(
      scaled(added, found.polynomial, degree + 1),
      0,
      added.size,
      two_to(step - degree),
    )
  }
}
