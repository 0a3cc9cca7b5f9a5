// Why raising all the powers together, a bit at a time, gives the whole product's angle.
part of product

// The whole product, with each coefficient halved this many times and rounded down.
spec fn halved_product(terms: [Term], halvings: Int) -> Complex {
  last = terms.last() else return one()
  exponent = last.coefficient.magnitude.value() / power(2, halvings)
  halved_product(terms[..terms.size - 1], halvings).times(last.signed_value().raised(exponent))
}

spec fn bit_product(terms: [Term], bit: Int) -> Complex {
  last = terms.last() else return one()
  before = bit_product(terms[..terms.size - 1], bit)
  has_bit = last.coefficient.magnitude.value() / power(2, bit) % 2 == 1
  if has_bit { before.times(last.signed_value()) } else { before }
}

proof fn starts_at_one(terms: [Term], bits: Int) {
  require bits >= 0
  require every term in terms { big.bit_size(term.coefficient.magnitude.value()) <= bits }
  claim halved_product(terms, bits) == one()
  claim is_positive_multiple(one(), one())

  complex.scaling_is_a_multiple(one(), 1)
  if terms.last() is some(last) {
    starts_at_one(terms[..terms.size - 1], bits)
    size = last.coefficient.magnitude.value()
    big.bit_size_upper_bound(size)
    big.power_of_two_is_monotonic(big.bit_size(size), bits)
  }
}

proof fn ends_at_the_whole(terms: [Term]) {
  claim halved_product(terms, 0) == whole_product(terms)

  if terms.size > 0 { ends_at_the_whole(terms[..terms.size - 1]) }
}

proof fn step_keeps_the_angle(terms: [Term], bit: Int, before: Complex, after: Complex) {
  require bit >= 0
  require is_positive_multiple(halved_product(terms, bit + 1), before)
  require is_positive_multiple(before.times(before).times(bit_product(terms, bit)), after)
  claim is_positive_multiple(halved_product(terms, bit), after)

  grown = before.times(before).times(bit_product(terms, bit))
  square_and_multiply(terms, bit)
  complex.multiples_multiply(halved_product(terms, bit + 1), before, bit_product(terms, bit))
  complex.multiples_chain(halved_product(terms, bit), grown, after)
}

proof fn square_and_multiply(terms: [Term], bit: Int) {
  require bit >= 0
  claim halved_product(terms, bit)
    == halved_product(terms, bit + 1)
      .times(halved_product(terms, bit + 1))
      .times(bit_product(terms, bit))

  if terms.last() is some(last) {
    rest = terms[..terms.size - 1]
    square_and_multiply(rest, bit)
    size = last.coefficient.magnitude.value()
    base = last.signed_value()
    half = size / power(2, bit + 1)
    big.division_by_product(size, power(2, bit), 2)
    complex.exponents_add(base, half, half)
    extra = if size / power(2, bit) % 2 == 1 { base } else { one() }
    prove base.raised(size / power(2, bit))
      == base.raised(half).times(base.raised(half)).times(extra)
    interleave(halved_product(rest, bit + 1), bit_product(rest, bit), base.raised(half), extra)
  }
}

proof fn interleave(a: Complex, b: Complex, c: Complex, d: Complex) {
  claim a.times(a).times(b).times(c.times(c).times(d))
    == a.times(c).times(a.times(c)).times(b.times(d))
}
