// Why a product that has grown too large can never come back to an axis or a diagonal.
//
// Each step squares the product and multiplies it by at most one of each n+i. Squaring a number
// whose parts share no factor leaves at most a 2 to divide out. So once the product is far larger
// than all the n+i together, the next one is too.
part of product

spec fn norm_product(terms: [Term]) -> Int {
  claim result > 0

  last = terms.last() else return 1
  norm_product(terms[..terms.size - 1]) * last.signed_value().norm()
}

// The two numbers are on one line through zero.
spec fn is_parallel(a: Complex, b: Complex) -> Bool { a.x * b.y == a.y * b.x }

// Every whole number on this number's line has a norm above the limit, apart from zero.
spec fn is_beyond(number: Complex, limit: Int) -> Bool {
  every other: Complex {
    if other.norm() > 0 and is_parallel(other, number) { other.norm() > limit }
  }
}

proof fn never_comes_back(terms: [Term], bit: Int, product: Complex, max_bits: Int) {
  require bit >= 0 and is_positive_multiple(halved_product(terms, bit), product)
  require bezout(product.x, product.y).gcd == 1
  require max_bits >= 0 and norm_product(terms) <= power(2, max_bits)
  require big.bit_size(product.norm()) > max_bits + 3
  claim not whole_product(terms).is_on_an_eighth()

  limit = 4 * norm_product(terms)
  big.bit_size_lower_bound(product.norm())
  big.power_of_two_is_monotonic(max_bits + 3, big.bit_size(product.norm()) - 1)
  starts_beyond(halved_product(terms, bit), product, limit)
  stays_beyond(terms, bit, limit)
  ends_at_the_whole(terms)
  eighths_are_near(whole_product(terms), limit)
}

proof fn eighths_are_near(number: Complex, limit: Int) {
  require is_beyond(number, limit) and limit >= 2
  claim not number.is_on_an_eighth()

  prove not is_parallel(Complex { x: 1, y: 0 }, number)
  prove not is_parallel(Complex { x: 0, y: 1 }, number)
  prove not is_parallel(Complex { x: 1, y: 1 }, number)
  prove not is_parallel(Complex { x: 1, y: -1 }, number)
}

proof fn starts_beyond(large: Complex, small: Complex, limit: Int) {
  require is_positive_multiple(large, small) and bezout(small.x, small.y).gcd == 1
  require small.norm() > limit
  claim is_beyond(large, limit)

  found = bezout(small.x, small.y)
  prove every other: Complex {
    if other.norm() > 0 and is_parallel(other, large) { other.norm() > limit }
  } by {
    multiples_are_parallel(other, large, small)
    none_much_smaller(other, small, found.a, found.b, 1)
  }
}

proof fn multiples_are_parallel(other: Complex, large: Complex, small: Complex) {
  require is_positive_multiple(large, small) and is_parallel(other, large)
  claim is_parallel(other, small)
}

proof fn stays_beyond(terms: [Term], bit: Int, limit: Int) {
  require bit >= 0 and limit == 4 * norm_product(terms)
  require is_beyond(halved_product(terms, bit), limit)
  claim is_beyond(halved_product(terms, 0), limit)

  if bit > 0 {
    square_and_multiply(terms, bit - 1)
    bit_product_is_small(terms, bit - 1)
    square_stays_beyond(halved_product(terms, bit), bit_product(terms, bit - 1), limit)
    stays_beyond(terms, bit - 1, limit)
  }
}

proof fn bit_product_is_small(terms: [Term], bit: Int) {
  require bit >= 0
  claim 0 < bit_product(terms, bit).norm() <= norm_product(terms)

  if terms.last() is some(last) {
    rest = terms[..terms.size - 1]
    bit_product_is_small(rest, bit)
    complex.norms_multiply(bit_product(rest, bit), last.signed_value())
  }
}

proof fn square_stays_beyond(number: Complex, factor: Complex, limit: Int) {
  require is_beyond(number, limit) and 0 < 4 * factor.norm() <= limit
  claim is_beyond(number.times(number).times(factor), limit)

  found = bezout(number.x, number.y)
  least = Complex { x: found.u, y: found.v }
  prove least.norm() > 0 and is_parallel(least, number)
  prove every other: Complex {
    if other.norm() > 0 and is_parallel(other, number.times(number).times(factor)) {
      other.norm() > limit
    }
  } by {
    turned = other.times(factor.conjugate())
    turning_back(other, least, found.gcd, factor)
    prove turned.norm() == other.norm() * factor.norm()
    square_is_nearly_least(turned, least, found.a, found.b)
  }
}

proof fn turning_back(other: Complex, least: Complex, scale: Int, factor: Complex) {
  require scale > 0
  require is_parallel(other, least.scaled(scale).times(least.scaled(scale)).times(factor))
  claim is_parallel(other.times(factor.conjugate()), least.times(least))

  (turned, square) = (other.times(factor.conjugate()), least.times(least))
  prove scale * scale * (turned.x * square.y - turned.y * square.x) == 0
}

// Cubing a * x + b * y = 1 shows that the square's parts share no factor but 2.
proof fn square_is_nearly_least(other: Complex, least: Complex, a: Int, b: Int) {
  require a * least.x + b * least.y == 1
  require other.norm() > 0 and is_parallel(other, least.times(least))
  claim least.norm() * least.norm() <= 4 * other.norm()

  Complex { x, y } = least
  square = least.times(least)
  c = 2 * a * a * a * x - 2 * b * b * b * y
  d = a * a * a * y + 3 * a * a * b * x + 3 * a * b * b * y + b * b * b * x

  // This is 2 * (a * x + b * y)^3, written out.
  prove c * square.x + d * square.y == 2
  none_much_smaller(other, square, c, d, 2)
}

// Any whole number on the same line, times `common`, is a whole multiple of `number`.
proof fn none_much_smaller(other: Complex, number: Complex, a: Int, b: Int, common: Int) {
  require a * number.x + b * number.y == common and 1 <= common <= 2
  require other.norm() > 0 and is_parallel(other, number)
  claim number.norm() <= common * common * other.norm()

  times = a * other.x + b * other.y
  prove common * common * other.norm() == times * times * number.norm()
  prove times * times >= 1
}
