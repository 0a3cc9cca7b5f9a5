// Multiplies out a sum of arctangents. The product of (n+i)^c over the terms has the sum as its
// angle, apart from full turns, and a negative c stands for a power of n-i.
import big { power }
import ./complex { Complex, is_positive_multiple, one }
import ./divisors { bezout }
import ./gaussian { Gaussian }
import ./terms { Term }

part proofs/giving_up, proofs/product

// The product as the textbook has it, with nothing divided out.
pub spec fn whole_product(terms: [Term]) -> Complex {
  last = terms.last() else return one()
  exponent = last.coefficient.value().abs()
  whole_product(terms[..terms.size - 1]).times(last.signed_value().raised(exponent))
}

// How far a product that doesn't cancel may grow and still be worked out, so that it can be shown.
const spare_bits = 256

// Returns the product with its real factors divided out, or none if that's too large to work out,
// which only happens when its primes don't cancel.
//
// All the powers are raised together, from the coefficients' top bit down. Each partial product is
// then the whole formula with its coefficients halved and rounded, so if the primes cancel in the
// whole, less than one copy of each n+i is left in it. Coefficients of any size are therefore
// cheap.
pub fn reduced_product(terms: [Term]) -> Gaussian? {
  claim if result is some(product) { is_positive_multiple(whole_product(terms), product.value()) }
  claim if result is none { not whole_product(terms).is_on_an_eighth() }

  needed_bits = norm_bits(terms)
  var product = Gaussian(1, 0)
  bits = coefficient_bits(terms)
  proof starts_at_one(terms, bits)
  for bit in reverse 0..bits {
    // The product so far has the angle of the formula that the higher bits make.
    invariant is_positive_multiple(halved_product(terms, bit), product.value())

    grown = product.mul(product).mul(product_at_bit(terms, bit))
    smallest = grown.reduced()
    proof step_keeps_the_angle(terms, bit, product.value(), smallest.value())
    product = smallest
    if product.norm().magnitude.bit_length() > needed_bits + spare_bits and product.is_reduced() {
      proof never_comes_back(terms, bit, product.value(), needed_bits)
      return none
    }
  }

  proof ends_at_the_whole(terms)
  product
}

// Returns enough bits for the norm of the product of each n+i, taken once.
fn norm_bits(terms: [Term]) -> Int {
  claim result >= 0 and norm_product(terms) <= power(2, result)

  var total = 0
  for term in terms {
    bits = term.signed_number().norm().magnitude.bit_length()
    proof big.exponents_add(2, total, bits)
    total += bits
  }

  total
}

// Returns how many bits the longest coefficient has.
pub fn coefficient_bits(terms: [Term]) -> Int {
  claim result >= 0
  claim every term in terms { big.bit_size(term.coefficient.magnitude.value()) <= result }

  var most = 0
  for term in terms { most = max(most, term.coefficient.magnitude.bit_length()) }
  most
}

// Multiplies the numbers of the terms whose coefficients have this bit set.
fn product_at_bit(terms: [Term], bit: Int) -> Gaussian {
  require bit >= 0
  claim result.value() == bit_product(terms, bit)

  var product = Gaussian(1, 0)
  for at, term in terms {
    invariant product.value() == bit_product(terms[..at], bit)

    if term.coefficient.magnitude.has_bit(bit) { product = product.mul(term.signed_number()) }
  }

  product
}
