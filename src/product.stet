// Multiplies out a sum of arctangents. The product of (n+i)^c over the terms has the sum as its
// angle, apart from full turns, and a negative c stands for a power of n-i.
import ./gaussian { Gaussian }
import ./terms { Term }

// How far a product that doesn't cancel may grow and still be worked out, so that it can be shown.
const spare_bits = 256

// Returns the product with its real factors divided out, or none if that's too large to work out,
// which only happens when its primes don't cancel.
//
// All the powers are raised together, from the coefficients' top bit down. Each partial product is
// then the whole formula with its coefficients halved and rounded, so if the primes cancel in the
// whole, less than one copy of each n+i is left in it. Coefficients of any size are therefore
// cheap.
pub fn reduced_product(terms: [Term]) -> Gaussian? {
  max_norm_bits = terms.sum(term => term.number().norm().magnitude.bit_length()) + spare_bits
  var product = Gaussian(1, 0)
  for bit in reverse 0..coefficient_bits(terms) {
    product = product.mul(product).mul(product_at_bit(terms, bit)).reduced()
    if product.norm().magnitude.bit_length() > max_norm_bits { return none }
  }

  product
}

// Returns how many bits the longest coefficient has.
pub fn coefficient_bits(terms: [Term]) -> Int {
  var most = 0
  for term in terms { most = max(most, term.coefficient.magnitude.bit_length()) }
  most
}

// Multiplies the numbers of the terms whose coefficients have this bit set.
fn product_at_bit(terms: [Term], bit: Int) -> Gaussian {
  require bit >= 0

  var product = Gaussian(1, 0)
  for term in terms {
    if term.coefficient.magnitude.has_bit(bit) { product = product.mul(term.signed_number()) }
  }

  product
}
