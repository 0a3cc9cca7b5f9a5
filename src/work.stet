// Estimates the work of computing digits with a formula, by Lehmer's measure. Each term of the
// series for atan(1/n) gives 2 log10(n) more digits, so that series costs in proportion to
// 1/log10(n).
import big { Integer }
import math
import ./integers { log10 }
import ./terms { Term, coefficient_totals }

// This rules out NaN, which has no place in any order.
pub type Measure = F64 where it >= 0.0

// `discover` and `verify` quote the work for this many digits.
pub const quoted_digits = 1000

// This is the least common multiple of 1 to 62, which are all the exponents that a power can have.
const whole_share: i128 = 591_133_442_051_411_133_755_680_800

// Each denominator needs one series, unless its coefficients add up to zero. The series for
// atan(1/1) gains digits ever more slowly, so its measure is infinite.
//
// Measures that are equal as exact numbers are the same float, if their denominators fit in an Int.
// The series for b^k is 1/k of the work of the one for b, so those shares are added up as whole
// numbers for each base, and then the bases in a way that doesn't depend on their order.
pub fn measure(terms: [Term]) -> Measure {
  var shares = Map<Integer, i128>()
  for denominator, total in coefficient_totals(terms) {
    if total.is_zero() { continue }
    (base, exponent) = as_power(denominator)
    shares.get_or_insert(base, 0) += whole_share / exponent
  }

  math.exact_sum(shares.map((base, share) => F64(share) / F64(whole_share) / log10(base)))
}

// Returns the smallest base of which the number is a power, and the exponent. A number beyond an
// Int is never ranked, and is left as its own base.
fn as_power(number: Integer) -> (Integer, Int) {
  var base = number.to_int() else return (number, 1)
  var exponent = 1, degree = 2
  while degree < base.bit_width() {
    root = F64(base).pow(1.0 / F64(degree)).round().to_int() else panic("it's below the base")
    if root.checked_pow(degree) == base {
      base = root
      exponent *= degree
    } else {
      degree += if degree == 2 { 1 } else { 2 }  // No square is left, so no even power is.
    }
  }

  (Integer.from_int(base), exponent)
}

// Returns about how many terms of series give that many digits, or none if the measure is infinite.
pub fn estimate_term_count(measure: F64, digits: Size) -> Int? {
  (measure * F64(digits) / 2.0).round().to_int()
}
