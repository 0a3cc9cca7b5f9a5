// The work of computing digits with a formula, by Lehmer's measure. Each term of the series for
// atan(1/n) gives 2 log10(n) more digits, so that series costs in proportion to 1/log10(n).
import big { Integer, power }
import math
import ./integers { floor_div }
import ./series { Length, series_term }
import ./terms { Term, coefficient_totals }

part proofs/work

// This rules out NaN, which has no place in any order.
pub type Measure = F64 where it >= 0.0

// This is the least common multiple of 1 to 62, which are all the exponents that a power can have.
const whole_share: i128 = 591_133_442_051_411_133_755_680_800

// Each denominator needs one series, unless its coefficients add up to zero. The series for
// atan(1/1) gains digits ever more slowly, so its measure is infinite.
//
// Measures that are equal as exact numbers are the same float, if their denominators fit in an Int.
// The series for b^k is 1/k of the work of the one for b, so those shares are added up as whole
// numbers for each base, and then the bases in a way that doesn't depend on their order.
pub fn measure(terms: [Term]) -> Measure {
  var shares = Map<Integer, i128>()
  for denominator, total in coefficient_totals(terms) {
    if total.is_zero() { continue }
    (base, exponent) = as_power(denominator)
    shares.get_or_insert(base, 0) += whole_share / exponent
  }

  math.exact_sum(shares.map((base, share) => F64(share) / F64(whole_share) / log10(base)))
}

// Returns the smallest base of which the number is a power, and the exponent. A number beyond an
// Int is never ranked, and is left as its own base.
fn as_power(number: Integer) -> (Integer, Int) {
  var base = number.to_int() else return (number, 1)
  var exponent = 1, degree = 2
  while degree < base.bit_width() {
    root = F64(base).pow(1.0 / F64(degree)).round().to_int() else panic("it's below the base")
    if root.checked_pow(degree) == base {
      base = root
      exponent *= degree
    } else {
      degree += if degree == 2 { 1 } else { 2 }  // No square is left, so no even power is.
    }
  }

  (Integer.from_int(base), exponent)
}

fn log10(number: Integer) -> F64 {
  // Only the top bits fit in a float.
  dropped = max(number.magnitude.bit_length() - 64, 0)
  top = number.shr(dropped).to_float() else panic("64 bits fit in a float")
  top.log10() + F64(dropped) * F64(2).log10()
}

// Returns about how many terms of series give that many digits, or none if the measure is infinite.
pub fn series_terms(measure: F64, digits: Size = 1000) -> Int? {
  (measure * F64(digits) / 2.0).round().to_int()
}

// Returns how many terms of one series add at least 1/scale to pi, or take that much away, in a
// formula for quarters * pi/4.
pub fn terms_reaching(term: Term, quarters: Integer, scale: Integer) -> Size {
  require term.denominator.compare(Integer.from_int(1)) > 0

  // The terms that are counted are just those with |c/f| / (j n^j) >= 1/scale, where f is
  // quarters/4.
  claim every index: Length {
    if index.count >= 0 and quarters.value() != 0 and scale.value() > 0 {
      j = 2 * index.count + 1
      (index.count < result)
        == (4 * term.coefficient.value().abs() * scale.value()
          >= quarters.value().abs() * (j * power(term.denominator.value(), j)))
    }
  }

  limit = floor_div(term.coefficient.abs().mul_int(4).mul(scale), quarters.abs())

  // Rounding the limit down loses no term, since j n^j is whole.
  proof rounding_keeps_whole_numbers(
    term.denominator.value(),
    4 * term.coefficient.value().abs() * scale.value(),
    quarters.value().abs(),
  )

  terms_down_to(term.denominator, limit)
}

// Returns how many terms of the series for atan(1/n) are at least 1/limit. Those are the odd j for
// which j n^j is at most the limit.
pub fn terms_down_to(n: Integer, limit: Integer) -> Size {
  require n.compare(Integer.from_int(1)) > 0
  claim every index: Length {
    if index.count >= 0 {
      (index.count < result) == (series_term(n.value(), index.count).bottom <= limit.value())
    }
  }

  // Floats only say where to start looking, and whole numbers decide.
  var count = guessed_terms(n, limit)
  while count > 0 and term_divisor(n, count - 1).compare(limit) > 0 { count -= 1 }
  while term_divisor(n, count).compare(limit) <= 0 {
    // The last term that was counted is within the limit.
    invariant count == 0 or series_term(n.value(), count - 1).bottom <= limit.value()

    count += 1
  }

  proof one_crossing(n.value(), count, limit.value())
  count
}

fn term_divisor(n: Integer, index: Size) -> Integer {
  claim result.value() == series_term(n.value(), index).bottom

  n.pow(2 * index + 1).mul_int(2 * index + 1)
}

// Solves j n^j = limit roughly, by taking for the first j what n^j = limit would give.
fn guessed_terms(n: Integer, limit: Integer) -> Size {
  if limit.compare(n) < 0 { return 0 }
  (digits, digits_per_power) = (log10(limit), log10(n))
  last_odd = (digits - (digits / digits_per_power).log10()) / digits_per_power
  ((last_odd + 1.0) / 2.0).to_int() else panic("it's below the limit's count of bits")
}
