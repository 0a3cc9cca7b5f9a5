// Computes the digits of pi from an identity's own series. No float decides a digit: pi is held
// between two bounds, which are tightened until they agree in every place.
import big { Integer }
import ./identity { Identity }
import ./product { coefficient_bits }
import ./splitting { arctangent_bounds }
import ./terms { Term }
import ./turns { Bounds, floor_div }

pub type Places = Int where 0 <= it <= 10_000_000

// The series for atan(1/1) is too slow to use.
pub fn are_all_fast(terms: [Term]) -> Bool {
  terms.all(term => term.denominator.compare(Integer.from_int(1)) > 0)
}

// Returns pi times 10^places, rounded down. The spare bits only change how long that takes.
pub fn pi_digits(identity: Identity, places: Places, first_spare_bits: Size = 64) -> Integer {
  require are_all_fast(identity.terms) and first_spare_bits > 0

  // The sum is quarters * pi/4, so pi times 10^places is the sum times factor / divisor.
  factor = Integer.from_int(10).pow(places).mul_int(4 * identity.quarters.sign())
  divisor = identity.quarters.abs()
  needed_bits = factor.magnitude.bit_length() + coefficient_bits(identity.terms)
  var spare_bits = first_spare_bits
  loop {
    bits: Size = needed_bits + spare_bits
    scaled = fast_sum_bounds(identity.terms, bits).times(factor)
    low = floor_div(scaled.low.shr(bits), divisor)
    high = floor_div(scaled.high.shr(bits), divisor)
    if low.compare(high) == 0 { return low }

    // A run of nines or zeros follows the last place. It ends, since pi is irrational.
    spare_bits *= 2
  }
}

fn fast_sum_bounds(terms: [Term], bits: Size) -> Bounds {
  require are_all_fast(terms)

  var sum = Bounds { low: Integer.from_int(0), high: Integer.from_int(0) }
  for term in terms {
    angle = arctangent_bounds(term.denominator, bits)
    sum = sum.add(angle.times(term.coefficient))
  }

  sum
}
