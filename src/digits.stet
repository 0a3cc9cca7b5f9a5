// Computes the digits of pi from an identity's own series. No float decides a digit: pi is held
// between two bounds, which are tightened until they agree in every place.
import big { Integer, power }
import ./bounds { Bounds, sum_bounds }
import ./identity { Identity }
import ./integers { floor_div }
import ./product { coefficient_bits }
import ./series { Fraction, Interval, Length, ends_decide, intervals_scale, sum_series }
import ./terms { Term }

part proofs/digits

pub type Places = Int where 0 <= it <= 10_000_000

// The series for atan(1/1) is too slow to use.
pub fn are_all_fast(terms: [Term]) -> Bool {
  terms.all(term => term.denominator.compare(Integer.from_int(1)) > 0)
}

// A sum for quarters * pi/4 gives pi as 4 * sum / quarters. That times 10^places is at least
// `digits`, and less than one more.
pub spec fn cuts_off_to(sum: Fraction, quarters: Int, places: Int, digits: Int) -> Bool {
  top = sum.top * (if quarters < 0 { -4 } else { 4 }) * power(10, places)
  bottom = sum.bottom * quarters.abs()
  bottom > 0 and digits * bottom <= top < (digits + 1) * bottom
}

// The identity's series give these digits at every length from some point on, and so pi has them.
pub spec fn gives_digits(identity: Identity, places: Int, digits: Int) -> Bool {
  any start: Length { gives_digits_from(identity, places, digits, start) }
}

pub spec fn gives_digits_from(identity: Identity, places: Int, digits: Int, start: Length) -> Bool {
  every length: Length {
    if length.count >= start.count {
      cuts_off_to(
        sum_series(identity.terms, length.count),
        identity.quarters.value(),
        places,
        digits,
      )
    }
  }
}

// Returns pi times 10^places, rounded down. Only tests set `first_spare_bits`, so that the first
// bounds are too loose and have to be tightened. It changes nothing but how long that takes.
pub fn pi_digits(identity: Identity, places: Places, first_spare_bits: Size = 64) -> Integer {
  require are_all_fast(identity.terms) and first_spare_bits > 0
  claim gives_digits(identity, places, result.value())

  // The sum is quarters * pi/4, so pi times 10^places is the sum times factor / divisor.
  factor = Integer.from_int(10).pow(places).mul_int(4 * identity.quarters.sign())
  divisor = identity.quarters.abs()
  needed_bits = factor.magnitude.bit_length() + coefficient_bits(identity.terms)
  var spare_bits = first_spare_bits
  loop {
    bits: Size = needed_bits + spare_bits
    sum = sum_bounds(identity.terms, bits, :by_halves)
    if settled_floor(sum.times(factor), bits, divisor) is some(digits) {
      proof bounds_give_digits(identity, places, digits.value(), sum.at(bits), Length {
        count: bits,
      })

      return digits
    }

    // A run of nines or zeros follows the last place. It ends, since pi is irrational.
    spare_bits *= 2
  }
}

// Divides both bounds and rounds them down, and returns the quotient only if they agree on it.
fn settled_floor(bounds: Bounds, bits: Size, divisor: Integer) -> Integer? {
  claim if result is some(floor) and divisor.value() > 0 {
    is_within_one(bounds.at(bits), floor.value(), divisor.value())
  }

  low = floor_div(bounds.low.shr(bits), divisor)
  high = floor_div(bounds.high.shr(bits), divisor)
  if low.compare(high) == 0 { low } else { none }
}
