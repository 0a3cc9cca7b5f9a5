// Counts the turns in a sum of arctangents, which its product can't show.
import big { Integer, power }
import ./bounds { Bounds, quarter_pi_bounds, sum_bounds }
import ./product { coefficient_bits }
import ./series { Length, is_near, is_near_at, near_from, quarter_pi_series, sum_series }
import ./terms { Term }

part proofs/turns

// Returns a whole number k such that the sum is less than pi/4 away from k * pi/4. So if the sum is
// a multiple of pi/4 at all, it's that one.
pub fn count_quarters(terms: [Term]) -> Integer {
  claim is_near(terms, result.value())

  var bits: Size = coefficient_bits(terms) + 32
  loop {
    sum = sum_bounds(terms, bits, :term_by_term)
    quarter_pi = quarter_pi_bounds(bits, :term_by_term)
    if settled_count(sum, quarter_pi) is some(count) {
      prove every length: Length {
        if length.count >= bits { is_near_at(terms, count.value(), length.count) }
      } by {
        settled_is_near(terms, count.value(), length.count, sum, quarter_pi, bits)
      }

      proof near_from(terms, count.value(), Length { count: bits })
      return count
    }

    bits *= 2
  }
}

// A sum and a value of pi/4, as fractions of a unit of the bounds.
spec data Angles { sum: Int, quarter_pi: Int, denominator: Int }

// Guesses the count, and returns it only if the bounds leave no doubt about it.
fn settled_count(sum: Bounds, quarter_pi: Bounds) -> Integer? {
  claim every angles: Angles {
    if result is some(count)
        and sum.holds(angles.sum, angles.denominator)
        and quarter_pi.holds(angles.quarter_pi, angles.denominator) {
      (angles.sum - count.value() * angles.quarter_pi).abs() < angles.quarter_pi
    }
  }

  count = try sum.low.div_rounded(quarter_pi.low, :half_even)
  rest = sum.add(quarter_pi.times(count.neg()))
  is_settled = quarter_pi.low.neg().compare(rest.low) < 0 and rest.high.compare(quarter_pi.low) < 0
  if not is_settled { return none }
  prove every angles: Angles {
    if sum.holds(angles.sum, angles.denominator)
        and quarter_pi.holds(angles.quarter_pi, angles.denominator) {
      (angles.sum - count.value() * angles.quarter_pi).abs() < angles.quarter_pi
    }
  } by {
    count_fits(
      angles,
      count.value(),
      sum.low.value(),
      sum.high.value(),
      quarter_pi.low.value(),
      quarter_pi.high.value(),
    )
  }

  count
}
