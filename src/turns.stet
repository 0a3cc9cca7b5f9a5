// Counts the turns in a sum of arctangents, which its product can't show. No float is used: each
// angle is held between two fractions whose denominator is a power of two.
import big { Integer, power }
import ./integers { floor_div }
import ./product { coefficient_bits }
import ./series {
  Fraction, Interval, Length, angle_series, around, intervals_add, intervals_scale, is_near,
  is_near_at, near_from, powers_grow, quarter_pi_series, series, series_stays_between, series_term,
  sum_series,
}
import ./terms { Term }

part proofs/turns

// The angle lies from low / 2^bits to high / 2^bits, where the code that uses it knows the bits.
pub data Bounds { low: Integer, high: Integer }

pub spec fn Bounds.at(self, bits: Int) -> Interval {
  Interval { low: @low.value(), high: @high.value(), unit: power(2, bits) }
}

pub fn Bounds.add(self, other: Bounds) -> Bounds {
  claim every bits: Size { result.at(bits) == @at(bits).plus(other.at(bits)) }

  Bounds { low: @low.add(other.low), high: @high.add(other.high) }
}

pub fn Bounds.times(self, factor: Integer) -> Bounds {
  claim every bits: Size { result.at(bits) == @at(bits).times(factor.value()) }

  if factor.negative {
    Bounds { low: @high.mul(factor), high: @low.mul(factor) }
  } else {
    Bounds { low: @low.mul(factor), high: @high.mul(factor) }
  }
}

// Bounds atan(1/n) by its series, 1/n - 1/3n^3 + 1/5n^5 - ...
//
// Rounding a term down loses less than one unit. The terms shrink and alternate in sign, so all
// those that are left out add up to less than the first of them, which is below one unit too.
fn series_bounds(n: Integer, bits: Size) -> Bounds {
  require n.compare(Integer.from_int(1)) > 0
  claim every length: Length {
    if length.count >= bits { result.at(bits).contains(series(n.value(), length.count)) }
  }

  spec unit = power(2, bits)
  square = n.mul(n)
  var scaled = floor_div(Integer.from_int(1).shl(bits), n)
  var sum = Integer.from_int(0)
  var count = 0
  while not scaled.is_zero() {
    invariant 0 <= count <= bits and scaled.value() == unit / power(n.value(), 2 * count + 1)

    // Each term so far has lost less than one unit to rounding.
    invariant around(sum.value(), count, unit).contains(series(n.value(), count))

    proof one_more_term(n.value(), count, sum.value(), unit)
    proof next_power(n.value(), count, bits)
    term = floor_div(scaled, Integer.from_int(2 * count + 1))
    sum = if count % 2 == 0 { sum.add(term) } else { sum.sub(term) }
    scaled = floor_div(scaled, square)
    count += 1
  }

  proof the_rest_is_small(n.value(), count, sum.value(), unit)
  Bounds { low: sum.sub_int(count + 1), high: sum.add_int(count + 1) }
}

// pi/4 is atan(1/2) + atan(1/3), since (2+i)(3+i) = 5+5i and that sum is less than a turn.
fn quarter_pi_bounds(bits: Size) -> Bounds {
  claim every length: Length {
    if length.count >= bits { result.at(bits).contains(quarter_pi_series(length.count)) }
  }

  half = series_bounds(Integer.from_int(2), bits)
  third = series_bounds(Integer.from_int(3), bits)
  proof halves_and_thirds_add(half.at(bits), third.at(bits))
  half.add(third)
}

fn sum_bounds(terms: [Term], bits: Size) -> Bounds {
  claim every length: Length {
    if length.count >= bits { result.at(bits).contains(sum_series(terms, length.count)) }
  }

  var sum = Bounds { low: Integer.from_int(0), high: Integer.from_int(0) }
  for at, term in terms {
    invariant every length: Length {
      if length.count >= bits { sum.at(bits).contains(sum_series(terms[..at], length.count)) }
    }

    is_one = term.denominator.to_int() == 1
    angle = if is_one { quarter_pi_bounds(bits) } else { series_bounds(term.denominator, bits) }
    proof one_more_angle(terms, at, sum.at(bits), angle.at(bits))
    sum = sum.add(angle.times(term.coefficient))
  }

  sum
}

// Returns a whole number k such that the sum is less than pi/4 away from k * pi/4. So if the sum is
// a multiple of pi/4 at all, it's that one.
pub fn count_quarters(terms: [Term]) -> Integer {
  claim is_near(terms, result.value())

  var bits: Size = coefficient_bits(terms) + 32
  loop {
    (sum, quarter_pi) = (sum_bounds(terms, bits), quarter_pi_bounds(bits))
    if settled_count(sum, quarter_pi) is some(count) {
      prove every length: Length {
        if length.count >= bits { is_near_at(terms, count.value(), length.count) }
      } by {
        settled_is_near(terms, count.value(), length.count, sum, quarter_pi, bits)
      }

      proof near_from(terms, count.value(), Length { count: bits })
      return count
    }

    bits *= 2
  }
}

// A sum and a value of pi/4, as fractions of a unit of the bounds.
spec data Angles { sum: Int, quarter_pi: Int, denominator: Int }

spec fn Bounds.holds(self, numerator: Int, denominator: Int) -> Bool {
  denominator > 0 and @low.value() * denominator <= numerator <= @high.value() * denominator
}

// Guesses the count, and returns it only if the bounds leave no doubt about it.
fn settled_count(sum: Bounds, quarter_pi: Bounds) -> Integer? {
  claim every angles: Angles {
    if result is some(count)
        and sum.holds(angles.sum, angles.denominator)
        and quarter_pi.holds(angles.quarter_pi, angles.denominator) {
      (angles.sum - count.value() * angles.quarter_pi).abs() < angles.quarter_pi
    }
  }

  count = try sum.low.div_rounded(quarter_pi.low, :half_even)
  rest = sum.add(quarter_pi.times(count.neg()))
  is_settled = quarter_pi.low.neg().compare(rest.low) < 0 and rest.high.compare(quarter_pi.low) < 0
  if not is_settled { return none }
  prove every angles: Angles {
    if sum.holds(angles.sum, angles.denominator)
        and quarter_pi.holds(angles.quarter_pi, angles.denominator) {
      (angles.sum - count.value() * angles.quarter_pi).abs() < angles.quarter_pi
    }
  } by {
    count_fits(
      angles,
      count.value(),
      sum.low.value(),
      sum.high.value(),
      quarter_pi.low.value(),
      quarter_pi.high.value(),
    )
  }

  count
}

// Bounds numerator * pi / denominator minus the sum, all multiplied by the denominator.
pub fn shortfall_bounds(
  terms: [Term],
  numerator: Integer,
  denominator: Integer,
  bits: Size,
) -> Bounds {
  spec quarters = 4 * numerator.value()
  spec factor = -denominator.value()
  claim every length: Length {
    if length.count >= bits {
      result.at(bits).contains(
        quarter_pi_series(length.count)
          .times(quarters)
          .plus(sum_series(terms, length.count).times(factor))
      )
    }
  }

  (quarter_pi, sum) = (quarter_pi_bounds(bits), sum_bounds(terms, bits))
  proof sides_subtract(terms, quarter_pi.at(bits), quarters, sum.at(bits), factor)
  quarter_pi.times(numerator.mul_int(4)).add(sum.times(denominator.neg()))
}
