// Bounds angles and their sums, to any precision. No float is used: each angle is held between two
// fractions whose denominator is a power of two.
import big { Integer, power }
import ./integers { floor_div }
import ./series {
  Interval, Length, angle_series, around, intervals_add, intervals_scale, powers_grow,
  quarter_pi_series, series, series_stays_between, series_term, sum_series,
}
import ./splitting { scaled_arctangent }
import ./terms { Term }

part proofs/bounds

// The angle lies from low / 2^bits to high / 2^bits, where the code that uses it knows the bits.
pub data Bounds { low: Integer, high: Integer }

pub spec fn Bounds.at(self, bits: Int) -> Interval {
  Interval { low: @low.value(), high: @high.value(), unit: power(2, bits) }
}

// The fraction, counted in units of the bounds, is within them.
pub spec fn Bounds.holds(self, numerator: Int, denominator: Int) -> Bool {
  denominator > 0 and @low.value() * denominator <= numerator <= @high.value() * denominator
}

pub fn Bounds.add(self, other: Bounds) -> Bounds {
  claim every bits: Size { result.at(bits) == @at(bits).plus(other.at(bits)) }

  Bounds { low: @low.add(other.low), high: @high.add(other.high) }
}

pub fn Bounds.times(self, factor: Integer) -> Bounds {
  claim every bits: Size { result.at(bits) == @at(bits).times(factor.value()) }

  if factor.negative {
    Bounds { low: @high.mul(factor), high: @low.mul(factor) }
  } else {
    Bounds { low: @low.mul(factor), high: @high.mul(factor) }
  }
}

// How a series is added up. Either way gives true bounds, and both are kept for their speed. Term
// by term is quicker for the few dozen bits that turns and errors usually need, and `discover` may
// count the turns of millions of sums. But its time grows with the square of the bits, so digits go
// by halves.
pub type Summing = term_by_term | by_halves

pub fn sum_bounds(terms: [Term], bits: Size, summing: Summing) -> Bounds {
  claim every length: Length {
    if length.count >= bits { result.at(bits).contains(sum_series(terms, length.count)) }
  }

  var sum = Bounds { low: Integer.from_int(0), high: Integer.from_int(0) }
  for at, term in terms {
    invariant every length: Length {
      if length.count >= bits { sum.at(bits).contains(sum_series(terms[..at], length.count)) }
    }

    angle = if term.denominator.to_int() == 1 {
      quarter_pi_bounds(bits, summing)
    } else {
      arctangent_bounds(term.denominator, bits, summing)
    }

    proof one_more_angle(terms, at, sum.at(bits), angle.at(bits))
    sum = sum.add(angle.times(term.coefficient))
  }

  sum
}

// pi/4 is atan(1/2) + atan(1/3), since (2+i)(3+i) = 5+5i and that sum is less than a turn.
pub fn quarter_pi_bounds(bits: Size, summing: Summing) -> Bounds {
  claim every length: Length {
    if length.count >= bits { result.at(bits).contains(quarter_pi_series(length.count)) }
  }

  half = arctangent_bounds(Integer.from_int(2), bits, summing)
  third = arctangent_bounds(Integer.from_int(3), bits, summing)
  proof halves_and_thirds_add(half.at(bits), third.at(bits))
  half.add(third)
}

// Bounds atan(1/n) by its series, 1/n - 1/3n^3 + 1/5n^5 - ...
fn arctangent_bounds(n: Integer, bits: Size, summing: Summing) -> Bounds {
  require n.compare(Integer.from_int(1)) > 0
  claim every length: Length {
    if length.count >= bits { result.at(bits).contains(series(n.value(), length.count)) }
  }

  match summing {
    :term_by_term => term_by_term_bounds(n, bits)
    :by_halves => {
      middle = scaled_arctangent(n, bits)
      Bounds { low: middle.sub_int(2), high: middle.add_int(2) }
    }
  }
}

// Rounding a term down loses less than one unit. The terms shrink and alternate in sign, so all
// those that are left out add up to less than the first of them, which is below one unit too.
fn term_by_term_bounds(n: Integer, bits: Size) -> Bounds {
  require n.compare(Integer.from_int(1)) > 0
  claim every length: Length {
    if length.count >= bits { result.at(bits).contains(series(n.value(), length.count)) }
  }

  spec unit = power(2, bits)
  square = n.mul(n)
  var scaled = floor_div(Integer.from_int(1).shl(bits), n)
  var sum = Integer.from_int(0)
  var count = 0
  while not scaled.is_zero() {
    invariant 0 <= count <= bits and scaled.value() == unit / power(n.value(), 2 * count + 1)

    // Each term so far has lost less than one unit to rounding.
    invariant around(sum.value(), count, unit).contains(series(n.value(), count))

    proof one_more_term(n.value(), count, sum.value(), unit)
    proof next_power(n.value(), count, bits)
    term = floor_div(scaled, Integer.from_int(2 * count + 1))
    sum = if count % 2 == 0 { sum.add(term) } else { sum.sub(term) }
    scaled = floor_div(scaled, square)
    count += 1
  }

  proof the_rest_is_small(n.value(), count, sum.value(), unit)
  Bounds { low: sum.sub_int(count + 1), high: sum.add_int(count + 1) }
}
