// Arctangents as mathematics, for stating claims. Nothing here is part of the program.
//
// A claim can't name a real number, so it speaks of the series 1/n - 1/3n^3 + 1/5n^5 - ..., cut off
// at some length. What's bounded at every length from some point on is bounded in the limit too,
// and that limit is atan(1/n).
import big { power }
import ./terms { Term }

part proofs/series

// An exact fraction, whose bottom is positive.
pub spec data Fraction { top: Int, bottom: Int }

pub spec fn Fraction.plus(self, other: Fraction) -> Fraction {
  Fraction { top: @top * other.bottom + other.top * @bottom, bottom: @bottom * other.bottom }
}

pub spec fn Fraction.times(self, factor: Int) -> Fraction {
  Fraction { top: @top * factor, bottom: @bottom }
}

// The numbers from low / unit to high / unit.
pub spec data Interval { low: Int, high: Int, unit: Int }

pub spec fn Interval.contains(self, x: Fraction) -> Bool {
  x.bottom > 0 and @low * x.bottom <= x.top * @unit <= @high * x.bottom
}

pub spec fn Interval.plus(self, other: Interval) -> Interval {
  Interval { low: @low + other.low, high: @high + other.high, unit: @unit }
}

pub spec fn Interval.times(self, factor: Int) -> Interval {
  (low, high) = if factor < 0 { (@high, @low) } else { (@low, @high) }
  Interval { low: low * factor, high: high * factor, unit: @unit }
}

pub spec fn around(middle: Int, radius: Int, unit: Int) -> Interval {
  Interval { low: middle - radius, high: middle + radius, unit }
}

// A number of terms of a series, with no limit on its size.
pub spec data Length { count: Int }

pub spec fn series_term(n: Int, index: Int) -> Fraction {
  Fraction {
    top: if index % 2 == 0 { 1 } else { -1 },
    bottom: (2 * index + 1) * power(n, 2 * index + 1),
  }
}

// The first `length` terms of the series for atan(1/n).
pub spec fn series(n: Int, length: Int) -> Fraction {
  if length <= 0 { return Fraction { top: 0, bottom: 1 } }
  series(n, length - 1).plus(series_term(n, length - 1))
}

// This is Euler's pi/4 = atan(1/2) + atan(1/3).
pub spec fn quarter_pi_series(length: Int) -> Fraction { series(2, length).plus(series(3, length)) }

// atan(1/1) is pi/4.
pub spec fn angle_series(n: Int, length: Int) -> Fraction {
  if n == 1 { quarter_pi_series(length) } else { series(n, length) }
}

// A sum of arctangents, with each one's series cut off at `length`.
pub spec fn sum_series(terms: [Term], length: Int) -> Fraction {
  last = terms.last() else return Fraction { top: 0, bottom: 1 }
  angle = angle_series(last.denominator.value(), length)
  sum_series(terms[..terms.size - 1], length).plus(angle.times(last.coefficient.value()))
}

// With each series cut off at `length`, the sum is less than pi/4 away from quarters * pi/4.
pub spec fn is_near_at(terms: [Term], quarters: Int, length: Int) -> Bool {
  (sum, quarter_pi) = (sum_series(terms, length), quarter_pi_series(length))
  gap = sum.plus(quarter_pi.times(-quarters))
  sum.bottom > 0 and quarter_pi.bottom > 0 and gap.top.abs() < quarter_pi.top * sum.bottom
}

// The sum of the arctangents themselves is at most pi/4 away from quarters * pi/4.
pub spec fn is_near(terms: [Term], quarters: Int) -> Bool {
  any start: Length { is_near_from(terms, quarters, start) }
}

pub spec fn is_near_from(terms: [Term], quarters: Int, start: Length) -> Bool {
  every length: Length {
    if length.count >= start.count { is_near_at(terms, quarters, length.count) }
  }
}
