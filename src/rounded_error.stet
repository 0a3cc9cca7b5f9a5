// Gives a wrong formula's error to four digits. The error is its fraction of pi minus its sum, so
// it's negative if the sum is too large.
import big { Integer, power }
import ./bounds { Bounds, quarter_pi_bounds, sum_bounds }
import ./formula { Formula, PiFraction }
import ./integers { floor_div }
import ./product { coefficient_bits }
import ./series {
  Fraction, Interval, Length, ends_decide, intervals_add, intervals_scale, quarter_pi_series,
  sum_series,
}
import ./terms { Term }

part proofs/rounded_error

// An error in scientific notation, whose size is digits / 1000 * 10^exponent.
pub data RoundedError { is_negative: Bool, digits: Int, exponent: Int } where 1000 <= digits <= 9999

pub fn RoundedError.size_text(self) -> Text {
  "{@digits / 1000}.{(@digits % 1000).zero_pad(3)}e{@exponent}"
}

// No other number of four digits is nearer to x. Below 1.000 they're ten times as close together.
spec fn RoundedError.is_nearest_to(self, x: Fraction) -> Bool {
  // size / unit counts hundredths of the last digit. A power is 1 if its exponent is negative.
  size = (if @is_negative { -x.top } else { x.top }) * power(10, 5 - @exponent)
  unit = x.bottom * power(10, @exponent - 5)
  below = if @digits == 1000 { 5 } else { 50 }
  x.bottom > 0 and (100 * @digits - below) * unit <= size <= (100 * @digits + 50) * unit
}

// The error, with each series cut off at `length`.
spec fn error_series(formula: Formula, length: Int) -> Fraction {
  multiplied = multiplied_error(formula, length)
  Fraction { top: multiplied.top, bottom: multiplied.bottom * formula.claimed.denominator.value() }
}

// The same, times the denominator of the fraction of pi.
spec fn multiplied_error(formula: Formula, length: Int) -> Fraction {
  quarter_pi_series(length)
    .times(4 * formula.claimed.numerator.value())
    .plus(sum_series(formula.terms, length).times(-formula.claimed.denominator.value()))
}

spec fn RoundedError.is_right_from(self, formula: Formula, start: Length) -> Bool {
  every length: Length {
    if length.count >= start.count { @is_nearest_to(error_series(formula, length.count)) }
  }
}

// The error may be of any size, but the formula has to be false, or no precision would be enough.
pub fn rounded_error(formula: Formula) -> RoundedError {
  // It has the true error's sign and nearest four digits, however close that is to halfway.
  claim any start: Length { result.is_right_from(formula, start) }

  PiFraction { numerator, denominator } = formula.claimed
  var bits: Size = coefficient_bits(formula.terms) + 64
  loop {
    bounds = error_bounds(formula.terms, numerator, denominator, bits)
    unit = denominator.shl(bits)
    if bounds.low.sign() * bounds.high.sign() > 0 {
      rounded = to_four_digits(bounds.low, unit)
      if rounded == to_four_digits(bounds.high, unit) {
        proof ends_round_alike(rounded, formula, bounds.at(bits), Length { count: bits })
        return rounded
      }
    }

    // The error is near zero or halfway. It's irrational, so it isn't exactly either.
    bits *= 2
  }
}

// Bounds numerator * pi / denominator minus the sum, all multiplied by the denominator.
fn error_bounds(terms: [Term], numerator: Integer, denominator: Integer, bits: Size) -> Bounds {
  spec quarters = 4 * numerator.value()
  spec factor = -denominator.value()
  claim every length: Length {
    if length.count >= bits {
      result.at(bits).contains(
        quarter_pi_series(length.count)
          .times(quarters)
          .plus(sum_series(terms, length.count).times(factor))
      )
    }
  }

  quarter_pi = quarter_pi_bounds(bits, :term_by_term)
  sum = sum_bounds(terms, bits, :term_by_term)
  proof sides_subtract(terms, quarter_pi.at(bits), quarters, sum.at(bits), factor)
  quarter_pi.times(numerator.mul_int(4)).add(sum.times(denominator.neg()))
}

fn to_four_digits(numerator: Integer, denominator: Integer) -> RoundedError {
  require not numerator.is_zero() and denominator.sign() > 0
  claim result.is_nearest_to(Fraction { top: numerator.value(), bottom: denominator.value() })

  // The quotient isn't zero with this many places.
  places = denominator.decimal().size
  exponent = shifted(numerator.abs(), denominator, places).decimal().size - 1 - places
  first_five = shifted(numerator.abs(), denominator, 4 - exponent).to_int() else panic("it's small")
  if not 10_000 <= first_five <= 99_999 { panic("the exponent leaves five digits") }

  // Rounding may carry into a fifth digit.
  (digits, carry) = if first_five < 99_995 { ((first_five + 5) / 10, 0) } else { (1000, 1) }
  rounded = RoundedError { is_negative: numerator.negative, digits, exponent: exponent + carry }
  proof fifth_digit_decides(rounded, numerator.value(), denominator.value(), first_five, exponent)
  rounded
}

// Returns numerator / denominator * 10^places, rounded down. The places may be negative.
fn shifted(numerator: Integer, denominator: Integer, places: Int) -> Integer {
  spec top = numerator.value() * power(10, places)
  spec bottom = denominator.value() * power(10, -places)
  claim if denominator.value() > 0 {
    result.value() * bottom <= top < (result.value() + 1) * bottom
  }

  scale = Integer.from_int(10).pow(places.abs())
  if places < 0 { return floor_div(numerator, denominator.mul(scale)) }
  floor_div(numerator.mul(scale), denominator)
}
