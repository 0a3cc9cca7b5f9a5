// Says how far a wrong formula is from the truth.
import big { Integer, power }
import ./bounds { Bounds, quarter_pi_bounds, sum_bounds }
import ./complex { Complex, is_positive_multiple }
import ./formula { Formula, PiFraction }
import ./gaussian { Gaussian }
import ./identity { split_turns }
import ./integers { floor_div }
import ./product { coefficient_bits, reduced_product, whole_product }
import ./series {
  Fraction, Interval, Length, ends_decide, intervals_add, intervals_scale, is_near,
  quarter_pi_series, sum_series,
}
import ./terms { Term }
import ./turns { count_quarters }

part proofs/gap

// Stands for quarters * pi/4 plus the angle of `rest`, which is less than pi/4 either way.
pub data ExactSum { quarters: Integer, rest: Gaussian }

// The whole product, turned clockwise by this many eighths. 1-i has the angle -pi/4.
pub spec fn turned_back(terms: [Term], eighths: Int) -> Complex {
  if eighths <= 0 { return whole_product(terms) }
  turned_back(terms, eighths - 1).times(Complex { x: 1, y: -1 })
}

// Returns none if the product is too large to work out.
pub fn exact_sum(terms: [Term]) -> ExactSum? {
  // Turning the product back by the quarters leaves the angle of the rest.
  claim if result is some(sum) {
    is_near(terms, sum.quarters.value())
      and is_positive_multiple(
        turned_back(terms, sum.quarters.value().floor_mod(8)),
        sum.rest.value(),
      )
  }

  var turned = try reduced_product(terms)
  quarters = count_quarters(terms)
  eighths = split_turns(quarters).eighths
  for done in 0..eighths {
    // The reduced product turns along with the whole one.
    invariant is_positive_multiple(turned_back(terms, done), turned.value())

    proof complex.multiples_turn_together(turned_back(terms, done), turned.value(), Complex {
      x: 1,
      y: -1,
    })

    turned = turned.mul(Gaussian(1, -1))
  }

  rest = turned.reduced()
  proof complex.multiples_chain(turned_back(terms, eighths), turned.value(), rest.value())
  ExactSum { quarters, rest }
}

// The sum is also quarters * pi/4 + sign * atan(1/2), since its rest gains the eighth of a turn
// that its multiple loses.
spec fn ExactSum.is_half_away(self, quarters: Int, sign: Int) -> Bool {
  @quarters.value() == quarters + sign
    and @rest.value().times(Complex { x: 1, y: sign }) == Complex { x: 2, y: sign }.scaled(2)
}

// Gives the sum from the left side if it's off by atan(1/2), unless that side is 0. No other unit
// fraction needs this, since a smaller one leaves the sum nearest to the left side already.
pub fn ExactSum.restated_for(self, claimed: PiFraction) -> ExactSum {
  // It's still the same sum, and it changes only to start from a left side other than 0.
  claim result == self or any sign in [1, -1] {
    @is_half_away(result.quarters.value(), sign)
      and result.rest.value() == Complex { x: 2, y: sign }
      and claimed.equals_quarters(result.quarters.value())
      and claimed.numerator.value() != 0
  }

  claim every sign in [1, -1] {
    quarters = @quarters.value() - sign
    if quarters != 0 and claimed.equals_quarters(quarters) and @is_half_away(quarters, sign) {
      result.quarters.value() == quarters
    }
  }

  if claimed.numerator.is_zero() { return self }
  for sign in [1, -1] {
    // pi/4 - atan(1/3) is atan(1/2).
    is_a_third = @rest.real.to_int() == 3 and @rest.imaginary.to_int() == -sign
    quarters = @quarters.sub_int(sign)
    if is_a_third and claimed.is_quarters(quarters) {
      return ExactSum { quarters, rest: Gaussian(2, sign) }
    }
  }

  self
}

pub ExactSum is Shown {
  fn text(self) -> Text {
    angle = "atan({@rest.imaginary.abs()}/{@rest.real})"
    is_subtracted = @rest.imaginary.negative
    if @quarters.is_zero() {
      return if is_subtracted { "-{angle}" } else { angle }
    }

    "{PiFraction.of_quarters(@quarters)} {if is_subtracted { "-" } else { "+" }} {angle}"
  }
}

// A number in scientific notation, whose size is digits / 1000 * 10^exponent.
pub data Estimate { is_negative: Bool, digits: Int, exponent: Int } where 1000 <= digits <= 9999

pub fn Estimate.size_text(self) -> Text {
  "{@digits / 1000}.{(@digits % 1000).zero_pad(3)}e{@exponent}"
}

// No other number of four digits is nearer to x. Below 1.000 they're ten times as close together.
spec fn Estimate.is_nearest_to(self, x: Fraction) -> Bool {
  // size / unit counts hundredths of the last digit. A power is 1 if its exponent is negative.
  size = (if @is_negative { -x.top } else { x.top }) * power(10, 5 - @exponent)
  unit = x.bottom * power(10, @exponent - 5)
  below = if @digits == 1000 { 5 } else { 50 }
  x.bottom > 0 and (100 * @digits - below) * unit <= size <= (100 * @digits + 50) * unit
}

// The formula's fraction of pi minus its sum, with each series cut off at `length`.
spec fn shortfall_series(formula: Formula, length: Int) -> Fraction {
  multiplied = multiplied_shortfall(formula, length)
  Fraction { top: multiplied.top, bottom: multiplied.bottom * formula.claimed.denominator.value() }
}

// The same, times the denominator of the fraction of pi.
spec fn multiplied_shortfall(formula: Formula, length: Int) -> Fraction {
  quarter_pi_series(length)
    .times(4 * formula.claimed.numerator.value())
    .plus(sum_series(formula.terms, length).times(-formula.claimed.denominator.value()))
}

spec fn Estimate.is_right_from(self, formula: Formula, start: Length) -> Bool {
  every length: Length {
    if length.count >= start.count { @is_nearest_to(shortfall_series(formula, length.count)) }
  }
}

// Returns the formula's fraction of pi minus its sum, however small that is. The formula has to be
// false, or no precision would be enough.
pub fn shortfall(formula: Formula) -> Estimate {
  // It has the true error's sign and nearest four digits, however close that is to halfway.
  claim any start: Length { result.is_right_from(formula, start) }

  PiFraction { numerator, denominator } = formula.claimed
  var bits: Size = coefficient_bits(formula.terms) + 64
  loop {
    bounds = shortfall_bounds(formula.terms, numerator, denominator, bits)
    unit = denominator.shl(bits)
    if bounds.low.sign() * bounds.high.sign() > 0 {
      rounded = estimate(bounds.low, unit)
      if rounded == estimate(bounds.high, unit) {
        proof ends_round_alike(rounded, formula, bounds.at(bits), Length { count: bits })
        return rounded
      }
    }

    // The error is near zero or halfway. It's irrational, so it isn't exactly either.
    bits *= 2
  }
}

// Bounds numerator * pi / denominator minus the sum, all multiplied by the denominator.
fn shortfall_bounds(terms: [Term], numerator: Integer, denominator: Integer, bits: Size) -> Bounds {
  spec quarters = 4 * numerator.value()
  spec factor = -denominator.value()
  claim every length: Length {
    if length.count >= bits {
      result.at(bits).contains(
        quarter_pi_series(length.count)
          .times(quarters)
          .plus(sum_series(terms, length.count).times(factor))
      )
    }
  }

  quarter_pi = quarter_pi_bounds(bits, :term_by_term)
  sum = sum_bounds(terms, bits, :term_by_term)
  proof sides_subtract(terms, quarter_pi.at(bits), quarters, sum.at(bits), factor)
  quarter_pi.times(numerator.mul_int(4)).add(sum.times(denominator.neg()))
}

fn estimate(numerator: Integer, denominator: Integer) -> Estimate {
  require not numerator.is_zero() and denominator.sign() > 0
  claim result.is_nearest_to(Fraction { top: numerator.value(), bottom: denominator.value() })

  // The quotient isn't zero with this many places.
  places = denominator.decimal().size
  exponent = shifted(numerator.abs(), denominator, places).decimal().size - 1 - places
  first_five = shifted(numerator.abs(), denominator, 4 - exponent).to_int() else panic("it's small")
  if not 10_000 <= first_five <= 99_999 { panic("the exponent leaves five digits") }

  // Rounding may carry into a fifth digit.
  (digits, carry) = if first_five < 99_995 { ((first_five + 5) / 10, 0) } else { (1000, 1) }
  rounded = Estimate { is_negative: numerator.negative, digits, exponent: exponent + carry }
  proof fifth_digit_decides(rounded, numerator.value(), denominator.value(), first_five, exponent)
  rounded
}

// Returns numerator / denominator * 10^places, rounded down. The places may be negative.
fn shifted(numerator: Integer, denominator: Integer, places: Int) -> Integer {
  spec top = numerator.value() * power(10, places)
  spec bottom = denominator.value() * power(10, -places)
  claim if denominator.value() > 0 {
    result.value() * bottom <= top < (result.value() + 1) * bottom
  }

  scale = Integer.from_int(10).pow(places.abs())
  if places < 0 { return floor_div(numerator, denominator.mul(scale)) }
  floor_div(numerator.mul(scale), denominator)
}
