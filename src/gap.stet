// Says how far a wrong formula is from the truth.
import big { Integer }
import ./formula { Formula, PiFraction }
import ./gaussian { Gaussian }
import ./identity { split_turns }
import ./product { coefficient_bits, reduced_product }
import ./terms { Term }
import ./turns { count_quarters, shortfall_bounds }

// Stands for quarters * pi/4 plus the angle of `rest`, which is less than pi/4 either way.
pub data ExactSum { quarters: Integer, rest: Gaussian }

// Returns none if the product is too large to work out.
pub fn exact_sum(terms: [Term]) -> ExactSum? {
  var rest = try reduced_product(terms)
  quarters = count_quarters(terms)
  for _ in 0..split_turns(quarters).eighths { rest = rest.mul(Gaussian(1, -1)) }
  ExactSum { quarters, rest: rest.reduced() }
}

pub ExactSum is Shown {
  fn text(self) -> Text {
    angle = "atan({@rest.imaginary.abs()}/{@rest.real})"
    is_subtracted = @rest.imaginary.negative
    if @quarters.is_zero() {
      return if is_subtracted { "-{angle}" } else { angle }
    }

    "{PiFraction.of_quarters(@quarters)} {if is_subtracted { "-" } else { "+" }} {angle}"
  }
}

// A number in scientific notation, with four digits of which the first isn't zero.
pub data Estimate { is_negative: Bool, digits: Text, exponent: Int }

pub fn Estimate.size_text(self) -> Text { "{@digits[..1]}.{@digits[1..]}e{@exponent}" }

// Returns the formula's fraction of pi minus its sum, however small that is. The formula has to be
// false, or no precision would be enough.
pub fn shortfall(formula: Formula) -> Estimate {
  PiFraction { numerator, denominator } = formula.claimed
  var bits: Size = coefficient_bits(formula.terms) + 64
  loop {
    bounds = shortfall_bounds(formula.terms, numerator, denominator, bits)
    width = bounds.high.sub(bounds.low)
    if width.mul_int(1_000_000_000).compare(bounds.low.abs()) < 0 {
      return estimate(bounds.low, denominator.shl(bits))
    }

    bits *= 2
  }
}

fn estimate(numerator: Integer, denominator: Integer) -> Estimate {
  require not numerator.is_zero() and denominator.sign() > 0

  // The quotient has at least five digits with this many places.
  places = denominator.decimal().size + 4
  scaled = numerator.abs().mul(Integer.from_int(10).pow(places))
  quotient = scaled.div_rounded(denominator, :down) else panic("the denominator is positive")
  digits = quotient.decimal()
  first_five = digits[..5].to_int() else panic("they're digits")

  // Rounding may carry into a fifth digit.
  rounded = "{(first_five + 5) / 10}"
  exponent = digits.size - 1 - places + rounded.size - 4
  Estimate { is_negative: numerator.negative, digits: rounded[..4], exponent }
}
