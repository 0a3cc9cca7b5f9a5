// Says how far a wrong formula is from the truth.
import big { Integer }
import ./complex { Complex, is_positive_multiple }
import ./formula { Formula, PiFraction }
import ./gaussian { Gaussian }
import ./identity { split_turns }
import ./product { coefficient_bits, reduced_product, whole_product }
import ./series { is_near }
import ./terms { Term }
import ./turns { count_quarters, shortfall_bounds }

// Stands for quarters * pi/4 plus the angle of `rest`, which is less than pi/4 either way.
pub data ExactSum { quarters: Integer, rest: Gaussian }

// The whole product, turned clockwise by this many eighths. 1-i has the angle -pi/4.
pub spec fn turned_back(terms: [Term], eighths: Int) -> Complex {
  if eighths <= 0 { return whole_product(terms) }
  turned_back(terms, eighths - 1).times(Complex { x: 1, y: -1 })
}

// Returns none if the product is too large to work out.
pub fn exact_sum(terms: [Term]) -> ExactSum? {
  // Turning the product back by the quarters leaves the angle of the rest.
  claim if result is some(sum) {
    is_near(terms, sum.quarters.value())
      and is_positive_multiple(
        turned_back(terms, sum.quarters.value().floor_mod(8)),
        sum.rest.value(),
      )
  }

  var turned = try reduced_product(terms)
  quarters = count_quarters(terms)
  eighths = split_turns(quarters).eighths
  for done in 0..eighths {
    // The reduced product turns along with the whole one.
    invariant is_positive_multiple(turned_back(terms, done), turned.value())

    proof complex.multiples_turn_together(turned_back(terms, done), turned.value(), Complex {
      x: 1,
      y: -1,
    })

    turned = turned.mul(Gaussian(1, -1))
  }

  rest = turned.reduced()
  proof complex.multiples_chain(turned_back(terms, eighths), turned.value(), rest.value())
  ExactSum { quarters, rest }
}

pub ExactSum is Shown {
  fn text(self) -> Text {
    angle = "atan({@rest.imaginary.abs()}/{@rest.real})"
    is_subtracted = @rest.imaginary.negative
    if @quarters.is_zero() {
      return if is_subtracted { "-{angle}" } else { angle }
    }

    "{PiFraction.of_quarters(@quarters)} {if is_subtracted { "-" } else { "+" }} {angle}"
  }
}

// A number in scientific notation, with four digits of which the first isn't zero.
pub data Estimate { is_negative: Bool, digits: Text, exponent: Int }

pub fn Estimate.size_text(self) -> Text { "{@digits[..1]}.{@digits[1..]}e{@exponent}" }

// Returns the formula's fraction of pi minus its sum, however small that is. The formula has to be
// false, or no precision would be enough.
pub fn shortfall(formula: Formula) -> Estimate {
  PiFraction { numerator, denominator } = formula.claimed
  var bits: Size = coefficient_bits(formula.terms) + 64
  loop {
    bounds = shortfall_bounds(formula.terms, numerator, denominator, bits)
    width = bounds.high.sub(bounds.low)
    if width.mul_int(1_000_000_000).compare(bounds.low.abs()) < 0 {
      return estimate(bounds.low, denominator.shl(bits))
    }

    bits *= 2
  }
}

fn estimate(numerator: Integer, denominator: Integer) -> Estimate {
  require not numerator.is_zero() and denominator.sign() > 0

  // The quotient has at least five digits with this many places.
  places = denominator.decimal().size + 4
  scaled = numerator.abs().mul(Integer.from_int(10).pow(places))
  quotient = scaled.div_rounded(denominator, :down) else panic("the denominator is positive")
  digits = quotient.decimal()
  first_five = digits[..5].to_int() else panic("they're digits")

  // Rounding may carry into a fifth digit.
  rounded = "{(first_five + 5) / 10}"
  exponent = digits.size - 1 - places + rounded.size - 4
  Estimate { is_negative: numerator.negative, digits: rounded[..4], exponent }
}
