// Says exactly what a wrong formula's terms add up to.
import big { Integer }
import ./complex { Complex, is_positive_multiple }
import ./formula { PiFraction }
import ./gaussian { Gaussian }
import ./identity { split_turns }
import ./product { reduced_product, whole_product }
import ./series { is_near }
import ./terms { Term }
import ./turns { count_quarters }

// Stands for quarters * pi/4 plus the angle of `rest`, which is less than pi/4 either way.
pub data ExactSum { quarters: Integer, rest: Gaussian }

// The whole product, turned clockwise by this many eighths. 1-i has the angle -pi/4.
pub spec fn turned_back(terms: [Term], eighths: Int) -> Complex {
  if eighths <= 0 { return whole_product(terms) }
  turned_back(terms, eighths - 1).times(Complex { x: 1, y: -1 })
}

// Returns none if the product is too large to work out.
pub fn exact_sum(terms: [Term]) -> ExactSum? {
  // Turning the product back by the quarters leaves the angle of the rest.
  claim if result is some(sum) {
    is_near(terms, sum.quarters.value())
      and is_positive_multiple(
        turned_back(terms, sum.quarters.value().floor_mod(8)),
        sum.rest.value(),
      )
  }

  var turned = try reduced_product(terms)
  quarters = count_quarters(terms)
  eighths = split_turns(quarters).eighths
  for done in 0..eighths {
    // The reduced product turns along with the whole one.
    invariant is_positive_multiple(turned_back(terms, done), turned.value())

    proof complex.multiples_turn_together(turned_back(terms, done), turned.value(), Complex {
      x: 1,
      y: -1,
    })

    turned = turned.mul(Gaussian(1, -1))
  }

  rest = turned.reduced()
  proof complex.multiples_chain(turned_back(terms, eighths), turned.value(), rest.value())
  ExactSum { quarters, rest }
}

// The sum is also quarters * pi/4 + sign * atan(1/2), since its rest gains the eighth of a turn
// that its multiple loses.
spec fn ExactSum.is_half_away(self, quarters: Int, sign: Int) -> Bool {
  @quarters.value() == quarters + sign
    and @rest.value().times(Complex { x: 1, y: sign }) == Complex { x: 2, y: sign }.scaled(2)
}

// Gives the sum from the left side if it's off by atan(1/2), unless that side is 0. No other unit
// fraction needs this, since a smaller one leaves the sum nearest to the left side already.
pub fn ExactSum.restated_for(self, claimed: PiFraction) -> ExactSum {
  // It's still the same sum, and it changes only to start from a left side other than 0.
  claim result == self or any sign in [1, -1] {
    @is_half_away(result.quarters.value(), sign)
      and result.rest.value() == Complex { x: 2, y: sign }
      and claimed.equals_quarters(result.quarters.value())
      and claimed.numerator.value() != 0
  }

  claim every sign in [1, -1] {
    quarters = @quarters.value() - sign
    if quarters != 0 and claimed.equals_quarters(quarters) and @is_half_away(quarters, sign) {
      result.quarters.value() == quarters
    }
  }

  if claimed.numerator.is_zero() { return self }
  for sign in [1, -1] {
    // pi/4 - atan(1/3) is atan(1/2).
    is_a_third = @rest.real.to_int() == 3 and @rest.imaginary.to_int() == -sign
    quarters = @quarters.sub_int(sign)
    if is_a_third and claimed.is_quarters(quarters) {
      return ExactSum { quarters, rest: Gaussian(2, sign) }
    }
  }

  self
}

pub ExactSum is Shown {
  fn text(self) -> Text {
    angle = "atan({@rest.imaginary.abs()}/{@rest.real})"
    is_subtracted = @rest.imaginary.negative
    if @quarters.is_zero() {
      return if is_subtracted { "-{angle}" } else { angle }
    }

    "{PiFraction.of_quarters(@quarters)} {if is_subtracted { "-" } else { "+" }} {angle}"
  }
}
