// Says exactly what a wrong formula's terms add up to.
import big { Integer }
import ./complex { Complex, is_positive_multiple }
import ./formula { Formula, PiFraction }
import ./gaussian { Gaussian }
import ./identity { split_turns }
import ./product { reduced_product, whole_product }
import ./series { is_near }
import ./terms { Term }
import ./turns { count_quarters }

// Stands for quarters * pi/4 plus the angle of `rest`, which is less than pi/4 either way.
pub data Angle { quarters: Integer, rest: Gaussian }

// A formula with its own sum, as it's shown and repaired. Only `exact_sum` can make one, so a sum
// is never taken for another formula's.
pub type ExactSum { pub readonly formula: read Formula, pub readonly angle: Angle }
  claim any nearest: Angle {
    nearest.is_sum_of(@formula.terms) and nearest.is_same_as(@angle)
  }

// Gives the sum from the left side if it's off by a unit fraction's arctangent, unless that side is
// 0, and otherwise from the nearest multiple of pi/4. Returns none if the product is too large to
// work out.
pub fn exact_sum(formula: Formula) -> ExactSum? {
  claim if result is some(sum) { sum.formula == formula }

  nearest = try from_nearest_multiple(formula.terms)
  ExactSum { formula, angle: nearest.restated_for(formula.claimed) }
}

// The whole product, turned clockwise by this many eighths. 1-i has the angle -pi/4.
spec fn turned_back(terms: [Term], eighths: Int) -> Complex {
  if eighths <= 0 { return whole_product(terms) }
  turned_back(terms, eighths - 1).times(Complex { x: 1, y: -1 })
}

// Turning the product back by the quarters leaves the angle of the rest.
spec fn Angle.is_sum_of(self, terms: [Term]) -> Bool {
  is_near(terms, @quarters.value())
    and is_positive_multiple(turned_back(terms, @quarters.value().floor_mod(8)), @rest.value())
}

// A sum that's almost halfway between two multiples of pi/4 may start from either.
fn from_nearest_multiple(terms: [Term]) -> Angle? {
  claim if result is some(angle) { angle.is_sum_of(terms) }

  var turned = try reduced_product(terms)
  quarters = count_quarters(terms)
  eighths = split_turns(quarters).eighths
  for done in 0..eighths {
    // The reduced product turns along with the whole one.
    invariant is_positive_multiple(turned_back(terms, done), turned.value())

    proof complex.multiples_turn_together(turned_back(terms, done), turned.value(), Complex {
      x: 1,
      y: -1,
    })

    turned = turned.mul(Gaussian(1, -1))
  }

  rest = turned.reduced()
  proof complex.multiples_chain(turned_back(terms, eighths), turned.value(), rest.value())
  Angle { quarters, rest }
}

// The angle is also quarters * pi/4 + sign * atan(1/2), since its rest gains the eighth of a turn
// that its multiple loses.
spec fn Angle.is_half_away(self, quarters: Int, sign: Int) -> Bool {
  @quarters.value() == quarters + sign
    and @rest.value().times(Complex { x: 1, y: sign }) == Complex { x: 2, y: sign }.scaled(2)
}

spec fn Angle.is_same_as(self, other: Angle) -> Bool {
  other == self or any sign in [1, -1] {
    @is_half_away(other.quarters.value(), sign) and other.rest.value() == Complex { x: 2, y: sign }
  }
}

// Only atan(1/2), which is above pi/8, takes a sum nearer to another multiple than to its left
// side. So no other unit fraction needs restating.
fn Angle.restated_for(self, claimed: PiFraction) -> Angle {
  claim @is_same_as(result)

  // It changes only to start from a left side other than 0, and does whenever it's atan(1/2) away.
  claim result == self
    or (claimed.equals_quarters(result.quarters.value()) and claimed.numerator.value() != 0)

  claim every sign in [1, -1] {
    quarters = @quarters.value() - sign
    if quarters != 0 and claimed.equals_quarters(quarters) and @is_half_away(quarters, sign) {
      result.quarters.value() == quarters
    }
  }

  if claimed.numerator.is_zero() { return self }
  for sign in [1, -1] {
    // pi/4 - atan(1/3) is atan(1/2).
    is_a_third = @rest.real.to_int() == 3 and @rest.imaginary.to_int() == -sign
    quarters = @quarters.sub_int(sign)
    if is_a_third and claimed.is_quarters(quarters) {
      return Angle { quarters, rest: Gaussian(2, sign) }
    }
  }

  self
}

pub Angle is Shown {
  fn text(self) -> Text {
    angle = "atan({@rest.imaginary.abs()}/{@rest.real})"
    is_subtracted = @rest.imaginary.negative
    if @quarters.is_zero() {
      return if is_subtracted { "-{angle}" } else { angle }
    }

    "{PiFraction.of_quarters(@quarters)} {if is_subtracted { "-" } else { "+" }} {angle}"
  }
}
