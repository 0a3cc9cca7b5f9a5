// Writes n+i as a product of given factors and their conjugates.
import ./complex { Complex, one }
import ./gaussian { Gaussian }

// A negative exponent stands for a power of the factor's conjugate, which has the opposite angle.
pub data Power { factor: Gaussian, exponent: Int }

pub spec fn product_of(powers: [Power]) -> Complex {
  last = powers.last() else return one()
  base = if last.exponent < 0 { last.factor.value().conjugate() } else { last.factor.value() }
  product_of(powers[..powers.size - 1]).times(base.raised(last.exponent.abs()))
}

pub type Factorization {
  pub readonly number: Gaussian,
  pub readonly unit: Gaussian,
  pub readonly powers: List<Power>,
}
  claim @unit.value().norm() == 1 and @unit.value().times(product_of(@powers)) == @number.value()

// Returns none if the factors don't account for the whole number.
pub fn factorize(number: Gaussian, factors: [Gaussian]) -> Factorization? {
  claim if result is some(found) { found.number == number }

  var rest = copy number, powers = List<Power>()
  for factor in factors {
    invariant rest.value().times(product_of(powers)) == number.value()

    var exponent = divide_out(edit rest, factor)
    if exponent == 0 { exponent = -divide_out(edit rest, factor.conjugate()) }
    spec base = if exponent < 0 { factor.value().conjugate() } else { factor.value() }
    proof complex.factors_regroup(rest.value(), base.raised(exponent.abs()), product_of(powers))
    if exponent != 0 { powers.push(Power { factor, exponent }) }
  }

  if rest.is_unit() { Factorization { number, unit: rest, powers } } else { none }
}

// Divides by the factor as often as it goes in, and returns how often that was.
fn divide_out(edit number: Gaussian, factor: Gaussian) -> Int {
  require not factor.is_unit() and not number.norm().is_zero()
  claim result >= 0 and number.value().times(factor.value().raised(result)) == (old number).value()

  var count = 0
  while number.divided_by(factor) is some(quotient) {
    proof complex.factors_regroup(quotient.value(), factor.value(), factor.value().raised(count))
    number = quotient
    count += 1
  }

  count
}

// Returns the right side of an equation such as 239+i = i(1+i)(3-2i)^4.
pub fn Factorization.product_text(self) -> Text {
  var text: Text = match "{@unit}" {
    "1" => ""
    "-1" => "-"
    else => "{@unit}"
  }

  for power in @powers {
    text.add("({if power.exponent < 0 { power.factor.conjugate() } else { power.factor }})")
    if power.exponent.abs() > 1 { text.add("^{power.exponent.abs()}") }
  }

  text
}
