// Decides what a sum of arctangents adds up to. Only this module can make an Identity, so whatever
// is shown as a formula for pi has been through `evaluate`.
import big { Integer }
import ./complex
import ./product { reduced_product, whole_product }
import ./series { is_near }
import ./terms { Term, coefficient_totals }
import ./turns { count_quarters }

// The sum is exactly `quarters` times pi/4. The product says so apart from full turns, and the
// series leave no room for one.
pub spec fn adds_up_to(terms: [Term], quarters: Int) -> Bool {
  whole_product(terms).lies_at(quarters) and is_near(terms, quarters)
}

// A sum of arctangents that's exactly `quarters` times pi/4.
pub type Identity { pub readonly terms: List<Term>, pub readonly quarters: Integer }
  claim @quarters.value() != 0
  claim adds_up_to(@terms, @quarters.value())

// No sum adds up to two multiples, so an Identity for pi/4 rules out both 9pi/4 and zero.
pub proof fn only_one_multiple(terms: [Term], a: Int, b: Int) {
  require adds_up_to(terms, a) and adds_up_to(terms, b)
  claim a == b

  series.near_multiples_are_neighbors(terms, a, b)

  // They differ by whole turns, and yet by less than two eighths.
  prove a.floor_mod(8) == b.floor_mod(8)
}

pub type Value =
  | multiple_of_pi(Identity)
  | zero
  | uncanceled  // Some prime is left over, so the sum is no fraction of pi at all.

pub fn evaluate(terms: [Term]) -> Value {
  claim if result is :multiple_of_pi(identity) { identity.terms == terms }
  claim if result is :zero { adds_up_to(terms, 0) }
  claim (result is :uncanceled) == not whole_product(terms).is_on_an_eighth()

  product = reduced_product(terms) else return :uncanceled

  // Dividing out real factors moves the product neither onto an eighth nor off one.
  prove every eighth in 0..8 {
    whole_product(terms).lies_at(eighth) == product.value().lies_at(eighth)
  } by {
    // The whole product is a positive multiple of the reduced one.
    complex.multiples_lie_together(whole_product(terms), product.value(), eighth)
  }

  eighth = product.eighth() else return :uncanceled
  quarters = count_quarters(terms)
  if split_turns(quarters).eighths != eighth { panic("the product and the bounds disagree") }
  if quarters.is_zero() { return :zero }
  :multiple_of_pi(Identity { terms: copy terms, quarters })
}

// Returns the same sum with one term for each denominator, from the smallest up, and with none for
// those whose coefficients add up to zero. Like any Identity, it's verified.
pub fn Identity.collected(self) -> Identity {
  var terms = List<Term>()
  for denominator, coefficient in coefficient_totals(@terms) {
    if not coefficient.is_zero() { terms.push(Term { coefficient, denominator }) }
  }

  terms.sort_with((a, b) => a.denominator.compare(b.denominator) < 0)
  if evaluate(terms) is :multiple_of_pi(same) and same.quarters == @quarters { return same }
  panic("collecting the terms changed their sum")
}

pub data Turns { full: Integer, eighths: Int }

// Splits a multiple of pi/4 into full turns, and from 0 to 7 eighths of a turn more.
pub fn split_turns(quarters: Integer) -> Turns {
  claim 0 <= result.eighths < 8 and result.full.value() * 8 + result.eighths == quarters.value()

  division = quarters.div_rem_floor(Integer.from_int(8)) else panic("8 isn't zero")
  Turns { full: division.quotient, eighths: division.remainder.to_int() else panic("it's below 8") }
}
