// Repairs a wrong formula that's off by the arctangent of one unit fraction.
import ./exact_sum { Angle, ExactSum }
import ./formula { Formula }
import ./terms { Term }

// One term is added at the end, given another coefficient or left out, and the rest keep their
// order.
spec fn differ_in_one_term(before: [Term], after: [Term]) -> Bool {
  (after.size == before.size + 1 and after[..before.size] == before) or any at in 0..before.size {
    after == before[..at] + before[at + 1..]
      or (after.size == before.size
        and after[..at] == before[..at]
        and after[at + 1..] == before[at + 1..]
        and after[at].denominator == before[at].denominator
        and after[at].coefficient != before[at].coefficient)
  }
}

// Takes the angle that remains in the exact sum away from its formula's terms. Returns none unless
// that angle is of a unit fraction, and the outcome is a true formula for pi.
pub fn repair(sum: ExactSum) -> Formula? {
  // Nobody is offered a false formula, or one that adds up to zero.
  claim if result is some(repaired) {
    repaired.is_true() and repaired.claimed.numerator.value() != 0
  }

  // It's still the same formula, but for one term.
  claim if result is some(repaired) {
    repaired.claimed == sum.formula.claimed
      and differ_in_one_term(sum.formula.terms, repaired.terms)
  }

  formula = sum.formula
  Angle { quarters, rest } = sum.angle
  if rest.imaginary.abs().to_int() != 1 { return none }

  // The repaired terms will add up to the sum's multiple of pi/4.
  if quarters.is_zero() or not formula.claimed.is_quarters(quarters) { return none }

  missing = Term { coefficient: rest.imaginary.neg(), denominator: rest.real }
  repaired = Formula { claimed: formula.claimed, terms: with_term(formula.terms, missing) }
  if repaired.judge() is not :confirmed(_) { panic("the repaired formula isn't true") }
  repaired
}

// Adds a term to the first that has its denominator, or else puts it at the end.
fn with_term(take terms: List<Term>, added: Term) -> List<Term> {
  claim if added.coefficient.value() != 0 { differ_in_one_term(old terms, result) }

  at = terms.find_where(term => term.denominator == added.denominator) else return terms + [added]
  coefficient = terms[at].coefficient.add(added.coefficient)
  if coefficient.is_zero() { _ = terms.remove(at) } else { terms[at].coefficient = coefficient }
  terms
}
