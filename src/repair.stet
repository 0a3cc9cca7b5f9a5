// Repairs a wrong formula that's off by the arctangent of one unit fraction.
import ./formula { Formula }
import ./gap { ExactSum }
import ./terms { Term }

// Takes the angle that remains in the formula's exact sum away from its terms. Returns none unless
// that angle is of a unit fraction, and the outcome is a true formula for pi.
pub fn repair(formula: Formula, sum: ExactSum) -> Formula? {
  if sum.rest.imaginary.abs().to_int() != 1 { return none }
  missing = Term { coefficient: sum.rest.imaginary.neg(), denominator: sum.rest.real }
  repaired = Formula { claimed: formula.claimed, terms: with_term(formula.terms, missing) }

  // The terms now add up to the sum's multiple of pi/4, which may be zero, or not the left side.
  if repaired.judge() is :confirmed(_) { repaired } else { none }
}

// Adds a term to the first that has its denominator, or else puts it at the end.
fn with_term(take terms: List<Term>, added: Term) -> List<Term> {
  at = terms.find_where(term => term.denominator == added.denominator) else return terms + [added]
  coefficient = terms[at].coefficient.add(added.coefficient)
  if coefficient.is_zero() { _ = terms.remove(at) } else { terms[at].coefficient = coefficient }
  terms
}
