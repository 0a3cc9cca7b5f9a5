// Why the value of a formula's sum settles whether the formula is true.
part of formula

proof fn truth_is_settled(formula: Formula, sum: Quarters) {
  require adds_up_to(formula.terms, sum.count)
  claim formula.is_true() == formula.claimed.equals_quarters(sum.count)
  claim adds_up_to(formula.terms, 0) == (sum.count == 0)

  prove every other: Quarters {
    if adds_up_to(formula.terms, other.count) { other.count == sum.count }
  } by {
    only_one_multiple(formula.terms, other.count, sum.count)
  }
}
