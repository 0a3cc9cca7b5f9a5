// Why a formula that a full ranking dropped has no place in a later one either.
part of ranking

proof fn stays_placed(terms: [Term], before: [Ranked], after: [Ranked], capacity: Int) {
  require capacity >= 1 and is_ranked(before) and is_ranked(after) and after.size <= capacity
  require every ranked in before { is_placed(ranked.identity.terms, after, capacity) }
  require is_placed(terms, before, capacity)
  claim is_placed(terms, after, capacity)

  if not lists(before, terms) {
    // The earlier formulas are too many to all be listed ahead of the last place.
    ahead = after[..min(after.size, capacity - 1)]
    one_is_missing(before, ahead)
  }
}

proof fn one_is_missing(formulas: [Ranked], fewer: [Ranked]) {
  require is_ranked(formulas) and fewer.size < formulas.size
  claim any ranked in formulas { not lists(fewer, ranked.identity.terms) }

  if every ranked in formulas { lists(fewer, ranked.identity.terms) } {
    pigeonhole(
      formulas,
      ranked => ranked.identity.terms,
      fewer.map(ranked => ranked.identity.terms),
    )
  }
}
