// Why formulas can be sorted, and why one that a full ranking dropped has no place in a later one.
part of ranking

proof fn is_an_order() {
  claim every a: Ranked {
    every b: Ranked { not (is_ahead(a, b) and is_ahead(b, a)) }
  }

  claim every a: Ranked {
    every b: Ranked {
      every c: Ranked { not is_ahead(a, c) or is_ahead(a, b) or is_ahead(b, c) }
    }
  }
}

proof fn stays_placed(offered: Ranked, before: [Ranked], after: [Ranked], capacity: Int) {
  require capacity >= 1 and is_ranked(before) and is_ranked(after) and after.size <= capacity
  require every ranked in before { is_placed(ranked, after, capacity) }
  require is_placed(offered, before, capacity)
  claim is_placed(offered, after, capacity)

  if not lists(before, offered.identity.terms) {
    // The earlier formulas are too many to all be listed ahead of the last place.
    ahead = after[..min(after.size, capacity - 1)]
    one_is_missing(before, ahead)
    is_an_order()
  }
}

proof fn one_is_missing(formulas: [Ranked], fewer: [Ranked]) {
  require is_ranked(formulas) and fewer.size < formulas.size
  claim any ranked in formulas { not lists(fewer, ranked.identity.terms) }

  if every ranked in formulas { lists(fewer, ranked.identity.terms) } {
    pigeonhole(
      formulas,
      ranked => ranked.identity.terms,
      fewer.map(ranked => ranked.identity.terms),
    )
  }
}
