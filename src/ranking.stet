// Keeps the formulas that need the least work, out of all those that are offered.
import ./identity { Identity }
import ./terms { Term }
import ./work { Measure }

part proofs/ranking

pub type Count = Int where it >= 1

// The measure only finds ties among denominators that fit in an Int, as all the sieve's do.
pub type Ranked { pub readonly measure: Measure, pub readonly identity: Identity }
  where identity.terms.all(term => term.denominator.to_int() is not none)
  claim identical(@measure, work.measure(@identity.terms))

pub fn Ranked.new(take identity: Identity) -> Ranked {
  Ranked { measure: work.measure(identity.terms), identity }
}

// Less work goes first, then fewer terms, and then smaller denominators, from the largest down.
spec fn is_ahead(a: Ranked, b: Ranked) -> Bool {
  if a.measure != b.measure { return a.measure < b.measure }
  if a.identity.terms.size != b.identity.terms.size {
    return a.identity.terms.size < b.identity.terms.size
  }

  largest_first(a) < largest_first(b)
}

fn Ranked.goes_before(self, other: Ranked) -> Bool {
  claim never panics
  claim result == is_ahead(self, other)

  if @measure != other.measure { return @measure < other.measure }
  (@identity.terms.size, largest_first(self)) < (other.identity.terms.size, largest_first(other))
}

fn largest_first(ranked: Ranked) -> List<Int> {
  claim never panics
  claim is_permutation(result, ranked.identity.terms.map(term => term.denominator.value()))
  claim every at in 1..result.size { result[at - 1] >= result[at] }

  denominators = ranked.identity.terms.map(term => term.denominator.to_int() else panic("it fits"))
  denominators.sorted().reversed()
}

// The formulas go from least work to most, with ties in their order, and none is there twice.
//
// The comparison of measures follows from `not is_ahead`. It's here because `is_ahead` restates the
// code's own order, so without it the same slip in both could list the most work first, and be
// proved.
pub spec fn is_ranked(formulas: [Ranked]) -> Bool {
  every later in 0..formulas.size {
    every earlier in 0..later {
      formulas[earlier].measure <= formulas[later].measure
        and not is_ahead(formulas[later], formulas[earlier])
        and formulas[earlier].identity.terms != formulas[later].identity.terms
    }
  }
}

// Offers wait until there are enough to be worth sorting in, since making room for each by itself
// would move half of a long list.
pub type Ranking { pub readonly capacity: Count, best: List<Ranked>, waiting: List<Ranked> }
  claim @best.size <= @capacity and is_ranked(@best)

pub fn Ranking.new(capacity: Count) -> Ranking { Ranking { capacity, best: [], waiting: [] } }

pub spec fn Ranking.held(self) -> [Ranked] { @best + @waiting }

// A formula whose measure is above this has no place in the ranking.
pub fn Ranking.ceiling(self) -> F64 {
  claim every ranked in @best { ranked.measure <= result }
  claim @best.size == @capacity or result == F64.infinity()

  if @best.size < @capacity { F64.infinity() } else { @best[@capacity - 1].measure }
}

spec fn lists(formulas: [Ranked], terms: [Term]) -> Bool {
  any ranked in formulas { ranked.identity.terms == terms }
}

// The formula is listed, or else the list is full of formulas that it isn't ahead of.
pub spec fn is_placed(offered: Ranked, formulas: [Ranked], capacity: Int) -> Bool {
  lists(formulas, offered.identity.terms)
    or (formulas.size == capacity and every ranked in formulas { not is_ahead(offered, ranked) })
}

pub spec fn Ranking.accounts_for(self, offered: Ranked) -> Bool {
  is_placed(offered, @best, @capacity) or lists(@waiting, offered.identity.terms)
}

// Of two formulas with the same denominators, the one that was offered first stays ahead.
pub fn Ranking.offer(edit self, take offered: Ranked) {
  claim @capacity == old @capacity
  claim every ranked in @held() {
    ranked.identity == offered.identity
      or any before in (old self).held() { before.identity == ranked.identity }
  }

  // Neither this formula nor any earlier one is left out in favor of one that it's ahead of.
  claim @accounts_for(offered)
  claim every earlier: Ranked {
    if (old self).accounts_for(earlier) { @accounts_for(earlier) }
  }

  @waiting.push(offered)
  if @waiting.size > @best.size / 4 {
    @best = cheapest(replace(edit @best, []), replace(edit @waiting, []), @capacity)
  }
}

// Returns the formulas that need the least work, in order.
pub fn Ranking.into_list(take self) -> List<Ranked> {
  claim result.size <= @capacity and is_ranked(result)
  claim every ranked in result {
    any before in @held() { before.identity == ranked.identity }
  }

  claim every offered: Ranked {
    if @accounts_for(offered) { is_placed(offered, result, @capacity) }
  }

  cheapest(take @best, take @waiting, @capacity)
}

// Sorts the offers into a list that's ranked already, and returns the first few.
fn cheapest(take best: List<Ranked>, take offers: List<Ranked>, capacity: Count) -> List<Ranked> {
  proved require is_ranked(best)
  claim result.size <= capacity and is_ranked(result)
  claim every ranked in result {
    any before in best + offers { before.identity == ranked.identity }
  }

  claim every offered: Ranked {
    if is_placed(offered, best, capacity) or lists(offers, offered.identity.terms) {
      is_placed(offered, result, capacity)
    }
  }

  spec before = best
  spec added = offers
  var all = best
  all.append(offers)
  proof is_an_order()
  prove is_strict_weak_order(all, (a, b) => is_ahead(a, b))
  all.sort_with((a, b) => a.goes_before(b))
  kept = first_without_repeats(all, capacity)
  prove every ranked in added { is_placed(ranked, kept, capacity) }
  prove every offered: Ranked {
    if is_placed(offered, before, capacity) { is_placed(offered, kept, capacity) }
  } by {
    stays_placed(offered, before, kept, capacity)
  }

  kept
}

fn first_without_repeats(take sorted: List<Ranked>, count: Count) -> List<Ranked> {
  proved require every later in 0..sorted.size {
    every earlier in 0..later { not is_ahead(sorted[later], sorted[earlier]) }
  }

  claim result.size <= count and is_ranked(result)
  claim every ranked in result {
    any before in sorted { before.identity == ranked.identity }
  }

  claim every ranked in sorted { is_placed(ranked, result, count) }

  spec all = sorted
  var kept = List<Ranked>()
  for at, next in take sorted {
    invariant kept.size <= count and is_ranked(kept)
    invariant every ranked in kept {
      every rest in all[at..] { not is_ahead(rest, ranked) }
    }

    if kept.size == count { break }
    ties = kept[kept.partition_point(ranked => ranked.measure < next.measure)..]
    if not ties.any(ranked => ranked.identity.terms == next.identity.terms) { kept.push(next) }
  }

  kept
}
