// Keeps the formulas that need the least work, out of all those that are offered.
import ./identity { Identity }
import ./terms { Term }
import ./work { Measure }

pub type Count = Int where it >= 1

pub data Ranked { measure: Measure, identity: Identity }

// The formulas go from least work to most, each with its own measure, and none is there twice.
pub spec fn is_ranked(formulas: [Ranked]) -> Bool {
  (every ranked in formulas {
    identical(ranked.measure, work.measure(ranked.identity.terms))
  })
    and every later in 0..formulas.size {
      every earlier in 0..later {
        formulas[earlier].measure <= formulas[later].measure
          and formulas[earlier].identity.terms != formulas[later].identity.terms
      }
    }
}

pub type Ranking { pub readonly capacity: Count, pub readonly best: List<Ranked> }
  claim @best.size <= @capacity and is_ranked(@best)

pub fn Ranking.new(capacity: Count) -> Ranking { Ranking { capacity, best: [] } }

// A formula whose measure is above this has no place in the ranking.
pub fn Ranking.ceiling(self) -> F64 {
  claim every ranked in @best { ranked.measure <= result }
  claim @best.size == @capacity or result == F64.infinity()

  if @best.size < @capacity { F64.infinity() } else { @best[@capacity - 1].measure }
}

// The formula is listed, or else the list is full of formulas that are no more work.
pub spec fn Ranking.accounts_for(self, terms: [Term]) -> Bool {
  (any ranked in @best { ranked.identity.terms == terms })
    or (@best.size == @capacity and every ranked in @best { ranked.measure <= work.measure(terms) })
}

// Of two formulas with the same measure, the one that was offered first stays ahead.
pub fn Ranking.offer(edit self, take identity: Identity) {
  claim @capacity == old @capacity
  claim every ranked in @best {
    ranked.identity == identity or any before in old @best { before.identity == ranked.identity }
  }

  // Neither this formula nor any earlier one is left out in favor of one that's more work.
  claim @accounts_for(identity.terms)
  claim every earlier: Identity {
    if (old self).accounts_for(earlier.terms) { @accounts_for(earlier.terms) }
  }

  measure = work.measure(identity.terms)
  start = @best.partition_point(ranked => ranked.measure < measure)
  place = @best.partition_point(ranked => ranked.measure <= measure)
  if @best[start..place].any(ranked => ranked.identity.terms == identity.terms) { return }
  @best.insert(place, Ranked { measure, identity })
  @best.truncate(min(@capacity, @best.size))
}
