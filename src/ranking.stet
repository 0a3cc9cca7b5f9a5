// Keeps the formulas that need the least work, out of all those that are offered.
import ./identity { Identity }
import ./work

pub type Count = Int where it >= 1

pub data Ranked { measure: F64, identity: Identity }

pub type Ranking { capacity: Count, pub readonly best: List<Ranked> }

pub fn Ranking.new(capacity: Count) -> Ranking { Ranking { capacity, best: [] } }

// A formula whose measure is above this has no place in the ranking.
pub fn Ranking.ceiling(self) -> F64 {
  if @best.size < @capacity { F64.infinity() } else { @best[@capacity - 1].measure }
}

// Of two formulas with the same measure, the one that was offered first stays ahead.
pub fn Ranking.offer(edit self, take identity: Identity) {
  measure = work.measure(identity.terms)
  place = @best.partition_point(ranked => ranked.measure <= measure)
  @best.insert(place, Ranked { measure, identity })
  @best.truncate(min(@capacity, @best.size))
}
