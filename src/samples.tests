// Formulas and generated values that several modules' tests share.
import ./terms { Term }

// Each pair is a coefficient and a denominator.
pub fn sum_of(pairs: [(Int, Int)]) -> List<Term> { pairs.map(((c, n)) => Term(c, n)) }

pub fn machin() -> List<Term> { sum_of([(4, 5), (-1, 239)]) }

// The denominators are few and small, so that their primes sometimes cancel.
pub data SmallTerm { coefficient: Int, denominator: Int }
  where -20 <= coefficient <= 20 and 1 <= denominator <= 20

pub type SmallSum = List<SmallTerm> where it.size <= 8

pub fn terms_of(sum: SmallSum) -> List<Term> {
  sum.map(term => Term(term.coefficient, term.denominator))
}
