// Formulas and generated values that several modules' tests share.
import big { Integer }
import ./terms { Term }

// Each pair is a coefficient and a denominator.
pub fn sum_of(pairs: [(Int, Int)]) -> List<Term> { pairs.map(((c, n)) => Term(c, n)) }

pub fn machin() -> List<Term> { sum_of([(4, 5), (-1, 239)]) }

// The denominators are few and small, so that their primes sometimes cancel.
pub data SmallTerm { coefficient: Int, denominator: Int }
  where -20 <= coefficient <= 20 and 1 <= denominator <= 20

pub type SmallSum = List<SmallTerm> where it.size <= 8

pub fn terms_of(sum: SmallSum) -> List<Term> {
  sum.map(term => Term(term.coefficient, term.denominator))
}

// Returns atan(1/n) * 2^bits, a little too low. It uses Euler's series, in which no term is
// subtracted, and atan(1/1) is no special case.
pub fn eulers_arctangent(n: Integer, bits: Size) -> Integer {
  norm = n.mul(n).add_int(1)
  var term = n.shl(bits).div_rounded(norm, :down), sum = Integer.from_int(0), index = 0
  while term is some(next) and not next.is_zero() {
    sum = sum.add(next)
    index += 1
    term = next.mul_int(2 * index).div_rounded(norm.mul_int(2 * index + 1), :down)
  }

  sum
}
