// Formulas, primes and generated values that several modules' tests share.
import big { Integer }
import ./identity { Identity, evaluate }
import ./primes { SplitPrime, split_primes_up_to }
import ./terms { Term }

// Each pair is a coefficient and a denominator.
pub fn sum_of(pairs: [(Int, Int)]) -> List<Term> { pairs.map(((c, n)) => Term(c, n)) }

pub fn machin() -> List<Term> { sum_of([(4, 5), (-1, 239)]) }

// Returns a multiple of [n] - [n+1] - [n^2+n+1], which is zero, with its terms in that order.
pub fn zero_sum(times: Integer, n: Integer) -> List<Term> {
  [
    Term { coefficient: times, denominator: n },
    Term { coefficient: times.neg(), denominator: n.add_int(1) },
    Term { coefficient: times.neg(), denominator: n.mul(n).add(n).add_int(1) },
  ]
}

pub fn small_zero_sum(times: Int, n: Int) -> List<Term> {
  zero_sum(Integer.from_int(times), Integer.from_int(n))
}

pub fn identity_of(terms: [Term]) -> Identity {
  :multiple_of_pi(identity) = evaluate(terms) else panic("the test's formula is true")
  identity
}

pub fn odd_primes_up_to(last: Int) -> List<SplitPrime> { copy split_primes_up_to(last)[1..] }

// The denominators are few and small, so that their primes sometimes cancel.
pub data SmallTerm { coefficient: Int, denominator: Int }
  where -20 <= coefficient <= 20 and 1 <= denominator <= 20

pub type SmallSum = List<SmallTerm> where it.size <= 8

pub fn terms_of(sum: SmallSum) -> List<Term> {
  sum.map(term => Term(term.coefficient, term.denominator))
}

pub fn float_angle(sum: SmallSum) -> F64 {
  sum.sum(term => F64(term.coefficient) * (1.0 / F64(term.denominator)).atan())
}

// Returns atan(1/n) * 2^bits, a little too low. It uses Euler's series, in which no term is
// subtracted, and atan(1/1) is no special case.
pub fn eulers_arctangent(n: Integer, bits: Size) -> Integer {
  norm = n.mul(n).add_int(1)
  var term = n.shl(bits).div_rounded(norm, :down), sum = Integer.from_int(0), index = 0
  while term is some(next) and not next.is_zero() {
    sum = sum.add(next)
    index += 1
    term = next.mul_int(2 * index).div_rounded(norm.mul_int(2 * index + 1), :down)
  }

  sum
}

// The first 1,004 places of pi, as they're laid out after "3.". Six nines follow place 761.
pub const known_places = """
  1415926535 8979323846 2643383279 5028841971 6939937510
  5820974944 5923078164 0628620899 8628034825 3421170679
  8214808651 3282306647 0938446095 5058223172 5359408128
  4811174502 8410270193 8521105559 6446229489 5493038196
  4428810975 6659334461 2847564823 3786783165 2712019091
  4564856692 3460348610 4543266482 1339360726 0249141273
  7245870066 0631558817 4881520920 9628292540 9171536436
  7892590360 0113305305 4882046652 1384146951 9415116094
  3305727036 5759591953 0921861173 8193261179 3105118548
  0744623799 6274956735 1885752724 8912279381 8301194912
  9833673362 4406566430 8602139494 6395224737 1907021798
  6094370277 0539217176 2931767523 8467481846 7669405132
  0005681271 4526356082 7785771342 7577896091 7363717872
  1468440901 2249534301 4654958537 1050792279 6892589235
  4201995611 2129021960 8640344181 5981362977 4771309960
  5187072113 4999999837 2978049951 0597317328 1609631859
  5024459455 3469083026 4252230825 3344685035 2619311881
  7101000313 7838752886 5875332083 8142061717 7669147303
  5982534904 2875546873 1159562863 8823537875 9375195778
  1857780532 1712268066 1300192787 6611195909 2164201989
  3809
  """

// Returns the 3 and that many places, with no point.
pub fn known_digits(places: Int) -> Text {
  "3{known_places.replace(" ", "").replace("\n", "")[..places]}"
}

// Adds times^exponent copies of the zero sum for base^exponent.
pub data Detour { times: Int, base: Int, exponent: Size } where base >= 2 and 1 <= exponent <= 3

// A true formula for any multiple of pi/4, whose numbers may be far beyond 64 bits.
pub data TrueSum { machins: Int, detours: List<Detour> } where machins != 0 and detours.size <= 3

pub fn TrueSum.identity(self) -> Identity {
  copies = Integer.from_int(@machins)
  var terms = machin().map(term => Term { ..term, coefficient: term.coefficient.mul(copies) })
  for detour in @detours {
    n = Integer.from_int(detour.base).pow(detour.exponent)
    times = Integer.from_int(detour.times).pow(detour.exponent)
    terms.append(zero_sum(times, n))
  }

  identity_of(terms)
}
