// The work of computing digits with a formula, by Lehmer's measure. Each term of the series for
// atan(1/n) gives 2 log10(n) more digits, so that series costs in proportion to 1/log10(n).
import ./terms { Term }

// This rules out NaN, which has no place in any order.
pub type Measure = F64 where it >= 0.0

// A denominator that's repeated, or whose coefficient is zero, needs no series of its own. The
// series for atan(1/1) gains digits ever more slowly, so its measure is infinite.
pub fn measure(terms: [Term]) -> Measure {
  needed =
    Set.of(terms.filter(term => not term.coefficient.is_zero()).map(term => term.denominator))
  needed.keys().sum(denominator => {
    // Only the top bits fit in a float.
    dropped = max(denominator.magnitude.bit_length() - 64, 0)
    top = denominator.shr(dropped).to_float() else panic("64 bits fit in a float")
    1.0 / (top.log10() + F64(dropped) * F64(2).log10())
  })
}

// Returns about how many terms of series give 1,000 digits, or none if the measure is infinite.
pub fn series_terms(measure: F64) -> Int? { (measure * 500.0).round().to_int() }
