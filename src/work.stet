// The work of computing digits with a formula, by Lehmer's measure. Each term of the series for
// atan(1/n) gives 2 log10(n) more digits, so that series costs in proportion to 1/log10(n).
import big { Integer }
import ./terms { Term }

// This rules out NaN, which has no place in any order.
pub type Measure = F64 where it >= 0.0

// Each denominator needs one series, unless its coefficients add up to zero. The series for
// atan(1/1) gains digits ever more slowly, so its measure is infinite.
pub fn measure(terms: [Term]) -> Measure {
  var totals = Map<Integer, Integer>()
  for term in terms {
    edit total = totals.get_or_insert(term.denominator, Integer.from_int(0))
    total = total.add(term.coefficient)
  }

  totals.retain((_, total) => not total.is_zero())
  totals.keys().sum(denominator => {
    // Only the top bits fit in a float.
    dropped = max(denominator.magnitude.bit_length() - 64, 0)
    top = denominator.shr(dropped).to_float() else panic("64 bits fit in a float")
    1.0 / (top.log10() + F64(dropped) * F64(2).log10())
  })
}

// Returns about how many terms of series give 1,000 digits, or none if the measure is infinite.
pub fn series_terms(measure: F64) -> Int? { (measure * 500.0).round().to_int() }
