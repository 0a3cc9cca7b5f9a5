import big { Integer }
import ./samples { machin, sum_of }

// These are the values in Lehmer's paper of 1938.
expect measure(machin()).to_fixed(4) == "1.8511"
expect measure(sum_of([(12, 18), (8, 57), (-5, 239)])).to_fixed(4) == "1.7866"

expect measure(sum_of([(2, 5), (2, 5), (0, 7), (-1, 239)])) == measure(machin())
expect series_terms(measure(machin())) == 926
expect series_terms(measure(sum_of([(1, 1)]))) is none

test "a denominator too large for a float has a measure" {
  term = Term { coefficient: Integer.from_int(1), denominator: Integer.from_int(10).pow(500) }
  expect measure([term]).is_near(0.002, 1e-12)
}
