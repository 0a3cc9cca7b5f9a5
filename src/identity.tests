import math { pi }
import ./samples { SmallSum, float_angle, identity_of, sum_of, terms_of }

// Returns the multiple of pi/4 that the sum is, if it's one.
fn quarters_in(terms: [Term]) -> Int? {
  match evaluate(terms) {
    :multiple_of_pi(identity) => identity.quarters.to_int()
    :zero => 0
    :uncanceled => none
  }
}

test "the classical formulas give pi/4" {
  euler = sum_of([(1, 2), (1, 3)])
  machin = sum_of([(4, 5), (-1, 239)])
  gauss = sum_of([(12, 18), (8, 57), (-5, 239)])
  stormer = sum_of([(44, 57), (7, 239), (-12, 682), (24, 12943)])
  takano = sum_of([(12, 49), (32, 57), (-5, 239), (12, 110443)])
  for terms in [euler, machin, gauss, stormer, takano] { expect quarters_in(terms) == 1 }
}

test "a combination that adds up to zero is no identity" {
  expect evaluate(sum_of([(1, 2), (-1, 3), (-1, 7)])) is :zero
  expect evaluate(sum_of([(4, 5), (-1, 239), (-1, 1)])) is :zero
  expect evaluate(sum_of([(0, 5)])) is :zero
  expect evaluate([]) is :zero
}

test "sums with the same product are told apart by their turns" {
  expect quarters_in(sum_of([(9, 2), (9, 3)])) == 9
  expect quarters_in(sum_of([(-7, 2), (-7, 3)])) == -7
  expect quarters_in(sum_of([(8, 2), (8, 3)])) == 8
}

test "a sum that no float could tell from pi/4 is refused" {
  near_miss = sum_of([(4, 5), (-1, 239), (1, Int.max_value()), (-1, Int.max_value() - 1)])
  expect evaluate(near_miss) is :uncanceled
}

test "any mix of true identities is recognized" (machins: i32, eulers: i32, zeros: i32) {
  (m, e, z) = (Int(machins), Int(eulers), Int(zeros))
  mix = sum_of([(4 * m, 5), (-m, 239), (e + z, 2), (e - z, 3), (-z, 7)])
  expect quarters_in(mix) == m + e
}

test "a multiple that's found agrees with floats" (sum: SmallSum) {
  angle = float_angle(sum)
  if quarters_in(terms_of(sum)) is some(quarters) {
    expect (angle - F64(quarters) * pi / 4.0).abs() < 1e-12
  }
}

test "collecting leaves what's left of each arctangent, from the smallest denominator up" (
  dropped: SmallSum,
) {
  taken_away = sum_of(dropped.map(term => (-term.coefficient, term.denominator)))
  terms = sum_of([(1, 239), (-1, 5)]) + terms_of(dropped) + sum_of([(-3, 5), (0, 7)]) + taken_away
  collected = identity_of(terms).collected()
  expect collected.terms == sum_of([(-4, 5), (1, 239)]) and collected.quarters.to_int() == -1
}
