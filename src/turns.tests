import math { pi }
import ./samples { SmallSum, float_angle, machin, sum_of, terms_of }

fn bounds(low: Int, high: Int) -> Bounds {
  Bounds { low: Integer.from_int(low), high: Integer.from_int(high) }
}

expect count_quarters(machin()).to_int() == 1
expect count_quarters([]).to_int() == 0
expect count_quarters(sum_of([(36, 5), (-9, 239)])).to_int() == 9
expect count_quarters(sum_of([(-3, 1)])).to_int() == -3

test "the count is the nearest multiple of pi/4" (sum: SmallSum) {
  angle = float_angle(sum)
  expect count_quarters(terms_of(sum)).to_float() is some(count)
    and (angle / (pi / 4.0) - count).abs() < 0.501
}

test "turns are counted far past what a float could tell apart" {
  scale = Integer.from_int(10).pow(60).add_int(1)
  scaled = machin().map(term => Term { ..term, coefficient: term.coefficient.mul(scale) })
  expect count_quarters(scaled) == scale
}

test "loose bounds settle nothing" {
  expect settled_count(bounds(290, 310), bounds(99, 101))?.to_int() == 3
  expect settled_count(bounds(290, 400), bounds(99, 101)) is none
  expect settled_count(bounds(10_000, 10_000), bounds(99, 101)) is none
}
