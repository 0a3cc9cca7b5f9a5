import math { pi }
import ./samples { SmallSum, eulers_arctangent, float_angle, machin, sum_of, terms_of }

fn bounds(low: Int, high: Int) -> Bounds {
  Bounds { low: Integer.from_int(low), high: Integer.from_int(high) }
}

expect count_quarters(machin()).to_int() == 1
expect count_quarters([]).to_int() == 0
expect count_quarters(sum_of([(36, 5), (-9, 239)])).to_int() == 9
expect count_quarters(sum_of([(-3, 1)])).to_int() == -3

test "the bounds on pi/4 hold its known bits, tightly, at every precision" {
  known = Integer.parse_radix("c90fdaa22168c234c4c6628b80dc1cd129024e088a67cc74", 16, 48)
    else panic("it's hex")
  for bits in 0..=192 {
    rounded_down = known.shr(192 - bits)
    quarter_pi = quarter_pi_bounds(bits)
    expect quarter_pi.low.compare(rounded_down) <= 0 and rounded_down.compare(quarter_pi.high) < 0
    expect quarter_pi.high.sub(quarter_pi.low).to_int() is some(width) and width <= 2 * bits + 6
  }
}

test "the bounds on an angle hold Euler's series for it, tightly, far past a float's bits" {
  n = Integer.from_int(each(1, 2, 3, 5, 239, Int.max_value())).pow(each(1, 4))
  factor = each(1, -1, 12)
  for bits in [0, 1, 2, 7, 31, 64, 65, 300, 1000] {
    found = sum_bounds([Term { coefficient: Integer.from_int(factor), denominator: n }], bits)
    finer = eulers_arctangent(n, bits + 64).mul_int(factor)
    expect found.low.shl(64).compare(finer) < 0 and finer.compare(found.high.shl(64)) < 0
    expect found.high.sub(found.low).to_int() is some(width)
      and width <= factor.abs() * (2 * bits + 6)
  }
}

test "the bounds on a sum hold its value as a float" (sum: SmallSum) {
  scaled = float_angle(sum).ldexp(30)
  found = sum_bounds(terms_of(sum), 30)
  expect found.low.to_float() is some(low) and low <= scaled
  expect found.high.to_float() is some(high) and scaled <= high
}

test "the count is the nearest multiple of pi/4" (sum: SmallSum) {
  angle = float_angle(sum)
  expect count_quarters(terms_of(sum)).to_float() is some(count)
    and (angle / (pi / 4.0) - count).abs() < 0.501
}

test "turns are counted far past what a float could tell apart" {
  scale = Integer.from_int(10).pow(60).add_int(1)
  scaled = machin().map(term => Term { ..term, coefficient: term.coefficient.mul(scale) })
  expect count_quarters(scaled) == scale
}

test "loose bounds settle nothing" {
  expect settled_count(bounds(290, 310), bounds(99, 101))?.to_int() == 3
  expect settled_count(bounds(290, 400), bounds(99, 101)) is none
  expect settled_count(bounds(10_000, 10_000), bounds(99, 101)) is none
}
