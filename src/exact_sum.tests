import math { pi }
import ./parse { parse_formula }
import ./samples { SmallSum, float_angle, terms_of }

fn exactly(text: Str) -> Text? {
  formula = parse_formula(text)
  "{(try exact_sum(formula)).angle}"
}

expect exactly("4[5]") == "pi/4 + atan(1/239)"
expect exactly("-36[5] + 8[239]") == "-9pi/4 - atan(1/239)"
expect exactly("[2] - [3]") == "atan(1/7)"
expect exactly("[3] - [2]") == "-atan(1/7)"
expect exactly("pi/4 = [1] + [2]") == "pi/4 + atan(1/2)"
expect exactly("pi/3 = [1] + [2]") == "pi/2 - atan(1/3)"
expect exactly("4000000[5]") is none

test "the exact sum agrees with floats" (sum: SmallSum) {
  angle = float_angle(sum)
  found = from_nearest_multiple(terms_of(sum)) else return
  (some(quarters), some(tangent)) = (
    found.quarters.to_float(),
    found.rest.imaginary.divide_to_float(found.rest.real),
  ) else panic("they're small")
  expect (quarters * pi / 4.0 + tangent.atan() - angle).abs() < 1e-12
}
