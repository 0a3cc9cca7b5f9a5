import math { pi }
import ./parse { parse_formula }
import ./samples { SmallSum, float_angle, terms_of }

fn exactly(text: Str) -> Text? { "{try exact_sum(parse_formula(text).terms)}" }

fn short_by(text: Str) -> Text {
  missing = shortfall(parse_formula(text))
  if missing.is_negative { "-{missing.size_text()}" } else { missing.size_text() }
}

fn estimate_of(numerator: Int, denominator: Int) -> Text {
  estimate(Integer.from_int(numerator), Integer.from_int(denominator)).size_text()
}

expect exactly("4[5]") == "pi/4 + atan(1/239)"
expect exactly("-36[5] + 8[239]") == "-9pi/4 - atan(1/239)"
expect exactly("[2] - [3]") == "atan(1/7)"
expect exactly("[3] - [2]") == "-atan(1/7)"
expect exactly("4000000[5]") is none

expect short_by("4[5]") == "-4.184e-3"
expect short_by("pi/3 = 4[5] - [239]") == "2.618e-1"
expect short_by("4[5] - [239] - [1{"0".repeat(400)}]") == "1.000e-400"

expect short_by("-5pi/3 = 4[5] - [239]") == "-6.021e0"

test "an error has four right digits, however many bits it takes to see it" {
  for zeros in 3..=60 {
    expect short_by("4[5] - [239] - [7{"0".repeat(zeros)}]") == "1.429e-{zeros + 1}"

    // These two errors are just either side of 1.0005, where the fourth digit changes.
    expect short_by("4[5] - [239] - [999500{"0".repeat(zeros)}]") == "1.001e-{zeros + 6}"
    expect short_by("4[5] - [239] + [999501{"0".repeat(zeros)}]") == "-1.000e-{zeros + 6}"
  }
}

// An error halfway from these four digits to the next, in units of 10^-zeros.
data Halfway { digits: Int, zeros: Int } where 1000 <= digits <= 9999 and 6 <= zeros <= 100

// c atan(1/n) is less than c/n by about c/3n^3, and adding atan(1/n^2) more than makes up for that.
test "an error is rounded to the nearer side, however close it is to halfway" (halfway: Halfway) {
  digits = each(halfway.digits, 1000, 9999)
  (sign, shown_sign) = each(("-", ""), ("+", "-"))
  zeros = "0".repeat(halfway.zeros)
  under = "4[5] - [239] {sign} {digits}5[1{zeros}]"
  over = "{under} {sign} [1{zeros}{zeros}]"
  for (formula, rounded) in [(under, "{digits}"), (over, "{digits + 1}")] {
    exponent = rounded.size - halfway.zeros
    expect short_by(formula) == "{shown_sign}{rounded[..1]}.{rounded[1..4]}e{exponent}"
  }
}

expect estimate_of(1, 9) == "1.111e-1"
expect estimate_of(99_994, 1) == "9.999e4"
expect estimate_of(99_995, 1) == "1.000e5"

test "the exact sum and the shortfall agree with floats" (sum: SmallSum) {
  angle = float_angle(sum)
  found = exact_sum(terms_of(sum)) else return
  (some(quarters), some(tangent)) = (
    found.quarters.to_float(),
    found.rest.imaginary.divide_to_float(found.rest.real),
  ) else panic("they're small")
  expect (quarters * pi / 4.0 + tangent.atan() - angle).abs() < 1e-12

  // No such sum is pi/3, whose tangent is irrational.
  claimed = PiFraction { numerator: Integer.from_int(1), denominator: Integer.from_int(3) }
  missing = shortfall(Formula { claimed, terms: terms_of(sum) })
  expect missing.is_negative == (angle > pi / 3.0)
  expect missing.size_text().to_float() is some(size)
    and (size / (pi / 3.0 - angle).abs() - 1.0).abs() < 0.00051
}
