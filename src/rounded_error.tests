import math { pi }
import ./parse { parse_formula }
import ./samples { SmallSum, float_angle, terms_of }

fn error_of(text: Str) -> Text {
  error = rounded_error(parse_formula(text))
  if error.is_negative { "-{error.size_text()}" } else { error.size_text() }
}

fn four_digits_of(numerator: Int, denominator: Int) -> Text {
  to_four_digits(Integer.from_int(numerator), Integer.from_int(denominator)).size_text()
}

expect error_of("4[5]") == "-4.184e-3"
expect error_of("pi/3 = 4[5] - [239]") == "2.618e-1"
expect error_of("4[5] - [239] - [1{"0".repeat(400)}]") == "1.000e-400"

expect error_of("-5pi/3 = 4[5] - [239]") == "-6.021e0"

test "an error has four right digits, however many bits it takes to see it" {
  for zeros in 3..=60 {
    expect error_of("4[5] - [239] - [7{"0".repeat(zeros)}]") == "1.429e-{zeros + 1}"

    // These two errors are just either side of 1.0005, where the fourth digit changes.
    expect error_of("4[5] - [239] - [999500{"0".repeat(zeros)}]") == "1.001e-{zeros + 6}"
    expect error_of("4[5] - [239] + [999501{"0".repeat(zeros)}]") == "-1.000e-{zeros + 6}"
  }
}

// An error halfway from these four digits to the next, in units of 10^-zeros.
data Halfway { digits: Int, zeros: Int } where 1000 <= digits <= 9999 and 6 <= zeros <= 100

// c atan(1/n) is less than c/n by about c/3n^3, and adding atan(1/n^2) more than makes up for that.
test "an error is rounded to the nearer side, however close it is to halfway" (halfway: Halfway) {
  digits = each(halfway.digits, 1000, 9999)
  (sign, shown_sign) = each(("-", ""), ("+", "-"))
  zeros = "0".repeat(halfway.zeros)
  under = "4[5] - [239] {sign} {digits}5[1{zeros}]"
  over = "{under} {sign} [1{zeros}{zeros}]"
  for (formula, rounded) in [(under, "{digits}"), (over, "{digits + 1}")] {
    exponent = rounded.size - halfway.zeros
    expect error_of(formula) == "{shown_sign}{rounded[..1]}.{rounded[1..4]}e{exponent}"
  }
}

expect four_digits_of(1, 9) == "1.111e-1"
expect four_digits_of(99_994, 1) == "9.999e4"
expect four_digits_of(99_995, 1) == "1.000e5"

test "the error agrees with floats" (sum: SmallSum) {
  angle = float_angle(sum)

  // No such sum is pi/3, whose tangent is irrational.
  claimed = PiFraction { numerator: Integer.from_int(1), denominator: Integer.from_int(3) }
  error = rounded_error(Formula { claimed, terms: terms_of(sum) })
  expect error.is_negative == (angle > pi / 3.0)
  expect error.size_text().to_float() is some(size)
    and (size / (pi / 3.0 - angle).abs() - 1.0).abs() < 0.00051
}
