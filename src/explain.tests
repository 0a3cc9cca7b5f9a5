import ./parse { parse_formula }
import ./samples { TrueSum }

// Returns the lines of one section of the answer to this formula.
fn section_of(title: Str, text: Str) -> Text {
  formula = parse_formula(text)
  (_, after) = explain(formula, formula.judge()).cut_text("\n{title}\n")
  (after else "").cut_text("\n\n").0.lines().map(line => line.trim()).join(" / ")
}

test "the product's angle and the full turns add up to the sum, whatever the verdict" {
  (formula, angle, turns, sum) = each(
    ("13pi/4 = 13[2] + 13[3]", "5pi/4", "1 full turn", "13pi/4"),
    ("-pi/4 = -[2] - [3]", "7pi/4", "-1 full turn", "-pi/4"),
    ("pi/4 = 18[2] + 18[3]", "pi/2", "2 full turns", "9pi/2"),
    ("pi/4 = -16[2] - 16[3]", "0", "-2 full turns", "-4pi"),
    ("pi/4 = [2] - [3] - [7]", "0", "0 full turns", "0"),
  )
  expect section_of("Product", formula).ends_with(", at the angle {angle}.")
  expect section_of("Turns", formula)
    == "Rational bounds add {turns} to that, so the sum is exactly {sum}."
}

expect section_of("Error", "4[5]")
  == "The sum is too large by about 4.184e-3. / It's exactly pi/4 + atan(1/239). / Repaired: pi/4 = 4 atan(1/5) - atan(1/239)"

test "an error ends with the exact sum if its repair wouldn't be a formula for pi" {
  expect section_of("Error", "pi/2 = 4[5] - [238]")
    == "The sum is too small by about 7.854e-1. / It's exactly pi/4 - atan(1/56883)."
  expect section_of("Error", "0 = [5]")
    == "The sum is too large by about 1.974e-1. / It's exactly atan(1/5)."
}

// The formula is built from a true one, so what it's off by is known without asking the program.
test "a sum that's off its left side by any unit fraction's arctangent is told so, and repaired" (
  sum: TrueSum,
  far: u32,
) {
  truth = Formula.of(sum.identity())
  for n in [2, 3, 4, 5, Int(far) + 6] {
    for sign in ["+", "-"] {
      error = section_of("Error", "{truth} {sign} [{n}]").split_text(" / ")
      expect error.size == 3 and error[1] == "It's exactly {truth.claimed} {sign} atan(1/{n})."

      repaired = parse_formula(error[2].trim_prefix("Repaired: "))
      expect repaired.claimed == truth.claimed and repaired.judge() is :confirmed(_)
    }
  }
}

test "any other sum is given from the nearest multiple of pi/4, and has no repair" {
  (formula, exactly) = each(
    ("0 = [2]", "pi/4 - atan(1/3)"),
    ("0 = -[2]", "-pi/4 + atan(1/3)"),
    ("pi/3 = [1] + [2]", "pi/2 - atan(1/3)"),
    ("3pi/4 = [1] + [2]", "pi/2 - atan(1/3)"),
    ("9pi/4 = [1] + [2]", "pi/2 - atan(1/3)"),
    ("-pi/4 = [3]", "atan(1/3)"),
    ("pi/4 = [4]", "atan(1/4)"),
  )
  expect section_of("Error", formula).ends_with(" / It's exactly {exactly}.")
}

test "a product that's too large to work out still gets its error to four digits" {
  formula = "4000000[5] - [239]"
  expect section_of("Product", formula) == "(5+i)^4000000 (239-i) is too large to work out."
  expect section_of("Error", formula) == "The sum is too large by about 7.896e5."
}

expect section_of("Work", "[1]") == "The series for atan(1/1) is too slow to use."

test "a term that's added and taken away again is no work" {
  // Substituting atan(1/5) = 2 atan(1/10) - atan(1/515) into Machin's formula gives Simson's.
  expect section_of("Work", "4[5] - [239] - 4[5] + 8[10] - 4[515]")
    == "Lehmer's measure is 1.7892: 1,000 digits take about 895 series terms."
  expect section_of("Work", "4[5] - [239] + [1] - [1]") == section_of("Work", "4[5] - [239]")
}
