import big { Integer }
import ./exact_sum { exact_sum }
import ./formula { PiFraction }
import ./parse { parse_formula }
import ./samples { SmallSum, TrueSum, terms_of }
import ./turns { count_quarters }

fn repair_of(formula: Formula) -> Formula? { repair(try exact_sum(formula)) }

fn repaired(text: Str) -> Text? { "{try repair_of(parse_formula(text))}" }

test "a new denominator goes at the end, added or subtracted" {
  expect repaired("2[3]") == "pi/4 = 2 atan(1/3) + atan(1/7)"
  expect repaired("4[5]") == "pi/4 = 4 atan(1/5) - atan(1/239)"
}

test "only the first term with the denominator changes, and it's left out if it comes to zero" {
  expect repaired("2[5] - [239] + [5]") == "pi/4 = 3 atan(1/5) - atan(1/239) + atan(1/5)"
  expect repaired("[5] - [239] + 4[5]") == "pi/4 = -atan(1/239) + 4 atan(1/5)"
}

test "a term that was written with the coefficient 0 is a term like any other" {
  expect repaired("0[239] + 4[5]") == "pi/4 = -atan(1/239) + 4 atan(1/5)"
  expect repaired("0[9] + 4[5]") == "pi/4 = 0 atan(1/9) + 4 atan(1/5) - atan(1/239)"
}

test "the left side stays as it was written" {
  expect repaired("3pi/12 = 4[5]") == "3pi/12 = 4 atan(1/5) - atan(1/239)"
  expect repaired("-9pi/4 = -36[5] + 8[239]") == "-9pi/4 = -36 atan(1/5) + 9 atan(1/239)"
}

// This is off by atan(3/56405).
expect repaired("4[5] - [236]") is none

test "a repair that would still be false isn't offered" {
  expect repaired("{each("pi/2", "9pi/4", "-pi/4", "pi/3", "0")} = 4[5] - [238]") is none
}

test "atan(1/2) is added or taken away like any other arctangent" {
  expect repaired("[1] + [2]") == "pi/4 = atan(1/1)"
  expect repaired("[3]") == "pi/4 = atan(1/3) + atan(1/2)"
  expect repaired("2[2] + [3]") == "pi/4 = atan(1/2) + atan(1/3)"

  // The same sum is off this left side by atan(1/3).
  expect repaired("pi/2 = 2[2] + [3]") == "pi/2 = 2 atan(1/2) + 2 atan(1/3)"
}

test "a repair that would add up to zero, or have no terms, isn't offered" {
  expect repaired("{each("pi/4", "0")} = {each("[2] - [3]", "[5]", "-[5]")}") is none
}

// Repairs a formula as its author would by hand, from the words that give its exact sum.
fn repaired_by_hand(formula: Formula, exactly: Str) -> Formula? {
  (before, after) = exactly.cut_text("atan(1/")
  denominator = try Integer.parse_decimal((try after).trim_suffix(")"))
  change = if before.ends_with(" - ") { 1 } else { -1 }

  // The words before the sign are the sum's multiple of pi, and there are none if that's zero.
  if before.cut(' ').0 != "{formula.claimed}" { return none }

  var terms = List<Term>(), is_done = false
  for term in formula.terms {
    if is_done or term.denominator != denominator {
      terms.push(term)
      continue
    }

    is_done = true
    coefficient = term.coefficient.add_int(change)
    if not coefficient.is_zero() { terms.push(Term { coefficient, denominator }) }
  }

  if not is_done {
    terms.push(Term { coefficient: Integer.from_int(change), denominator })
  }

  Formula { claimed: formula.claimed, terms }
}

test "a small sum is repaired as by hand, whatever its left side" (small: SmallSum) {
  terms = terms_of(small)
  claimed = PiFraction.of_quarters(count_quarters(terms).add_int(each(0, 1, -1, 8)))
  formula = Formula { claimed, terms }
  sum = exact_sum(formula) else return
  expect repair(sum) == repaired_by_hand(formula, "{sum.angle}")
}

test "a true formula of any size with one arctangent too many or too few is always repaired" (
  sum: TrueSum,
  place: u8,
) {
  var formula = Formula.of(sum.identity())
  at = Int(place) % formula.terms.size
  denominator = formula.terms[at].denominator.add_int(each(0, 1))
  formula.terms.insert(at, Term { coefficient: Integer.from_int(each(1, -1)), denominator })
  exact = exact_sum(formula) else panic("all but one arctangent cancels")
  expect repair(exact) == repaired_by_hand(formula, "{exact.angle}")
  expect repair(exact) is not none
}
