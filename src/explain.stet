// Explains a verdict on a formula, one step of the verification at a time.
import big { Integer }
import ./exact_sum { exact_sum }
import ./formula { Formula, PiFraction, Verdict }
import ./identity { Identity, split_turns }
import ./layout { factor_lines, section }
import ./ledger { Account, Ledger }
import ./product { reduced_product }
import ./repair { repair }
import ./rounded_error { rounded_error }
import ./terms { Term }
import ./work

pub fn explain(formula: Formula, verdict: Verdict) -> Text {
  ledger = Ledger.of(formula.terms)
  if ledger.unbalanced().is_empty() == (verdict is :uncanceled) {
    panic("the product and the factors disagree")
  }

  var text = "{headline(formula, verdict, ledger)}\n"
  text.add(section("Factors", factor_lines(ledger.factorizations)))
  text.add(section("Powers (a conjugate's count as negative)", ledger.accounts.map(account_line)))
  text.add(section("Product", [product_line(formula.terms)]))
  match verdict {
    :confirmed(identity) => {
      text.add(section("Turns", [turns_line(identity.quarters)]))
      text.add(section("Work", [work_line(identity.terms)]))
    }
    :wrong_multiple(identity) => text.add(section("Turns", [turns_line(identity.quarters)]))
    :adds_up_to_zero => text.add(section("Turns", [turns_line(Integer.from_int(0))]))
    :uncanceled => text.add(section("Error", error_lines(formula)))
  }

  text
}

fn headline(formula: Formula, verdict: Verdict, ledger: Ledger) -> Text {
  match verdict {
    :confirmed(_) => confirmation(formula)
    :wrong_multiple(identity) => "Wrong: {formula}\n{wrong_multiple(formula.claimed, identity)}"
    :adds_up_to_zero => "Not a formula for pi: {formula}\nThe terms add up to exactly zero."
    :uncanceled => {
      left_over = ledger.unbalanced().map(account => "{account.factor}").join(", ")
      "Wrong: {formula}\nIt fails in the factors. Left uncanceled: {left_over}."
    }
  }
}

pub fn confirmation(formula: Formula) -> Text { "Confirmed: {formula}" }

fn wrong_multiple(claimed: PiFraction, identity: Identity) -> Text {
  actual = PiFraction.of_quarters(identity.quarters)
  excess = identity.quarters.mul(claimed.denominator).sub(claimed.numerator.mul_int(4))
  turns = excess.div_rem_floor(claimed.denominator.mul_int(8)) else panic("the divisor is positive")
  if not turns.remainder.is_zero() {
    return "It fails in the angle. The sum is exactly {actual}, not {claimed}."
  }

  direction = if turns.quotient.negative { "less" } else { "more" }
  gap = "{full_turns(turns.quotient.abs())} {direction} than {claimed}"
  "It fails in the count of turns. The sum is exactly {actual}, which is {gap}."
}

fn full_turns(count: Integer) -> Text {
  if count.abs().to_int() == 1 { "{count} full turn" } else { "{count} full turns" }
}

fn account_line(account: Account) -> Text {
  entries = account.entries.map(entry => "{signed(entry.amount)} from 1/{entry.denominator}")
  balance = account.balance()
  outcome: Text = if balance.is_zero() { "cancels" } else { "LEAVES {signed(balance)}" }
  "{account.factor} (norm {account.factor.norm()}): {entries.join(", ")}, which {outcome}"
}

fn signed(number: Integer) -> Text {
  if number.sign() > 0 { "+{number}" } else { "{number}" }
}

fn product_line(terms: [Term]) -> Text {
  powers = terms.map(power_text).join(" ")
  product = reduced_product(terms) else return "{powers} is too large to work out."
  place: Text = match product.eighth() {
    some(eighth) => "at the angle {PiFraction.of_quarters(Integer.from_int(eighth))}"
    none => "on no axis or diagonal"
  }

  "{powers} is a positive multiple of {product}, {place}."
}

fn power_text(term: Term) -> Text {
  exponent = term.coefficient.abs()
  if exponent.to_int() == 1 {
    "({term.signed_number()})"
  } else {
    "({term.signed_number()})^{exponent}"
  }
}

fn turns_line(quarters: Integer) -> Text {
  turns = full_turns(split_turns(quarters).full)
  "Rational bounds add {turns} to that, so the sum is exactly {PiFraction.of_quarters(quarters)}."
}

fn error_lines(formula: Formula) -> List<Text> {
  error = rounded_error(formula)
  direction = if error.is_negative { "large" } else { "small" }
  var lines: List<Text> = ["The sum is too {direction} by about {error.size_text()}."]
  sum = exact_sum(formula) else return lines
  lines.push("It's exactly {sum.angle}.")
  if repair(sum) is some(repaired) { lines.push("Repaired: {repaired}") }
  lines
}

fn work_line(terms: [Term]) -> Text {
  measure = work.measure(terms)
  count = work.estimate_term_count(measure, work.quoted_digits)
    else return "The series for atan(1/1) is too slow to use."
  cost = "{work.quoted_digits.with_commas()} digits take about {count.with_commas()} series terms"
  "Lehmer's measure is {measure.to_fixed(4)}: {cost}."
}
