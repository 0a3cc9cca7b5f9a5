// Surveys a range of denominators, and lays out the tables of `factor` and `discover` from it.
import unicode
import ./factoring { Factorization, factorize }
import ./formula { Formula }
import ./gaussian { Gaussian }
import ./layout { factor_lines }
import ./prime_choice { PrimeChoice }
import ./ranking { Count, Ranked }
import ./search { Findings }
import ./sieve { Denominator, Smooth, are_all_that_factor, norms, smooth_numbers }
import ./work

// A range, and those of its numbers that factor over the chosen primes.
pub data Survey {
  first: Denominator,
  last: Denominator,
  primes: PrimeChoice,
  numbers: List<Smooth>,
}

pub fn Survey.of(first: Denominator, last: Denominator, take primes: PrimeChoice) -> Survey {
  require first <= last
  claim result.first == first and result.last == last and result.primes == primes
  claim are_all_that_factor(result.numbers, first, last + 1, norms(primes.usable))

  Survey { first, last, numbers: smooth_numbers(first, last, primes.usable), primes }
}

fn Survey.heading(self) -> Text {
  """
    Primes: {@primes}
    Numbers from {@first}+i to {@last}+i that factor over them: {@numbers.size.with_commas()}

    """
}

pub fn Survey.factor_table(self) -> Text {
  if @numbers.is_empty() { return @heading() }
  lines = factor_lines(@numbers.map(number => @factorization(number)))
  "{@heading()}\n{lines.join("\n")}\n"
}

fn Survey.factorization(self, number: Smooth) -> Factorization {
  factors = [Gaussian(1, 1)] + number.powers.map(power => @primes.usable[power.prime].factor())
  factorize(Gaussian(number.denominator, 1), factors) else panic("the sieve found all its factors")
}

pub fn Survey.formula_table(self, findings: Findings, max_terms: Count) -> Text {
  if findings.formulas.is_empty() {
    return "{@heading()}\n{nothing_found(findings.zero_count, max_terms)}"
  }

  var rows: List<List<Text>> = [["rank", "measure", "work", "formula"]]
  for at, ranked in findings.formulas { rows.push(formula_row(at + 1, ranked)) }
  """
    {@heading()}
    {unicode.format_table(rows, [:right, :right, :right])}
    Each was verified by exact multiplication and a count of turns. The measure is Lehmer's, and
    the work is about how many series terms give {work.quoted_digits.with_commas()} digits.

    """
}

fn formula_row(rank: Int, ranked: Ranked) -> List<Text> {
  estimate =
    work.estimate_term_count(ranked.measure, work.quoted_digits)?.with_commas() else "endless"
  ["{rank}", ranked.measure.to_fixed(4), estimate, "{Formula.of(ranked.identity)}"]
}

fn nothing_found(zero_count: Int, max_terms: Count) -> Text {
  var text = "There's no formula for pi with at most {max_terms.with_noun("term", "terms")}.\n"
  if zero_count > 0 {
    text.add("Combinations that cancel but add up to zero: {zero_count.with_commas()}\n")
  }

  text + "Try a wider range, more primes or more terms.\n"
}
