// The command line. This is the only module that prints.
import cli
import io
import scan
import system
import unix { Stderr }
import ./digit_listing { full_listing, plain_listing }
import ./digits { Places, are_all_fast, gives_digits, pi_digits }
import ./explain { explain }
import ./identity { Identity }
import ./parse { parse_formula }
import ./prime_choice { PrimeChoice, parse_primes }
import ./ranking { Count, Ranked, is_ranked }
import ./search { search }
import ./sieve { Denominator, factors_over, norms }
import ./survey { Survey }

// Discovers and verifies exact formulas for pi from arctangents of unit fractions.
type Command =
  | discover(Range, Limits)  // find the formulas that need the least work
  | factor(Range)  // list the numbers n+i that factor over the primes
  | verify(formula: Words)  // confirm a formula, such as "pi/4 = 4 atan(1/5) - atan(1/239)"
  | digits(places: Places, formula: List<cli.AnyText>, Digits)  // compute pi from a formula

data Range {
  from: Denominator = 2,            // the first denominator
  to: Denominator = 100_000,        // the last denominator
  primes: List<Text> = ["2..100"],  // primes and ranges, such as 5,13,29..61 (2..100 by default)
}

data Limits {
  terms: Count = 4,  // the most arctangents in a formula
  top: Count = 10,   // how many formulas to list
}

data Digits {
  plain: Bool,  // print only the digits, on one line
}

Command is cli.Cli
Range is cli.Cli { primes as "--primes LIST" }

// A formula may start with a minus sign, and may come as several arguments.
type Words = List<cli.AnyText> where it.size > 0

const default_formula = "pi/4 = 44 atan(1/57) + 7 atan(1/239) - 12 atan(1/682) + 24 atan(1/12943)"

const success: u8 = 0
const no_formula: u8 = 1
const bad_usage: u8 = 2
const lost_output: u8 = 3

fn main() -> u8 {
  // All output goes through `print`, which gives the right exit code if it's lost.
  claim never uses Stdout except [print]

  command = cli.parse<Command>("machin", Env.args().map(argument => argument[..])) catch e {
    if e.reason is not :help { return io.report(bad_usage, "machin: {e} (see --help)") }
    return print(e.help.map(line => "{line.unquoted()}\n").join(""), success)
  }

  match command {
    :discover(range, limits) => discover(range, limits)
    :factor(range) => with_survey(range, survey => print(survey.factor_table(), success))
    :verify(words) => verify(joined(words))
    :digits(places, words, options) => {
      print_digits(if words.is_empty() { default_formula } else { joined(words) }, places, options)
    }
  }
}

fn joined(words: [cli.AnyText]) -> Text { words.map(word => word.text()).join(" ") }

// Finds the numbers in the range that factor, and answers from them, unless the range is refused.
fn with_survey(range: Range, answer: fn(Survey) -> u8) -> u8 {
  // As a `where` on Range, this would be named before a mistake in --terms or --top, and not after.
  if range.from > range.to { return refuse("--from is above --to (see --help)") }
  primes = parse_primes(range.primes.join(",")) catch e { return refuse("--primes: {e.message}") }
  answer(Survey.of(range.from, range.to, primes))
}

spec fn keeps_to(formulas: [Ranked], range: Range, limits: Limits, primes: PrimeChoice) -> Bool {
  formulas.size <= limits.top and is_ranked(formulas) and every ranked in formulas {
    ranked.identity.terms.size <= limits.terms and every term in ranked.identity.terms {
      range.from <= term.denominator.value() <= range.to
        and factors_over(term.denominator.value(), norms(primes.usable))
    }
  }
}

fn discover(range: Range, limits: Limits) -> u8 {
  // What's listed keeps to the range, the primes and the counts that the options give.
  claim before Survey.formula_table(_, findings, _) {
    last parse_primes(_) returned primes and keeps_to(findings.formulas, range, limits, primes)
  }

  with_survey(range, survey => print_formulas(survey, limits))
}

// This is split off from `discover` so that a test can make up a survey that overflows the solver.
fn print_formulas(survey: Survey, limits: Limits) -> u8 {
  findings = search(survey.numbers, survey.primes.usable, limits.terms, limits.top) catch _ {
    return refuse("a combination's coefficients outgrew 64 bits, so try fewer --terms")
  }

  exit_code = if findings.formulas.is_empty() { no_formula } else { success }
  print(survey.formula_table(findings, limits.terms), exit_code)
}

fn verify(text: Str) -> u8 {
  // The exit code says whether the formula that was read is a true formula for pi.
  claim before print(_, exit_code) {
    last parse_formula(_) returned formula
      and (exit_code == success) == (formula.is_true() and formula.claimed.numerator.value() != 0)
  }

  claim if result == success { last parse_formula(_) returned formula and formula.is_true() }

  formula = parse_formula(text) catch e { return point_at(text, e) }
  verdict = formula.judge()
  print(explain(formula, verdict), if verdict is :confirmed(_) { success } else { no_formula })
}

fn print_digits(text: Str, places: Places, options: Digits) -> u8 {
  // No digit comes from a formula that isn't exactly true.
  claim before pi_digits(_, _, _) { last parse_formula(_) returned formula and formula.is_true() }

  // Every digit that's laid out is one of pi's, and there are as many places as were asked for.
  claim before plain_listing(digits) {
    last Identity.collected(_) returned identity and gives_digits(identity, places, digits.value())
  }

  claim before full_listing(_, identity, shown_places, digits) {
    shown_places == places and gives_digits(identity, places, digits.value())
  }

  // An answer's exit code says whether the formula that was read is a true formula for pi. A claim
  // covers only its own function, so these two repeat those of `verify`.
  claim before print(_, exit_code) {
    last parse_formula(_) returned formula
      and (exit_code == success) == (formula.is_true() and formula.claimed.numerator.value() != 0)
  }

  claim if result == success { last parse_formula(_) returned formula and formula.is_true() }

  formula = parse_formula(text) catch e { return point_at(text, e) }
  verdict = formula.judge()
  :confirmed(written) = verdict else {
    answer = explain(formula, verdict)
    if not options.plain { return print(answer, no_formula) }
    return if Stderr.write(answer) is :done { no_formula } else { lost_output }
  }

  identity = written.collected()
  if not are_all_fast(identity.terms) {
    return refuse("the formula is true, but the series for atan(1/1) is too slow to use")
  }

  digits = pi_digits(identity, places)
  if options.plain { return print(plain_listing(digits), success) }
  print(full_listing(formula, identity, places, digits), success)
}

// Refuses a formula that can't be read.
fn point_at(text: Str, mistake: scan.ParseError) -> u8 {
  line = text.lines().get(mistake.line - 1) else ""
  io.print_error("machin: {mistake.message}\n  {line}\n  {"^".pad_start(mistake.column)}")
  bad_usage
}

// Returns the exit code, unless the text couldn't be written.
fn print(text: Str, exit_code: u8) -> u8 {
  claim result == exit_code or result == lost_output

  io.with_stdout(add => add(text)) catch e {
    return io.report(lost_output, "machin: the output is incomplete: {e}")
  }

  exit_code
}

fn refuse(message: Str) -> u8 {
  io.report(bad_usage, "machin: {system.unquoted_line(message)}")
}
