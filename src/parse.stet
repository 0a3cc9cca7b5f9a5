// Reads a formula as people write one, such as "pi/4 = 4 atan(1/5) - atan(1/239)". The sides may
// come in either order, and a sum by itself is taken to say that it's pi/4.
import big { Integer }
import scan { Scanner }
import system
import ./formula { Formula, PiFraction }
import ./terms { Term }

const digits = ascii_set("0123456789")

pub fn parse_formula(text: Str) -> Formula {
  var plain = ""
  for character in text.chars { plain.push_char(read_as(character)) }
  parse_plain(plain) catch e {
    // The same character may be at another offset in the text as it was written.
    var written = scan.new(text)
    for _ in plain[..e.offset].chars { _ = written.next() }
    fail written.error("{e.message}{code_of_first(written.rest)}")
  }
}

// Typeset formulas have dashes and spaces of many widths.
fn read_as(character: Char) -> Char {
  match character {
    '\u{2010}'..='\u{2014}' | '\u{2212}' => '-'
    '\u{a0}' | '\u{2000}'..='\u{200a}' | '\u{202f}' => ' '
    else => character
  }
}

// Names a character outside ASCII, which may be invisible. A byte that isn't UTF-8 has no code.
fn code_of_first(text: Str) -> Text {
  some((character, _)) = system.raw_name_bytes(text).decode_char(0) else return ""
  if Int(character) < 128 { "" } else { ", but found U+{Int(character).hex(4).upper_ascii()}" }
}

fn parse_plain(text: Str) -> Formula {
  var scanner = scan.new(text)
  left = eat_pi_fraction(edit scanner)
  if left is not none { scanner.expect_token("=") }
  terms = expect_sum(edit scanner)
  claimed = left else expect_right_side(edit scanner)
  if scanner.skip_to_token() is not none { fail scanner.error("expected +, - or the end") }
  Formula { claimed, terms }
}

fn expect_right_side(edit scanner: Scanner) -> PiFraction {
  if not scanner.eat_token("=") { return PiFraction.of_quarters(Integer.from_int(1)) }
  _ = scanner.skip_to_token()
  fraction = eat_pi_fraction(edit scanner) else fail scanner.error("expected pi/4 or the like")
  if scanner.skip_to_token() is not none { fail scanner.error("expected the end") }
  fraction
}

// Consumes a side such as "pi", "-3*pi/4" or "0", and nothing if something else comes next.
fn eat_pi_fraction(edit scanner: Scanner) -> PiFraction? {
  var ahead = copy scanner
  numerator = eat_coefficient(edit ahead, eat_sign(edit ahead) else 1)
  has_pi = eat_any(edit ahead, ["pi", "Pi", "PI", "π"])
  is_zero = numerator.is_zero() and ahead.skip_to_token() is none | some('=')
  if not has_pi and not is_zero { return none }
  denominator = if ahead.eat_token("/") {
    expect_denominator(edit ahead)
  } else {
    Integer.from_int(1)
  }

  scanner = ahead
  PiFraction { numerator, denominator }
}

fn expect_sum(edit scanner: Scanner) -> List<Term> {
  var terms = List<Term>(), sign = eat_sign(edit scanner) else 1
  loop {
    coefficient = eat_coefficient(edit scanner, sign)
    terms.push(Term { coefficient, denominator: expect_angle(edit scanner) })
    sign = eat_sign(edit scanner) else return terms
  }
}

// Consumes atan(1/n), acot(n) or [n], and returns n.
fn expect_angle(edit scanner: Scanner) -> Integer {
  if scanner.eat_token("[") { return expect_denominator_before(edit scanner, "]") }
  if eat_any(edit scanner, ["acot", "arccot"]) {
    scanner.expect_token("(")
    return expect_denominator_before(edit scanner, ")")
  }

  if not eat_any(edit scanner, ["atan", "arctan"]) {
    fail scanner.error("expected a term such as 4 atan(1/5), 4 acot(5) or 4[5]")
  }

  scanner.expect_token("(")
  if not scanner.eat_keyword("1", digits) { fail scanner.error("expected a unit fraction, 1/n") }
  if scanner.eat_token(")") { return Integer.from_int(1) }
  scanner.expect_token("/")
  expect_denominator_before(edit scanner, ")")
}

fn expect_denominator_before(edit scanner: Scanner, closing: Str) -> Integer {
  denominator = expect_denominator(edit scanner)
  scanner.expect_token(closing)
  denominator
}

fn expect_denominator(edit scanner: Scanner) -> Integer {
  _ = scanner.skip_to_token()
  start = scanner.offset()
  if eat_number(edit scanner) is some(number) and number.sign() > 0 { return number }
  fail scanner.error_at(start, "expected a whole number above 0")
}

// A coefficient that's left out is 1.
fn eat_coefficient(edit scanner: Scanner, sign: Int) -> Integer {
  size = eat_number(edit scanner) else return Integer.from_int(sign)
  _ = eat_any(edit scanner, ["*", "·", "×"])
  size.mul_int(sign)
}

fn eat_sign(edit scanner: Scanner) -> Int? {
  if scanner.eat_token("+") { 1 } else if scanner.eat_token("-") { -1 } else { none }
}

fn eat_number(edit scanner: Scanner) -> Integer? {
  Integer.parse_decimal(scanner.eat_word(digits), system.no_limit)
}

fn eat_any(edit scanner: Scanner, spellings: [Str]) -> Bool {
  for spelling in spellings {
    if scanner.eat_token(spelling) { return true }
  }

  false
}
