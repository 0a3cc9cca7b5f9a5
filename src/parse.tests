import ./samples { SmallTerm }

// Returns the formula as the program would write it, or the column and the message of the error.
fn reread(text: Str) -> Text {
  formula = parse_formula(text) catch e { return "{e.column}: {e.message}" }
  "{formula}"
}

test "Machin's formula reads the same in every spelling" {
  spelling = each(
    "pi/4 = 4 atan(1/5) - atan(1/239)",
    "4*arctan(1/5)-1*arctan(1/239)=Pi/4",
    "π/4 = 4·acot(5) − arccot(239)",
    " + 4 [ 5 ]\n- [239] ",
  )
  expect reread(spelling) == "pi/4 = 4 atan(1/5) - atan(1/239)"
}

expect reread("-3*pi = -12 atan(1)") == "-3pi = -12 atan(1/1)"
expect reread("0 = [2] - [3] - [7]") == reread("[2] - [3] - [7] = 0")
expect reread("0[5] + [1]") == "pi/4 = 0 atan(1/5) + atan(1/1)"
expect reread("[{"9".repeat(6000)}]") == "pi/4 = atan(1/{"9".repeat(6000)})"

test "an error says where it is" {
  no_term = "expected a term such as 4 atan(1/5), 4 acot(5) or 4[5]"
  expect reread("") == "1: {no_term}"
  expect reread("[2] +") == "6: {no_term}"
  expect reread("2.5[2]") == "2: {no_term}"
  expect reread("pi = pi") == "6: {no_term}"
  expect reread("atan(2/3)") == "6: expected a unit fraction, 1/n"
  expect reread("atan(10/3)") == "6: expected a unit fraction, 1/n"
  expect reread("atan(1/0)") == "8: expected a whole number above 0"
  expect reread("π/0 = [2]") == "3: expected a whole number above 0"
  expect reread("[-2]") == "2: expected a whole number above 0"
  expect reread("[2] [3]") == "5: expected +, - or the end"
  expect reread("[2] = [3]") == "7: expected pi/4 or the like"
  expect reread("[2] = pi/4 - [3]") == "12: expected the end"
  expect reread("pi/4 = [1] = pi/2") == "12: expected +, - or the end"
}

// A number of up to 400 bits.
data Large { top: Int, shift: Int } where 0 <= shift <= 336

fn Large.integer(self) -> Integer { Integer.from_int(@top).shl(@shift) }

fn Large.positive(self) -> Integer { @integer().abs().add_int(1) }

test "any fraction of pi and any large terms read back the same" (
  numerator: Large,
  denominator: Large,
  pairs: [(Large, Large); 3],
) {
  // Zero is written with no denominator.
  below = if numerator.top == 0 { Integer.from_int(1) } else { denominator.positive() }
  formula = Formula {
    claimed: PiFraction { numerator: numerator.integer(), denominator: below },
    terms: pairs.map(((c, n)) => Term { coefficient: c.integer(), denominator: n.positive() }),
  }

  expect parse_formula("{formula}") == formula
}

test "what's written reads back the same" (quarters: Int, first: SmallTerm, more: List<SmallTerm>) {
  formula = Formula {
    claimed: PiFraction.of_quarters(Integer.from_int(quarters)),
    terms: ([first] + more).map(term => Term(term.coefficient, term.denominator)),
  }

  expect parse_formula("{formula}") == formula
}

test "damaged text never panics" (position: u8, inserted: Text) {
  text = "3*pi/4 = 4 atan(1/5) - acot(239) + 2[7]"
  at = Int(position) % text.size
  _ = reread("{text[..at]}{inserted}{text[at + 1..]}")
}

// Each of these has a # where some other character is to be put.
const spoiled: List<Text> = [
  "#4[5]",
  "4[5]#",
  "π/4\u{a0}=\u{2009}4·[5]\u{2013}\u{202f}#[239]",
  "4[5]\n\u{2014} atan#(1/239)",
  "atan(#/5)",
  "atan(1#5)",
  "[\u{a0}#]",
  "[5#]",
  "[1] = #",
  "[1] = π/4 #",
]

test "a refusal gives the code of the character that it marks, unless that's ASCII" (drawn: Char) {
  for character in ['\u{80}', 'é', '\u{200b}', '\u{2013}', '\u{feff}', '😀', drawn] {
    // In an argument, these stand for bytes that aren't UTF-8.
    if 0x10fe80 <= Int(character) <= 0x10feff { continue }
    for pattern in spoiled {
      text = pattern.replace("#", "{character}")
      _ = parse_formula(text) catch e {
        marked = text.split_text("\n")[e.line - 1].char_list().get(e.column - 1)
        if marked is some(found) and Int(found) > 127 {
          expect e.message.ends_with(", but found U+{Int(found).hex(4).upper_ascii()}")
        } else {
          expect not e.message.contains("U+")
        }

        continue
      }
    }
  }
}

test "the characters beside those dashes and spaces are neither" {
  for character in "\u{9f}\u{a1}\u{1fff}\u{200b}\u{200f}\u{2015}\u{202e}\u{2030}".chars {
    expect reread("[2]{character}[3]").starts_with("4: expected +, - or the end, but found U+")
  }
}

test "a dash in the wrong place is named as it was written" {
  expect reread("4[5]\u{a0}\u{2013}\u{2009}[\u{2014}239]")
    == "9: expected a whole number above 0, but found U+2014"
}

test "a byte that isn't UTF-8 is no character, and has no code" {
  expect reread(system.decode_file_name(['[', '2', ']', 0xff])) == "4: expected +, - or the end"
  expect reread(system.decode_file_name("[2]\u{10feff}"))
    == "4: expected +, - or the end, but found U+10FEFF"
}
