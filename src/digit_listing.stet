// Lays out the digits of pi, and the work that they took.
import big { Integer }
import ./digits { Places, are_all_fast }
import ./explain { confirmation }
import ./formula { Formula }
import ./identity { Identity }
import ./layout { section }
import ./term_count { count_terms_changing_pi }
import ./work

// Takes pi times a power of ten, rounded down.
pub fn plain_listing(digits: Integer) -> Text { with_point(digits, places => "{places}") }

// The identity is the formula with its terms collected.
pub fn full_listing(formula: Formula, identity: Identity, places: Places, digits: Integer) -> Text {
  require are_all_fast(identity.terms)

  terms = section("Series terms", work_lines(identity, places))
  "{confirmation(formula)}\n\n{with_point(digits, in_blocks)}{terms}"
}

fn with_point(digits: Integer, lay_out: fn(Str) -> Text) -> Text {
  text = digits.decimal()
  if text.size == 1 { "{text}\n" } else { "{text[..1]}.{lay_out(text[1..])}\n" }
}

fn in_blocks(places: Str) -> Text {
  var text = ""
  for start in 0..places.size by 10 {
    if start > 0 {
      text.add(if start % 50 == 0 { "\n  " } else { " " })
    }

    text.add(places[start..].first_bytes(10))
  }

  text
}

fn work_lines(identity: Identity, places: Places) -> List<Text> {
  require are_all_fast(identity.terms)

  scale = Integer.from_int(10).pow(places)
  var lines = List<Text>(), total = 0
  for term in identity.terms {
    count = count_terms_changing_pi(term, identity.quarters, scale)
    lines.push("atan(1/{term.denominator}): {count.with_commas()}")
    total += count
  }

  estimate = work.estimate_term_count(work.measure(identity.terms), places)
    else panic("only atan(1/1) has an infinite measure")
  lines + ["In all: {total.with_commas()}", "By Lehmer's measure: {estimate.with_commas()}"]
}
