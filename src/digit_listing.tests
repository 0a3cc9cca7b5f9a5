import ./samples { TrueSum, known_digits, known_places }

fn known(places: Int) -> Integer {
  Integer.parse_decimal(known_digits(places)) else panic("they're digits")
}

expect plain_listing(known(0)) == "3\n"
expect plain_listing(known(4)) == "3.1415\n"
expect with_point(known(0), in_blocks) == "3\n"

test "a shorter listing is the start of a longer one, and has no space at its end" {
  var places = 0
  for at, byte in known_places.bytes {
    if not byte.is_digit() { continue }
    places += 1
    expect with_point(known(places), in_blocks)
      == "3.{known_places[..at + 1].replace("\n", "\n  ")}\n"
    expect plain_listing(known(places)) == "3.{known_digits(places)[1..]}\n"
  }

  expect places == 1004
}

// Tries |c/f| / (j n^j) >= 10^-places for each odd j in turn, where f is quarters / 4.
fn plain_count(coefficient: Integer, n: Integer, quarters: Integer, places: Places) -> Int {
  top = coefficient.abs().mul_int(4).mul(Integer.from_int(10).pow(places))
  var count = 0, j: Size = 1
  while top.compare(quarters.abs().mul_int(j).mul(n.pow(j))) >= 0 {
    count += 1
    j += 2
  }

  count
}

type FewPlaces = Int where 0 <= it <= 600

test "the work is what trying each term gives" (sum: TrueSum, places: FewPlaces) {
  identity = sum.identity().collected()
  var expected = List<Text>(), total = 0, measure = 0.0
  for term in identity.terms {
    count = plain_count(term.coefficient, term.denominator, identity.quarters, places)
    expected.push("atan(1/{term.denominator}): {count.with_commas()}")
    total += count
    measure += 1.0 / (term.denominator.to_float() else panic("it has at most 378 bits")).log10()
  }

  estimate = (F64(places) * measure / 2.0).round().to_int() else panic("it's small")
  expected.push("In all: {total.with_commas()}")
  expected.push("By Lehmer's measure: {estimate.with_commas()}")
  expect work_lines(identity, places) == expected
}
