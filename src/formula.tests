import ./samples { machin, sum_of }

fn stating(numerator: Int, denominator: Int, terms: [Term]) -> Formula {
  claimed = PiFraction {
    numerator: Integer.from_int(numerator),
    denominator: Integer.from_int(denominator),
  }

  Formula { claimed, terms: copy terms }
}

expect "{stating(1, 4, machin())}" == "pi/4 = 4 atan(1/5) - atan(1/239)"
expect "{stating(-1, 1, sum_of([(-4, 2), (1, 3)]))}" == "-pi = -4 atan(1/2) + atan(1/3)"

test "a multiple of pi/4 is written in its lowest terms" {
  texts = [0, 1, 2, 3, 4, 6, 8, -1, -6].map(k => "{PiFraction.of_quarters(Integer.from_int(k))}")
  expect texts.join(" ") == "0 pi/4 pi/2 3pi/4 pi 3pi/2 2pi -pi/4 -3pi/2"
}

test "only the right fraction of pi is confirmed" {
  expect stating(1, 4, machin()).judge() is :confirmed(_)
  expect stating(3, 12, machin()).judge() is :confirmed(_)
  for (numerator, denominator) in [(9, 4), (-1, 4), (1, 1), (1, 3), (1, 5), (0, 1)] {
    expect stating(numerator, denominator, machin()).judge() is :wrong_multiple(_)
  }
}

test "a sum of zero isn't confirmed, even if it says that it's zero" {
  zero = sum_of([(1, 2), (-1, 3), (-1, 7)])
  expect stating(each(0, 1, 8), 4, zero).judge() is :adds_up_to_zero
}

expect stating(1, 4, sum_of([(4, 5), (-1, 238)])).judge() is :uncanceled
