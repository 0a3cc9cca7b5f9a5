fn number(exponents: [Int]) -> Smooth {
  var powers = List<PrimePower>()
  for prime, exponent in exponents {
    if exponent != 0 { powers.push(PrimePower { prime, exponent }) }
  }

  Smooth { denominator: 1, powers }
}

fn span_of(rows: [List<Int>]) -> Span? {
  Span.of(rows.map(row => number(row)), List.filled_by(rows.size, at => Size(at)))
}

fn relation_of(rows: [List<Int>], last: [Int]) -> List<Int>? {
  (try span_of(rows)).relation(number(last))
}

// These are the powers of 2+i and 3+2i in 18+i, 57+i and 239+i, which give Gauss's formula.
expect relation_of([[-2, -1], [3, -1]], [0, -4]) == [12, 8, -5]

expect relation_of([[2, 0], [0, 2]], [4, 0]) == [2, 0, -1]
expect relation_of([], []) == [-1]
expect relation_of([[1, 1]], [1, 2]) is none
expect relation_of([[1, 0]], [1, 1]) is none
expect span_of([[1, 2], [-2, -4]]) is none

test "coefficients that outgrow 64 bits are reported" {
  large = 1 << 40
  expect span_of([[large, 1], [1, large]]) fails TooLarge {}
}

test "coefficients far above a billion are worked out, until a product overflows" {
  (large, sign) = (1 << 20, each(1, -1))
  rows: List<List<Int>> = [[large, 1], [1, large]]
  expect relation_of(rows, [sign, 0]) == [sign * large, -sign, 1 - large * large]
  expect relation_of(rows, [sign * (1 << 50), 0]) fails TooLarge {}
}

expect narrow(Int.max_value()) == Int.max_value() and narrow(-Int.max_value()) == -Int.max_value()
expect narrow(Int.min_value()) fails TooLarge {}

type Exponent = Int where -4 <= it <= 4

test "a relation cancels every prime, and one is found whenever there's one" (
  rows: [[Exponent; 5]; 3],
  mix: [Exponent; 3],
  noise: [Exponent; 5]?,
) {
  span = span_of(rows.map(row => row.map(exponent => Int(exponent)))) else return
  var last = List.filled_by(5, prime => [0, 1, 2].sum(at => mix[at] * rows[at][prime]))
  if noise is some(added) {
    for prime, exponent in added { last[prime] += exponent }
  }

  found = span.relation(number(last)) else {
    expect noise is not none
    return
  }

  expect found[3] != 0 and found[0].gcd(found[1]).gcd(found[2]).gcd(found[3]) == 1
  for prime in 0..5 {
    expect [0, 1, 2].sum(at => found[at] * rows[at][prime]) + found[3] * last[prime] == 0
  }
}
