import random
import ./identity { evaluate }
import ./primes { split_primes_up_to }
import ./sieve { smooth_numbers }
import ./terms { Term }

fn number(exponents: [Int]) -> Smooth {
  var powers = List<PrimePower>()
  for prime, exponent in exponents {
    if exponent != 0 { powers.push(PrimePower { prime, exponent }) }
  }

  Smooth { denominator: 1, powers }
}

fn span_of(rows: [List<Int>]) -> Span? {
  Span.of(rows.map(row => number(row)), List.filled_by(rows.size, at => Size(at)))
}

fn relation_of(rows: [List<Int>], last: [Int]) -> List<Int>? {
  (try span_of(rows)).relation(number(last))
}

// These are the powers of 2+i and 3+2i in 18+i, 57+i and 239+i, which give Gauss's formula.
expect relation_of([[-2, -1], [3, -1]], [0, -4]) == [12, 8, -5]

expect relation_of([[2, 0], [0, 2]], [4, 0]) == [2, 0, -1]
expect relation_of([], []) == [-1]
expect relation_of([[1, 1]], [1, 2]) is none
expect relation_of([[1, 0]], [1, 1]) is none
expect span_of([[1, 2], [-2, -4]]) is none

test "coefficients that outgrow 64 bits are reported" {
  large = 1 << 40
  expect span_of([[large, 1], [1, large]]) fails TooLarge {}
}

test "coefficients far above a billion are worked out, until one outgrows 64 bits" {
  (large, sign) = (1 << 20, each(1, -1))
  rows: List<List<Int>> = [[large, 1], [1, large]]
  expect relation_of(rows, [sign, 0]) == [sign * large, -sign, 1 - large * large]
  expect relation_of(rows, [sign * (1 << 50), 0]) fails TooLarge {}
}

test "a real formula with coefficients in the billions is solved" {
  // These are all the n from 2,604,077,057 to ten billion that factor over the primes up to 257.
  denominators = [
    2604077057, 2701984943, 2971354082, 3124782318, 3261365450, 3388021507, 3558066693,
    3614458778, 3755863457, 3955080927, 4038832337, 4128505997, 4418371693, 4696689522,
    5271470807, 5404127383, 5475957057, 5684017953, 6136995793, 6829998457, 7082501588,
    7959681215, 8193535810, 8895085098, 8958238985, 9566096322,
  ]
  primes = copy split_primes_up_to(257)[1..]
  numbers = denominators.flat_map(n => smooth_numbers(n, n, primes))
  last = numbers.size - 1
  span = Span.of(numbers, List.filled_by(last, at => Size(at))) else panic("they're independent")
  coefficients = span.relation(numbers[last]) else panic("the last one cancels them")
  expect coefficients.map(coefficient => coefficient.abs()).max() == 4_905_385_591
  terms = List.filled_by(numbers.size, at => Term(coefficients[at], denominators[at]))
  expect evaluate(terms) is :multiple_of_pi(_)
}

expect narrow(Int.max_value()) == Int.max_value() and narrow(-Int.max_value()) == -Int.max_value()
expect narrow(Int.min_value()) fails TooLarge {}

type Exponent = Int where -4 <= it <= 4

test "a relation cancels every prime, and one is found whenever there's one" (
  rows: [[Exponent; 5]; 3],
  mix: [Exponent; 3],
  noise: [Exponent; 5]?,
) {
  span = span_of(rows.map(row => row.map(exponent => Int(exponent)))) else return
  var last = List.filled_by(5, prime => [0, 1, 2].sum(at => mix[at] * rows[at][prime]))
  if noise is some(added) {
    for prime, exponent in added { last[prime] += exponent }
  }

  found = span.relation(number(last)) else {
    expect noise is not none
    return
  }

  expect found[3] != 0 and found[0].gcd(found[1]).gcd(found[2]).gcd(found[3]) == 1
  for prime in 0..5 {
    expect [0, 1, 2].sum(at => found[at] * rows[at][prime]) + found[3] * last[prime] == 0
  }
}

type PrimeCount = Int where 1 <= it <= 25

// The largest power with which no determinant of this size can outgrow 64 bits, by Hadamard's
// bound.
fn largest_safe_power(size: Int) -> Int {
  (F64(2).pow(62.0 / F64(size)) / F64(size).sqrt()).floor().to_int() else panic("it's below 2^63")
}

test "nothing is refused while its determinants fit in 64 bits" (size: PrimeCount, seed: u64) {
  largest = largest_safe_power(size)
  var rng = random.new(seed), rows = List<List<Int>>()
  for _ in 0..=size {
    rows.push(List.filled_by(size, _ => rng.below(largest + 1) - rng.below(largest + 1)))
  }

  // There's one more number than primes, so the last one cancels unless the others already do.
  span = span_of(rows[..size]) else return
  found = span.relation(number(rows[size])) else panic("the others span every prime")
  expect found[size] != 0
  for prime in 0..size {
    var left: i128 = 0
    for at, row in rows { left += i128(found[at]) * row[prime] }
    expect left == 0
  }
}
