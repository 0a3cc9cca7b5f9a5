import math { pi }
import random
import ./formula { Formula }
import ./plain_order { goes_first }
import ./samples { odd_primes_up_to }
import ./sieve { smooth_numbers }

fn discovered(first: Int, last: Int, primes: [SplitPrime], max_terms: Int, top: Int) -> List<Text> {
  findings = search(smooth_numbers(first, last, primes), primes, max_terms, top)
  findings.formulas.map(ranked => "{Formula.of(ranked.identity)}")
}

test "finds Størmer's four formulas with two terms, and no others" {
  expect discovered(2, 2000, odd_primes_up_to(1000), 2, 99) == [
    "pi/4 = 4 atan(1/5) - atan(1/239)",
    "pi/4 = 2 atan(1/3) + atan(1/7)",
    "pi/4 = 2 atan(1/2) - atan(1/7)",
    "pi/4 = atan(1/2) + atan(1/3)",
  ]
}

expect discovered(1, 100, [], 4, 9) == ["pi/4 = atan(1/1)"]
expect discovered(4, 4, odd_primes_up_to(13), 4, 9) == []

test "a combination that adds up to zero is counted, but not offered" {
  // atan(1/7) = atan(1/8) + atan(1/57)
  primes = odd_primes_up_to(13)
  numbers = smooth_numbers(7, 57, primes).filter(number => number.denominator != 18)
  findings = search(numbers, primes, 3, 9)
  expect findings.formulas.is_empty() and findings.zero_count == 1
}

// A combination in the plain model, and how much of each prime is left in it.
data Mix { coefficients: List<Int>, left: List<Int> }

// Cancels one prime after another. Returns the coefficients if they can all be canceled.
fn plain_relation(members: [Smooth], prime_count: Int) -> List<Int>? {
  var mixes = List<Mix>()
  for at, member in members {
    var mix = Mix { coefficients: List.filled(members.size, 0), left: List.filled(prime_count, 0) }
    mix.coefficients[at] = 1
    for power in member.powers { mix.left[power.prime] = power.exponent }
    mixes.push(mix)
  }

  for prime in 0..prime_count {
    spent = mixes.remove(mixes.find_where(mix => mix.left[prime] != 0) else continue)
    for edit mix in mixes {
      (keep, drop) = (spent.left[prime], mix.left[prime])
      for at, edit value in mix.left { value = value * keep - spent.left[at] * drop }
      for at, edit value in mix.coefficients {
        value = value * keep - spent.coefficients[at] * drop
      }
    }
  }

  found = try mixes.first()
  var common = 0
  for coefficient in found.coefficients { common = common.gcd(coefficient) }
  found.coefficients.map(coefficient => coefficient / common)
}

data Plain { quarters: Int, terms: List<Term> }

// Tries every subset that extends `members`, with no pruning, and finds its angle with floats.
fn plain_search(members: [Smooth], rest: [Smooth], prime_count: Int, room: Int) -> List<Plain> {
  if plain_relation(members, prime_count) is some(coefficients) {
    if coefficients.has(0) { return [] }
    var angle = 0.0, terms = List<Term>()
    for at, member in members {
      angle += F64(coefficients[at]) * (1.0 / F64(member.denominator)).atan()
    }

    quarters = (angle / (pi / 4.0)).round().to_int() else panic("it's small")
    for at, member in members {
      terms.push(Term(coefficients[at] * quarters.sign(), member.denominator))
    }

    return [Plain { quarters: quarters.abs(), terms }]
  }

  var found = List<Plain>()
  if room == 0 { return found }
  for at, next in rest {
    found.append(plain_search(members + [next], rest[at + 1..], prime_count, room - 1))
  }

  found
}

fn expect_same_as_plain(numbers: [Smooth], primes: [SplitPrime], max_terms: Int, top: Int) {
  all = plain_search([], numbers, primes.size, max_terms)
  var best = all.filter(plain => plain.quarters != 0)
  best.sort_with((a, b) => goes_first(a.terms, b.terms))
  findings = search(numbers, primes, max_terms, top)
  expect findings.formulas.map(ranked => (ranked.identity.quarters.to_int(), ranked.identity.terms))
    == best.first_items(top).map(plain => (some(plain.quarters), plain.terms))

  // Nothing is pruned until the list is full, so a combination that's reached twice shows here.
  if best.size < top { expect findings.zero_count == all.size - best.size }
}

const test_primes = odd_primes_up_to(41)
const test_numbers = smooth_numbers(1, 20_000, test_primes)

type Few = Int where 1 <= it <= 6

test "matches trying every subset" (seed: u64, max_terms: Few, top: Few, wants_all: Bool) {
  var shuffled = copy test_numbers, rng = random.new(seed)
  rng.shuffle(edit shuffled)
  numbers = shuffled[..11].sorted_by(number => number.denominator)
  expect_same_as_plain(numbers, test_primes, max_terms, if wants_all { 9999 } else { top })
}

test "matches trying every subset of more numbers than are searched at once" {
  expect test_numbers.size > walks_at_once
  expect_same_as_plain(test_numbers[1..], test_primes, 3, each(1, 7, 9999))
}

test "matches trying every subset when primes share a bit in the masks" {
  // Padding puts 2+i at position 0 and 3+2i at position 64.
  primes = [test_primes[0]] + odd_primes_up_to(2000).last_items(63) + test_primes[1..3]
  expect_same_as_plain(smooth_numbers(2, 21, primes), primes, 4, 9999)
}

// Returns the numbers n+i for these n, and just the primes that they have.
fn pool_of(denominators: [Int]) -> (List<Smooth>, List<SplitPrime>) {
  primes =
    odd_primes_up_to(1000).filter(prime => denominators.any(n => (n * n + 1) % prime.norm == 0))
  (denominators.flat_map(n => smooth_numbers(n, n, primes)), primes)
}

// In a wide range the largest norm dwarfs the others, and so nothing is pruned for its lone primes.
test "matches trying every subset when the lone primes nearly fill the largest norms" {
  (numbers, primes) = pool_of(
    each(
      [2, 3, 4, 5, 6, 7, 8, 9, 11, 12, 13, 17, 18],
      [12, 13, 17, 18, 21, 23, 27, 30, 31, 32, 38, 41, 43, 46, 47],
    )
  )
  expect_same_as_plain(numbers, primes, 6, 9999)
}

test "a shorter list is the start of the whole one, however close the measures are" {
  primes = odd_primes_up_to(37)
  whole = discovered(2, 2000, primes, 4, 9999)
  for top in 1..=400 by 19 { expect discovered(2, 2000, primes, 4, top) == whole[..top] }
}

test "of two formulas with the same measure, the one with fewer terms is first" {
  // 1/log 4 is exactly 1/log 8 + 1/log 64.
  (numbers, primes) = pool_of([4, 8, 31, 38, 64, 177, 16693])
  formulas = search(numbers, primes, 6, 99).formulas
  tied = formulas.filter(ranked => ranked.measure.to_fixed(4) == "3.6462")
  expect tied.map(ranked => ranked.identity.terms.size) == [5, 6]
  expect tied[0].measure == tied[1].measure
}

test "matches trying every subset when formulas are the same work" {
  (numbers, primes) =
    pool_of(each([2, 4, 6, 8, 64, 177, 659, 931], [8, 16, 17, 58, 3307, 4096, 4193, 39307]))
  expect_same_as_plain(numbers, primes, 7, each(1..=8))
}
