// Finds the numbers n+i in a range that have only the chosen primes as factors.
import parallel
import ./divisors { divides_multiple, is_prime_number, prime_divides_a_factor }
import ./primes { SplitPrime }

part proofs/sieve

pub type Denominator = Int where it >= 1

// `prime` is a position in the list of chosen primes. A negative exponent stands for a power of the
// prime's conjugate.
pub data PrimePower { prime: Size, exponent: Int }

// A number n+i that factors completely. Its powers leave out 1+i, which never has to cancel.
pub data Smooth { denominator: Denominator, powers: List<PrimePower> }

// A segment's numbers fit in the processor's cache.
const default_segment_size = 16_384
const parallel_parts = 256

// No prime divides n^2+1 but 2 and the chosen ones.
pub spec fn factors_over(n: Int, chosen: [Int]) -> Bool {
  every prime in 3..n * n + 2 {
    if is_prime_number(prime) and (n * n + 1) % prime == 0 { chosen.has(prime) }
  }
}

pub spec fn norms(primes: [SplitPrime]) -> [Int] { primes.map(prime => Int(prime.norm)) }

// These are all the numbers from `start` up to `end` that factor, and no others, each once and in
// increasing order.
pub spec fn are_all_that_factor(numbers: [Smooth], start: Int, end: Int, chosen: [Int]) -> Bool {
  numbers.map(number => Int(number.denominator))
    == range_list(start, end).filter(n => factors_over(n, chosen))
}

// The primes have to be odd and all different. Each number's powers are only tested.
pub fn smooth_numbers(
  first: Denominator,
  last: Denominator,
  primes: [SplitPrime],
  segment_size: Int = default_segment_size,
) -> List<Smooth> {
  require first <= last and segment_size > 0
  claim are_all_that_factor(result, first, last + 1, norms(primes))

  progressions = primes.map(prime => Progression { step: prime.norm, root: prime.root() })
  prove steps(progressions) == norms(primes)
  count = last - first + 1
  part_size = max(count.ceil_div(parallel_parts), segment_size)
  parts = parallel.filled_by(count.ceil_div(part_size), part => {
    skipped = part * part_size
    sieve_part(first + skipped, min(count - skipped, part_size), progressions, segment_size)
  })

  var found = List<Smooth>()
  for at, part in parts {
    invariant are_all_that_factor(found, first, first + min(at * part_size, count), norms(primes))

    proof ranges_join(
      found,
      part,
      first,
      first + at * part_size,
      first + min((at + 1) * part_size, count),
      norms(primes),
    )
    found.extend(part)
  }

  found
}

// The prime `step` divides n^2+1 exactly when n or -n leaves the remainder `root`.
type Progression { step: Int, root: Int } where 0 < root < step
  claim is_prime_number(@step) and (@root * @root + 1) % @step == 0

fn sieve_part(
  start: Denominator,
  count: Int,
  progressions: [Progression],
  segment_size: Int,
) -> List<Smooth> {
  require count >= 0 and segment_size > 0
  claim are_all_that_factor(result, start, start + count, steps(progressions))

  var found = List<Smooth>(), done = 0
  while done < count {
    size = min(count - done, segment_size)
    segment = sieve_segment(start + done, size, progressions)
    proof ranges_join(found, segment, start, start + done, start + done + size, steps(progressions))
    found.append(segment)
    done += size
  }

  found
}

fn sieve_segment(start: Denominator, count: Int, progressions: [Progression]) -> List<Smooth> {
  claim are_all_that_factor(result, start, start + count, steps(progressions))

  var rests = List.filled_by(count, offset => odd_norm(start + offset))
  for at, progression in progressions {
    // Visiting only the two progressions leaves what dividing every number would.
    invariant rests.size == count and every offset in 0..count {
      rests[offset] == left_of(start + offset, steps(progressions)[..at])
    }

    Progression { step, root } = progression
    divide_every(edit rests, (root - start).floor_mod(step), step)
    divide_every(edit rests, (step - root - start).floor_mod(step), step)
    prove every offset in 0..count {
      rests[offset] == left_of(start + offset, steps(progressions)[..at + 1])
    } by {
      two_progressions_suffice(start, offset, progression, steps(progressions)[..at])
    }
  }

  var found = List<Smooth>()
  for offset, rest in rests {
    invariant are_all_that_factor(found, start, start + offset, steps(progressions))

    proof one_is_left_if_it_factors(start + offset, steps(progressions))
    if rest == 1 { found.push(factored(start + offset, progressions)) }
  }

  found
}

// Returns n^2+1 without its factor of 2, which it has once if n is odd.
fn odd_norm(n: Denominator) -> i128 {
  claim result == left_of(n, [])

  norm = i128(n) * n + 1
  if n % 2 == 1 { norm / 2 } else { norm }
}

// Divides the prime out of every item whose offset leaves the remainder `first`.
fn divide_every(edit rests: [i128], first: Int, prime: Int) {
  require 0 <= first < prime
  proved require prime > 1
  claim every offset in 0..rests.size {
    rests[offset]
      == if offset % prime == first {
        without((old rests)[offset], prime)
      } else {
        (old rests)[offset]
      }
  }

  var next = first
  while next < rests.size {
    invariant next >= 0 and next % prime == first
    invariant every offset in 0..rests.size {
      rests[offset]
        == if offset < next and offset % prime == first {
          without((old rests)[offset], prime)
        } else {
          (old rests)[offset]
        }
    }

    _ = divide_out(edit rests[next], prime)
    next += prime
  }
}

fn divide_out(edit number: i128, prime: Int) -> Int {
  proved require prime > 1
  claim number == without(old number, prime)

  var count = 0
  while number % prime == 0 {
    number /= prime
    count += 1
  }

  count
}

fn factored(n: Denominator, progressions: [Progression]) -> Smooth {
  claim result.denominator == n

  var rest = odd_norm(n), powers = List<PrimePower>()
  for prime, progression in progressions {
    if rest == 1 { break }
    count = divide_out(edit rest, progression.step)
    if count > 0 {
      is_conjugate = n % progression.step != progression.root
      powers.push(PrimePower { prime, exponent: if is_conjugate { -count } else { count } })
    }
  }

  Smooth { denominator: n, powers }
}
