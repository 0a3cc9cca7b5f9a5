// Finds the numbers n+i in a range that have only the chosen primes as factors.
import parallel
import ./primes { SplitPrime }

pub type Denominator = Int where it >= 1

// `prime` is a position in the list of chosen primes. A negative exponent stands for a power of the
// prime's conjugate.
pub data PrimePower { prime: Size, exponent: Int }

// A number n+i that factors completely. Its powers leave out 1+i, which never has to cancel.
pub data Smooth { denominator: Denominator, powers: List<PrimePower> }

// A segment's numbers fit in the processor's cache.
const default_segment_size = 16_384
const parallel_parts = 256

// Returns the numbers in increasing order. The primes have to be odd and all different.
pub fn smooth_numbers(
  first: Denominator,
  last: Denominator,
  primes: [SplitPrime],
  segment_size: Int = default_segment_size,
) -> List<Smooth> {
  require first <= last and segment_size > 0

  progressions = primes.map(prime => Progression { step: prime.norm, root: prime.root() })
  parallel.fold(
    (last - first) / segment_size + 1,
    parallel_parts,
    List<Smooth>(),
    (edit found, segment) => {
      start = first + segment * segment_size
      found.append(sieve_segment(start, min(last - start + 1, segment_size), progressions))
    },
    (edit found, take part) => found.append(part),
  )
}

// The prime `step` divides n^2+1 exactly when n or -n leaves the remainder `root`.
data Progression { step: Int, root: Int } where 0 < root < step

fn sieve_segment(start: Denominator, count: Int, progressions: [Progression]) -> List<Smooth> {
  var rests = List.filled_by(count, offset => odd_norm(start + offset))
  for progression in progressions {
    Progression { step, root } = progression
    for remainder in [root, step - root] {
      for offset in (remainder - start).floor_mod(step)..count by step {
        _ = divide_out(edit rests[offset], step)
      }
    }
  }

  var found = List<Smooth>()
  for offset, rest in rests {
    if rest == 1 { found.push(factored(start + offset, progressions)) }
  }

  found
}

// Returns n^2+1 without its factor of 2, which it has once if n is odd.
fn odd_norm(n: Denominator) -> i128 {
  norm = i128(n) * n + 1
  if n % 2 == 1 { norm / 2 } else { norm }
}

fn divide_out(edit number: i128, prime: Int) -> Int {
  var count = 0
  while number % prime == 0 {
    number /= prime
    count += 1
  }

  count
}

fn factored(n: Denominator, progressions: [Progression]) -> Smooth {
  var rest = odd_norm(n), powers = List<PrimePower>()
  for prime, progression in progressions {
    if rest == 1 { break }
    count = divide_out(edit rest, progression.step)
    if count > 0 {
      is_conjugate = n % progression.step != progression.root
      powers.push(PrimePower { prime, exponent: if is_conjugate { -count } else { count } })
    }
  }

  Smooth { denominator: n, powers }
}
