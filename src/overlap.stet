// Finds which numbers of two long lists have a prime in common, without trying every pair.
import big { Nat }

pub fn share_a_prime(a: Nat, b: Nat) -> Bool { a.gcd(b).to_u64() != 1 }

// Returns the positions in `left` and in `right` of each pair that shares a prime, in the order of
// `right`. No number may be zero.
pub fn overlaps(left: [Nat], right: [Nat]) -> List<(Size, Size)> {
  overlaps_among(left, List.filled_by(left.size, at => Size(at)), right, 0)
}

// A candidate that shares no prime with the product of `right` is ruled out for all of it at once.
fn overlaps_among(
  left: [Nat],
  candidates: [Size],
  right: [Nat],
  offset: Size,
) -> List<(Size, Size)> {
  if candidates.is_empty() or right.is_empty() { return [] }
  var sharing = List<Size>()
  for at, rest in remainders(product(right), candidates.map(at => copy left[at])) {
    if share_a_prime(left[candidates[at]], rest) { sharing.push(candidates[at]) }
  }

  if right.size == 1 { return sharing.map(at => (at, offset)) }
  half = right.size / 2
  overlaps_among(left, sharing, right[..half], offset)
    + overlaps_among(left, sharing, right[half..], offset + half)
}

// Dividing by the divisors' product first keeps each later dividend short.
fn remainders(dividend: Nat, divisors: [Nat]) -> List<Nat> {
  require not divisors.is_empty()

  if divisors.size == 1 { return [remainder(dividend, divisors[0])] }
  is_long = dividend.bit_length() > divisors.sum(divisor => divisor.bit_length())
  rest = if is_long { remainder(dividend, product(divisors)) } else { copy dividend }
  half = divisors.size / 2
  remainders(rest, divisors[..half]) + remainders(rest, divisors[half..])
}

fn remainder(dividend: Nat, divisor: Nat) -> Nat {
  dividend.div_rem(divisor)?.remainder else panic("no number is zero")
}

fn product(numbers: [Nat]) -> Nat {
  require not numbers.is_empty()

  half = numbers.size / 2
  if half == 0 { numbers[0] } else { product(numbers[..half]).mul(product(numbers[half..])) }
}
