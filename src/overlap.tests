type Positive = u64 where it > 0

test "matches trying every pair" (left: List<Positive>, right: List<Positive>) {
  (lefts, rights) = (left.map(n => Nat.from_u64(n)), right.map(n => Nat.from_u64(n)))
  var expected = List<(Size, Size)>()
  for b, second in rights {
    for a, first in lefts {
      if first.gcd(second) != Nat.from_u64(1) { expected.push((a, b)) }
    }
  }

  expect overlaps(lefts, rights) == expected
}
