// A slow model of the order that formulas are listed in. It finds ties with whole numbers alone.
import big { Integer }
import ./terms { Term }

// Returns the largest number of which both are powers, by Euclid's algorithm on their exponents.
fn common_base(a: Int, b: Int) -> Int? {
  (small, large) = (min(a, b), max(a, b))
  if small == large { return small }
  if small == 1 or large % small != 0 { return none }
  common_base(small, large / small)
}

// Adds up 1/k, times 62!, for each denominator that's the kth power of the base.
fn weight(denominators: [Int], base: Int) -> Integer {
  var total = Integer.from_int(0)
  for exponent in 1..=62 {
    power = base.checked_pow(exponent) else break
    if not denominators.has(power) { continue }
    var share = Integer.from_int(1)
    for k in 1..=62 {
      if k != exponent { share = share.mul_int(k) }
    }

    total = total.add(share)
  }

  total
}

fn is_same_work(a: [Int], b: [Int]) -> Bool {
  only_a = a.filter(n => not b.has(n))
  only_b = b.filter(n => not a.has(n))
  (only_a + only_b).all(n => {
    var base = n
    for other in only_a + only_b { base = common_base(base, other) else base }
    weight(only_a, base) == weight(only_b, base)
  })
}

fn increasing_denominators(terms: [Term]) -> List<Int> {
  terms.map(term => term.denominator.to_int() else panic("it's small")).sorted()
}

// No denominator may be in a formula twice.
pub fn goes_first(first: [Term], second: [Term]) -> Bool {
  (a, b) = (increasing_denominators(first), increasing_denominators(second))
  if not is_same_work(a, b) {
    return a.sum(n => 1.0 / F64(n).log10()) < b.sum(n => 1.0 / F64(n).log10())
  }

  if a.size != b.size { return a.size < b.size }
  for at in reverse 0..a.size {
    if a[at] != b[at] { return a[at] < b[at] }
  }

  false
}

expect is_same_work([4, 7], [7, 8, 64]) and is_same_work([8, 9], [16, 27, 729, 4096])
expect not is_same_work([4], [8, 32]) and not is_same_work([4], [9]) and not is_same_work([1], [2])
