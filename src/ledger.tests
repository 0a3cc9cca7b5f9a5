import ./identity { evaluate }
import ./samples { SmallSum, machin, small_zero_sum, sum_of, terms_of, zero_sum }

fn left_over(terms: [Term]) -> Text {
  Ledger.of(terms).unbalanced().map(account => "{account.factor}: {account.balance()}").join(", ")
}

expect left_over(machin()) == ""
expect left_over(sum_of([(3, 5), (-1, 239)])) == "3+2i: 1"
expect left_over(sum_of([(4, 5), (-1, 238)])) == "2+i: 1, 3+2i: -4, 95+48i: -1"
expect left_over(sum_of([(4_000_000_000_000, 5), (-1, 239)])) == "3+2i: -3999999999996"

test "every prime up to 30,000 is split off" {
  // 29,989 is the last prime below 30,000 that splits.
  prime = trial_primes[trial_primes.size - 1]
  expect prime.norm == 29_989
  ledger = Ledger.of([Term(1, prime.root() + prime.norm * 1_000_000_000)])
  expect ledger.accounts.any(account => account.factor == prime.factor())
}

test "large factors cancel without being split into primes" {
  terms = zero_sum(Integer.from_int(-1), Integer.from_int(10).pow(80).add_int(each(0..4)))
  expect left_over(terms) == ""
  expect left_over(terms[1..]) != ""
}

test "the ledger balances exactly when multiplication says that the primes cancel" (
  sum: SmallSum,
  machins: i8,
) {
  terms = terms_of(sum) + sum_of([(4 * Int(machins), 5), (-Int(machins), 239)])
  expect Ledger.of(terms).unbalanced().is_empty() == (evaluate(terms) is not :uncanceled)
}

test "what the ledger leaves over is all that keeps the product off an axis or a diagonal" (
  sum: SmallSum,
) {
  var product = Gaussian(1, 0)
  for term in sum {
    for _ in 0..term.coefficient.abs() {
      product = product.mul(Gaussian(term.denominator, term.coefficient.sign()))
    }
  }

  for account in Ledger.of(terms_of(sum)).unbalanced() {
    expect product.eighth() is none
    balance = account.balance().to_int() else panic("it's small")
    opposite = if balance > 0 { account.factor.conjugate() } else { account.factor }
    for _ in 0..balance.abs() { product = product.mul(opposite) }
  }

  expect product.eighth() is not none
}

type Denominator = Int where it > 0

test "the factors' norms share no prime" (denominators: [Denominator; 4]) {
  norms = Ledger.of(denominators.map(n => Term(1, n))).accounts.map(each => each.factor.norm())
  for at, norm in norms {
    for other in norms[..at] { expect norm.magnitude.gcd(other.magnitude).to_u64() == 1 }
  }
}

type Middling = Int where 1 <= it <= 1_000_000_000

test "a long sum's factors share no prime, and none hides a small one" (starts: List<Middling>) {
  // n^2+n+1 has the factors of both n and n+1, large ones included, and is put before them.
  terms = starts.map(n => small_zero_sum(-1, n)).flat_map(zero => zero[2..] + zero[..2])
  ledger = Ledger.of(terms)
  expect ledger.unbalanced().is_empty()

  var earlier = Nat.from_u64(1)
  for account in ledger.accounts {
    norm = account.factor.norm().to_int() else panic("it divides the norm of n or of n+1")
    expect trial_primes.all(prime => norm == prime.norm or norm % prime.norm != 0)
    expect not share_a_prime(earlier, Nat.from_u64(u64(norm)))
    earlier = earlier.mul(Nat.from_u64(u64(norm)))
  }
}
