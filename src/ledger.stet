// Accounts for each prime in a sum of arctangents, to show which of them don't cancel.
import big { Integer, Nat }
import ./factoring { Factorization, factorize }
import ./gaussian { Gaussian }
import ./primes { split_primes_up_to }
import ./terms { Term }

// Primes up to here are found by trial division. Larger ones may stay multiplied together, as long
// as every term has them in the same proportion, since they then cancel together or not at all.
const trial_primes = split_primes_up_to(30_000)

// What one term puts into an account. A power of the factor's conjugate counts as negative.
pub data Entry { denominator: Integer, amount: Integer }

pub data Account { factor: Gaussian, entries: List<Entry> }

pub fn Account.balance(self) -> Integer {
  var balance = Integer.from_int(0)
  for entry in @entries { balance = balance.add(entry.amount) }
  balance
}

// There's a factorization for each term, and an account for each factor but 1+i, whose angle is
// pi/4 and so needn't cancel.
pub data Ledger { factorizations: List<Factorization>, accounts: List<Account> }

pub fn Ledger.of(terms: [Term]) -> Ledger {
  factors = coprime_factors(terms.flat_map(term => with_small_factors(term.number())))
  factorizations = terms.map(term => {
    factorize(term.number(), factors) else panic("the factors came from these numbers")
  })

  var entries = Map.of(factors, factor => (factor, List<Entry>()))
  for at, term in terms {
    for power in factorizations[at].powers {
      amount = term.coefficient.mul_int(power.exponent)
      entries[power.factor].push(Entry { denominator: term.denominator, amount })
    }
  }

  entries.retain((factor, _) => factor != Gaussian(1, 1))
  Ledger { factorizations, accounts: entries.map((factor, of) => Account { factor, entries: of }) }
}

pub fn Ledger.unbalanced(self) -> List<Account> {
  @accounts.filter(account => not account.balance().is_zero())
}

// Returns the number itself, and each small prime that divides it or its conjugate.
fn with_small_factors(number: Gaussian) -> List<Gaussian> {
  norm = number.norm()
  dividing = trial_primes.filter(prime => is_multiple(norm, prime.norm))
  [number] + dividing.map(prime => prime.factor())
}

fn is_multiple(number: Integer, divisor: Int) -> Bool {
  number.div_rem_floor(Integer.from_int(divisor)) is some(division) and division.remainder.is_zero()
}

data Piece { factor: Gaussian, norm: Nat }

// Splits the numbers by their common divisors, into factors whose norms share no prime. Each number
// is then a product of those and their conjugates. This is quick even where factoring is hopeless.
fn coprime_factors(take numbers: List<Gaussian>) -> List<Gaussian> {
  var pieces = List<Piece>()
  while numbers.pop() is some(number) {
    if number.is_unit() { continue }
    norm = number.norm().magnitude
    if pieces.find_where(piece => piece.norm.gcd(norm).to_u64() != 1) is some(at) {
      numbers.append(split_apart(pieces.swap_remove(at).factor, number))
    } else {
      pieces.push(Piece { factor: first_eighth(number), norm })
    }
  }

  pieces.sort_with((a, b) => a.norm.compare(b.norm) < 0)
  pieces.map(piece => piece.factor)
}

// The norms share a prime, so `a` has a factor in common with `b` or else with its conjugate.
fn split_apart(a: Gaussian, b: Gaussian) -> List<Gaussian> {
  matching = if a.gcd(b).is_unit() { b.conjugate() } else { copy b }
  common = a.gcd(matching)
  rest_of_a = a.divided_by(common) else panic("the gcd divides both")
  rest_of_b = matching.divided_by(common) else panic("the gcd divides both")
  [rest_of_a, rest_of_b, common]
}

// Returns the number's mirror image or rotation whose angle is from 0 to pi/4.
fn first_eighth(number: Gaussian) -> Gaussian {
  (a, b) = (number.real.abs(), number.imaginary.abs())
  if a.compare(b) >= 0 {
    Gaussian { real: a, imaginary: b }
  } else {
    Gaussian { real: b, imaginary: a }
  }
}
