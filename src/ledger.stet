// Accounts for each prime in a sum of arctangents, to show which of them don't cancel.
import big { Integer, Nat }
import ./factoring { Factorization, factorize }
import ./gaussian { Gaussian }
import ./overlap { overlaps, share_a_prime }
import ./primes { split_primes_up_to }
import ./terms { Term }

// Primes up to here are always split off. Larger ones may stay multiplied together, as long as
// every term has them in the same proportion, since they then cancel together or not at all.
const trial_primes = split_primes_up_to(30_000)

// What one term puts into an account. A power of the factor's conjugate counts as negative.
pub data Entry { denominator: Integer, amount: Integer }

pub data Account { factor: Gaussian, entries: List<Entry> }

pub fn Account.balance(self) -> Integer {
  var balance = Integer.from_int(0)
  for entry in @entries { balance = balance.add(entry.amount) }
  balance
}

// There's a factorization for each term, and an account for each factor but 1+i, whose angle is
// pi/4 and so needn't cancel.
pub data Ledger { factorizations: List<Factorization>, accounts: List<Account> }

pub fn Ledger.of(terms: [Term]) -> Ledger {
  numbers = terms.map(term => Piece(term.number()))
  var pieces = coprime_pieces(numbers + small_factors(numbers))
  pieces.sort_with((a, b) => a.norm.compare(b.norm) < 0)

  var factors = List.filled(terms.size, List<Gaussian>())
  for (number, piece) in overlaps(norms(numbers), norms(pieces)) {
    factors[number].push(pieces[piece].factor)
  }

  factorizations = List.filled_by(terms.size, at => {
    factorize(terms[at].number(), factors[at]) else panic("the factors came from these numbers")
  })

  var entries = Map.of(pieces, piece => (piece.factor, List<Entry>()))
  for at, term in terms {
    for power in factorizations[at].powers {
      amount = term.coefficient.mul_int(power.exponent)
      entries[power.factor].push(Entry { denominator: term.denominator, amount })
    }
  }

  entries.retain((factor, _) => factor != Gaussian(1, 1))
  Ledger { factorizations, accounts: entries.map((factor, of) => Account { factor, entries: of }) }
}

pub fn Ledger.unbalanced(self) -> List<Account> {
  @accounts.filter(account => not account.balance().is_zero())
}

// A piece stands for its mirror images and rotations too, which have the same norm.
data Piece { factor: Gaussian, norm: Nat }

fn Piece.new(number: Gaussian) -> Piece {
  Piece { factor: first_eighth(number), norm: number.norm().magnitude }
}

fn norms(pieces: [Piece]) -> List<Nat> { pieces.map(piece => copy piece.norm) }

// Returns each small prime that divides one of the numbers or its conjugate.
fn small_factors(numbers: [Piece]) -> List<Piece> {
  pairs = overlaps(norms(numbers), trial_primes.map(prime => Nat.from_u64(u64(prime.norm))))
  Set.of(pairs.map(((_, prime)) => prime)).map(prime => Piece(trial_primes[prime].factor()))
}

// Splits the numbers by their common divisors, into pieces whose norms share no prime. Each number
// is then a product of those and their conjugates. This is quick even where factoring is hopeless.
fn coprime_pieces(numbers: [Piece]) -> List<Piece> {
  if numbers.size <= 1 { return copy numbers }
  half = numbers.size / 2
  var left = coprime_pieces(numbers[..half]), right = coprime_pieces(numbers[half..])
  var pieces = List<Piece>()
  for (a, b) in overlaps(norms(left), norms(right)) {
    pieces.append(take_common(edit left[a], edit right[b]))
  }

  pieces + (left + right).filter(piece => not piece.factor.is_unit())
}

// Returns the pieces that the primes of both `a` and `b` make, and leaves each with its other
// primes.
fn take_common(edit a: Piece, edit b: Piece) -> List<Piece> {
  one = Piece(Gaussian(1, 0))
  (whole_a, whole_b) = (replace(edit a, one), replace(edit b, one))
  var common = List<Piece>()
  for piece in split_fully(whole_a.factor, whole_b.factor) {
    if not share_a_prime(piece.norm, whole_b.norm) {
      a = piece
    } else if not share_a_prime(piece.norm, whole_a.norm) {
      b = piece
    } else {
      common.push(piece)
    }
  }

  common
}

// Splits two numbers, and then their parts, until no two norms share a prime.
fn split_fully(a: Gaussian, b: Gaussian) -> List<Piece> {
  var numbers = split_apart(a, b), pieces = List<Piece>()
  while numbers.pop() is some(number) {
    if number.is_unit() { continue }
    next = Piece(number)
    if pieces.find_where(piece => share_a_prime(piece.norm, next.norm)) is some(at) {
      numbers.append(split_apart(pieces.swap_remove(at).factor, number))
    } else {
      pieces.push(next)
    }
  }

  pieces
}

// The norms share a prime, so `a` has a factor in common with `b` or else with its conjugate.
fn split_apart(a: Gaussian, b: Gaussian) -> List<Gaussian> {
  // Euclid's algorithm is slow on large complex numbers, so the norms narrow it down first.
  shared = a.norm().magnitude.gcd(b.norm().magnitude).to_integer()
  part_of_a = a.gcd(Gaussian { real: shared, imaginary: Integer.from_int(0) })
  var matching = copy b, common = b.gcd(part_of_a)
  if common.is_unit() {
    (matching, common) = (b.conjugate(), b.conjugate().gcd(part_of_a))
  }

  rest_of_a = a.divided_by(common) else panic("the gcd divides both")
  rest_of_b = matching.divided_by(common) else panic("the gcd divides both")
  [rest_of_a, rest_of_b, common]
}

// Returns the number's mirror image or rotation whose angle is from 0 to pi/4.
fn first_eighth(number: Gaussian) -> Gaussian {
  (a, b) = (number.real.abs(), number.imaginary.abs())
  if a.compare(b) >= 0 {
    Gaussian { real: a, imaginary: b }
  } else {
    Gaussian { real: b, imaginary: a }
  }
}
