// Searches the numbers that factor for the cheapest combinations whose primes cancel.
//
// Only minimal combinations are wanted, from which no number can be left out. Any other formula
// has a minimal formula among its own denominators, which is less work.
//
// A combination is built up from its largest denominator. A prime that only one chosen number has
// is *lone*. It can't cancel unless a later number has it too, so only those are tried next.
import parallel
import ./identity { evaluate }
import ./primes { SplitPrime }
import ./ranking { Count, Ranked, Ranking, is_ranked }
import ./sieve { Smooth }
import ./span { Span }
import ./terms { Term }
import ./work

// Floats only decide what can't be worth trying. This is far more than their rounding errors.
const slack = 1e-6

// So many walks run side by side, and then share what they found, to prune the next ones.
const walks_at_once = 32

// If there are no formulas, nothing was pruned for its work, and `zero_count` is the number of
// minimal combinations that add up to zero.
pub data Findings { formulas: List<Ranked>, zero_count: Int }

// There are at most `max_terms` terms, and each has one of these numbers as its denominator.
pub spec fn draws_on(terms: [Term], numbers: [Smooth], max_terms: Int) -> Bool {
  terms.size <= max_terms and every term in terms {
    any number in numbers { number.denominator == term.denominator.value() }
  }
}

// Each formula draws on the numbers, and gives a positive multiple of pi.
pub spec fn all_draw_on(formulas: [Ranked], numbers: [Smooth], max_terms: Int) -> Bool {
  every ranked in formulas {
    draws_on(ranked.identity.terms, numbers, max_terms) and ranked.identity.quarters.value() > 0
  }
}

// Takes the numbers as the sieve returned them for these primes.
pub fn search(numbers: [Smooth], primes: [SplitPrime], max_terms: Count, top: Count) -> Findings {
  claim if succeeds { result.formulas.size <= top and is_ranked(result.formulas) }
  claim if succeeds { all_draw_on(result.formulas, numbers, max_terms) }

  pool = Pool(numbers, primes)
  var ranking = Ranking(top), zero_count = 0

  // Short formulas and small denominators are quick to search, and prune the rest. Any set of more
  // numbers than primes cancels, so a minimal one has at most one more.
  for size in 1..=min(max_terms, min(primes.size + 1, numbers.size)) {
    invariant ranking.capacity == top and all_draw_on(ranking.held(), pool.numbers, max_terms)

    for firsts in pool.positions.reversed().chunks(walks_at_once) {
      ceiling = ranking.ceiling()
      for found in parallel.map(firsts, first => walk_from(pool, first, size, ceiling, top)) {
        for ranked in found.formulas {
          invariant ranking.capacity == top and all_draw_on(ranking.held(), pool.numbers, max_terms)

          ranking.offer(ranked)
        }

        zero_count += found.zero_count
      }
    }
  }

  Findings { formulas: ranking.into_list(), zero_count }
}

// The numbers to choose from, from the largest denominator down, which is from least work to most.
type Pool {
  numbers: List<Smooth>,
  positions: List<Size>,
  measures: List<F64>,
  masks: List<u64>,           // For each number, the `mask_of` each of its primes.
  holders: List<List<Size>>,  // For each prime, the positions of the numbers that have it.
  prime_logs: List<F64>,
}

fn Pool.new(increasing: [Smooth], primes: [SplitPrime]) -> Pool {
  claim result.numbers == increasing.reversed()

  numbers = increasing.reversed()
  var holders = List.filled(primes.size, List<Size>()), masks = List.filled(numbers.size, u64(0))
  for at, number in numbers {
    for power in number.powers {
      holders[power.prime].push(at)
      masks[at] |= mask_of(power.prime)
    }
  }

  Pool {
    positions: List.filled_by(numbers.size, at => Size(at)),
    measures: numbers.map(number => work.measure([Term(1, number.denominator)])),
    prime_logs: primes.map(prime => F64(prime.norm).ln()),
    numbers,
    masks,
    holders,
  }
}

// Primes may share a bit, so a mask can rule a number out but never in.
fn mask_of(prime: Size) -> u64 { u64(1) << (prime % 64) }

// The search for the combinations of one size whose largest denominator is at `first`.
type Walk {
  pool: read Pool,
  first: Size,
  size: Int,
  max_norm_log: F64,
  ceiling: F64,
  ranking: Ranking,
  zero_count: Int = 0,
  chosen: List<Size> = [],
  uses: List<Int>,  // For each prime, how many chosen numbers have it.
  // A number is taken if it's chosen, or if all its uses here have been tried.
  is_taken: List<Bool>,
}
  claim all_draw_on(@ranking.held(), @pool.numbers, @size)

// The chosen numbers' total work, and the logarithm of the product of their lone primes.
data Totals { measure: F64, lone_log: F64 }

fn walk_from(pool: Pool, first: Size, size: Int, ceiling: F64, top: Count) -> Findings {
  claim if succeeds { all_draw_on(result.formulas, pool.numbers, size) }

  var walk = Walk {
    pool,
    first,
    size,
    max_norm_log: (F64(pool.numbers[first].denominator).powi(2) + 1.0).ln(),
    ceiling,
    ranking: Ranking(top),
    uses: List.filled(pool.holders.size, 0),
    is_taken: List.filled(pool.numbers.size, false),
  }

  walk.try_each([first], Totals { measure: 0.0, lone_log: 0.0 })
  Findings { formulas: (take walk.ranking).into_list(), zero_count: walk.zero_count }
}

// Tries each candidate as the next number. One that has been tried stays taken for the rest of this
// call, so that no combination is reached in two orders.
fn Walk.try_each(edit self, candidates: [Size], totals: Totals) {
  claim @size == old @size and @pool.numbers == old @pool.numbers

  pool = @pool
  left_after = @size - @chosen.size - 1
  if left_after == 0 { return @try_as_last(candidates, totals.measure) }

  var tried = List<Size>()
  for at in candidates {
    if @is_taken[at] { continue }
    measure = totals.measure + pool.measures[at]
    if measure + F64(left_after) * pool.measures[@first] > @ceiling + slack { break }
    @is_taken[at] = true
    tried.push(at)

    // The lone primes all have to divide the norms of the numbers that are still to come.
    lone_log = totals.lone_log + @lone_log_change(at)
    if lone_log > F64(left_after) * @max_norm_log + slack { continue }
    @choose(at)
    next = if @largest_lone_prime() is some(prime) {
      pool.holders[prime][..]
    } else {
      pool.positions[..]
    }

    @try_each(next[next.partition_point(other => other <= @first)..], Totals { measure, lone_log })
    @unchoose()
  }

  for at in tried { @is_taken[at] = false }
}

fn Walk.choose(edit self, at: Size) {
  @chosen.push(at)
  for power in @pool.numbers[at].powers { @uses[power.prime] += 1 }
}

fn Walk.unchoose(edit self) {
  at = @chosen.pop() else panic("a number was chosen")
  for power in @pool.numbers[at].powers { @uses[power.prime] -= 1 }
}

fn Walk.lone_log_change(self, at: Size) -> F64 {
  @pool.numbers[at].powers.sum(power => match @uses[power.prime] {
    0 => @pool.prime_logs[power.prime]
    1 => -@pool.prime_logs[power.prime]
    else => 0.0
  })
}

// The largest prime tends to have the fewest holders.
fn Walk.largest_lone_prime(self) -> Size? {
  var largest: Size? = none
  for at in @chosen {
    for power in @pool.numbers[at].powers {
      if @uses[power.prime] == 1 and power.prime >= (largest else 0) { largest = power.prime }
    }
  }

  largest
}

fn Walk.try_as_last(edit self, candidates: [Size], measure: F64) {
  proved require @chosen.size + 1 == @size

  pool = @pool
  var present: u64 = 0, lone: u64 = 0
  for at in @chosen {
    lone = (lone & ~pool.masks[at]) | (pool.masks[at] & ~present)
    present |= pool.masks[at]
  }

  // Solving is the slow part, so it waits for a candidate that has every lone prime and no new one.
  var solved: Span? = none
  for at in candidates {
    if measure + pool.measures[at] > @ceiling + slack { break }
    mask = pool.masks[at]
    if (mask & ~present) | (lone & ~mask) != 0 or @is_taken[at] { continue }
    if solved is none { solved = Span.of(pool.numbers, @chosen) }

    // With no span, some of the chosen numbers cancel already, so nothing with them is minimal.
    some(span) = solved else return
    coefficients = span.relation(pool.numbers[at]) else continue
    if not coefficients.has(0) { @offer(@terms_with(at, coefficients)) }
  }
}

// Returns the terms from the smallest denominator up.
fn Walk.terms_with(self, last: Size, coefficients: [Int]) -> List<Term> {
  claim draws_on(result, @pool.numbers, @chosen.size + 1)

  var terms = List<Term>()
  for place, at in @chosen + [last] {
    terms.push(Term(coefficients[place], @pool.numbers[at].denominator))
  }

  terms.sort_with((a, b) => a.denominator.compare(b.denominator) < 0)
  terms
}

fn Walk.offer(edit self, take terms: List<Term>) {
  proved require draws_on(terms, @pool.numbers, @size)

  match evaluate(terms) {
    :multiple_of_pi(identity) if identity.quarters.negative => {
      for edit term in terms { term.coefficient = term.coefficient.neg() }
      @offer(terms)
    }
    :multiple_of_pi(identity) => {
      @ranking.offer(Ranked(identity))
      @ceiling = min(@ceiling, @ranking.ceiling())
    }
    :zero => @zero_count += 1
    :uncanceled => panic("the solver's coefficients cancel every prime")
  }
}
