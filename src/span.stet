// Solves for the whole-number combination in which a few numbers' primes cancel.
import ./sieve { PrimePower, Smooth }

// A determinant of the numbers' powers outgrew 64 bits. The coefficients are such determinants,
// with their common factor divided out.
pub data TooLarge {}

// The powers of some independent numbers, in reduced echelon form.
//
// There's a row for each number. It has a cell for each of `primes`, and then one for each number,
// which says how many of that number went into the row. Each row has `scale` in its own pivot's
// column, and 0 in the others' pivots.
pub type Span { primes: List<Size>, cells: List<Int>, pivots: List<Size>, scale: Int }

// Takes the numbers at these positions. Returns none if they already cancel among themselves.
pub fn Span.of(numbers: [Smooth], chosen: [Size]) -> Span? {
  var primes = List<Size>()
  for at in chosen {
    for power in numbers[at].powers { primes.push_unique(power.prime) }
  }

  width = primes.size + chosen.size
  var cells = List.filled(chosen.size * width, 0)
  for row, at in chosen {
    for power in numbers[at].powers {
      column = primes.find(power.prime) else panic("every prime has a column")
      cells[row * width + column] = power.exponent
    }

    cells[row * width + primes.size + row] = 1
  }

  var pivots = List<Size>(), scale = 1
  for row in 0..chosen.size {
    pivot = try cells[row * width..][..primes.size].find_where(cell => cell != 0)
    clear_column(edit cells, width, row, pivot, scale)
    scale = cells[row * width + pivot]
    pivots.push(pivot)
  }

  Span { primes, cells, pivots, scale }
}

// One step of Bareiss's elimination, in which dividing by the last step's pivot is always exact.
fn clear_column(edit cells: [Int], width: Int, pivot_row: Int, column: Int, last_pivot: Int) {
  pivot = cells[pivot_row * width + column]
  for row in 0..cells.size / width {
    if row == pivot_row { continue }
    multiple = cells[row * width + column]
    for at in 0..width {
      crossed =
        i128(cells[row * width + at]) * pivot - i128(cells[pivot_row * width + at]) * multiple
      cells[row * width + at] = if last_pivot == 1 {
        narrow(crossed)
      } else {
        divide(crossed, last_pivot)
      }
    }
  }
}

// Most dividends fit in 64 bits, where dividing is quicker.
fn divide(dividend: i128, divisor: Int) -> Int {
  if fits(dividend) { Int(dividend) / divisor } else { narrow(dividend / divisor) }
}

// Returns coefficients for the span's numbers and then for `last`, with no common factor, that make
// every prime cancel. Returns none if there are none.
pub fn Span.relation(self, last: Smooth) -> List<Int>? {
  if last.powers.any(power => not @primes.has(power.prime)) { return none }
  for column, prime in @primes {
    if @pivots.has(column) { continue }
    if @combined(last, column) != i128(@scale) * exponent_of(last.powers, prime) { return none }
  }

  var coefficients = List<Int>(), common = @scale.abs()
  for at in 0..@pivots.size {
    coefficients.push(narrow(@combined(last, @primes.size + at)))
  }

  coefficients.push(-@scale)
  for coefficient in coefficients { common = common.gcd(coefficient) }
  coefficients.map(coefficient => coefficient / common)
}

// Returns one column of the only combination of rows that matches `last` at the pivots.
fn Span.combined(self, last: Smooth, column: Int) -> i128 {
  width = @primes.size + @pivots.size
  var sum: i128 = 0
  for row, pivot in @pivots {
    sum += i128(@cells[row * width + column]) * exponent_of(last.powers, @primes[pivot])
  }

  sum
}

fn exponent_of(powers: [PrimePower], prime: Size) -> Int {
  powers.first_where(power => power.prime == prime)?.exponent else 0
}

// A number that fits can be negated safely.
fn fits(number: i128) -> Bool { -Int.max_value() <= number <= Int.max_value() }

fn narrow(number: i128) -> Int {
  if not fits(number) { fail TooLarge {} }
  Int(number)
}
