// The primes that the user chooses, with a list such as "5,13,29..61".
import ./divisors { is_prime_number }
import ./primes { Small, SplitPrime, is_prime, max_prime, split }

// The usable primes are those of the form 4k+1, in increasing order. No prime 4k+3 divides any
// n^2+1. 2 is always allowed and isn't listed, since the angle of 1+i is pi/4 itself.
pub data PrimeChoice { usable: List<SplitPrime>, has_unusable: Bool }

pub data BadPrimes { message: Text }

pub fn parse_primes(list: Str) -> PrimeChoice {
  // This comes first, since a thousands comma may spoil the item before it too, as in "2..1,009".
  for item in list.split(',') {
    for end in item.split_text("..") { refuse_leading_zero(end.trim()) }
  }

  var chosen = Set<Small>()
  for item in list.split(',') {
    invariant every prime in chosen { is_prime_number(prime) }

    chosen.extend(primes_in(item.trim()))
  }

  odd = chosen.keys().filter(prime => prime != 2).sorted()
  usable = odd.filter_map(prime => split(prime))
  PrimeChoice { usable, has_unusable: usable.size < odd.size }
}

fn refuse_leading_zero(number: Str) {
  digits = number.strip_prefix("+") else number.trim_prefix("-")
  if digits.size > 1 and digits[0] == '0' and digits.bytes.all(byte => byte.is_digit()) {
    fail BadPrimes {
      message: "{number} has a leading zero (a comma separates primes, not thousands)",
    }
  }
}

fn primes_in(item: Str) -> List<Small> {
  claim if succeeds {
    every prime in result { is_prime_number(prime) }
  }

  (before, after) = item.cut_text("..")
  first = parse_small(before)
  last = parse_small(after else before)
  if first > last {
    fail BadPrimes { message: "the range {item} runs backwards" }
  }

  var found = List<Small>()
  for number in first..=last {
    if is_prime(number) { found.push(number) }
  }

  if found.is_empty() {
    fail BadPrimes {
      message: if after is none { "{item} isn't a prime" } else { "{item} has no prime" },
    }
  }

  found
}

fn parse_small(text: Str) -> Small {
  if text.to_int() is some(number) and Small.of(number) is some(small) { return small }
  fail BadPrimes {
    message: "expected primes up to {max_prime}, such as 5,13,61 or 2..100, but found \"{text}\"",
  }
}

const most_listed = 16

pub PrimeChoice is Shown {
  fn text(self) -> Text {
    all: List<Text> = ["2"] + @usable.map(prime => "{prime.norm}")
    listed: Text = if all.size <= most_listed {
      all.join(", ")
    } else {
      "{all[..4].join(", ")}, ..., {all[all.size - 1]}, {all.size.with_commas()} in all"
    }

    if @has_unusable { "{listed} (no prime 4k+3 divides any n^2+1)" } else { listed }
  }
}
