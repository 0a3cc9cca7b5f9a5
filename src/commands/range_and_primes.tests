// Tests of --from, --to and --primes, which `discover` and `factor` share.
import server/scenarios { CommandResult, run_command }
import ../main { with_tool }

const low_primes = [2, 3, 5, 7, 11, 13, 17, 19, 23, 29, 31, 37, 41]

// A range from one of the low primes to another, by their positions, or else a single one.
data Item { first: Int, last: Int } where 0 <= first <= last < low_primes.size

type Items = List<Item> where 1 <= it.size <= 3
type Lists = List<Items> where 1 <= it.size <= 4

fn list_text(items: Items) -> Text {
  items
    .map(item => {
      (first, last) = (low_primes[item.first], low_primes[item.last])
      if first == last { "{first}" } else { "{first}..{last}" }
    })
    .join(",")
}

fn run_with_lists(command: Str, lists: [Text]) -> CommandResult {
  run_command("{command} --to 20 {lists.map(list => "--primes '{list}'").join(" ")}")
}

// A number from 0 to 999, after some zeros.
data Padded { zeros: Int, value: Int } where 1 <= zeros <= 30 and 0 <= value <= 999

fn leading_zero_refusal(number: Str) -> CommandResult {
  reason = "{number} has a leading zero (a comma separates primes, not thousands)"
  CommandResult { exit_code: 2, stderr: "machin: --primes: {reason}\n" }
}

// ---- Which primes are chosen ----

test "with no list, the primes are those up to 100" with scenarios {
  command = each("factor", "discover")
  with_tool(() => {
    expect run_with_lists(command, []) == run_with_lists(command, ["2..100"])
    expect run_command("{command} --help").stdout.contains("(2..100 by default)")
  })
}

test "the primes are those that any list names, and no others" (lists: Lists) with scenarios {
  command = each("factor", "discover")
  texts = lists.map(items => list_text(items))
  var named: List<Text> = ["2"]
  for at, prime in low_primes {
    is_named = lists.any(items => items.any(item => item.first <= at <= item.last))
    if is_named and prime % 4 == 1 { named.push("{prime}") }
  }

  with_tool(() => {
    answer = run_with_lists(command, texts)
    expect answer.stdout.lines()[0].cut_text(" (").0 == "Primes: {named.join(", ")}"
    expect answer == run_with_lists(command, [texts.join(",")])
  })
}

// ---- Mistakes ----

test "a bad range or list of primes is refused" with scenarios {
  command = each("factor", "discover")
  with_tool(() => {
    expect run_command("{command} --primes 5,9")
      == CommandResult { exit_code: 2, stderr: "machin: --primes: 9 isn't a prime\n" }
    expect run_command("{command} --from 9 --to 8").stderr.contains("--from is above --to")
    expect run_command("{command} --from 0").exit_code == 2
  })
}

test "a backward range is named after a bad count, and before bad primes" with scenarios {
  with_tool(() => {
    expect run_command("discover --from 9 --to 8 --terms 0")
      == CommandResult { exit_code: 2, stderr: "machin: --terms must be at least 1 (see --help)\n" }
    expect run_command("{each("factor", "discover")} --primes 9 --from 9 --to 8")
      == CommandResult { exit_code: 2, stderr: "machin: --from is above --to (see --help)\n" }
  })
}

test "a mistake is refused even if a good list follows it" with scenarios {
  with_tool(() => {
    expect run_command("discover --to 1000 --primes 15 --primes 13")
      == CommandResult { exit_code: 2, stderr: "machin: --primes: 15 isn't a prime\n" }
    expect run_command("factor --to 100 --primes 5 --primes 24..28 --primes 13")
      == CommandResult { exit_code: 2, stderr: "machin: --primes: 24..28 has no prime\n" }
  })
}

test "a mistake in any list is refused as it is by itself" (lists: Lists, place: u8)
    with scenarios {
  command = each("factor", "discover")
  mistake = each("", "5,", "15", "24..28", "13..5", "1000003")
  var texts = lists.map(items => list_text(items))
  texts.insert(Int(place) % (texts.size + 1), mistake)
  with_tool(() => {
    answer = run_with_lists(command, texts)
    expect answer.exit_code == 2 and answer == run_with_lists(command, [mistake])
  })
}

// ---- Thousands commas and leading zeros ----

test "a thousands comma in the primes is refused if it leaves a leading zero" with scenarios {
  command = each("factor", "discover")
  with_tool(() => {
    expect run_command("{command} --primes 2..10,007") == leading_zero_refusal("007")
  })
}

test "any other comma separates primes" with scenarios {
  stdout = """
    Primes: 2, 5, 101 (no prime 4k+3 divides any n^2+1)
    Numbers from 2+i to 20+i that factor over them: 4

     2+i = (2+i)
     3+i = (1+i)(2-i)
     7+i = -i(1+i)(2+i)^2
    10+i = (10+i)

    """
  with_tool(() => {
    expect run_command("factor --to 20 --primes 2..10,101") == CommandResult { stdout }
  })
}

// What stands before a thousands comma is often a mistake by itself, as in "1,009" and "2..1,009".
test "a leading zero is named wherever it stands, whatever else is wrong" (
  lists: Lists,
  place: u8,
  padded: Padded,
) with scenarios {
  command = each("factor", "discover")
  var texts = lists.map(items => list_text(items))
  at = Int(place) % (texts.size + 1)
  texts.insert(at, "")
  with_tool(() => {
    for sign in ["", "+"] {
      number = "{sign}{"0".repeat(padded.zeros)}{padded.value}"
      for shape in ["N", "N..1000", "2..N", "5, N ,13", "1,N", "2..1,N", "2..10,N", "x,N..y"] {
        texts[at] = shape.replace("N", number)
        expect run_with_lists(command, texts) == leading_zero_refusal(number)
      }
    }
  })
}
