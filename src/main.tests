// These tests run the real main on a simulated machine.
import server/scenarios { CommandResult, run_command }
import ./commands/verify { verdict_on }
import ./sieve { PrimePower, Smooth }

pub fn with_tool(scene: fn()) { scenarios.run(main, autostart: false, scene) }

// Returns the answer of a search that succeeds, given its lines as far as the table's last row.
fn discovery(table_text: Str) -> CommandResult {
  stdout = """
    {table_text}

    Each was verified by exact multiplication and a count of turns. The measure is Lehmer's, and
    the work is about how many series terms give 1,000 digits.

    """
  CommandResult { stdout }
}

test "factor lists the numbers in the range that factor completely" with scenarios {
  stdout = """
    Primes: 2, 5, 13
    Numbers from 5+i to 239+i that factor over them: 6

      5+i = (1+i)(3-2i)
      7+i = -i(1+i)(2+i)^2
      8+i = (2-i)(3+2i)
     18+i = i(2-i)^2(3-2i)
     57+i = -i(1+i)(2+i)^3(3-2i)
    239+i = i(1+i)(3-2i)^4

    """
  with_tool(() => {
    expect run_command("factor --from 5 --to 239 --primes 5,13") == CommandResult { stdout }
  })
}

test "a bad range or list of primes is refused" with scenarios {
  command = each("factor", "discover")
  with_tool(() => {
    expect run_command("{command} --primes 5,9")
      == CommandResult { exit_code: 2, stderr: "machin: --primes: 9 isn't a prime\n" }
    expect run_command("{command} --from 9 --to 8").stderr.contains("--from is above --to")
    expect run_command("{command} --from 0").exit_code == 2
  })
}

fn leading_zero_refusal(number: Str) -> CommandResult {
  reason = "{number} has a leading zero (a comma separates primes, not thousands)"
  CommandResult { exit_code: 2, stderr: "machin: --primes: {reason}\n" }
}

test "a thousands comma in the primes is refused if it leaves a leading zero" with scenarios {
  command = each("factor", "discover")
  with_tool(() => {
    expect run_command("{command} --primes 2..10,007") == leading_zero_refusal("007")
  })
}

test "any other comma separates primes" with scenarios {
  stdout = """
    Primes: 2, 5, 101 (no prime 4k+3 divides any n^2+1)
    Numbers from 2+i to 20+i that factor over them: 4

     2+i = (2+i)
     3+i = (1+i)(2-i)
     7+i = -i(1+i)(2+i)^2
    10+i = (10+i)

    """
  with_tool(() => {
    expect run_command("factor --to 20 --primes 2..10,101") == CommandResult { stdout }
  })
}

test "other options and formulas may have leading zeros" with scenarios {
  with_tool(() => {
    expect run_command("discover --from 02 --to 020 --terms 03 --top 05")
      == run_command("discover --from 2 --to 20 --terms 3 --top 5")
    expect run_command("digits --plain 04 '04[05] - [0239]'")
      == CommandResult { stdout: "3.1415\n" }
  })
}

test "discover ranks the formulas in the range" with scenarios {
  stdout = """
    Primes: 2, 5, 13
    Numbers from 2+i to 1000+i that factor over them: 8

    rank  measure   work  formula
       1   1.7866    893  pi/4 = 12 atan(1/18) + 8 atan(1/57) - 5 atan(1/239)
       2   1.8511    926  pi/4 = 4 atan(1/5) - atan(1/239)
       3   2.0973  1,049  pi/4 = 6 atan(1/8) + 2 atan(1/57) + atan(1/239)

    Each was verified by exact multiplication and a count of turns. The measure is Lehmer's, and
    the work is about how many series terms give 1,000 digits.

    """
  with_tool(() => {
    expect run_command("discover --to 1000 --primes 5,13 --top 3") == CommandResult { stdout }
  })
}

test "discover searches with the primes of every list" with scenarios {
  with_tool(() => {
    expect run_command("discover --to 1000 --primes 5 --primes 13 --top 1") == discovery("""
      Primes: 2, 5, 13
      Numbers from 2+i to 1000+i that factor over them: 8

      rank  measure  work  formula
         1   1.7866   893  pi/4 = 12 atan(1/18) + 8 atan(1/57) - 5 atan(1/239)
      """)
    expect run_command("discover --to 1000 --primes 7 --primes 13 --top 1") == discovery("""
      Primes: 2, 13 (no prime 4k+3 divides any n^2+1)
      Numbers from 2+i to 1000+i that factor over them: 2

      rank  measure  work  formula
         1   1.8511   926  pi/4 = 4 atan(1/5) - atan(1/239)
      """)
  })
}

test "factor takes several lists, which may share a prime" with scenarios {
  stdout = """
    Primes: 2, 5, 13, 17
    Numbers from 2+i to 30+i that factor over them: 9

     2+i = (2+i)
     3+i = (1+i)(2-i)
     4+i = (4+i)
     5+i = (1+i)(3-2i)
     7+i = -i(1+i)(2+i)^2
     8+i = (2-i)(3+2i)
    13+i = (1+i)(2-i)(4-i)
    18+i = i(2-i)^2(3-2i)
    21+i = -i(1+i)(3+2i)(4+i)

    """
  with_tool(() => {
    expect run_command("factor --primes 13..17 --to 30 --primes=5,13") == CommandResult { stdout }
  })
}

test "a mistake is refused even if a good list follows it" with scenarios {
  with_tool(() => {
    expect run_command("discover --to 1000 --primes 15 --primes 13")
      == CommandResult { exit_code: 2, stderr: "machin: --primes: 15 isn't a prime\n" }
    expect run_command("factor --to 100 --primes 5 --primes 24..28 --primes 13")
      == CommandResult { exit_code: 2, stderr: "machin: --primes: 24..28 has no prime\n" }
  })
}

test "of any other option that's repeated, the last value counts" with scenarios {
  options = "--to 1000 --primes 13 --terms 3 --to 50 --top 2 --primes 5 --top 8"
  with_tool(() => {
    expect run_command("discover {options}") == discovery("""
      Primes: 2, 5, 13
      Numbers from 2+i to 50+i that factor over them: 6

      rank  measure   work  formula
         1   3.0872  1,544  pi/4 = 3 atan(1/7) + 2 atan(1/8) + 2 atan(1/18)
         2   3.2792  1,640  pi/4 = 2 atan(1/3) + atan(1/7)
         3   3.3346  1,667  pi/4 = 3 atan(1/5) + 2 atan(1/8) - atan(1/18)
         4   3.7213  1,861  pi/4 = 2 atan(1/5) + atan(1/7) + 2 atan(1/8)
         5   3.9999  2,000  pi/4 = 3 atan(1/3) - atan(1/8) - atan(1/18)
         6   4.3232  2,162  pi/4 = 2 atan(1/3) + atan(1/5) - atan(1/18)
         7   4.5052  2,253  pi/4 = 2 atan(1/2) - atan(1/7)
         8   5.2259  2,613  pi/2 = 3 atan(1/2) + atan(1/8) + atan(1/18)
      """)
  })
}

const low_primes = [2, 3, 5, 7, 11, 13, 17, 19, 23, 29, 31, 37, 41]

// A range from one of the low primes to another, by their positions, or else a single one.
data Item { first: Int, last: Int } where 0 <= first <= last < low_primes.size

type Items = List<Item> where 1 <= it.size <= 3
type Lists = List<Items> where 1 <= it.size <= 4

fn list_text(items: Items) -> Text {
  items
    .map(item => {
      (first, last) = (low_primes[item.first], low_primes[item.last])
      if first == last { "{first}" } else { "{first}..{last}" }
    })
    .join(",")
}

fn run_with_lists(command: Str, lists: [Text]) -> CommandResult {
  run_command("{command} --to 20 {lists.map(list => "--primes '{list}'").join(" ")}")
}

test "the primes are those that any list names, and no others" (lists: Lists) with scenarios {
  command = each("factor", "discover")
  texts = lists.map(items => list_text(items))
  var named: List<Text> = ["2"]
  for at, prime in low_primes {
    is_named = lists.any(items => items.any(item => item.first <= at <= item.last))
    if is_named and prime % 4 == 1 { named.push("{prime}") }
  }

  with_tool(() => {
    answer = run_with_lists(command, texts)
    expect answer.stdout.lines()[0].cut_text(" (").0 == "Primes: {named.join(", ")}"
    expect answer == run_with_lists(command, [texts.join(",")])
  })
}

test "a mistake in any list is refused as it is by itself" (lists: Lists, place: u8)
    with scenarios {
  command = each("factor", "discover")
  mistake = each("", "5,", "15", "24..28", "13..5", "1000003")
  var texts = lists.map(items => list_text(items))
  texts.insert(Int(place) % (texts.size + 1), mistake)
  with_tool(() => {
    answer = run_with_lists(command, texts)
    expect answer.exit_code == 2 and answer == run_with_lists(command, [mistake])
  })
}

// A number from 0 to 999, after some zeros.
data Padded { zeros: Int, value: Int } where 1 <= zeros <= 30 and 0 <= value <= 999

// What stands before a thousands comma is often a mistake by itself, as in "1,009" and "2..1,009".
test "a leading zero is named wherever it stands, whatever else is wrong" (
  lists: Lists,
  place: u8,
  padded: Padded,
) with scenarios {
  command = each("factor", "discover")
  var texts = lists.map(items => list_text(items))
  at = Int(place) % (texts.size + 1)
  texts.insert(at, "")
  with_tool(() => {
    for sign in ["", "+"] {
      number = "{sign}{"0".repeat(padded.zeros)}{padded.value}"
      for shape in ["N", "N..1000", "2..N", "5, N ,13", "1,N", "2..1,N", "2..10,N", "x,N..y"] {
        texts[at] = shape.replace("N", number)
        expect run_with_lists(command, texts) == leading_zero_refusal(number)
      }
    }
  })
}

test "with no list, the primes are those up to 100" with scenarios {
  command = each("factor", "discover")
  with_tool(() => {
    expect run_with_lists(command, []) == run_with_lists(command, ["2..100"])
    expect run_command("{command} --help").stdout.contains("(2..100 by default)")
  })
}

test "discover says so when all that cancels adds up to zero" with scenarios {
  stdout = """
    Primes: 2, 5, 13, 17, 29
    Numbers from 12+i to 41+i that factor over them: 7

    There's no formula for pi with at most 3 terms.
    Combinations that cancel but add up to zero: 1
    Try a wider range, more primes or more terms.

    """
  with_tool(() => {
    expect run_command("discover --from 12 --to 41 --primes 5,13,17,29 --terms 3")
      == CommandResult { exit_code: 1, stdout }
  })
}

test "discover mentions no zero sums if there are none" with scenarios {
  with_tool(() => {
    expect run_command("discover --to 100 --terms 1").stdout.ends_with(
      "\n\nThere's no formula for pi with at most 1 term.\nTry a wider range, more primes or more terms.\n"
    )
  })
}

test "discover lists ten formulas of up to four terms, unless it's told otherwise" with scenarios {
  with_tool(() => {
    expect run_command("discover --to 300 --primes 5,13,17,29")
      == run_command("discover --from 2 --to 300 --primes 5,13,17,29 --terms 4 --top 10")
  })
}

test "atan(1/1) is listed last, since its work is endless" with scenarios {
  with_tool(() => {
    rows =
      run_command("discover --from 1 --to 3").stdout.lines().filter(row => row.contains("atan"))
    expect rows == [
      "   1    5.4178    2,709  pi/4 = atan(1/2) + atan(1/3)",
      "   2  Infinity  endless  pi/4 = atan(1/1)",
    ]
  })
}

test "every formula that's discovered is confirmed when it's pasted into verify" with scenarios {
  (options, count) = each(
    ("--from 1 --to 60 --primes 5,13", 23),
    ("--from 20 --to 100 --primes 5..61 --terms 6", 50),
  )
  with_tool(() => {
    rows = run_command("discover {options} --top 50").stdout
    formulas = rows.lines().filter(row => row.contains("atan")).map(row => row.cut_text("pi"))
    expect formulas.size == count
    for (before, after) in formulas {
      formula = "{before.cut_last(' ').1 else ""}pi{after else ""}"
      expect verdict_on(formula) == (0, "Confirmed: {formula} / ")
    }
  })
}

// No real range is known to overflow the solver, so this makes up three numbers with huge powers of
// 29 and 41. The numbers before them are real, have neither prime, and give formulas with two
// terms.
fn discover_with_huge_powers() -> u8 {
  primes = parse_primes("5,13,29,41") catch _ { panic("they're primes") }
  var survey = Survey.of(2, 7, primes)
  for at, (first, second) in [(1 << 40, 1), (1, 1 << 40), (1 << 40, -3)] {
    powers: List<PrimePower> = [
      PrimePower { prime: 2, exponent: first },
      PrimePower { prime: 3, exponent: second },
    ]
    survey.numbers.push(Smooth { denominator: 1000 + at, powers })
  }

  [terms] = Env.args() else panic("the test gives one argument")
  print_formulas(survey, terms.to_int() else panic("it's a number"), 10)
}

test "discover lists nothing if the solver overflows, since a cheaper formula might be missing"
    with scenarios {
  stderr = "machin: a combination's coefficients outgrew 64 bits, so try fewer --terms\n"
  scenarios.run(discover_with_huge_powers, autostart: false, () => {
    expect run_command("3") == CommandResult { exit_code: 2, stderr }

    // The advice works.
    fewer = run_command("2")
    expect fewer.exit_code == 0 and fewer.stdout.contains("pi/4 = 2 atan(1/3) + atan(1/7)")
  })
}

test "help keeps its text, however it's asked for" with scenarios {
  overview = """
    usage: machin COMMAND
    Discovers and verifies exact formulas for pi from arctangents of unit fractions.
      discover                    find the formulas that need the least work
      factor                      list the numbers n+i that factor over the primes
      verify FORMULA...           confirm a formula, such as "pi/4 = 4 atan(1/5) - atan(1/239)"
      digits PLACES [FORMULA...]  compute pi from a formula
      -h, --help

    """
  digits = """
    usage: machin digits [options] PLACES [FORMULA...]
    compute pi from a formula
      --plain  print only the digits, on one line
      -h, --help

    """
  (command, stdout) = each(("", overview), ("digits", digits))
  with_tool(() => {
    for line in ["{command} --help", "{command} -h", "help {command}"] {
      expect run_command(line) == CommandResult { stdout }
    }
  })
}

test "a mistake in the command line points to the help" with scenarios {
  stderr = "machin: unknown command nope (see --help)\n"
  with_tool(() => {
    expect run_command("help nope") == CommandResult { exit_code: 2, stderr }
  })
}
