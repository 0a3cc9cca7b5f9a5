// Tests of the command line as a whole. Each command has its own in commands/, which run the real
// main on a simulated machine by the helpers here.
import server/scenarios { CommandResult, run_command }
import ./sieve { PrimePower, Smooth }

pub fn with_tool(scene: fn()) { scenarios.run(main, autostart: false, scene) }

// No real range is known to overflow the solver, so this makes up three numbers with huge powers of
// 29 and 41. The numbers before them are real, have neither prime, and give formulas with two
// terms.
pub fn discover_with_huge_powers() -> u8 {
  primes = parse_primes("5,13,29,41") catch _ { panic("they're primes") }
  var survey = Survey.of(2, 7, primes)
  for at, (first, second) in [(1 << 40, 1), (1, 1 << 40), (1 << 40, -3)] {
    powers: List<PrimePower> = [
      PrimePower { prime: 2, exponent: first },
      PrimePower { prime: 3, exponent: second },
    ]
    survey.numbers.push(Smooth { denominator: 1000 + at, powers })
  }

  [terms] = Env.args() else panic("the test gives one argument")
  print_formulas(survey, Limits { terms: terms.to_int() else panic("it's a number") })
}

// ---- The help, and what all commands share ----

test "help keeps its text, however it's asked for" with scenarios {
  overview = """
    usage: machin COMMAND
    Discovers and verifies exact formulas for pi from arctangents of unit fractions.
      discover                    find the formulas that need the least work
      factor                      list the numbers n+i that factor over the primes
      verify FORMULA...           confirm a formula, such as "pi/4 = 4 atan(1/5) - atan(1/239)"
      digits PLACES [FORMULA...]  compute pi from a formula
      -h, --help

    """
  digits = """
    usage: machin digits [options] PLACES [FORMULA...]
    compute pi from a formula
      --plain  print only the digits, on one line
      -h, --help

    """
  (command, stdout) = each(("", overview), ("digits", digits))
  with_tool(() => {
    for line in ["{command} --help", "{command} -h", "help {command}"] {
      expect run_command(line) == CommandResult { stdout }
    }
  })
}

test "a mistake in the command line points to the help" with scenarios {
  stderr = "machin: unknown command nope (see --help)\n"
  with_tool(() => {
    expect run_command("help nope") == CommandResult { exit_code: 2, stderr }
  })
}

// Only --primes refuses a leading zero.
test "other options and formulas may have leading zeros" with scenarios {
  with_tool(() => {
    expect run_command("discover --from 02 --to 020 --terms 03 --top 05")
      == run_command("discover --from 2 --to 20 --terms 3 --top 5")
    expect run_command("digits --plain 04 '04[05] - [0239]'")
      == CommandResult { stdout: "3.1415\n" }
  })
}
