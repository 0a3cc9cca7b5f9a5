// Tests of `machin discover`, from the command line to the answer. The options that it shares with
// `factor` are tested in range_and_primes.tests.
import server/scenarios { CommandResult, run_command }
import ../main { discover_with_huge_powers, with_tool }
import ./verify { verdict_on }

// Returns the answer of a search that succeeds, given its lines as far as the table's last row.
fn discovery(table_text: Str) -> CommandResult {
  stdout = """
    {table_text}

    Each was verified by exact multiplication and a count of turns. The measure is Lehmer's, and
    the work is about how many series terms give 1,000 digits.

    """
  CommandResult { stdout }
}

// ---- The list of formulas ----

test "discover ranks the formulas in the range" with scenarios {
  stdout = """
    Primes: 2, 5, 13
    Numbers from 2+i to 1000+i that factor over them: 8

    rank  measure   work  formula
       1   1.7866    893  pi/4 = 12 atan(1/18) + 8 atan(1/57) - 5 atan(1/239)
       2   1.8511    926  pi/4 = 4 atan(1/5) - atan(1/239)
       3   2.0973  1,049  pi/4 = 6 atan(1/8) + 2 atan(1/57) + atan(1/239)

    Each was verified by exact multiplication and a count of turns. The measure is Lehmer's, and
    the work is about how many series terms give 1,000 digits.

    """
  with_tool(() => {
    expect run_command("discover --to 1000 --primes 5,13 --top 3") == CommandResult { stdout }
  })
}

test "atan(1/1) is listed last, since its work is endless" with scenarios {
  with_tool(() => {
    rows =
      run_command("discover --from 1 --to 3").stdout.lines().filter(row => row.contains("atan"))
    expect rows == [
      "   1    5.4178    2,709  pi/4 = atan(1/2) + atan(1/3)",
      "   2  Infinity  endless  pi/4 = atan(1/1)",
    ]
  })
}

test "the columns widen to hold an endless formula's work" with scenarios {
  stdout = """
    Primes: 2, 5
    Numbers from 1+i to 7+i that factor over them: 4

    rank   measure     work  formula
       1    3.2792    1,640  pi/4 = 2 atan(1/3) + atan(1/7)
       2    4.5052    2,253  pi/4 = 2 atan(1/2) - atan(1/7)
       3    5.4178    2,709  pi/4 = atan(1/2) + atan(1/3)
       4  Infinity  endless  pi/4 = atan(1/1)

    Each was verified by exact multiplication and a count of turns. The measure is Lehmer's, and
    the work is about how many series terms give 1,000 digits.

    """
  with_tool(() => {
    expect run_command("discover --from 1 --to 7 --primes 5") == CommandResult { stdout }
  })
}

test "every formula that's discovered is confirmed when it's pasted into verify" with scenarios {
  (options, count) = each(
    ("--from 1 --to 60 --primes 5,13", 23),
    ("--from 20 --to 100 --primes 5..61 --terms 6", 50),
  )
  with_tool(() => {
    rows = run_command("discover {options} --top 50").stdout
    formulas = rows.lines().filter(row => row.contains("atan")).map(row => row.cut_text("pi"))
    expect formulas.size == count
    for (before, after) in formulas {
      formula = "{before.cut_last(' ').1 else ""}pi{after else ""}"
      expect verdict_on(formula) == (0, "Confirmed: {formula} / ")
    }
  })
}

// ---- Options ----

test "discover lists ten formulas of up to four terms, unless it's told otherwise" with scenarios {
  with_tool(() => {
    expect run_command("discover --to 300 --primes 5,13,17,29")
      == run_command("discover --from 2 --to 300 --primes 5,13,17,29 --terms 4 --top 10")
  })
}

test "discover searches with the primes of every list" with scenarios {
  with_tool(() => {
    expect run_command("discover --to 1000 --primes 5 --primes 13 --top 1") == discovery("""
      Primes: 2, 5, 13
      Numbers from 2+i to 1000+i that factor over them: 8

      rank  measure  work  formula
         1   1.7866   893  pi/4 = 12 atan(1/18) + 8 atan(1/57) - 5 atan(1/239)
      """)
    expect run_command("discover --to 1000 --primes 7 --primes 13 --top 1") == discovery("""
      Primes: 2, 13 (no prime 4k+3 divides any n^2+1)
      Numbers from 2+i to 1000+i that factor over them: 2

      rank  measure  work  formula
         1   1.8511   926  pi/4 = 4 atan(1/5) - atan(1/239)
      """)
  })
}

test "of any other option that's repeated, the last value counts" with scenarios {
  options = "--to 1000 --primes 13 --terms 3 --to 50 --top 2 --primes 5 --top 8"
  with_tool(() => {
    expect run_command("discover {options}") == discovery("""
      Primes: 2, 5, 13
      Numbers from 2+i to 50+i that factor over them: 6

      rank  measure   work  formula
         1   3.0872  1,544  pi/4 = 3 atan(1/7) + 2 atan(1/8) + 2 atan(1/18)
         2   3.2792  1,640  pi/4 = 2 atan(1/3) + atan(1/7)
         3   3.3346  1,667  pi/4 = 3 atan(1/5) + 2 atan(1/8) - atan(1/18)
         4   3.7213  1,861  pi/4 = 2 atan(1/5) + atan(1/7) + 2 atan(1/8)
         5   3.9999  2,000  pi/4 = 3 atan(1/3) - atan(1/8) - atan(1/18)
         6   4.3232  2,162  pi/4 = 2 atan(1/3) + atan(1/5) - atan(1/18)
         7   4.5052  2,253  pi/4 = 2 atan(1/2) - atan(1/7)
         8   5.2259  2,613  pi/2 = 3 atan(1/2) + atan(1/8) + atan(1/18)
      """)
  })
}

// ---- Searches that list nothing ----

test "discover says so when all that cancels adds up to zero" with scenarios {
  stdout = """
    Primes: 2, 5, 13, 17, 29
    Numbers from 12+i to 41+i that factor over them: 7

    There's no formula for pi with at most 3 terms.
    Combinations that cancel but add up to zero: 1
    Try a wider range, more primes or more terms.

    """
  with_tool(() => {
    expect run_command("discover --from 12 --to 41 --primes 5,13,17,29 --terms 3")
      == CommandResult { exit_code: 1, stdout }
  })
}

test "discover counts each combination that adds up to zero" with scenarios {
  stdout = """
    Primes: 2, 5, 13, 17
    Numbers from 13+i to 100+i that factor over them: 6

    There's no formula for pi with at most 3 terms.
    Combinations that cancel but add up to zero: 2
    Try a wider range, more primes or more terms.

    """
  with_tool(() => {
    expect run_command("discover --from 13 --to 100 --primes 5,13,17 --terms 3")
      == CommandResult { exit_code: 1, stdout }
  })
}

test "discover mentions no zero sums if there are none" with scenarios {
  with_tool(() => {
    expect run_command("discover --to 100 --terms 1").stdout.ends_with(
      "\n\nThere's no formula for pi with at most 1 term.\nTry a wider range, more primes or more terms.\n"
    )
  })
}

test "discover lists nothing if the solver overflows, since a cheaper formula might be missing"
    with scenarios {
  stderr = "machin: a combination's coefficients outgrew 64 bits, so try fewer --terms\n"
  scenarios.run(discover_with_huge_powers, autostart: false, () => {
    expect run_command("3") == CommandResult { exit_code: 2, stderr }

    // The advice works.
    fewer = run_command("2")
    expect fewer.exit_code == 0 and fewer.stdout.contains("pi/4 = 2 atan(1/3) + atan(1/7)")
  })
}
