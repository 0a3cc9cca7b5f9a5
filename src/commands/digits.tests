// Tests of `machin digits`, from the command line to the answer.
import server/scenarios { CommandResult, run_command }
import ../main { with_tool }
import ../samples { known_digits, known_places }

// ---- The digits and their work ----

test "digits shows the formula, the digits and the work" with scenarios {
  stdout = """
    Confirmed: pi/4 = 4 atan(1/5) - atan(1/239)

    3.1415926535 8979323846 2643383279 5028841971 6939937510
      5820974944 5923

    Series terms
      atan(1/5): 45
      atan(1/239): 13
      In all: 58
      By Lehmer's measure: 59

    """
  with_tool(() => {
    expect run_command("digits 64 '4[5] - [239]'") == CommandResult { stdout }
    expect run_command("digits 64 -[239] + 4[5]").stdout.lines()[1..] == stdout.lines()[1..]
  })
}

test "with no formula, digits uses Størmer's" with scenarios {
  stdout = """
    Confirmed: pi/4 = 44 atan(1/57) + 7 atan(1/239) - 12 atan(1/682) + 24 atan(1/12943)

    3.1415926535 8979323846 2643383279 5028841971 6939937510
      5820974944 5923078164 0628620899 8628034825 3421170679

    Series terms
      atan(1/57): 29
      atan(1/239): 21
      atan(1/682): 18
      atan(1/12943): 12
      In all: 80
      By Lehmer's measure: 79

    """
  with_tool(() => { expect run_command("digits 100") == CommandResult { stdout } })
}

test "plain digits are cut off, even before six nines and with huge coefficients" with scenarios {
  formula = "1000000000000000000000000000001[2] - 999999999999999999999999999999[3] - 1000000000000000000000000000000[7]"
  with_tool(() => {
    expect run_command("digits --plain 761 '{formula}'")
      == CommandResult { stdout: "3.{known_digits(761)[1..]}\n" }
    expect run_command("digits 4 4[5] -[239] --plain") == CommandResult { stdout: "3.1415\n" }
    expect run_command("digits --plain 0") == CommandResult { stdout: "3\n" }
  })
}

test "a negative multiple gives pi itself, and a denominator has one series or none"
    with scenarios {
  stdout = """
    Confirmed: -2pi/4 = -atan(1/57) + atan(1/1) - 2 atan(1/3) + atan(1/18) - 3 atan(1/3) - atan(1/1)

    3.{known_places.replace("\n", "\n  ")}

    Series terms
      atan(1/3): 1,050
      atan(1/18): 399
      atan(1/57): 285
      In all: 1,734
      By Lehmer's measure: 1,738

    """
  with_tool(() => {
    expect run_command("digits 1004 '-2pi/4 = -[57] + [1] - 2[3] + [18] - 3[3] - [1]'")
      == CommandResult { stdout }
  })
}

test "with no places there's no point, and a series may have no terms" with scenarios {
  stdout = """
    Confirmed: pi/4 = 2 atan(1/5) + atan(1/7) + 2 atan(1/8)

    3

    Series terms
      atan(1/5): 1
      atan(1/7): 0
      atan(1/8): 1
      In all: 2
      By Lehmer's measure: 0

    """
  with_tool(() => {
    expect run_command("digits 0 '2[5] + [7] + 2[8]'") == CommandResult { stdout }
  })
}

// ---- Formulas that aren't confirmed ----

test "a formula that's off by a full turn gets no digits" with scenarios {
  stdout = """
    Wrong: pi/4 = 36 atan(1/5) - 9 atan(1/239)
    It fails in the count of turns. The sum is exactly 9pi/4, which is 1 full turn more than pi/4.

    Factors
        5+i = (1+i)(3-2i)
      239+i = i(1+i)(3-2i)^4

    Powers (a conjugate's count as negative)
      3+2i (norm 13): -36 from 1/5, +36 from 1/239, which cancels

    Product
      (5+i)^36 (239-i)^9 is a positive multiple of 1+i, at the angle pi/4.

    Turns
      Rational bounds add 1 full turn to that, so the sum is exactly 9pi/4.

    """
  with_tool(() => {
    expect run_command("digits 20 'pi/4 = 36[5] - 9[239]'")
      == CommandResult { exit_code: 1, stdout }
  })
}

test "digits shows a repair, and doesn't use it" with scenarios {
  stdout = """
    Wrong: pi/4 = 2 atan(1/3)
    It fails in the factors. Left uncanceled: 2+i.

    Factors
      3+i = (1+i)(2-i)

    Powers (a conjugate's count as negative)
      2+i (norm 5): -2 from 1/3, which LEAVES -2

    Product
      (3+i)^2 is a positive multiple of 4+3i, on no axis or diagonal.

    Error
      The sum is too small by about 1.419e-1.
      It's exactly pi/4 - atan(1/7).
      Repaired: pi/4 = 2 atan(1/3) + atan(1/7)

    """
  with_tool(() => {
    expect run_command("digits 20 '2[3]'") == CommandResult { exit_code: 1, stdout }
  })
}

test "a missing atan(1/2) is repaired, in digits too" with scenarios {
  stdout = """
    Wrong: -pi/4 = -atan(1/5) - atan(1/8)
    It fails in the factors. Left uncanceled: 2+i.

    Factors
      5+i = (1+i)(3-2i)
      8+i = (2-i)(3+2i)

    Powers (a conjugate's count as negative)
      2+i (norm 5): +1 from 1/8, which LEAVES +1
      3+2i (norm 13): +1 from 1/5, -1 from 1/8, which cancels

    Product
      (5-i) (8-i) is a positive multiple of 3-i, on no axis or diagonal.

    Error
      The sum is too large by about 4.636e-1.
      It's exactly -pi/4 + atan(1/2).
      Repaired: -pi/4 = -atan(1/5) - atan(1/8) - atan(1/2)

    """
  with_tool(() => {
    expect run_command("digits 20 '-pi/4 = -[5] - [8]'") == CommandResult { exit_code: 1, stdout }
  })
}

test "a formula that isn't confirmed gets the answer of verify, however close it is"
    with scenarios {
  (formula, reason) = each(
    ("4[5] - [239] + [10000000000000000000000000000000000000000]", "uncanceled"),
    ("4[5]", "Repaired: pi/4 = 4 atan(1/5) - atan(1/239)"),
    ("pi/4 = [1] + [2] + [3]", "fails in the angle"),
    ("pi/4 = 36[5] - 9[239]", "count of turns"),
    ("0 = [2] - [3] - [7]", "exactly zero"),
  )
  with_tool(() => {
    answer = run_command("verify '{formula}'").stdout
    expect answer.contains(reason)
    expect run_command("digits 20 '{formula}'") == CommandResult { exit_code: 1, stdout: answer }
    expect run_command("digits --plain 20 '{formula}'")
      == CommandResult { exit_code: 1, stderr: answer }
  })
}

// ---- Refusals ----

test "a true formula that needs atan(1/1) is refused, and isn't called wrong" with scenarios {
  formula = each("pi/2 = [1] + [2] + [3]", "[1]", "2[1] - [2] - [1] - [3] + [1]")
  arguments = each("20", "0", "--plain 20")
  stderr = "machin: the formula is true, but the series for atan(1/1) is too slow to use\n"
  with_tool(() => {
    expect run_command("digits {arguments} '{formula}'") == CommandResult { exit_code: 2, stderr }
  })
}

test "digits refuses a formula that can't be read as verify does" with scenarios {
  formula = each("4 atan(2/5)", "4[5]\n- [x]", "[0]", "")
  arguments = each("20", "--plain 20")
  with_tool(() => {
    answer = run_command("digits {arguments} '{formula}'")
    expect answer.exit_code == 2 and answer == run_command("verify '{formula}'")
  })
}

test "the places have to be a whole number from 0 to ten million" with scenarios {
  places = each("", "''", "-1", "10000001", "99999999999999999999", "1.5", "1e3", "1,000", "ten")
  rest = each("", "--plain", "4[5]-[239]")
  with_tool(() => {
    answer = run_command("digits {places} {rest}")
    expect answer.exit_code == 2 and answer.stdout == "" and answer.stderr != ""
  })
}
