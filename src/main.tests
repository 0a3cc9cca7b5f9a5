// These tests run the real main on a simulated machine.
import server/scenarios { CommandResult, run_command }
import ./samples { known_digits, known_places }
import ./sieve { PrimePower, Smooth }

fn with_tool(scene: fn()) { scenarios.run(main, autostart: false, scene) }

// Returns the exit code and the first two lines of what `verify` prints.
fn verdict_on(formula: Str) -> (Int, Text) {
  answer = run_command("verify '{formula}'")
  (answer.exit_code, answer.stdout.lines().first_items(2).join(" / "))
}

// Returns the answer of a search that succeeds, given its lines as far as the table's last row.
fn discovery(table_text: Str) -> CommandResult {
  stdout = """
    {table_text}

    Each was verified by exact multiplication and a count of turns. The measure is Lehmer's, and
    the work is about how many series terms give 1,000 digits.

    """
  CommandResult { stdout }
}

test "a true formula is confirmed, step by step" with scenarios {
  stdout = """
    Confirmed: pi/4 = 4 atan(1/5) - atan(1/239)

    Factors
        5+i = (1+i)(3-2i)
      239+i = i(1+i)(3-2i)^4

    Powers (a conjugate's count as negative)
      3+2i (norm 13): -4 from 1/5, +4 from 1/239, which cancels

    Product
      (5+i)^4 (239-i) is a positive multiple of 1+i, at the angle pi/4.

    Turns
      Rational bounds add 0 full turns to that, so the sum is exactly pi/4.

    Work
      Lehmer's measure is 1.8511: 1,000 digits take about 926 series terms.

    """
  with_tool(() => {
    expect run_command("verify 'pi/4 = 4 atan(1/5) - atan(1/239)'") == CommandResult { stdout }
    expect run_command("verify 4[5] -[239]") == CommandResult { stdout }
  })
}

test "a wrong formula is shown the factors that are left, and its error" with scenarios {
  stdout = """
    Wrong: pi/4 = 4 atan(1/5) - atan(1/238)
    It fails in the factors. Left uncanceled: 2+i, 3+2i, 95+48i.

    Factors
        5+i = (1+i)(3-2i)
      238+i = (2-i)(95+48i)

    Powers (a conjugate's count as negative)
      2+i (norm 5): +1 from 1/238, which LEAVES +1
      3+2i (norm 13): -4 from 1/5, which LEAVES -4
      95+48i (norm 11329): -1 from 1/238, which LEAVES -1

    Product
      (5+i)^4 (238-i) is a positive multiple of 28442+28441i, on no axis or diagonal.

    Error
      The sum is too small by about 1.758e-5.
      It's exactly pi/4 - atan(1/56883).
      Repaired: pi/4 = 4 atan(1/5) - atan(1/238) + atan(1/56883)

    """
  with_tool(() => {
    expect run_command("verify 4[5]-[238]") == CommandResult { exit_code: 1, stdout }
  })
}

test "a repair changes the coefficient of a denominator that's there" with scenarios {
  stdout = """
    Wrong: pi/4 = 12 atan(1/18) + 8 atan(1/57) - 4 atan(1/239)
    It fails in the factors. Left uncanceled: 3+2i.

    Factors
       18+i = i(2-i)^2(3-2i)
       57+i = -i(1+i)(2+i)^3(3-2i)
      239+i = i(1+i)(3-2i)^4

    Powers (a conjugate's count as negative)
      2+i (norm 5): -24 from 1/18, +24 from 1/57, which cancels
      3+2i (norm 13): -12 from 1/18, -8 from 1/57, +16 from 1/239, which LEAVES -4

    Product
      (18+i)^12 (57+i)^8 (239-i)^4 is a positive multiple of 119+120i, on no axis or diagonal.

    Error
      The sum is too large by about 4.184e-3.
      It's exactly pi/4 + atan(1/239).
      Repaired: pi/4 = 12 atan(1/18) + 8 atan(1/57) - 5 atan(1/239)

    """
  with_tool(() => {
    expect run_command("verify '12[18] + 8[57] - 4[239]'") == CommandResult { exit_code: 1, stdout }
  })
}

test "a repair leaves out a term that comes to zero" with scenarios {
  stdout = """
    Wrong: pi/4 = atan(1/1000) - atan(1/239) + 4 atan(1/5)
    It fails in the factors. Left uncanceled: 10+i, 99+10i.

    Factors
      1000+i = (10-i)(99+10i)
       239+i = i(1+i)(3-2i)^4
         5+i = (1+i)(3-2i)

    Powers (a conjugate's count as negative)
      3+2i (norm 13): +4 from 1/239, -4 from 1/5, which cancels
      10+i (norm 101): -1 from 1/1000, which LEAVES -1
      99+10i (norm 9901): +1 from 1/1000, which LEAVES +1

    Product
      (1000+i) (239-i) (5+i)^4 is a positive multiple of 999+1001i, on no axis or diagonal.

    Error
      The sum is too large by about 1.000e-3.
      It's exactly pi/4 + atan(1/1000).
      Repaired: pi/4 = -atan(1/239) + 4 atan(1/5)

    """
  with_tool(() => {
    expect run_command("verify '[1000] - [239] + 4[5]'") == CommandResult { exit_code: 1, stdout }
  })
}

test "a repair keeps the left side, and changes only the first term with its denominator"
    with scenarios {
  stdout = """
    Wrong: -2pi/4 = 2 atan(1/239) - 3 atan(1/5) - 4 atan(1/5)
    It fails in the factors. Left uncanceled: 3+2i.

    Factors
      239+i = i(1+i)(3-2i)^4
        5+i = (1+i)(3-2i)
        5+i = (1+i)(3-2i)

    Powers (a conjugate's count as negative)
      3+2i (norm 13): -8 from 1/239, +3 from 1/5, +4 from 1/5, which LEAVES -1

    Product
      (239+i)^2 (5-i)^3 (5-i)^4 is a positive multiple of 1-5i, on no axis or diagonal.

    Error
      The sum is too large by about 1.974e-1.
      It's exactly -pi/2 + atan(1/5).
      Repaired: -2pi/4 = 2 atan(1/239) - 4 atan(1/5) - 4 atan(1/5)

    """
  with_tool(() => {
    expect run_command("verify '2[239] - 3[5] - 4[5] = -2pi/4'")
      == CommandResult { exit_code: 1, stdout }
  })
}

test "a repair's new denominator may be of any size" with scenarios {
  stdout = """
    Wrong: pi/4 = atan(1/2) + atan(1/3) + atan(1/1000000000000) - atan(1/1000000000001)
    It fails in the factors. Left uncanceled: 4+i, 8+7i, 31+16i, 1748823816+759883945i, 235294117647+58823529412i.

    Factors
                  2+i = (2+i)
                  3+i = (1+i)(2-i)
      1000000000000+i = (4-i)(235294117647+58823529412i)
      1000000000001+i = (1+i)(8-7i)(31-16i)(1748823816+759883945i)

    Powers (a conjugate's count as negative)
      2+i (norm 5): +1 from 1/2, -1 from 1/3, which cancels
      4+i (norm 17): -1 from 1/1000000000000, which LEAVES -1
      8+7i (norm 113): +1 from 1/1000000000001, which LEAVES +1
      31+16i (norm 1217): +1 from 1/1000000000001, which LEAVES +1
      1748823816+759883945i (norm 3635808349277564881): -1 from 1/1000000000001, which LEAVES -1
      235294117647+58823529412i (norm 58823529411764705882353): +1 from 1/1000000000000, which LEAVES +1

    Product
      (2+i) (3+i) (1000000000000+i) (1000000000001-i) is a positive multiple of 500000000000500000000000+500000000000500000000001i, on no axis or diagonal.

    Error
      The sum is too large by about 1.000e-24.
      It's exactly pi/4 + atan(1/1000000000001000000000001).
      Repaired: pi/4 = atan(1/2) + atan(1/3) + atan(1/1000000000000) - atan(1/1000000000001) - atan(1/1000000000001000000000001)

    """
  with_tool(() => {
    expect run_command("verify '[2] + [3] + [1000000000000] - [1000000000001]'")
      == CommandResult { exit_code: 1, stdout }
  })
}

test "a stray atan(1/2) is repaired" with scenarios {
  stdout = """
    Wrong: pi/4 = 4 atan(1/5) - atan(1/239) + atan(1/2)
    It fails in the factors. Left uncanceled: 2+i.

    Factors
        5+i = (1+i)(3-2i)
      239+i = i(1+i)(3-2i)^4
        2+i = (2+i)

    Powers (a conjugate's count as negative)
      2+i (norm 5): +1 from 1/2, which LEAVES +1
      3+2i (norm 13): -4 from 1/5, +4 from 1/239, which cancels

    Product
      (5+i)^4 (239-i) (2+i) is a positive multiple of 1+3i, on no axis or diagonal.

    Error
      The sum is too large by about 4.636e-1.
      It's exactly pi/4 + atan(1/2).
      Repaired: pi/4 = 4 atan(1/5) - atan(1/239)

    """
  with_tool(() => {
    expect run_command("verify '4[5] - [239] + [2]'") == CommandResult { exit_code: 1, stdout }
  })
}

test "a missing atan(1/2) is repaired, in digits too" with scenarios {
  stdout = """
    Wrong: -pi/4 = -atan(1/5) - atan(1/8)
    It fails in the factors. Left uncanceled: 2+i.

    Factors
      5+i = (1+i)(3-2i)
      8+i = (2-i)(3+2i)

    Powers (a conjugate's count as negative)
      2+i (norm 5): +1 from 1/8, which LEAVES +1
      3+2i (norm 13): +1 from 1/5, -1 from 1/8, which cancels

    Product
      (5-i) (8-i) is a positive multiple of 3-i, on no axis or diagonal.

    Error
      The sum is too large by about 4.636e-1.
      It's exactly -pi/4 + atan(1/2).
      Repaired: -pi/4 = -atan(1/5) - atan(1/8) - atan(1/2)

    """
  with_tool(() => {
    expect run_command("digits 20 '-pi/4 = -[5] - [8]'") == CommandResult { exit_code: 1, stdout }
  })
}

test "there's no repair if what's missing isn't of a unit fraction" with scenarios {
  stdout = """
    Wrong: pi/4 = 4 atan(1/5) - atan(1/236)
    It fails in the factors. Left uncanceled: 3+2i, 236+i.

    Factors
        5+i = (1+i)(3-2i)
      236+i = (236+i)

    Powers (a conjugate's count as negative)
      3+2i (norm 13): -4 from 1/5, which LEAVES -4
      236+i (norm 55697): -1 from 1/236, which LEAVES -1

    Product
      (5+i)^4 (236-i) is a positive multiple of 28204+28201i, on no axis or diagonal.

    Error
      The sum is too small by about 5.319e-5.
      It's exactly pi/4 - atan(3/56405).

    """
  with_tool(() => {
    expect run_command("verify '4[5] - [236]'") == CommandResult { exit_code: 1, stdout }
  })
}

test "an error that's just under halfway is rounded down" with scenarios {
  stdout = """
    Wrong: pi/4 = atan(1/2) + atan(1/3) + atan(1/6400000)
    It fails in the factors. Left uncanceled: 35+2i, 182262+10415i.

    Factors
            2+i = (2+i)
            3+i = (1+i)(2-i)
      6400000+i = (35-2i)(182262+10415i)

    Powers (a conjugate's count as negative)
      2+i (norm 5): +1 from 1/2, -1 from 1/3, which cancels
      35+2i (norm 1229): -1 from 1/6400000, which LEAVES -1
      182262+10415i (norm 33327908869): +1 from 1/6400000, which LEAVES +1

    Product
      (2+i) (3+i) (6400000+i) is a positive multiple of 6399999+6400001i, on no axis or diagonal.

    Error
      The sum is too large by about 1.562e-7.
      It's exactly pi/4 + atan(1/6400000).
      Repaired: pi/4 = atan(1/2) + atan(1/3)

    """
  with_tool(() => {
    expect run_command("verify '[2] + [3] + [6400000]'") == CommandResult { exit_code: 1, stdout }
  })
}

test "an error that's just over halfway is rounded up" with scenarios {
  stdout = """
    Wrong: pi/4 = atan(1/2) + atan(1/3) - atan(1/6400000) - atan(1/100000000000000000000)
    It fails in the factors. Left uncanceled: 4+i, 35+2i, 182262+10415i, 23529411764705882353+5882352941176470588i.

    Factors
                          2+i = (2+i)
                          3+i = (1+i)(2-i)
                    6400000+i = (35-2i)(182262+10415i)
      100000000000000000000+i = (4+i)(23529411764705882353-5882352941176470588i)

    Powers (a conjugate's count as negative)
      2+i (norm 5): +1 from 1/2, -1 from 1/3, which cancels
      4+i (norm 17): -1 from 1/100000000000000000000, which LEAVES -1
      35+2i (norm 1229): +1 from 1/6400000, which LEAVES +1
      182262+10415i (norm 33327908869): -1 from 1/6400000, which LEAVES -1
      23529411764705882353+5882352941176470588i (norm 588235294117647058823529411764705882353): +1 from 1/100000000000000000000, which LEAVES +1

    Product
      (2+i) (3+i) (6400000-i) (100000000000000000000-i) is a positive multiple of 640000100000000000006399999+639999899999999999993599999i, on no axis or diagonal.

    Error
      The sum is too small by about 1.563e-7.
      It's exactly pi/4 - atan(100000000000006400000/639999999999999999999999999).

    """
  with_tool(() => {
    expect run_command("verify '[2] + [3] - [6400000] - [100000000000000000000]'")
      == CommandResult { exit_code: 1, stdout }
  })
}

test "a repair is confirmed when it's pasted into verify" with scenarios {
  formula = each("4[5] - [238]", "[2]", "[5] - [239] + 4[5]", "0[9] - 8[5] + [239] = -2pi/4")
  with_tool(() => {
    answer = run_command("verify '{formula}'")
    expect answer.exit_code == 1 and answer.stdout.starts_with("Wrong: ")
    repaired = answer.stdout.cut_text("\n  Repaired: ").1 else panic("there's a repair")
    expect verdict_on(repaired) == (0, "Confirmed: {repaired.trim()} / ")
  })
}

test "a formula whose factors cancel can still fail, and is told where" with scenarios {
  with_tool(() => {
    expect verdict_on("9[2] + 9[3]")
      == (
        1,
        "Wrong: pi/4 = 9 atan(1/2) + 9 atan(1/3) / It fails in the count of turns. The sum is exactly 9pi/4, which is 1 full turn more than pi/4.",
      )
    expect verdict_on("5pi = 4[1]")
      == (
        1,
        "Wrong: 5pi = 4 atan(1/1) / It fails in the count of turns. The sum is exactly pi, which is 2 full turns less than 5pi.",
      )
    expect verdict_on("-[2] - [3]")
      == (
        1,
        "Wrong: pi/4 = -atan(1/2) - atan(1/3) / It fails in the angle. The sum is exactly -pi/4, not pi/4.",
      )
    expect verdict_on("[2] - [3] - [7]")
      == (
        1,
        "Not a formula for pi: pi/4 = atan(1/2) - atan(1/3) - atan(1/7) / The terms add up to exactly zero.",
      )
  })
}

test "a formula that can't be read is pointed at" with scenarios {
  stderr = "machin: expected a unit fraction, 1/n\n  4 atan(2/5)\n         ^\n"
  with_tool(() => {
    expect run_command("verify '4 atan(2/5)'") == CommandResult { exit_code: 2, stderr }
    expect run_command("verify '4[5]\n- [x]'").stderr
      == "machin: expected a whole number above 0\n  - [x]\n     ^\n"
    expect run_command("verify").exit_code == 2
  })
}

test "a formula may be pasted with a web page's dashes and spaces" with scenarios {
  stdout = """
    Confirmed: -pi/4 = atan(1/239) - 4 atan(1/5)

    Factors
      239+i = i(1+i)(3-2i)^4
        5+i = (1+i)(3-2i)

    Powers (a conjugate's count as negative)
      3+2i (norm 13): -4 from 1/239, +4 from 1/5, which cancels

    Product
      (239+i) (5-i)^4 is a positive multiple of 1-i, at the angle 7pi/4.

    Turns
      Rational bounds add -1 full turn to that, so the sum is exactly -pi/4.

    Work
      Lehmer's measure is 1.8511: 1,000 digits take about 926 series terms.

    """
  with_tool(() => {
    expect run_command("verify '\u{2013}pi/4\u{a0}=\u{a0}atan(1/239) \u{2014} 4\u{2009}atan(1/5)'")
      == CommandResult { stdout }
  })
}

test "an en dash or a no-break space doesn't spoil Machin's formula" with scenarios {
  formula = each("4[5] \u{2013} [239]", "4[5]\u{a0}- [239]")
  with_tool(() => {
    expect verdict_on(formula) == (0, "Confirmed: pi/4 = 4 atan(1/5) - atan(1/239) / ")
  })
}

test "a refusal gives the code of a character that can't be seen" with scenarios {
  formula = "4[5]\u{200b} - [239]"
  stderr = "machin: expected +, - or the end, but found U+200B\n  {formula}\n      ^\n"
  with_tool(() => {
    expect run_command("verify '{formula}'") == CommandResult { exit_code: 2, stderr }
  })
}

const dashes = "-\u{2010}\u{2011}\u{2012}\u{2013}\u{2014}\u{2212}"
const spaces = " \u{a0}\u{2000}\u{2001}\u{2002}\u{2003}\u{2004}\u{2005}\u{2006}\u{2007}\u{2008}\u{2009}\u{200a}\u{202f}"

// Replaces each minus sign and each space by the next of its kind, from some place in their lists.
fn pasted(plain: Str, start: Size) -> Text {
  var text = "", turn = start
  for character in plain.chars {
    if character is '-' | ' ' {
      kind = (if character == '-' { dashes } else { spaces }).char_list()
      text.push_char(kind[turn % kind.size])
      turn += 1
    } else {
      text.push_char(character)
    }
  }

  text
}

test "every dash and space gets the answer of a plain one, wherever it stands" with scenarios {
  command = each("verify", "digits 5")
  (plain, exit_code) = each(
    (" - 1 * pi / 4 = - 4 atan ( 1 / 5 ) + acot ( 239 ) ", 0),
    ("[ 239 ] - 4 [ 5 ] = - pi / 4 ", 0),
    ("-pi/4 = -[2]-[3]", 0),
    ("4[5] - [238]", 1),
    ("- 0 = [2] - [3] - [7]", 1),
    ("[2] - [3] - [7] = - 0 ", 1),
    ("4[5] - [2 39]", 2),
    ("pi = 1 6[5] - 4[239]", 2),
    ("4[5] - - [239]", 2),
    (" ", 2),
  )
  with_tool(() => {
    expected = run_command("{command} '{plain}'").stdout
    for start in 0..spaces.char_count() {
      answer = run_command("{command} '{pasted(plain, start)}'")
      expect answer.exit_code == exit_code and answer.stdout == expected
    }
  })
}

test "factor lists the numbers in the range that factor completely" with scenarios {
  stdout = """
    Primes: 2, 5, 13
    Numbers from 5+i to 239+i that factor over them: 6

      5+i = (1+i)(3-2i)
      7+i = -i(1+i)(2+i)^2
      8+i = (2-i)(3+2i)
     18+i = i(2-i)^2(3-2i)
     57+i = -i(1+i)(2+i)^3(3-2i)
    239+i = i(1+i)(3-2i)^4

    """
  with_tool(() => {
    expect run_command("factor --from 5 --to 239 --primes 5,13") == CommandResult { stdout }
  })
}

test "a bad range or list of primes is refused" with scenarios {
  command = each("factor", "discover")
  with_tool(() => {
    expect run_command("{command} --primes 5,9")
      == CommandResult { exit_code: 2, stderr: "machin: --primes: 9 isn't a prime\n" }
    expect run_command("{command} --from 9 --to 8").stderr.contains("--from is above --to")
    expect run_command("{command} --from 0").exit_code == 2
  })
}

fn leading_zero_refusal(number: Str) -> CommandResult {
  reason = "{number} has a leading zero (a comma separates primes, not thousands)"
  CommandResult { exit_code: 2, stderr: "machin: --primes: {reason}\n" }
}

test "a thousands comma in the primes is refused if it leaves a leading zero" with scenarios {
  command = each("factor", "discover")
  with_tool(() => {
    expect run_command("{command} --primes 2..10,007") == leading_zero_refusal("007")
  })
}

test "any other comma separates primes" with scenarios {
  stdout = """
    Primes: 2, 5, 101 (no prime 4k+3 divides any n^2+1)
    Numbers from 2+i to 20+i that factor over them: 4

     2+i = (2+i)
     3+i = (1+i)(2-i)
     7+i = -i(1+i)(2+i)^2
    10+i = (10+i)

    """
  with_tool(() => {
    expect run_command("factor --to 20 --primes 2..10,101") == CommandResult { stdout }
  })
}

test "other options and formulas may have leading zeros" with scenarios {
  with_tool(() => {
    expect run_command("discover --from 02 --to 020 --terms 03 --top 05")
      == run_command("discover --from 2 --to 20 --terms 3 --top 5")
    expect run_command("digits --plain 04 '04[05] - [0239]'")
      == CommandResult { stdout: "3.1415\n" }
  })
}

test "discover ranks the formulas in the range" with scenarios {
  stdout = """
    Primes: 2, 5, 13
    Numbers from 2+i to 1000+i that factor over them: 8

    rank  measure   work  formula
       1   1.7866    893  pi/4 = 12 atan(1/18) + 8 atan(1/57) - 5 atan(1/239)
       2   1.8511    926  pi/4 = 4 atan(1/5) - atan(1/239)
       3   2.0973  1,049  pi/4 = 6 atan(1/8) + 2 atan(1/57) + atan(1/239)

    Each was verified by exact multiplication and a count of turns. The measure is Lehmer's, and
    the work is about how many series terms give 1,000 digits.

    """
  with_tool(() => {
    expect run_command("discover --to 1000 --primes 5,13 --top 3") == CommandResult { stdout }
  })
}

test "discover searches with the primes of every list" with scenarios {
  with_tool(() => {
    expect run_command("discover --to 1000 --primes 5 --primes 13 --top 1") == discovery("""
      Primes: 2, 5, 13
      Numbers from 2+i to 1000+i that factor over them: 8

      rank  measure  work  formula
         1   1.7866   893  pi/4 = 12 atan(1/18) + 8 atan(1/57) - 5 atan(1/239)
      """)
    expect run_command("discover --to 1000 --primes 7 --primes 13 --top 1") == discovery("""
      Primes: 2, 13 (no prime 4k+3 divides any n^2+1)
      Numbers from 2+i to 1000+i that factor over them: 2

      rank  measure  work  formula
         1   1.8511   926  pi/4 = 4 atan(1/5) - atan(1/239)
      """)
  })
}

test "factor takes several lists, which may share a prime" with scenarios {
  stdout = """
    Primes: 2, 5, 13, 17
    Numbers from 2+i to 30+i that factor over them: 9

     2+i = (2+i)
     3+i = (1+i)(2-i)
     4+i = (4+i)
     5+i = (1+i)(3-2i)
     7+i = -i(1+i)(2+i)^2
     8+i = (2-i)(3+2i)
    13+i = (1+i)(2-i)(4-i)
    18+i = i(2-i)^2(3-2i)
    21+i = -i(1+i)(3+2i)(4+i)

    """
  with_tool(() => {
    expect run_command("factor --primes 13..17 --to 30 --primes=5,13") == CommandResult { stdout }
  })
}

test "a mistake is refused even if a good list follows it" with scenarios {
  with_tool(() => {
    expect run_command("discover --to 1000 --primes 15 --primes 13")
      == CommandResult { exit_code: 2, stderr: "machin: --primes: 15 isn't a prime\n" }
    expect run_command("factor --to 100 --primes 5 --primes 24..28 --primes 13")
      == CommandResult { exit_code: 2, stderr: "machin: --primes: 24..28 has no prime\n" }
  })
}

test "of any other option that's repeated, the last value counts" with scenarios {
  options = "--to 1000 --primes 13 --terms 3 --to 50 --top 2 --primes 5 --top 8"
  with_tool(() => {
    expect run_command("discover {options}") == discovery("""
      Primes: 2, 5, 13
      Numbers from 2+i to 50+i that factor over them: 6

      rank  measure   work  formula
         1   3.0872  1,544  pi/4 = 3 atan(1/7) + 2 atan(1/8) + 2 atan(1/18)
         2   3.2792  1,640  pi/4 = 2 atan(1/3) + atan(1/7)
         3   3.3346  1,667  pi/4 = 3 atan(1/5) + 2 atan(1/8) - atan(1/18)
         4   3.7213  1,861  pi/4 = 2 atan(1/5) + atan(1/7) + 2 atan(1/8)
         5   3.9999  2,000  pi/4 = 3 atan(1/3) - atan(1/8) - atan(1/18)
         6   4.3232  2,162  pi/4 = 2 atan(1/3) + atan(1/5) - atan(1/18)
         7   4.5052  2,253  pi/4 = 2 atan(1/2) - atan(1/7)
         8   5.2259  2,613  pi/2 = 3 atan(1/2) + atan(1/8) + atan(1/18)
      """)
  })
}

const low_primes = [2, 3, 5, 7, 11, 13, 17, 19, 23, 29, 31, 37, 41]

// A range from one of the low primes to another, by their positions, or else a single one.
data Item { first: Int, last: Int } where 0 <= first <= last < low_primes.size

type Items = List<Item> where 1 <= it.size <= 3
type Lists = List<Items> where 1 <= it.size <= 4

fn list_text(items: Items) -> Text {
  items
    .map(item => {
      (first, last) = (low_primes[item.first], low_primes[item.last])
      if first == last { "{first}" } else { "{first}..{last}" }
    })
    .join(",")
}

fn run_with_lists(command: Str, lists: [Text]) -> CommandResult {
  run_command("{command} --to 20 {lists.map(list => "--primes '{list}'").join(" ")}")
}

test "the primes are those that any list names, and no others" (lists: Lists) with scenarios {
  command = each("factor", "discover")
  texts = lists.map(items => list_text(items))
  var named: List<Text> = ["2"]
  for at, prime in low_primes {
    is_named = lists.any(items => items.any(item => item.first <= at <= item.last))
    if is_named and prime % 4 == 1 { named.push("{prime}") }
  }

  with_tool(() => {
    answer = run_with_lists(command, texts)
    expect answer.stdout.lines()[0].cut_text(" (").0 == "Primes: {named.join(", ")}"
    expect answer == run_with_lists(command, [texts.join(",")])
  })
}

test "a mistake in any list is refused as it is by itself" (lists: Lists, place: u8)
    with scenarios {
  command = each("factor", "discover")
  mistake = each("", "5,", "15", "24..28", "13..5", "1000003")
  var texts = lists.map(items => list_text(items))
  texts.insert(Int(place) % (texts.size + 1), mistake)
  with_tool(() => {
    answer = run_with_lists(command, texts)
    expect answer.exit_code == 2 and answer == run_with_lists(command, [mistake])
  })
}

// A number from 0 to 999, after some zeros.
data Padded { zeros: Int, value: Int } where 1 <= zeros <= 30 and 0 <= value <= 999

// What stands before a thousands comma is often a mistake by itself, as in "1,009" and "2..1,009".
test "a leading zero is named wherever it stands, whatever else is wrong" (
  lists: Lists,
  place: u8,
  padded: Padded,
) with scenarios {
  command = each("factor", "discover")
  var texts = lists.map(items => list_text(items))
  at = Int(place) % (texts.size + 1)
  texts.insert(at, "")
  with_tool(() => {
    for sign in ["", "+"] {
      number = "{sign}{"0".repeat(padded.zeros)}{padded.value}"
      for shape in ["N", "N..1000", "2..N", "5, N ,13", "1,N", "2..1,N", "2..10,N", "x,N..y"] {
        texts[at] = shape.replace("N", number)
        expect run_with_lists(command, texts) == leading_zero_refusal(number)
      }
    }
  })
}

test "with no list, the primes are those up to 100" with scenarios {
  command = each("factor", "discover")
  with_tool(() => {
    expect run_with_lists(command, []) == run_with_lists(command, ["2..100"])
    expect run_command("{command} --help").stdout.contains("(2..100 by default)")
  })
}

test "discover says so when all that cancels adds up to zero" with scenarios {
  stdout = """
    Primes: 2, 5, 13, 17, 29
    Numbers from 12+i to 41+i that factor over them: 7

    There's no formula for pi with at most 3 terms.
    Combinations that cancel but add up to zero: 1
    Try a wider range, more primes or more terms.

    """
  with_tool(() => {
    expect run_command("discover --from 12 --to 41 --primes 5,13,17,29 --terms 3")
      == CommandResult { exit_code: 1, stdout }
  })
}

test "discover mentions no zero sums if there are none" with scenarios {
  with_tool(() => {
    expect run_command("discover --to 100 --terms 1").stdout.ends_with(
      "\n\nThere's no formula for pi with at most 1 term.\nTry a wider range, more primes or more terms.\n"
    )
  })
}

test "discover lists ten formulas of up to four terms, unless it's told otherwise" with scenarios {
  with_tool(() => {
    expect run_command("discover --to 300 --primes 5,13,17,29")
      == run_command("discover --from 2 --to 300 --primes 5,13,17,29 --terms 4 --top 10")
  })
}

test "atan(1/1) is listed last, since its work is endless" with scenarios {
  with_tool(() => {
    rows =
      run_command("discover --from 1 --to 3").stdout.lines().filter(row => row.contains("atan"))
    expect rows == [
      "   1    5.4178    2,709  pi/4 = atan(1/2) + atan(1/3)",
      "   2  Infinity  endless  pi/4 = atan(1/1)",
    ]
  })
}

test "every formula that's discovered is confirmed when it's pasted into verify" with scenarios {
  (options, count) = each(
    ("--from 1 --to 60 --primes 5,13", 23),
    ("--from 20 --to 100 --primes 5..61 --terms 6", 50),
  )
  with_tool(() => {
    rows = run_command("discover {options} --top 50").stdout
    formulas = rows.lines().filter(row => row.contains("atan")).map(row => row.cut_text("pi"))
    expect formulas.size == count
    for (before, after) in formulas {
      formula = "{before.cut_last(' ').1 else ""}pi{after else ""}"
      expect verdict_on(formula) == (0, "Confirmed: {formula} / ")
    }
  })
}

// No real range is known to overflow the solver, so this makes up three numbers with huge powers of
// 29 and 41. The numbers before them are real, have neither prime, and give formulas with two
// terms.
fn discover_with_huge_powers() -> u8 {
  primes = parse_primes("5,13,29,41") catch _ { panic("they're primes") }
  var survey = Survey.of(2, 7, primes)
  for at, (first, second) in [(1 << 40, 1), (1, 1 << 40), (1 << 40, -3)] {
    powers: List<PrimePower> = [
      PrimePower { prime: 2, exponent: first },
      PrimePower { prime: 3, exponent: second },
    ]
    survey.numbers.push(Smooth { denominator: 1000 + at, powers })
  }

  [terms] = Env.args() else panic("the test gives one argument")
  print_formulas(survey, terms.to_int() else panic("it's a number"), 10)
}

test "discover lists nothing if the solver overflows, since a cheaper formula might be missing"
    with scenarios {
  stderr = "machin: a combination's coefficients outgrew 64 bits, so try fewer --terms\n"
  scenarios.run(discover_with_huge_powers, autostart: false, () => {
    expect run_command("3") == CommandResult { exit_code: 2, stderr }

    // The advice works.
    fewer = run_command("2")
    expect fewer.exit_code == 0 and fewer.stdout.contains("pi/4 = 2 atan(1/3) + atan(1/7)")
  })
}

test "digits shows the formula, the digits and the work" with scenarios {
  stdout = """
    Confirmed: pi/4 = 4 atan(1/5) - atan(1/239)

    3.1415926535 8979323846 2643383279 5028841971 6939937510
      5820974944 5923

    Series terms
      atan(1/5): 45
      atan(1/239): 13
      In all: 58
      By Lehmer's measure: 59

    """
  with_tool(() => {
    expect run_command("digits 64 '4[5] - [239]'") == CommandResult { stdout }
    expect run_command("digits 64 -[239] + 4[5]").stdout.lines()[1..] == stdout.lines()[1..]
  })
}

test "with no formula, digits uses Størmer's" with scenarios {
  stdout = """
    Confirmed: pi/4 = 44 atan(1/57) + 7 atan(1/239) - 12 atan(1/682) + 24 atan(1/12943)

    3.1415926535 8979323846 2643383279 5028841971 6939937510
      5820974944 5923078164 0628620899 8628034825 3421170679

    Series terms
      atan(1/57): 29
      atan(1/239): 21
      atan(1/682): 18
      atan(1/12943): 12
      In all: 80
      By Lehmer's measure: 79

    """
  with_tool(() => { expect run_command("digits 100") == CommandResult { stdout } })
}

test "plain digits are cut off, even before six nines and with huge coefficients" with scenarios {
  formula = "1000000000000000000000000000001[2] - 999999999999999999999999999999[3] - 1000000000000000000000000000000[7]"
  with_tool(() => {
    expect run_command("digits --plain 761 '{formula}'")
      == CommandResult { stdout: "3.{known_digits(761)[1..]}\n" }
    expect run_command("digits 4 4[5] -[239] --plain") == CommandResult { stdout: "3.1415\n" }
    expect run_command("digits --plain 0") == CommandResult { stdout: "3\n" }
  })
}

test "a negative multiple gives pi itself, and a denominator has one series or none"
    with scenarios {
  stdout = """
    Confirmed: -2pi/4 = -atan(1/57) + atan(1/1) - 2 atan(1/3) + atan(1/18) - 3 atan(1/3) - atan(1/1)

    3.{known_places.replace("\n", "\n  ")}

    Series terms
      atan(1/3): 1,050
      atan(1/18): 399
      atan(1/57): 285
      In all: 1,734
      By Lehmer's measure: 1,738

    """
  with_tool(() => {
    expect run_command("digits 1004 '-2pi/4 = -[57] + [1] - 2[3] + [18] - 3[3] - [1]'")
      == CommandResult { stdout }
  })
}

test "with no places there's no point, and a series may have no terms" with scenarios {
  stdout = """
    Confirmed: pi/4 = 2 atan(1/5) + atan(1/7) + 2 atan(1/8)

    3

    Series terms
      atan(1/5): 1
      atan(1/7): 0
      atan(1/8): 1
      In all: 2
      By Lehmer's measure: 0

    """
  with_tool(() => {
    expect run_command("digits 0 '2[5] + [7] + 2[8]'") == CommandResult { stdout }
  })
}

test "a formula that's off by a full turn gets no digits" with scenarios {
  stdout = """
    Wrong: pi/4 = 36 atan(1/5) - 9 atan(1/239)
    It fails in the count of turns. The sum is exactly 9pi/4, which is 1 full turn more than pi/4.

    Factors
        5+i = (1+i)(3-2i)
      239+i = i(1+i)(3-2i)^4

    Powers (a conjugate's count as negative)
      3+2i (norm 13): -36 from 1/5, +36 from 1/239, which cancels

    Product
      (5+i)^36 (239-i)^9 is a positive multiple of 1+i, at the angle pi/4.

    Turns
      Rational bounds add 1 full turn to that, so the sum is exactly 9pi/4.

    """
  with_tool(() => {
    expect run_command("digits 20 'pi/4 = 36[5] - 9[239]'")
      == CommandResult { exit_code: 1, stdout }
  })
}

test "digits shows a repair, and doesn't use it" with scenarios {
  stdout = """
    Wrong: pi/4 = 2 atan(1/3)
    It fails in the factors. Left uncanceled: 2+i.

    Factors
      3+i = (1+i)(2-i)

    Powers (a conjugate's count as negative)
      2+i (norm 5): -2 from 1/3, which LEAVES -2

    Product
      (3+i)^2 is a positive multiple of 4+3i, on no axis or diagonal.

    Error
      The sum is too small by about 1.419e-1.
      It's exactly pi/4 - atan(1/7).
      Repaired: pi/4 = 2 atan(1/3) + atan(1/7)

    """
  with_tool(() => {
    expect run_command("digits 20 '2[3]'") == CommandResult { exit_code: 1, stdout }
  })
}

test "a formula that isn't confirmed gets the answer of verify, however close it is"
    with scenarios {
  (formula, reason) = each(
    ("4[5] - [239] + [10000000000000000000000000000000000000000]", "uncanceled"),
    ("4[5]", "Repaired: pi/4 = 4 atan(1/5) - atan(1/239)"),
    ("pi/4 = [1] + [2] + [3]", "fails in the angle"),
    ("pi/4 = 36[5] - 9[239]", "count of turns"),
    ("0 = [2] - [3] - [7]", "exactly zero"),
  )
  with_tool(() => {
    answer = run_command("verify '{formula}'").stdout
    expect answer.contains(reason)
    expect run_command("digits 20 '{formula}'") == CommandResult { exit_code: 1, stdout: answer }
    expect run_command("digits --plain 20 '{formula}'")
      == CommandResult { exit_code: 1, stderr: answer }
  })
}

test "a true formula that needs atan(1/1) is refused, and isn't called wrong" with scenarios {
  formula = each("pi/2 = [1] + [2] + [3]", "[1]", "2[1] - [2] - [1] - [3] + [1]")
  arguments = each("20", "0", "--plain 20")
  stderr = "machin: the formula is true, but the series for atan(1/1) is too slow to use\n"
  with_tool(() => {
    expect run_command("digits {arguments} '{formula}'") == CommandResult { exit_code: 2, stderr }
  })
}

test "digits refuses a formula that can't be read as verify does" with scenarios {
  formula = each("4 atan(2/5)", "4[5]\n- [x]", "[0]", "")
  arguments = each("20", "--plain 20")
  with_tool(() => {
    answer = run_command("digits {arguments} '{formula}'")
    expect answer.exit_code == 2 and answer == run_command("verify '{formula}'")
  })
}

test "the places have to be a whole number from 0 to ten million" with scenarios {
  places = each("", "''", "-1", "10000001", "99999999999999999999", "1.5", "1e3", "1,000", "ten")
  rest = each("", "--plain", "4[5]-[239]")
  with_tool(() => {
    answer = run_command("digits {places} {rest}")
    expect answer.exit_code == 2 and answer.stdout == "" and answer.stderr != ""
  })
}

test "help keeps its text, however it's asked for" with scenarios {
  overview = """
    usage: machin COMMAND
    Discovers and verifies exact formulas for pi from arctangents of unit fractions.
      discover                    find the formulas that need the least work
      factor                      list the numbers n+i that factor over the primes
      verify FORMULA...           confirm a formula, such as "pi/4 = 4 atan(1/5) - atan(1/239)"
      digits PLACES [FORMULA...]  compute pi from a formula
      -h, --help

    """
  digits = """
    usage: machin digits [options] PLACES [FORMULA...]
    compute pi from a formula
      --plain  print only the digits, on one line
      -h, --help

    """
  (command, stdout) = each(("", overview), ("digits", digits))
  with_tool(() => {
    for line in ["{command} --help", "{command} -h", "help {command}"] {
      expect run_command(line) == CommandResult { stdout }
    }
  })
}

test "a mistake in the command line points to the help" with scenarios {
  stderr = "machin: unknown command nope (see --help)\n"
  with_tool(() => {
    expect run_command("help nope") == CommandResult { exit_code: 2, stderr }
  })
}
