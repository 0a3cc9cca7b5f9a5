// Tests of `machin verify`, from the command line to the answer.
import server/scenarios { CommandResult, run_command }
import ../main { with_tool }

// Returns the exit code and the first two lines of what `verify` prints.
pub fn verdict_on(formula: Str) -> (Int, Text) {
  answer = run_command("verify '{formula}'")
  (answer.exit_code, answer.stdout.lines().first_items(2).join(" / "))
}

// ---- Verdicts ----

test "a true formula is confirmed, step by step" with scenarios {
  stdout = """
    Confirmed: pi/4 = 4 atan(1/5) - atan(1/239)

    Factors
        5+i = (1+i)(3-2i)
      239+i = i(1+i)(3-2i)^4

    Powers (a conjugate's count as negative)
      3+2i (norm 13): -4 from 1/5, +4 from 1/239, which cancels

    Product
      (5+i)^4 (239-i) is a positive multiple of 1+i, at the angle pi/4.

    Turns
      Rational bounds add 0 full turns to that, so the sum is exactly pi/4.

    Work
      Lehmer's measure is 1.8511: 1,000 digits take about 926 series terms.

    """
  with_tool(() => {
    expect run_command("verify 'pi/4 = 4 atan(1/5) - atan(1/239)'") == CommandResult { stdout }
    expect run_command("verify 4[5] -[239]") == CommandResult { stdout }
  })
}

test "a true formula with atan(1/1) is confirmed, though it's too slow to use" with scenarios {
  stdout = """
    Confirmed: pi = 4 atan(1/1)

    Factors
      1+i = (1+i)

    Product
      (1+i)^4 is a positive multiple of -1, at the angle pi.

    Turns
      Rational bounds add 0 full turns to that, so the sum is exactly pi.

    Work
      The series for atan(1/1) is too slow to use.

    """
  with_tool(() => {
    expect run_command("verify '4*arctan(1) = Pi'") == CommandResult { stdout }
  })
}

test "a wrong formula is shown the factors that are left, and its error" with scenarios {
  stdout = """
    Wrong: pi/4 = 4 atan(1/5) - atan(1/238)
    It fails in the factors. Left uncanceled: 2+i, 3+2i, 95+48i.

    Factors
        5+i = (1+i)(3-2i)
      238+i = (2-i)(95+48i)

    Powers (a conjugate's count as negative)
      2+i (norm 5): +1 from 1/238, which LEAVES +1
      3+2i (norm 13): -4 from 1/5, which LEAVES -4
      95+48i (norm 11329): -1 from 1/238, which LEAVES -1

    Product
      (5+i)^4 (238-i) is a positive multiple of 28442+28441i, on no axis or diagonal.

    Error
      The sum is too small by about 1.758e-5.
      It's exactly pi/4 - atan(1/56883).
      Repaired: pi/4 = 4 atan(1/5) - atan(1/238) + atan(1/56883)

    """
  with_tool(() => {
    expect run_command("verify 4[5]-[238]") == CommandResult { exit_code: 1, stdout }
  })
}

test "a formula whose factors cancel can still fail, and is told where" with scenarios {
  with_tool(() => {
    expect verdict_on("9[2] + 9[3]")
      == (
        1,
        "Wrong: pi/4 = 9 atan(1/2) + 9 atan(1/3) / It fails in the count of turns. The sum is exactly 9pi/4, which is 1 full turn more than pi/4.",
      )
    expect verdict_on("5pi = 4[1]")
      == (
        1,
        "Wrong: 5pi = 4 atan(1/1) / It fails in the count of turns. The sum is exactly pi, which is 2 full turns less than 5pi.",
      )
    expect verdict_on("-[2] - [3]")
      == (
        1,
        "Wrong: pi/4 = -atan(1/2) - atan(1/3) / It fails in the angle. The sum is exactly -pi/4, not pi/4.",
      )
    expect verdict_on("[2] - [3] - [7]")
      == (
        1,
        "Not a formula for pi: pi/4 = atan(1/2) - atan(1/3) - atan(1/7) / The terms add up to exactly zero.",
      )
  })
}

test "a left side that's no multiple of pi/4 fails in the angle" with scenarios {
  stdout = """
    Wrong: pi/3 = 4 atan(1/5) - atan(1/239)
    It fails in the angle. The sum is exactly pi/4, not pi/3.

    Factors
        5+i = (1+i)(3-2i)
      239+i = i(1+i)(3-2i)^4

    Powers (a conjugate's count as negative)
      3+2i (norm 13): -4 from 1/5, +4 from 1/239, which cancels

    Product
      (5+i)^4 (239-i) is a positive multiple of 1+i, at the angle pi/4.

    Turns
      Rational bounds add 0 full turns to that, so the sum is exactly pi/4.

    """
  with_tool(() => {
    expect run_command("verify 'pi/3 = 4[5] - [239]'") == CommandResult { exit_code: 1, stdout }
  })
}

test "a sum of zero is no formula for pi, even if it says that it's zero" with scenarios {
  stdout = """
    Not a formula for pi: 0 = atan(1/5) - atan(1/7) - atan(1/18)
    The terms add up to exactly zero.

    Factors
       5+i = (1+i)(3-2i)
       7+i = -i(1+i)(2+i)^2
      18+i = i(2-i)^2(3-2i)

    Powers (a conjugate's count as negative)
      2+i (norm 5): -2 from 1/7, +2 from 1/18, which cancels
      3+2i (norm 13): -1 from 1/5, +1 from 1/18, which cancels

    Product
      (5+i) (7-i) (18-i) is a positive multiple of 1, at the angle 0.

    Turns
      Rational bounds add 0 full turns to that, so the sum is exactly 0.

    """
  with_tool(() => {
    expect run_command("verify '0 = [5] - [7] - [18]'") == CommandResult { exit_code: 1, stdout }
  })
}

// ---- Errors ----

test "a product that's too large to work out leaves only the rounded error" with scenarios {
  stdout = """
    Wrong: pi/4 = 4000 atan(1/5) - atan(1/239)
    It fails in the factors. Left uncanceled: 3+2i.

    Factors
        5+i = (1+i)(3-2i)
      239+i = i(1+i)(3-2i)^4

    Powers (a conjugate's count as negative)
      3+2i (norm 13): -4000 from 1/5, +4 from 1/239, which LEAVES -3996

    Product
      (5+i)^4000 (239-i) is too large to work out.

    Error
      The sum is too large by about 7.888e2.

    """
  with_tool(() => {
    expect run_command("verify '4000[5] - [239]'") == CommandResult { exit_code: 1, stdout }
  })
}

test "a sum isn't given from a left side of 0, even if it's off by atan(1/2)" with scenarios {
  stdout = """
    Wrong: 0 = atan(1/2)
    It fails in the factors. Left uncanceled: 2+i.

    Factors
      2+i = (2+i)

    Powers (a conjugate's count as negative)
      2+i (norm 5): +1 from 1/2, which LEAVES +1

    Product
      (2+i) is a positive multiple of 2+i, on no axis or diagonal.

    Error
      The sum is too large by about 4.636e-1.
      It's exactly pi/4 - atan(1/3).

    """
  with_tool(() => {
    expect run_command("verify '0 = [2]'") == CommandResult { exit_code: 1, stdout }
  })
}

test "an error that's just under halfway is rounded down" with scenarios {
  stdout = """
    Wrong: pi/4 = atan(1/2) + atan(1/3) + atan(1/6400000)
    It fails in the factors. Left uncanceled: 35+2i, 182262+10415i.

    Factors
            2+i = (2+i)
            3+i = (1+i)(2-i)
      6400000+i = (35-2i)(182262+10415i)

    Powers (a conjugate's count as negative)
      2+i (norm 5): +1 from 1/2, -1 from 1/3, which cancels
      35+2i (norm 1229): -1 from 1/6400000, which LEAVES -1
      182262+10415i (norm 33327908869): +1 from 1/6400000, which LEAVES +1

    Product
      (2+i) (3+i) (6400000+i) is a positive multiple of 6399999+6400001i, on no axis or diagonal.

    Error
      The sum is too large by about 1.562e-7.
      It's exactly pi/4 + atan(1/6400000).
      Repaired: pi/4 = atan(1/2) + atan(1/3)

    """
  with_tool(() => {
    expect run_command("verify '[2] + [3] + [6400000]'") == CommandResult { exit_code: 1, stdout }
  })
}

test "an error that's just over halfway is rounded up" with scenarios {
  stdout = """
    Wrong: pi/4 = atan(1/2) + atan(1/3) - atan(1/6400000) - atan(1/100000000000000000000)
    It fails in the factors. Left uncanceled: 4+i, 35+2i, 182262+10415i, 23529411764705882353+5882352941176470588i.

    Factors
                          2+i = (2+i)
                          3+i = (1+i)(2-i)
                    6400000+i = (35-2i)(182262+10415i)
      100000000000000000000+i = (4+i)(23529411764705882353-5882352941176470588i)

    Powers (a conjugate's count as negative)
      2+i (norm 5): +1 from 1/2, -1 from 1/3, which cancels
      4+i (norm 17): -1 from 1/100000000000000000000, which LEAVES -1
      35+2i (norm 1229): +1 from 1/6400000, which LEAVES +1
      182262+10415i (norm 33327908869): -1 from 1/6400000, which LEAVES -1
      23529411764705882353+5882352941176470588i (norm 588235294117647058823529411764705882353): +1 from 1/100000000000000000000, which LEAVES +1

    Product
      (2+i) (3+i) (6400000-i) (100000000000000000000-i) is a positive multiple of 640000100000000000006399999+639999899999999999993599999i, on no axis or diagonal.

    Error
      The sum is too small by about 1.563e-7.
      It's exactly pi/4 - atan(100000000000006400000/639999999999999999999999999).

    """
  with_tool(() => {
    expect run_command("verify '[2] + [3] - [6400000] - [100000000000000000000]'")
      == CommandResult { exit_code: 1, stdout }
  })
}

// ---- Repairs ----

test "a repair changes the coefficient of a denominator that's there" with scenarios {
  stdout = """
    Wrong: pi/4 = 12 atan(1/18) + 8 atan(1/57) - 4 atan(1/239)
    It fails in the factors. Left uncanceled: 3+2i.

    Factors
       18+i = i(2-i)^2(3-2i)
       57+i = -i(1+i)(2+i)^3(3-2i)
      239+i = i(1+i)(3-2i)^4

    Powers (a conjugate's count as negative)
      2+i (norm 5): -24 from 1/18, +24 from 1/57, which cancels
      3+2i (norm 13): -12 from 1/18, -8 from 1/57, +16 from 1/239, which LEAVES -4

    Product
      (18+i)^12 (57+i)^8 (239-i)^4 is a positive multiple of 119+120i, on no axis or diagonal.

    Error
      The sum is too large by about 4.184e-3.
      It's exactly pi/4 + atan(1/239).
      Repaired: pi/4 = 12 atan(1/18) + 8 atan(1/57) - 5 atan(1/239)

    """
  with_tool(() => {
    expect run_command("verify '12[18] + 8[57] - 4[239]'") == CommandResult { exit_code: 1, stdout }
  })
}

test "a repair leaves out a term that comes to zero" with scenarios {
  stdout = """
    Wrong: pi/4 = atan(1/1000) - atan(1/239) + 4 atan(1/5)
    It fails in the factors. Left uncanceled: 10+i, 99+10i.

    Factors
      1000+i = (10-i)(99+10i)
       239+i = i(1+i)(3-2i)^4
         5+i = (1+i)(3-2i)

    Powers (a conjugate's count as negative)
      3+2i (norm 13): +4 from 1/239, -4 from 1/5, which cancels
      10+i (norm 101): -1 from 1/1000, which LEAVES -1
      99+10i (norm 9901): +1 from 1/1000, which LEAVES +1

    Product
      (1000+i) (239-i) (5+i)^4 is a positive multiple of 999+1001i, on no axis or diagonal.

    Error
      The sum is too large by about 1.000e-3.
      It's exactly pi/4 + atan(1/1000).
      Repaired: pi/4 = -atan(1/239) + 4 atan(1/5)

    """
  with_tool(() => {
    expect run_command("verify '[1000] - [239] + 4[5]'") == CommandResult { exit_code: 1, stdout }
  })
}

test "a repair keeps the left side, and changes only the first term with its denominator"
    with scenarios {
  stdout = """
    Wrong: -2pi/4 = 2 atan(1/239) - 3 atan(1/5) - 4 atan(1/5)
    It fails in the factors. Left uncanceled: 3+2i.

    Factors
      239+i = i(1+i)(3-2i)^4
        5+i = (1+i)(3-2i)
        5+i = (1+i)(3-2i)

    Powers (a conjugate's count as negative)
      3+2i (norm 13): -8 from 1/239, +3 from 1/5, +4 from 1/5, which LEAVES -1

    Product
      (239+i)^2 (5-i)^3 (5-i)^4 is a positive multiple of 1-5i, on no axis or diagonal.

    Error
      The sum is too large by about 1.974e-1.
      It's exactly -pi/2 + atan(1/5).
      Repaired: -2pi/4 = 2 atan(1/239) - 4 atan(1/5) - 4 atan(1/5)

    """
  with_tool(() => {
    expect run_command("verify '2[239] - 3[5] - 4[5] = -2pi/4'")
      == CommandResult { exit_code: 1, stdout }
  })
}

test "a repair's new denominator may be of any size" with scenarios {
  stdout = """
    Wrong: pi/4 = atan(1/2) + atan(1/3) + atan(1/1000000000000) - atan(1/1000000000001)
    It fails in the factors. Left uncanceled: 4+i, 8+7i, 31+16i, 1748823816+759883945i, 235294117647+58823529412i.

    Factors
                  2+i = (2+i)
                  3+i = (1+i)(2-i)
      1000000000000+i = (4-i)(235294117647+58823529412i)
      1000000000001+i = (1+i)(8-7i)(31-16i)(1748823816+759883945i)

    Powers (a conjugate's count as negative)
      2+i (norm 5): +1 from 1/2, -1 from 1/3, which cancels
      4+i (norm 17): -1 from 1/1000000000000, which LEAVES -1
      8+7i (norm 113): +1 from 1/1000000000001, which LEAVES +1
      31+16i (norm 1217): +1 from 1/1000000000001, which LEAVES +1
      1748823816+759883945i (norm 3635808349277564881): -1 from 1/1000000000001, which LEAVES -1
      235294117647+58823529412i (norm 58823529411764705882353): +1 from 1/1000000000000, which LEAVES +1

    Product
      (2+i) (3+i) (1000000000000+i) (1000000000001-i) is a positive multiple of 500000000000500000000000+500000000000500000000001i, on no axis or diagonal.

    Error
      The sum is too large by about 1.000e-24.
      It's exactly pi/4 + atan(1/1000000000001000000000001).
      Repaired: pi/4 = atan(1/2) + atan(1/3) + atan(1/1000000000000) - atan(1/1000000000001) - atan(1/1000000000001000000000001)

    """
  with_tool(() => {
    expect run_command("verify '[2] + [3] + [1000000000000] - [1000000000001]'")
      == CommandResult { exit_code: 1, stdout }
  })
}

test "a stray atan(1/2) is repaired" with scenarios {
  stdout = """
    Wrong: pi/4 = 4 atan(1/5) - atan(1/239) + atan(1/2)
    It fails in the factors. Left uncanceled: 2+i.

    Factors
        5+i = (1+i)(3-2i)
      239+i = i(1+i)(3-2i)^4
        2+i = (2+i)

    Powers (a conjugate's count as negative)
      2+i (norm 5): +1 from 1/2, which LEAVES +1
      3+2i (norm 13): -4 from 1/5, +4 from 1/239, which cancels

    Product
      (5+i)^4 (239-i) (2+i) is a positive multiple of 1+3i, on no axis or diagonal.

    Error
      The sum is too large by about 4.636e-1.
      It's exactly pi/4 + atan(1/2).
      Repaired: pi/4 = 4 atan(1/5) - atan(1/239)

    """
  with_tool(() => {
    expect run_command("verify '4[5] - [239] + [2]'") == CommandResult { exit_code: 1, stdout }
  })
}

test "there's no repair if what's missing isn't of a unit fraction" with scenarios {
  stdout = """
    Wrong: pi/4 = 4 atan(1/5) - atan(1/236)
    It fails in the factors. Left uncanceled: 3+2i, 236+i.

    Factors
        5+i = (1+i)(3-2i)
      236+i = (236+i)

    Powers (a conjugate's count as negative)
      3+2i (norm 13): -4 from 1/5, which LEAVES -4
      236+i (norm 55697): -1 from 1/236, which LEAVES -1

    Product
      (5+i)^4 (236-i) is a positive multiple of 28204+28201i, on no axis or diagonal.

    Error
      The sum is too small by about 5.319e-5.
      It's exactly pi/4 - atan(3/56405).

    """
  with_tool(() => {
    expect run_command("verify '4[5] - [236]'") == CommandResult { exit_code: 1, stdout }
  })
}

test "a repair is confirmed when it's pasted into verify" with scenarios {
  formula = each("4[5] - [238]", "[2]", "[5] - [239] + 4[5]", "0[9] - 8[5] + [239] = -2pi/4")
  with_tool(() => {
    answer = run_command("verify '{formula}'")
    expect answer.exit_code == 1 and answer.stdout.starts_with("Wrong: ")
    repaired = answer.stdout.cut_text("\n  Repaired: ").1 else panic("there's a repair")
    expect verdict_on(repaired) == (0, "Confirmed: {repaired.trim()} / ")
  })
}

// ---- Reading a formula ----

test "a formula that can't be read is pointed at" with scenarios {
  stderr = "machin: expected a unit fraction, 1/n\n  4 atan(2/5)\n         ^\n"
  with_tool(() => {
    expect run_command("verify '4 atan(2/5)'") == CommandResult { exit_code: 2, stderr }
    expect run_command("verify '4[5]\n- [x]'").stderr
      == "machin: expected a whole number above 0\n  - [x]\n     ^\n"
    expect run_command("verify").exit_code == 2
  })
}

test "a refusal gives the code of a character that can't be seen" with scenarios {
  formula = "4[5]\u{200b} - [239]"
  stderr = "machin: expected +, - or the end, but found U+200B\n  {formula}\n      ^\n"
  with_tool(() => {
    expect run_command("verify '{formula}'") == CommandResult { exit_code: 2, stderr }
  })
}

test "a formula may be pasted with a web page's dashes and spaces" with scenarios {
  stdout = """
    Confirmed: -pi/4 = atan(1/239) - 4 atan(1/5)

    Factors
      239+i = i(1+i)(3-2i)^4
        5+i = (1+i)(3-2i)

    Powers (a conjugate's count as negative)
      3+2i (norm 13): -4 from 1/239, +4 from 1/5, which cancels

    Product
      (239+i) (5-i)^4 is a positive multiple of 1-i, at the angle 7pi/4.

    Turns
      Rational bounds add -1 full turn to that, so the sum is exactly -pi/4.

    Work
      Lehmer's measure is 1.8511: 1,000 digits take about 926 series terms.

    """
  with_tool(() => {
    expect run_command("verify '\u{2013}pi/4\u{a0}=\u{a0}atan(1/239) \u{2014} 4\u{2009}atan(1/5)'")
      == CommandResult { stdout }
  })
}

test "an en dash or a no-break space doesn't spoil Machin's formula" with scenarios {
  formula = each("4[5] \u{2013} [239]", "4[5]\u{a0}- [239]")
  with_tool(() => {
    expect verdict_on(formula) == (0, "Confirmed: pi/4 = 4 atan(1/5) - atan(1/239) / ")
  })
}

const dashes = "-\u{2010}\u{2011}\u{2012}\u{2013}\u{2014}\u{2212}"
const spaces = " \u{a0}\u{2000}\u{2001}\u{2002}\u{2003}\u{2004}\u{2005}\u{2006}\u{2007}\u{2008}\u{2009}\u{200a}\u{202f}"

// Replaces each minus sign and each space by the next of its kind, from some place in their lists.
fn pasted(plain: Str, start: Size) -> Text {
  var text = "", turn = start
  for character in plain.chars {
    if character is '-' | ' ' {
      kind = (if character == '-' { dashes } else { spaces }).char_list()
      text.push_char(kind[turn % kind.size])
      turn += 1
    } else {
      text.push_char(character)
    }
  }

  text
}

test "every dash and space gets the answer of a plain one, wherever it stands" with scenarios {
  command = each("verify", "digits 5")
  (plain, exit_code) = each(
    (" - 1 * pi / 4 = - 4 atan ( 1 / 5 ) + acot ( 239 ) ", 0),
    ("[ 239 ] - 4 [ 5 ] = - pi / 4 ", 0),
    ("-pi/4 = -[2]-[3]", 0),
    ("4[5] - [238]", 1),
    ("- 0 = [2] - [3] - [7]", 1),
    ("[2] - [3] - [7] = - 0 ", 1),
    ("4[5] - [2 39]", 2),
    ("pi = 1 6[5] - 4[239]", 2),
    ("4[5] - - [239]", 2),
    (" ", 2),
  )
  with_tool(() => {
    expected = run_command("{command} '{plain}'").stdout
    for start in 0..spaces.char_count() {
      answer = run_command("{command} '{pasted(plain, start)}'")
      expect answer.exit_code == exit_code and answer.stdout == expected
    }
  })
}
