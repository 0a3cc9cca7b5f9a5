// Tests of `machin factor`, from the command line to the answer. The options that it shares with
// `discover` are tested in range_and_primes.tests.
import server/scenarios { CommandResult, run_command }
import ../main { with_tool }

test "factor lists the numbers in the range that factor completely" with scenarios {
  stdout = """
    Primes: 2, 5, 13
    Numbers from 5+i to 239+i that factor over them: 6

      5+i = (1+i)(3-2i)
      7+i = -i(1+i)(2+i)^2
      8+i = (2-i)(3+2i)
     18+i = i(2-i)^2(3-2i)
     57+i = -i(1+i)(2+i)^3(3-2i)
    239+i = i(1+i)(3-2i)^4

    """
  with_tool(() => {
    expect run_command("factor --from 5 --to 239 --primes 5,13") == CommandResult { stdout }
  })
}

test "factor takes several lists, which may share a prime" with scenarios {
  stdout = """
    Primes: 2, 5, 13, 17
    Numbers from 2+i to 30+i that factor over them: 9

     2+i = (2+i)
     3+i = (1+i)(2-i)
     4+i = (4+i)
     5+i = (1+i)(3-2i)
     7+i = -i(1+i)(2+i)^2
     8+i = (2-i)(3+2i)
    13+i = (1+i)(2-i)(4-i)
    18+i = i(2-i)^2(3-2i)
    21+i = -i(1+i)(3+2i)(4+i)

    """
  with_tool(() => {
    expect run_command("factor --primes 13..17 --to 30 --primes=5,13") == CommandResult { stdout }
  })
}

test "factor succeeds with just its heading if no number factors" with scenarios {
  stdout = """
    Primes: 2, 5, 13
    Numbers from 240+i to 1000+i that factor over them: 0

    """
  with_tool(() => {
    expect run_command("factor --from 240 --to 1000 --primes 5,13") == CommandResult { stdout }
  })
}
