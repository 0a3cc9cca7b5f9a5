fn reread(list: Str) -> Text {
  choice = parse_primes(list) catch e { return e.message }
  "{choice}"
}

expect reread("2") == "2"
expect reread("61, 13,5,13") == "2, 5, 13, 61"
expect reread("13..17") == "2, 13, 17"
expect reread("1..13,61") == "2, 5, 13, 61 (no prime 4k+3 divides any n^2+1)"
expect reread("2..1000") == "2, 5, 13, 17, ..., 997, 81 in all (no prime 4k+3 divides any n^2+1)"

expect reread("5,25") == "25 isn't a prime"
expect reread("1") == "1 isn't a prime"
expect reread("24..28") == "24..28 has no prime"
expect reread("13..5") == "the range 13..5 runs backwards"
expect reread("2..1,000,003") == "000 has a leading zero (a comma separates primes, not thousands)"
expect reread("-05") == "-05 has a leading zero (a comma separates primes, not thousands)"

test "anything but a small number is refused" {
  item = each("", "0", "-5", "1000003", "five", "2.5", "0.5", "0x5")
  expect reread("5,{item}")
    == "expected primes up to 1000000, such as 5,13,61 or 2..100, but found \"{item}\""
}
