expect count_terms_by_divisor(Integer.from_int(5), Integer.from_int(0)) == 0

test "a term that's exactly at the limit counts, and one that's just past it doesn't" {
  n = Integer.from_int(each(2, 3, 10, 239, Int.max_value())).pow(each(1, 20))
  var power = copy n
  for count in 0..100 {
    divisor = power.mul_int(2 * count + 1)
    expect count_terms_by_divisor(n, divisor.sub_int(1)) == count
    expect count_terms_by_divisor(n, divisor) == count + 1
    power = power.mul(n).mul(n)
  }
}

// With c/f = 15/4, the second term of atan(1/5) is exactly 1/100.
expect count_terms_changing_pi(Term(-15, 5), Integer.from_int(16), Integer.from_int(100)) == 2
expect count_terms_changing_pi(Term(15, 5), Integer.from_int(-17), Integer.from_int(100)) == 1
