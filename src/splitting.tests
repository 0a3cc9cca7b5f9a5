// 1/5 - 1/375 + 1/15625 is 5 * 9253/234375.
expect sum_run(Integer.from_int(25), 0, 3) == Run {
  top: Integer.from_int(9253),
  bottom: Integer.from_int(234_375),
  odds: Integer.from_int(15),
}
