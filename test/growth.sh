#!/bin/sh
# Tests that the built program, $PROGRAM, takes time in proportion to the size of its answer.
set -e

# Runs the program, and prints the seconds of processor time that it took and the bytes it wrote.
cost() {
  (
    ulimit -t 100
    "$PROGRAM" "$@" > out || [ $? = 1 ]
    times > times
  )
  awk -F '[ms ]' -v bytes="$(wc -c < out)" \
    'NR == 2 { print 60 * ($1 + $4) + $2 + $5, bytes }' times
}

# Takes a name and two command lines, of which the second has a far longer answer. Each of its bytes
# may take three times as long. Three more seconds allow for the clock, and for multiplying numbers
# as long as the input.
expect_proportional() {
  set -f
  small=$(cost $2)
  large=$(cost $3)
  echo "$small $large" | awk -v name="$1" '$4 < 5 * $2 || $3 > 3 * $1 * $4 / $2 + 3 {
    printf "%s: %d bytes took %.2f s, but %d bytes took %.2f s\n", name, $2, $1, $4, $3
    exit 1
  }' || failed=yes
}

# Each prints a long sum. Euler's is pi/4, and the others are wrong.
euler() { seq $1 | awk '{ printf "[%d] + ", $1 * $1 + $1 + 1 }'; echo "[$(($1 + 1))]"; }
consecutive() { seq $1 | awk '{ printf " + [%d]", $1 + 1 }'; }
scattered() { seq $1 | awk '{ printf " + [%d%06d]", $1, $1 * $1 % 999983 }'; }

failed=no

expect_proportional "every formula" \
  "discover --terms 6 --to 150 --top 9999999" "discover --terms 6 --to 1000 --top 9999999"
expect_proportional "a list that fills up" \
  "discover --terms 6 --to 150 --top 8000" "discover --terms 6 --to 1000 --top 300000"
expect_proportional "a long table of factors" \
  "factor --primes 2..10000 --to 100000" "factor --primes 2..10000 --to 3000000"
for sum in euler consecutive scattered; do
  expect_proportional "the $sum sum" "verify $($sum 400)" "verify $($sum 6000)"
done

[ $failed = no ]
