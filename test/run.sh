#!/bin/sh
# Runs the built program, $PROGRAM, in an empty folder, for what the simulated tests can't show:
# - `verify` on huge denominators, huge coefficients and a sum of 20,000 terms
# - real exit codes, and every command's and help's when its output can't be written
set -e

# Runs a command, saves what it prints in the files out and err, and checks its exit code.
expect_exit() {
  expected_code=$1
  shift
  code=0
  "$@" > out 2> err || code=$?
  if [ "$code" != "$expected_code" ]; then
    echo "$*: expected exit code $expected_code, but got $code: $(cat err)"
    exit 1
  fi
}

expect_text() {
  grep -qF -- "$2" "$1" || { echo "expected '$2' in $1, but got: $(cat "$1")"; exit 1; }
}

expect_exit 0 "$PROGRAM" --help
expect_text out usage

# This published formula has a denominator of 31 digits.
start='83[107] + 17[1710] - 22[103697] - 24[2513489] - 44[18280007883] + 12[7939642926390344818]'
expect_exit 0 "$PROGRAM" verify "$start + 22[3054211727257704725384731479018]"
expect_text out "Lehmer's measure is 1.3408"
expect_exit 1 "$PROGRAM" verify "$start + 22[3054211727257704725384731479019]"
expect_text out 'It fails in the factors'

# These coefficients have 2,001 digits.
zeros=$(printf '%02000d' 0)
expect_exit 0 "$PROGRAM" verify "1$zeros pi/4 = 4$zeros[5] - 1$zeros[239]"
expect_exit 1 "$PROGRAM" verify "1$zeros pi/4 = 4$zeros[5] - 1$zeros[238]"
expect_exit 1 "$PROGRAM" verify "1$zeros pi/4 = 4$zeros[5] - 1$zeros[239] + [5]"
expect_text out "Repaired: 1${zeros}pi/4 = 3$(echo $zeros | tr 0 9) atan(1/5) - 1$zeros atan(1/239) + atan(1/5)"

expect_exit 2 "$PROGRAM" verify 'atan(1/0)'
expect_text err 'expected a whole number above 0'

# A formula whose answer was lost doesn't count as confirmed.
if [ -w /dev/full ]; then
  expect_exit 3 sh -c '"$PROGRAM" verify "4[5] - [239]" > /dev/full'
  expect_text err 'the output is incomplete'
  expect_exit 3 sh -c '"$PROGRAM" digits 100 > /dev/full'
  expect_exit 3 sh -c '"$PROGRAM" digits --plain 100 > /dev/full'
  expect_exit 3 sh -c '"$PROGRAM" digits 100 "4[5]" > /dev/full'
  expect_exit 3 sh -c '"$PROGRAM" digits --plain 100 "4[5]" 2> /dev/full'
fi

# Takes a command line that succeeds if its output can be written.
expect_lost_output() {
  expect_exit 0 "$PROGRAM" "$@"
  expect_exit 3 sh -c '"$PROGRAM" "$@" >&-' sh "$@"
  expect_text err 'the output is incomplete'
  if [ -w /dev/full ]; then expect_exit 3 sh -c '"$PROGRAM" "$@" > /dev/full' sh "$@"; fi
}

for command in '' discover factor verify digits; do
  expect_lost_output $command --help
  expect_lost_output $command -h
  expect_lost_output help $command
done

expect_lost_output discover --to 10
expect_lost_output factor --to 10
expect_lost_output verify '[1]'
expect_lost_output digits 10

# A pipe whose reader has gone ends the program quietly, by SIGPIPE.
mkfifo pipe
true < pipe &
exec 3> pipe
wait
expect_exit 141 sh -c 'exec "$PROGRAM" digits 10 >&3'
[ ! -s err ]
exec 3>&-

# Euler's sum of atan(1/(n^2+n+1)) gives pi/4 at any length. This takes a few seconds.
terms=$(seq 20000 | awk '{ printf "[%d] + ", $1 * $1 + $1 + 1 }')
(set -f; ulimit -t 30; exec "$PROGRAM" verify $terms '[20001]') > out
grep -qF 'so the sum is exactly pi/4.' out

# Without its last term, it gets that term back.
(set -f; ulimit -t 30; expect_exit 1 "$PROGRAM" verify ${terms% + })
tail -n 1 out | grep -q '^  Repaired: pi/4 = atan(1/3) + .* + atan(1/400020001) + atan(1/20001)$'
