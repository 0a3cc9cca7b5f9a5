#!/bin/sh
# Has the built program, $PROGRAM, compute a million and ten million places. The checksums are of
# digits that came from the Chudnovskys' series, by Python's decimal module.
set -e

million=b50ea720602439dcb8a56265b75fadfa4d0a0fbd46d9705693dde14b8a053fb0
ten_million=000ef6ea6a6996252017f7a7698d386bfb5fe9539493c7667cc99a6d6e96b6f1

expect_checksum() {
  sha256sum "$1" | grep -q "^$2 " || { echo "wrong digits, which end in $(tail -c 21 "$1")"; exit 1; }
}

# A million places from Machin's formula may take half a minute, and take about a second.
(ulimit -t 30; exec "$PROGRAM" digits 1000000 '4[5] - [239]') > out
[ "$(wc -l < out)" -eq 20008 ]
(sed -n '3,20002p' out | tr -d ' \n'; echo) > places
expect_checksum places $million
tail -n 4 out > work
printf '  %s\n' 'atan(1/5): 715,335' 'atan(1/239): 210,224' 'In all: 925,559' \
  "By Lehmer's measure: 925,564" | cmp - work

# These coefficients have 2,001 digits, and these denominators have up to 4,001.
zeros=$(printf '%01999d' 0)
n=1${zeros}0
"$PROGRAM" digits --plain 1000000 \
  "4[5] - [239] + $n[$n] - $n[1${zeros}1] - $n[1${zeros}1${zeros}1]" > out
expect_checksum out $million

"$PROGRAM" digits --plain 10000000 > out
expect_checksum out $ten_million
