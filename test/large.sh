#!/bin/sh
# Runs `discover` and `factor` in the built program, $PROGRAM, on large searches:
# - some whose answers are in the literature
# - the largest values that the options take
# - long lists, which have to be in order, and which --top has to cut at the right place, even in a tie
set -e

# Luca showed that n^2+1 has no prime above 100 for just 156 values of n, from 1 to 24208144.
"$PROGRAM" factor --from 1 --to 100000000 --primes 2..100 > out
grep -q 'factor over them: 156$' out
tail -n 1 out | grep -q '^24208144+i = '

# Hwang's formula of 1997 has six terms.
"$PROGRAM" discover --to 10000000 --primes 5,13,229,457,1201 --terms 6 --top 1 > out
grep -qF 'pi/4 = 183 atan(1/239) + 32 atan(1/1023) - 68 atan(1/5832) + 12 atan(1/110443) - 12 atan(1/4841182) - 100 atan(1/6826318)' out

# Størmer's is the best with four terms, among 2,899 denominators.
"$PROGRAM" discover --to 100000 --primes 2..1000 --top 1 > out
grep -qF 'pi/4 = 44 atan(1/57) + 7 atan(1/239) - 12 atan(1/682) + 24 atan(1/12943)' out

# These are the largest denominators, primes and counts that the options take.
largest=9223372036854775807
code=0
"$PROGRAM" discover --from 9223372036854675807 --to $largest --primes 2..1000000 \
  --terms $largest --top $largest > out || code=$?
[ "$code" = 1 ]
grep -q "There's no formula" out

# Below a million there are 39,175 primes of the form 4k+1, and none may be lost. 2 makes one more.
grep -qF 'Primes: 2, 5, 13, 17, ..., 999961, 39,176 in all' out

# A search that prunes by work lists the same formulas as one that never fills its list.
search='discover --to 100000 --primes 2..100 --terms 4'
"$PROGRAM" $search --top 999999 | grep -o '[0-9]*pi[/ ].*atan.*' > whole
for top in $(seq 1 30) 100 1000; do
  "$PROGRAM" $search --top $top | grep -o '[0-9]*pi[/ ].*atan.*' > out
  [ "$(wc -l < out)" -eq $top ]
  head -n $top whole | cmp - out
done

# A list of all 712,363 formulas takes some 10 seconds of processor time.
(ulimit -t 60; exec "$PROGRAM" discover --to 3000 --terms 6 --top 9999999) > out
grep atan out | awk '{ print $2 }' > measures
[ "$(wc -l < measures)" -eq 712363 ]
LC_ALL=C sort -c -n measures

# Takes a search's options, and prints the denominators of its last row.
last_denominators() {
  "$PROGRAM" discover "$@" | grep atan | tail -n 1 | grep -o '(1/[0-9]*' | cut -c 4- | paste -s -d ' ' -
}

# Each list ends between two formulas that are the same work, and the shorter is the one to keep.
# 1/log 4 = 1/log 8 + 1/log 64, and 1/log 8 = 1/log 16 + 1/log 4096.
[ "$(last_denominators --to 931 --primes 5,13,17,37,53,241 --terms 7 --top 39593)" \
  = '2 4 6 177 659 931' ]
[ "$(last_denominators --from 4 --primes 5,13,17,29,97,257,673 --terms 7 --top 54961)" \
  = '8 17 58 3307 4193 39307' ]
