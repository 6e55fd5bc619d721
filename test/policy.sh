#!/bin/sh
# Applies holds on 10,000 values to a million records, and compares the result with awk's.
set -eu

awk 'BEGIN {
  print "KEEP|T0|from 2015-01-01"
  for (i = 0; i < 10000; i++) printf "HOLD|case-%d|4477%08d||2019-06-30\n", i, 2 * i
}' > policy

mkdir t
awk 'BEGIN {
  for (i = 0; i < 1000000; i++) {
    printf "T%d|2019-%02d-15|1|5500%08d|4477%08d\n", i % 7, 1 + i % 11, i, i % 40000
  }
}' > t/a.cdr
awk -F '|' '$1 == "T0" || ($2 <= "2019-06-30" && $5 % 2 == 0 && $5 < 447700020000)' t/a.cdr > kept

"$PROGRAM" t --before 2020-01-01 --policy policy > out
cmp kept t/a.cdr
grep -qx "Held past their cutoff: $(grep -vc '^T0' kept)" out
grep -qx "  case-9999: $(grep -c '^T[1-6].*|447700019998$' kept)" out
[ "$(grep -c '^  case-' out)" = 10000 ]

# Leaving the policy out lifts all of it.
"$PROGRAM" t --before 2020-01-01 > out
[ -z "$(ls -A t)" ]
