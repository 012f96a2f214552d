#!/bin/sh
# Every other one of 50,000 stations has failed, and is withdrawn in a file that's read on a real
# thread beside its values. Wherever that file is named, none of those values reaches a sum.
set -eu

awk 'BEGIN {
  for (s = 0; s < 50000; s++) {
    print "All = S" s > "basins"
    print "Part " s % 100 " = S" s > "basins"
    print "S" s, "median 04-01 200 mm" > "medians"
    print "S" s, "current 2027-03-31", (s % 2 ? 8800 : 190), "mm" > "earlier"
    print "S" s, "correction 2027-04-01", (s % 2 ? 9999 : 210), "mm" > "values"
    if (s % 2) print "S" s, "withdrawn 2027-04-01" > "mine"
  }
}'

for networks in 'mine medians earlier values' 'medians earlier values mine'; do
  "$PROGRAM" --date 2027-04-01 --within 1 --basins basins $networks > out
  grep -Eq '^All +105% +5250000 +5000000 +S0 +S1 \(withdrawn\)$' out
  test "$(grep -Ec '^Part [0-9]*[02468] +105% +105000 +100000 +S[0-9]+ +-$' out)" = 50
  test "$(grep -Ec '^Part [0-9]*[13579] +- +0 +0 +- +S[0-9]+ \(withdrawn\)$' out)" = 50
  test "$(grep -Fc '(withdrawn)' out)" = 50000
done
