#!/bin/sh
# The widest window, with a value and a median for 5,000 stations on each of its days but the date,
# on real threads. Each day has its own file, so the stations move from day to day as they're read.
set -eu

awk 'BEGIN {
  for (s = 0; s < 5000; s++) { print "All = S" s; print "Part " s % 100 " = S" s }
}' > basins

for day in $(seq 1 15) $(seq 17 31); do
  awk -v day="$day" 'BEGIN {
    for (s = 0; s < 5000; s++) {
      printf "S%d current 2027-03-%02d %d mm\n", s, day, 100 + day
      printf "S%d median 03-%02d %d mm\n", s, day, 200 + day
    }
  }' > "n$day"
done

"$PROGRAM" --date 2027-03-16 --within 15 --basins basins n* > out
grep -Eq '^All +53% +575000 +1075000 +S0 \(2027-03-15\) +-$' out
test "$(grep -Ec '^Part [0-9]+ +53% +5750 +10750 +S[0-9]+ \(2027-03-15\) +-$' out)" = 100
test "$(grep -Fc '(2027-03-15)' out)" = 10000
test "$(wc -l < out)" -eq 10001
