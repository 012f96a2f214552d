#!/bin/sh
# Eight files of 50,000 records compete for the same stations on real threads. The ordinary values
# differ from file to file, but the correction in the first file has to beat them all.
set -eu

awk 'BEGIN {
  for (s = 0; s < 50000; s++) { print "All = S" s; print "Part " s % 100 " = S" s }
}' > basins

write_network() {
  awk -v fields="$2" 'BEGIN { for (s = 0; s < 50000; s++) print "S" s, fields, "mm" }' > "$1"
}

write_network n0 'correction 2027-04-01 201'
for n in 1 2 3 4 5; do write_network "n$n" "current 2027-04-01 ${n}00"; done
write_network n6 'median 04-01 999'
write_network n7 'median 04-01 200'

"$PROGRAM" --date 2027-04-01 --basins basins n? > out
grep -Eq '^All +101% +10050000 +10000000 +S0 +-$' out
test "$(grep -Ec '^Part [0-9]+ +101% +100500 +100000 +S[0-9]+ +-$' out)" = 100
test "$(wc -l < out)" -eq 100001
