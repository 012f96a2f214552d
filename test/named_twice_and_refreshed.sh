#!/bin/sh
# A file is named on both sides of a pipe, and is refreshed while the run waits for that pipe. Each
# version has just one of the two stations, so a table that counts both has mixed them.
set -eu

echo 'Gila = A B' > basins
echo 'B current 2027-04-01 200 mm' > new
mkfifo medians

for refresh in 'cp new live' 'cp new download && mv download live'; do
  echo 'A current 2027-04-01 100 mm' > live
  timeout 30 sh -c "{ $refresh; printf '%s median 04-01 100 mm\n' A B; } > medians" &
  STET_CORES=1 timeout 30 "$PROGRAM" --date 2027-04-01 --basins basins live medians live > out
  wait $!
  grep -Eq '^Gila +200% +200 +100 +B +A \(no current value\)$' out
done
