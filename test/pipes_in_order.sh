#!/bin/sh
# There are more named pipes than cores, and one writer. It fills them in the order in which they're
# named, as README.md advises, so the run has to finish.
set -eu

echo 'Animas = A B C D E F' > basins
mkfifo A B C D E F

for cores in 1 2; do
  timeout 30 sh -c '
    for id in A B C D E F; do
      printf "$id median 04-01 400 mm\n$id current 2027-04-01 410 mm\n" > "$id"
    done
  ' &

  STET_CORES=$cores timeout 30 "$PROGRAM" --date 2027-04-01 --basins basins A B C D E F > out
  wait $!
  grep -Eq '^Animas +103% +2460 +2400 +A +-$' out
done
