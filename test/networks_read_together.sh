#!/bin/sh
# The networks are read together. They're named pipes here, and the first gets its record only once
# the second has been opened, so reading them one by one would never finish.
set -eu

echo 'Animas = A' > basins
mkfifo first second

timeout 30 sh -c '
  echo "A median 04-01 400 mm" > second
  echo "A current 2027-04-01 410 mm" > first
' &

STET_CORES=2 timeout 30 "$PROGRAM" --date 2027-04-01 --basins basins first second > out
wait $!
grep -Eq '^Animas +103% +410 +400 +A +-$' out
