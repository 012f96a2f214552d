#!/bin/sh
# A download refreshes a file of 20,000 stations at many moments of a run. Its two versions have the
# same size and time, so if the time is put back, only their bytes tell them apart.
set -eu

awk 'BEGIN { for (s = 0; s < 20000; s++) {
  for (b = 0; b < 3; b++) print "G" b " = S" s > "basins"
  print "S" s, "median 04-01 100 mm" > "medians"
  print "S" s, "current 2027-04-01 100 mm" > "old"
  print "S" s, "current 2027-04-01 200 mm" > "new"
} }'
touch -r old new

run() { "$PROGRAM" --date 2027-04-01 --basins basins medians "$1"; }
run old > old.table
run new > new.table

# These don't empty the file first, since a half-written one that stands still passes for whole.
overwrite() { dd if=new of=live bs=1M conv=notrunc 2> /dev/null; }
overwrite_keeping_time() { overwrite && touch -r new live; }
move() { cp new download && mv download live; }

for refresh in overwrite overwrite_keeping_time move; do
  for delay in 00 01 02 03 04 05 06 07 08 09 10 12; do
    cp -p old live
    (sleep "0.$delay" && $refresh) &
    code=0
    run live > out 2> err || code=$?
    wait $!

    if [ "$code" = 2 ] && [ "$refresh" != move ]; then
      test ! -s out
      test "$(cat err)" = 'snowpack: live: it changed while it was being read'
    else
      test "$code" = 0
      test ! -s err
      cmp -s out old.table || cmp out new.table
    fi
  done
done
