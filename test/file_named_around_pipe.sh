#!/bin/sh
# An ordinary file may be named twice, even on both sides of a pipe. The pipe's correction still
# stands, though the file is named after it.
set -eu

echo 'Dolores = 713 B' > basins
cat > records <<'END'
713 median 04-01 500 mm
713 current 2027-04-01 9999 mm
B median 04-01 100 mm
B current 2027-04-01 130 mm
END
cat > expected <<'END'
Basin    Index  Current mm  Median mm  Counted  Left out
Dolores   100%         600        600  713      -
                                       B
END

printf '713 current 2027-04-01 40 mm\n713 correction 2027-04-01 470 mm\n' |
  "$PROGRAM" --date 2027-04-01 --basins basins records /dev/stdin records > out 2>&1
diff expected out
