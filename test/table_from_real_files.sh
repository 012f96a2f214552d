#!/bin/sh
# The built program, $PROGRAM, prints the table for real files. A script starts in an empty folder.
set -eu

echo 'Animas = A B' > basins
printf 'A current 2027-04-01 410 mm\nA median 04-01 400 mm\n' > courses
echo 'B current 2027-04-01 90 mm' > sensors
cat > expected <<'END'
Basin   Index  Current mm  Median mm  Counted  Left out
Animas   103%         410        400  A        B (no median)
END

"$PROGRAM" --date 2027-04-01 --basins basins courses sensors > out
diff expected out
