#!/bin/sh
# Standard input is a pipe here, which can only be read once. An ordinary file can be read again.
set -eu

expect_refusal() {
  name=$1
  shift
  code=0
  "$PROGRAM" --date 2027-04-01 "$@" > out 2> err || code=$?
  test "$code" = 2
  test ! -s out
  test "$(cat err)" = "snowpack: $name: a pipe or a terminal can only be named once"
}

echo 'Animas = A' > basins
echo 'A median 04-01 500 mm' > medians
printf 'A median 04-01 500 mm\nA current 2027-04-01 200 mm\n' > late

awk 'BEGIN { for (i = 1; i <= 200000; i++) printf "A current 2027-04-01 %07d mm\n", i }' |
  expect_refusal /dev/stdin --basins basins medians /dev/stdin /dev/stdin
echo 'A current 2027-04-01 410 mm' |
  expect_refusal /dev/stdin --basins basins /dev/stdin late /dev/stdin
echo 'A current 2027-04-01 410 mm' |
  expect_refusal /dev/fd/0 --basins basins medians /dev/stdin /dev/fd/0
echo 'Animas = A' | expect_refusal /dev/stdin --basins /dev/stdin late /dev/stdin

echo 'Dolores = 713 B' > basins
cat > records <<'END'
713 median 04-01 500 mm
713 current 2027-04-01 9999 mm
B median 04-01 100 mm
B current 2027-04-01 130 mm
END
cat > expected <<'END'
Basin    Index  Current mm  Median mm  Counted  Left out
Dolores   100%         600        600  713      -
                                       B
END

printf '713 current 2027-04-01 40 mm\n713 correction 2027-04-01 470 mm\n' |
  "$PROGRAM" --date 2027-04-01 --basins basins records /dev/stdin records > out 2>&1
diff expected out
