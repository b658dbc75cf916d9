#!/bin/sh
# Runs a scan of 200,000 points, half of them datums, through the built program.
set -eu
. "$(dirname "$0")/helpers.sh"

count=${COUNT:-200000}

# The measurements are the reference turned about z and shifted, with one point raised by 7 mm.
awk -v count="$count" 'BEGIN {
  print "name,x,y,z" > "reference.csv"
  print "name,x,y,z,weight" > "measured.csv"
  for (i = 0; i < count; i++) {
    x = i * 7 % 4001; y = i * 13 % 1601 - 800; z = i * 29 % 1201
    printf "p%d,%d,%d,%d\n", i, x, y, z > "reference.csv"
    if (i == 12345) z += 7
    weight = i % 2 == 0 ? 1 + i % 5 : ""
    printf "p%d,%.1f,%.1f,%d,%s\n", i, 0.6 * x - 0.8 * y + 250, 0.8 * x + 0.6 * y, z - 90, weight \
      > "measured.csv"
  }
}'

expect_exit 0 "$PROGRAM" measured.csv reference.csv
test "$(grep -Ec '^p[0-9]+ +[-0-9]+( +0\.00){4}$' out)" = $((count - 1))
grep -Eq '^p12345 +- +0\.00 +0\.00 +\+7\.00 +7\.00$' out

# With every measured name in capitals, the report is the same. It takes under a second, where a
# pass over the reference for each name would take minutes.
tr a-z A-Z < measured.csv > capitals.csv
mv out usual_out
in_time expect_exit 0 "$PROGRAM" capitals.csv reference.csv
cmp out usual_out
