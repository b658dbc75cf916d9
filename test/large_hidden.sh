#!/bin/sh
# Runs a scan of 200,000 datums through the built program. All but one lie along a sill, so nothing
# checks that one, and the warning about a hidden bend has to name it alone.
set -eu
. "$(dirname "$0")/helpers.sh"

count=${COUNT:-200000}

awk -v count="$count" 'BEGIN {
  print "name,x,y,z" > "reference.csv"
  print "name,x,y,z,weight" > "measured.csv"
  for (i = 0; i < count; i++) {
    x = i * 7 % 4001; y = i == 12345 ? 500 : -500
    printf "p%d,%d,%d,0\n", i, x, y > "reference.csv"
    printf "p%d,%d,%d,-90,%d\n", i, x + 250, y, 1 + i % 5 > "measured.csv"
  }
}'

# It takes under a second. A fit of the others for each datum would take many minutes.
in_time expect_exit 0 "$PROGRAM" measured.csv reference.csv
grep -qxF 'Warning: the datums could hide a bend at p12345.' out
