#!/bin/sh
# Runs a scan of 200,000 points, all of them datums, through the built program. Three heavy ones
# hold the frame loosely, so the warning about that has to name nearly every other point.
set -eu
. "$(dirname "$0")/helpers.sh"

count=${COUNT:-200000}

awk -v count="$count" 'BEGIN {
  print "name,x,y,z" > "reference.csv"
  print "name,x,y,z,weight" > "measured.csv"
  for (i = 0; i < count; i++) {
    if (i < 3) {
      x = i == 1 ? 200 : 0; y = i == 2 ? 200 : 0; z = 0; weight = "1e9"
    } else {
      x = 1000 + i * 7 % 4001; y = i * 13 % 1601 - 800; z = i * 29 % 1201; weight = "1e-9"
    }
    printf "p%d,%d,%d,%d\n", i, x, y, z > "reference.csv"
    printf "p%d,%d,%d,%d,%s\n", i, x + 250, y, z - 90, weight > "measured.csv"
  }
}'

# It takes under a second. A pass over the datums for each point would take many minutes.
in_time expect_exit 0 "$PROGRAM" measured.csv reference.csv

# The warning names all but the heavy datums, in order.
grep '^Warning: the datums magnify' out | grep -Eo 'p[0-9]+ \(' | tr -d 'p (' > named
awk -v count="$count" 'BEGIN { for (i = 3; i < count; i++) print i }' | cmp - named
