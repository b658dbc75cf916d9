#!/bin/sh
# Runs the longest searches that --agree allows: 20 datums, among 1,000 other points.
set -eu
. "$(dirname "$0")/helpers.sh"

# Writes the two files. The awk statements in $1 may change datum i's position, or bend it by dy.
make_frame() {
  awk 'BEGIN {
    print "name,x,y,z" > "reference.csv"
    print "name,x,y,z,weight" > "measured.csv"
    for (i = 0; i < 1020; i++) {
      x = i * 787 % 4001; y = i * 613 % 1601 - 800; z = i * 449 % 1201; dy = 0
      if (i < 20) { '"$1"' }
      printf "p%d,%d,%d,%d\n", i, x, y, z > "reference.csv"
      y += dy
      printf "p%d,%.1f,%.1f,%d,%s\n", i, 0.6 * x - 0.8 * y + 250, 0.8 * x + 0.6 * y, z - 90, \
        (i < 20 ? 1 + i % 3 : "") > "measured.csv"
    }
  }'
}

# Only the smallest majority is sound.
make_frame 'if (i % 2 == 1 && i > 1) dy = 5 * i'
in_time expect_exit 0 "$PROGRAM" --agree 0.5 measured.csv reference.csv
grep -qxF 'Datums: 11 of 20 agree within 0.50 mm. Set aside: p3, p5, p7, p9, p11, p13, p15, p17, p19.' out
test "$(grep -Ec '^p[0-9]+ +[-0-9]+( +0\.00){4}$' out)" = 1011

# One more is bent, so every group is tried in vain.
make_frame 'if (i % 2 == 1) dy = 5 * i'
in_time expect_exit 1 "$PROGRAM" --agree 0.5 measured.csv reference.csv
grep -q 'too few datums agree' err

# All but one lie along a line, so many groups fit well and need the line check too.
make_frame 'if (i < 19) { x = 200 * i; y = i % 2 * 9; z = i % 3 * 5 } else { y = 900; dy = 50 }'
in_time expect_exit 1 "$PROGRAM" --agree 0.5 measured.csv reference.csv
grep -q 'too few datums agree' err
