#!/bin/sh
# Tests the output and exit codes of the built program.
set -eu
. "$(dirname "$0")/helpers.sh"

printf 'name,x,y,z\na,0,0,0\nb,900,0,0\nc,0,900,0\nd,0,0,600\n' > reference.csv
printf 'name,x,y,z,weight\na,5,0,0,1\nb,905,0,0,1\nc,5,900,0,1\nd,5,0,607,\n' > measured.csv
expect_exit 0 "$PROGRAM" measured.csv reference.csv
expect_text out 'Largest gap: 7.00 mm, at d.'

# A report that can't be written isn't a success. Not every system has this device.
if [ -c /dev/full ]; then
  expect_exit 101 sh -c '"$PROGRAM" measured.csv reference.csv > /dev/full'
  expect_text err 'the report is incomplete'
fi

expect_exit 1 "$PROGRAM" reference.csv reference.csv
expect_text err 'at least 3 datums'

expect_exit 2 "$PROGRAM" missing.csv reference.csv
expect_text err 'no such file or folder'

expect_exit 0 "$PROGRAM" --help
expect_text out usage
