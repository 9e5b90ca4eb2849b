#!/bin/sh
# Checks the CSV table of the built program, $PROGRAM, against its usual list, on the enlarged data.
# It runs in an empty folder.
set -eu

"$PROGRAM" generate references --count 500000 > references.csv
"$PROGRAM" generate samples --count 30000 > samples.csv

# Retypes a list of the made-up places, whose names have three words, as a table.
retype() {
  echo sample,rank,phi,kind,reference
  awk -v OFS=, 'NF == 1 { sample = $1 } NF > 1 { print sample, $1 + 0, $2, $4, $5 " " $6 " " $7 }'
}

expect_same_as_list() {
  "$PROGRAM" rank references.csv "$@" | retype > expected
  "$PROGRAM" rank references.csv "$@" --csv > table 2> told
  cmp table expected
  test ! -s told
}

expect_same_as_list samples.csv --top 500000 --sample "$(sed -n '2s/,.*//p' samples.csv)"
test "$(wc -l < table)" -eq 500001
expect_same_as_list samples.csv
test "$(wc -l < table)" -eq 150001

# The first samples get the plain table.
head -n 11 samples.csv > few.csv
"$PROGRAM" rank references.csv few.csv --csv --plain > plain
head -n 51 table | cmp - plain

# On another stack, the sieves are told once, and on standard error.
sed '1s/,0\.18,/,0.15,/' samples.csv > other.csv
"$PROGRAM" rank references.csv other.csv --estimate > list
"$PROGRAM" rank references.csv other.csv --estimate --csv > table 2> told
sed '1,/^$/d' list | retype | cmp - table
sed '/^$/,$d' list | cmp - told
grep -qx 'Estimated: 0.15' told

# A table that's lost is reported.
code=0
"$PROGRAM" rank references.csv samples.csv --csv > /dev/full 2> err || code=$?
test "$code" = 3
grep -q '^sand: the output is incomplete' err
