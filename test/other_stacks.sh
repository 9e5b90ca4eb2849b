#!/bin/sh
# Runs the built program, $PROGRAM, on the enlarged data, with the samples on a school's stack. It
# runs in an empty folder.
set -eu
. "$(dirname "$0")/merging.sh"

"$PROGRAM" generate references --count 500000 > references.csv
"$PROGRAM" generate samples --count 30000 > samples.csv

# The reports are those for references that were merged by hand.
school=2,1,0.5,0.25,0.125,0.063
merge references.csv 3 $school > merged.csv
merge samples.csv 2 $school > school.csv
for command in rank compare; do
  printf 'Sieves used: 2, 1, 0.5, 0.25, 0.125, 0.063\n\n' > expected
  "$PROGRAM" "$command" merged.csv school.csv >> expected
  test "$(grep -c '^student-' expected)" -eq 30000
  "$PROGRAM" "$command" references.csv school.csv | cmp - expected
  "$PROGRAM" "$command" references.csv school.csv --estimate | cmp - expected
done

# Each reference's own sand is at distance zero from it.
"$PROGRAM" rank references.csv merged.csv --top 1 > own
test "$(grep -c '^  1\.  0\.000000 phi ' own)" -eq 500000

# With a sieve to estimate, the first samples get the plain answers, on any number of cores.
merge samples.csv 2 2,1,0.5,0.25,0.18,0.125,0.063 | sed '1s/0\.18/0.15/' > extra.csv
head -n 21 extra.csv > few.csv
for command in rank compare; do
  "$PROGRAM" "$command" references.csv extra.csv --estimate > quick
  test "$(sed -n 2p quick)" = "Estimated: 0.15"
  test "$(grep -c '^student-' quick)" -eq 30000
  "$PROGRAM" "$command" references.csv few.csv --estimate --plain > plain
  test "$(grep -c '^student-' plain)" -eq 20
  head -n "$(wc -l < plain)" quick | cmp - plain
  STET_CORES=1 "$PROGRAM" "$command" references.csv extra.csv --estimate | cmp - quick
done

# So they do if the references have few sieves, and most are estimated.
merge references.csv 3 4,1,0.25,0.063 > four.csv
head -n 301 samples.csv > class.csv
head -n 6 samples.csv > few.csv
"$PROGRAM" rank four.csv class.csv --estimate > quick
test "$(grep -c '^student-' quick)" -eq 300
"$PROGRAM" rank four.csv few.csv --estimate --plain > plain
test "$(grep -c '^student-' plain)" -eq 5
head -n "$(wc -l < plain)" quick | cmp - plain
