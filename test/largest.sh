#!/bin/sh
# Runs the built program, $PROGRAM, on the enlarged data, which it divides among the cores. It runs
# in an empty folder.
set -eu

"$PROGRAM" generate references --count 500000 > references.csv
"$PROGRAM" generate samples --count 30000 > samples.csv
"$PROGRAM" rank references.csv samples.csv > ranked
test "$(grep -c ' phi ' ranked)" -eq 150000

# The first samples get the plain ranking.
head -n 41 samples.csv > few.csv
"$PROGRAM" rank references.csv few.csv --plain > plain
test "$(wc -l < plain)" -eq 279
head -n 279 ranked | cmp - plain

# It doesn't matter how many cores share the work, or whether the file is a pipe.
for cores in 1 3 8; do
  STET_CORES=$cores "$PROGRAM" rank references.csv samples.csv | cmp - ranked
done
mkfifo pipe
cat references.csv > pipe &
"$PROGRAM" rank pipe samples.csv | cmp - ranked
wait

# A quoted name that isn't ASCII gets the plain parser and the plain report, so those have to agree
# with the quick ones.
"$PROGRAM" compare references.csv samples.csv > compared
test "$(grep -c '^student-' compared)" -eq 30000
sed '2,$s/^\([^,]*\)/"É\1"/' samples.csv > foreign.csv
"$PROGRAM" compare references.csv foreign.csv | sed 's/^É//' | cmp - compared

# A mistake in any core's part is refused with its line, and nothing is printed.
sed '400000s/,[^,]*$/,-1.00/' references.csv > wrong.csv
code=0
"$PROGRAM" rank wrong.csv samples.csv > out 2> err || code=$?
test "$code" = 1
test ! -s out
grep -q '^sand: wrong.csv: line 400000: "-1.00" isn.t a weight' err

# Output that's lost on any core is reported.
code=0
"$PROGRAM" compare references.csv samples.csv > /dev/full 2> err || code=$?
test "$code" = 3
grep -q '^sand: the output is incomplete' err
