#!/bin/sh
# Runs the built program, $PROGRAM, on all the made-up data. It runs in an empty folder.
set -eu

"$PROGRAM" generate references > references.csv
"$PROGRAM" generate samples > samples.csv
test "$(wc -l < references.csv)" -eq 20001
test "$(wc -l < samples.csv)" -eq 301

# The fast ranking is the plain one, for short lists, long ones and every reference.
expect_same_as_plain() {
  "$PROGRAM" rank references.csv samples.csv "$@" > fast
  "$PROGRAM" rank references.csv samples.csv "$@" --plain > plain
  cmp fast plain
}

expect_same_as_plain --top 1
expect_same_as_plain --top 500
test "$(grep -c ' phi ' fast)" -eq 150000
expect_same_as_plain --top 20000 --sample student-123
test "$(grep -c ' phi ' fast)" -eq 20000

# So is the comparison with the best match.
"$PROGRAM" compare references.csv samples.csv > fast
"$PROGRAM" compare references.csv samples.csv --plain | cmp - fast

# Every reference is at distance zero from itself.
"$PROGRAM" rank references.csv references.csv --top 1 > own
test "$(grep -c '^  1\.  0\.000000 phi ' own)" -eq 20000

# Doubling every weight changes nothing that's printed.
LC_ALL=C awk -F, -v OFS=, 'NR > 1 { for (i = 2; i <= NF; i++) $i = sprintf("%.2f", 2 * $i) } 1' \
  samples.csv > doubled.csv
for command in rank compare; do
  "$PROGRAM" "$command" references.csv samples.csv > single
  "$PROGRAM" "$command" references.csv doubled.csv > double
  test "$(grep -c '^student-' single)" -eq 300
  cmp single double
done
