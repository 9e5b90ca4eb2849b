#!/bin/sh
# Times $PROGRAM with --estimate on the enlarged data, when the references have few sieves. Run it
# in an empty folder, on what `stet build` makes.
set -eu
. "$(dirname "$0")/../test/merging.sh"

"$PROGRAM" generate references --count 500000 > references.csv
"$PROGRAM" generate samples --count 30000 > samples.csv
head -n 11 samples.csv > few.csv

# Saves a run's output in $1, and prints its processor time in milliseconds. Unlike the time on the
# clock, that hardly depends on what else the machine is doing.
timed() {
  output=$1
  shift
  "$PROGRAM" "$@" > "$output"
  times > spent
  LC_ALL=C awk -F '[ms ]' 'NR == 2 { printf "%d\n", 1000 * (60 * ($1 + $4) + $2 + $5) }' spent
}

# With references on the sieves in $1, the class gets the plain answers, and takes at most $2 times
# as long as ten samples do.
expect_quick() {
  merge references.csv 3 "$1" > merged.csv
  for command in rank compare; do
    ten=$(timed first "$command" merged.csv few.csv --estimate)
    all=$(timed quick "$command" merged.csv samples.csv --estimate)
    echo "$command on $1: $all ms for the class, and $ten ms for ten samples"
    test "$all" -le "$(($2 * ten))"

    "$PROGRAM" "$command" merged.csv few.csv --estimate --plain > plain
    cmp first plain
    head -n "$(wc -l < plain)" quick | cmp - plain
    test "$(grep -c '^student-' quick)" -eq 30000
  done
}

expect_quick 4,1,0.25,0.063 30
expect_quick 4,1,0.063 100
expect_quick 2,0.063 300
expect_quick 2,1,0.5,0.25,0.125,0.063 10
