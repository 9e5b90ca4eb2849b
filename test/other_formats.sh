#!/bin/sh
# Writes the made-up sands in other ways, each of which takes another path through the loader of the
# built program, $PROGRAM. Their proportions are the same, so they have to get the plain answers
# for the usual files. It runs in an empty folder.
set -eu

"$PROGRAM" generate references > references.csv
"$PROGRAM" generate samples > samples.csv
for command in rank compare; do
  "$PROGRAM" "$command" references.csv samples.csv --plain > "plain.$command"
done

# Multiplies the weights in the file $1, which start in column $2, by $3, and prints them as $4.
rewrite() {
  LC_ALL=C awk -F, -v OFS=, -v first="$2" -v factor="$3" -v format="$4" \
    'NR > 1 { for (i = first; i <= NF; i++) $i = sprintf(format, factor * $i) } 1' "$1"
}

expect_plain_answers() {
  echo "weights times $1, as $2"
  rewrite references.csv 3 "$1" "$2" > other_references.csv
  rewrite samples.csv 2 "$1" "$2" > other_samples.csv
  for command in rank compare; do
    "$PROGRAM" "$command" other_references.csv samples.csv | cmp - "plain.$command"
    "$PROGRAM" "$command" references.csv other_samples.csv | cmp - "plain.$command"
  done
}

expect_plain_answers 100 %.0f        # whole numbers
expect_plain_answers 1 %.3f          # four-byte weights
expect_plain_answers 7 %.2f          # two-byte and four-byte weights together
expect_plain_answers 163900 %.0f     # totals on both sides of the scanner's limit
expect_plain_answers 1 %g            # mixed numbers of decimals
expect_plain_answers 1.0000001 %.9f  # eight-byte weights
