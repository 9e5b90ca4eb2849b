#!/bin/sh
# Checks that the built program, $PROGRAM, prints no table if it can't write the lines about the
# sieves. It runs in an empty folder.
set -eu

printf 'name,kind,2,1,0.25,pan\nGull Cove,beach,0,10,80,10\nOtter Ford,riverbed,30,30,30,10\n' > places.csv
printf 'name,1.9,1.5,1.1,pan\nm,1,1,1,1\n' > estimated.csv
printf 'name,2,1,0.5,0.25,pan\nm,1,1,1,1,1\n' > merged.csv
printf 'name,2,1,0.25,pan\nm,1,1,1,1\n' > same.csv

# Its standard error is the caller's, so it reports on descriptor 3.
exec 3>&2
expect_run() {
  wanted="exit code $1 and $2 lines"
  shift 2
  code=0
  "$PROGRAM" rank places.csv "$@" > out || code=$?
  found="exit code $code and $(grep -c '' out || true) lines"
  test "$found" = "$wanted" || { echo "$*: $found, not $wanted" >&3; exit 1; }
}

# Descriptor 4 is a full disk, 5 is a pipe whose reader has gone, and 6 is open only for reading.
# With -, standard error is closed.
mkfifo pipe
exec 4> /dev/full 6<> pipe 5> pipe 6< same.csv

for plain in '' --plain; do
  expect_run 0 3 estimated.csv --csv --estimate $plain 2> told
  test "$(cat told)" = "$(printf 'Sieves used: 1.9, 1.5, 1.1\nEstimated: 1.9, 1.5, 1.1')"

  for broken in 4 5 6 -; do
    expect_run 3 0 estimated.csv --csv --estimate $plain 2>&$broken
    expect_run 3 0 merged.csv --csv $plain 2>&$broken

    # These have nothing to write there.
    expect_run 0 3 same.csv --csv --estimate $plain 2>&$broken
    expect_run 0 6 estimated.csv --estimate $plain 2>&$broken
  done
done
