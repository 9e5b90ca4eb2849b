#!/bin/sh
# Tries the built program, $PROGRAM, on a small file. It runs in an empty folder.
set -eu

printf 'name,kind,1,pan\nGull Cove,beach,1,3\n' > references.csv
printf 'name,1,pan\nmine,1,1\n' > samples.csv
printf 'mine\n  1.  0.250000 phi  beach  Gull Cove\n' > expected
"$PROGRAM" rank references.csv samples.csv > out
diff expected out

code=0
"$PROGRAM" rank references.csv missing.csv 2> err || code=$?
test "$code" = 2
grep -q 'no such file or folder' err
