# Reviews

## 2027-01-06, at a27b105 (second review)

**One bug, about speed on large files. I found no wrong answer.**

### Bug: `--estimate` takes minutes when the references have few sieves
**Input.** The README's larger run, with the references merged onto the 4, 1 and 0.063 mm sieves:

    ./sand generate samples --count 30000 > class.csv
    ./sand generate references --count 500000 | awk -F, '
      NR == 1 { print "name,kind,4,1,0.063,pan"; next }
      { s = 0; for (i = 10; i <= 22; i++) s += $i
        printf "%s,%s,%.2f,%.2f,%.2f,%s\n", $1, $2, $3+$4+$5, $6+$7+$8+$9, s, $23 }' > few.csv
    ./sand rank few.csv class.csv --estimate

**The right answer** is the same list, in seconds. README.md gives 0.3 s for this size with a sieve
to estimate, and the only slow search that it warns of is among thousands of equal curves. Here
499,694 rows have different proportions, and no more than 24 are alike.

**The program took 340 s on four cores.** References on a fourth sieve are slow too:

| References' sieves | No estimates | `--estimate` | Estimates written into the file |
|-|-|-|-|
| 4, 1, 0.063 | 0.1 s | 340 s | 49 s |
| 4, 1, 0.25, 0.063 | 0.1 s | 75 s | 6 s |
| 2, 0.063 (gravel, sand and mud) | too few sieves | stopped at 400 s | not tried |
| 2, 1, 0.5, 0.25, 0.125, 0.063 | 0.05 s | 4.6 s | not tried |

For the last column, I worked out the same straight lines, wrote them as whole weights out of 60,000,
and ran both files on just the sieves used, without the option.

With only 300 samples, `few.csv` takes 4 s, and the output equals `--plain`'s. At the spec's size,
20,000 by 300, it takes 0.1 s. The ticket for other stacks promised a time only where the *samples*
have the few sieves.

### What I tried
- Every Unicode character but CR and LF at the start, middle and end of a name, comparing the list
  with the table.
- Every string of up to five characters, from small sets of digits, quotes, commas, spaces and line
  ends, in place of a name or of weights: 27,993 files, each against `--plain`.
- 600 files aimed at the quick loader's seams, with `STET_CORES` from 1 to 64, against `--plain`.
  They had up to 1,600 sieves, changes of format midway, totals around 2^16, 2^24 and 2^32, lines
  longer than a buffer, and up to 300,000 blank lines in a row. With two mistakes planted in each,
  the first one's line was always reported.
- A 4.6 GB file, on the same stack and another, and 10 million references against themselves.
- Samples unlike any reference, extreme seeds and exponents, the heaviest row, lone CRs, repeated
  options, and output that's closed, non-blocking or limited in size.

### For the owner to decide
The first review's four questions are still open.

1. **Should a second `--sample` be refused, or add a sample?** `--sample Ann --sample Bo` shows only
   Bo, with no warning and exit code 0, in `rank` and `compare`.
2. **Should README.md say to leave out the columns of sieves that weren't used?** An empty cell is
   refused, so a student may type 0 there. I merged the made-up class onto the school's six sieves,
   and put 0 under the other fourteen. Compared with leaving those columns out, 299 of 300 best
   matches changed, with no warning. The larger run then takes 11 s.
3. **Should `--sample` match both ways of encoding an accent?** With one `Zoë` written with U+00EB
   and another with `e` and U+0308, `--sample Zoë` shows just one, though they look the same.

## 2027-01-06, at 136abbb

**No bug found.**

### What I tried
- About 7,600 generated pairs of files, against a separate model in exact fractions and against
  `--plain`, with `rank`, `rank --csv` and `compare`. They had 1 to 45 sieves, equal and different
  stacks, the edge of the 3% rule, estimates, many ties, 0 to 9 decimals, CRLF, byte-order marks,
  and quoted, long and foreign names. Another CSV reader read the tables back.
- About 46,000 damaged copies of those files. Each got the same answer or refusal as with `--plain`,
  and no refused run printed any of its report.
- Odd numbers, a repeated header, unclosed quotes, 5,000 sieves, a 300 KB name, the largest `--top`,
  links, pipes, the table piped back in, and a full disk.
- A file that was renamed over, cut or rewritten during a run, 60 times in all. Each run gave the
  old file's answer or the new one's, or refused it.
- 500,000 references against 500,000 samples (0.5 s), and a table of 30 million rows (4 s).

### For the owner to decide
`places.csv` is the README's, and the samples' header is `name,2,1,0.25,pan` unless another is given.

1. **Should `--csv` guard against formulas?** (Open in NOTES.md.) The sample `=1+1,1,1,1,1` gives
   the row `=1+1,1,0.425000,riverbed,Otter Ford`. That's what the ticket asks for, but a teacher's
   spreadsheet may run what a student typed. I had no spreadsheet to try.
2. **Should a saved table show that it rests on estimates?** With `name,1.9,1.5,1.1,pan`, the row
   `m,1,1,1,1` and `--estimate --csv`, every sieve is estimated, and only standard error says so. If
   that can't be written (`2>/dev/full`), the table is still printed, and the exit code is 0.
3. **Should there be a warning when the shared sieves catch none of a sample?** Against the made-up
   references, with `name,16,8,4,0.15,0.075,pan`, both `fine,0,0,0,1,90,9` and `coarse,0,0,0,99,1,0`
   match Juniper Spit 250 at 0.000000 phi. That follows the rules, and the sieves left out are
   listed, but a perfect match here says only that neither sand has gravel.
4. **Should a line break in a name be refused?** Ditto marks typed as names lose a row with no
   warning. The rows `Ann,1,1,1,1`, `",9,1,1,1` and `",0,1,8,1` are valid CSV for two samples: Ann,
   and one named `,9,1,1,1` with the third row's weights.

The owner has already accepted these limits, and they're as README.md says:
- `mine,20,20,20,100` matches Gull Cove. Cut short to `mine,20,20,20,10`, it matches Otter Ford.
- On one sieve, sand that all stayed on it is just 1 phi from sand that all fell through.
- Rounding settles the README's tie in favor of the second reference.
- 500,000 equal references take 1.3 s for 300 samples, and 109 s for 30,000.
