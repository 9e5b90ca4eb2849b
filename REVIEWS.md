# Reviews

## 2027-01-06, at 136abbb

**No bug found.**

### What I tried
- About 7,600 generated pairs of files, against a separate model in exact fractions and against
  `--plain`, with `rank`, `rank --csv` and `compare`. They had 1 to 45 sieves, equal and different
  stacks, the edge of the 3% rule, estimates, many ties, 0 to 9 decimals, CRLF, byte-order marks,
  and quoted, long and foreign names. Another CSV reader read the tables back.
- About 46,000 damaged copies of those files. Each got the same answer or refusal as with `--plain`,
  and no refused run printed any of its report.
- Odd numbers, a repeated header, unclosed quotes, 5,000 sieves, a 300 KB name, the largest `--top`,
  links, pipes, the table piped back in, and a full disk.
- A file that was renamed over, cut or rewritten during a run, 60 times in all. Each run gave the
  old file's answer or the new one's, or refused it.
- 500,000 references against 500,000 samples (0.5 s), and a table of 30 million rows (4 s).

### For the owner to decide
`places.csv` is the README's, and the samples' header is `name,2,1,0.25,pan` unless another is given.

1. **Should `--csv` guard against formulas?** (Open in NOTES.md.) The sample `=1+1,1,1,1,1` gives
   the row `=1+1,1,0.425000,riverbed,Otter Ford`. That's what the ticket asks for, but a teacher's
   spreadsheet may run what a student typed. I had no spreadsheet to try.
2. **Should a saved table show that it rests on estimates?** With `name,1.9,1.5,1.1,pan`, the row
   `m,1,1,1,1` and `--estimate --csv`, every sieve is estimated, and only standard error says so. If
   that can't be written (`2>/dev/full`), the table is still printed, and the exit code is 0.
3. **Should there be a warning when the shared sieves catch none of a sample?** Against the made-up
   references, with `name,16,8,4,0.15,0.075,pan`, both `fine,0,0,0,1,90,9` and `coarse,0,0,0,99,1,0`
   match Juniper Spit 250 at 0.000000 phi. That follows the rules, and the sieves left out are
   listed, but a perfect match here says only that neither sand has gravel.
4. **Should a line break in a name be refused?** Ditto marks typed as names lose a row with no
   warning. The rows `Ann,1,1,1,1`, `",9,1,1,1` and `",0,1,8,1` are valid CSV for two samples: Ann,
   and one named `,9,1,1,1` with the third row's weights.

The owner has already accepted these limits, and they're as README.md says:
- `mine,20,20,20,100` matches Gull Cove. Cut short to `mine,20,20,20,10`, it matches Otter Ford.
- On one sieve, sand that all stayed on it is just 1 phi from sand that all fell through.
- Rounding settles the README's tie in favor of the second reference.
- 500,000 equal references take 1.3 s for 300 samples, and 109 s for 30,000.
