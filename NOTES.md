# Notes

## Open questions
- **How large are the grains on the top sieve and in the pan?** The spec doesn't say, and sieving
  can't tell. Each of those two fractions is taken to be one phi wide, so the first reaches up to
  twice the coarsest opening and the pan down to half of the finest. That understates the distance
  between samples that differ mostly in gravel or mud.
- **May a sample use other sieves than the references?** The spec speaks of a shared set, so such a
  file is refused, and no curve is interpolated.
- **Should a file have to end with a line break?** CSV doesn't ask for one, so it needn't. But then a
  file that's cut off inside its last weight looks whole: a pan of `100` is read as `10`, and the
  best match can change with no warning. Asking for one would refuse many hand-typed files.
- **Is rounding allowed to settle a tie?** Curves are rounded before they're compared. On one sieve,
  references of `1,2` and `2,1` are equally far from a sample of `1,1`, but they come out at 0.166667
  and 0.166666 phi, so the second wins. Exact fractions would keep the tie, at a cost in speed.
- **Will the references ever have thousands of copies of one sand?** Each tie is measured, so 20,000
  copies take 0.1 s for a class of 300, and 500,000 take minutes for 30,000 samples. Grouping equal
  curves would cure that, at the cost of another pass over every file.

## Rules that must always hold
1. I get exactly the distances and the ranking that checking one reference at a time would give.
2. My sample is at distance zero from itself.
3. Only proportions count: doubling all my weights changes nothing.
4. No reference that's closer is left off my list, and none is listed twice.
5. The distance is how far my sand would have to move along the size scale to match the reference,
   however unevenly the sieves are spaced.
6. A file with a mistake in it is refused, with its line. I'm never given a ranking built on a guess.

## Other rules
- A weight or an opening has at most nine decimals, and a row's weights add up to at most about
  9,000 tonnes. Anything else is refused, since rounding it could break rule 3.
- An empty cell isn't taken as zero. It's refused, as are a negative weight, a row of zeros, a blank
  name, a kind other than beach or riverbed, and a file with no rows.
- One mistake refuses the whole file, even if `--sample` names another row.
- Two sieves whose openings round to the same millionth of a phi are refused as out of order.
- Spaces around a cell are ignored, even no-break ones, but outside its quotes only ordinary spaces
  and tabs are allowed. The case of the header's words and of a kind is ignored too.
- Names needn't be unique. `--sample` shows every sample that has exactly that name.
- If several sieves add equally to a distance, `compare` names the coarsest. Its bars are scaled to
  that sample's largest gap, so they can't be compared between samples.
