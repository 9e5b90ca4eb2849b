# Notes

## Rules that must always hold
1. I get exactly the distances and the ranking that checking one reference at a time would give. So
   `--plain` gives the same answer or refusal, in every report, on any stack, with estimates or
   without.
2. My sample is at distance zero from itself.
3. Only proportions count, in either file, on any stack, with estimates or without. So doubling all
   my weights changes nothing.
4. No reference that's closer is left off my list, and none is listed twice.
5. The distance is how far my sand would have to move along the size scale to match the reference,
   however unevenly the sieves are spaced.
6. Every line below the header that isn't blank is exactly one sample or reference. A file with a
   mistake is refused, with its line, even if the mistake is in a column that isn't used. I'm never
   given a ranking built on a guess at what the file meant.
7. On shared sieves, I get exactly the ranking that merging both files' columns by hand would give.
   So a reference's own sand, sieved on just some of its sieves, is at distance zero from it.
8. I never get a report or a table on another stack unless the lines about its sieves were written
   first. Nothing is estimated unless I ask and those lines say so, and my own sample never is. An
   estimate lies between the two shares that it came from, apart from rounding.
9. The `--csv` table has exactly the matches, the order and the distances of the usual list. Each of
   its lines reads back as five cells, whatever is in a name.

## Other rules
- A weight or an opening has at most nine decimals, and a row's weights add up to at most about
  9,000 tonnes. Anything else is refused, since rounding it could break rule 3.
- A line is blank only if it's empty. One that has just spaces or commas is refused.
- An empty cell isn't taken as zero. It's refused, as are a negative weight, a row of zeros, a blank
  name, a kind other than beach or riverbed, and a file with no rows.
- One mistake refuses the whole file, even if `--sample` names another row.
- Two sieves whose openings round to the same millionth of a phi are refused as out of order.
- Spaces around a cell are ignored, even no-break ones, but outside its quotes only ordinary spaces
  and tabs are allowed. The case of the header's words and of a kind is ignored too.
- Names needn't be unique. `--sample` shows every sample that has exactly that name.
- `--help` is the one option that may be repeated, since it prints the help as soon as it's read.
- If several sieves add equally to a distance, `compare` names the coarsest. Its bars are scaled to
  that sample's largest gap, so they can't be compared between samples.
- A sieve that's within 3% of two in the other file is shared only with one that it equals. A second
  sieve counts even if it has an equal of its own. What isn't shared can still be estimated.
- The stacks differ unless they have exactly the same openings. So files of one or two sieves are
  refused if one has 0.0625 where the other has 0.063.
- A mistake in either file is reported before too few sieves are, and those before a `--sample` that
  names nobody. None of them prints the lines about the sieves used.
- With `--csv`, no blank line follows the lines about the sieves on standard error.
- In the list and the table alike, a control character in a name, such as a tab or a quoted CR, is
  shown as U+FFFD. So are the invisible direction marks U+200E, U+200F and U+061C in a sample's name,
  but they're left out of a reference's.
