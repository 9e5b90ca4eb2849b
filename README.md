# Sand Sample Matcher

`sand` takes the weights from a stack of sieves, and lists the beaches and riverbeds whose grain
sizes are most like them.

    stet build -o tmp/sand
    cd tmp
    ./sand generate references > references.csv    # 20,000 made-up places, on 20 sieves
    ./sand generate samples > samples.csv          # 300 made-up samples from a class
    ./sand rank references.csv samples.csv         # the five closest places for each sample
    ./sand rank references.csv samples.csv --sample student-001 --top 10
    ./sand compare references.csv samples.csv --sample student-001

`generate` also takes `--count` and `--seed`. No option may be given twice, even with the same
value, and `-n` is `--top`. The exit code is 1 for a mistake in the data, 2 for a wrong or repeated
option or a file that can't be read, and 3 if the output couldn't be written.

## Your own sand

Both files are CSV, in UTF-8. The header has each sieve's opening in millimeters, coarsest first,
and then `pan`. A row has the grams that stayed on each. A `kind` column after the name is optional.

**A 0 means that a sieve was used and caught nothing.** If a sieve wasn't used, leave out its column.
With zeros under fourteen unused sieves, 299 of the 300 made-up samples got another best match.

A row is one line. A cell may be in double quotes, with commas and doubled quotes inside. If a quote
isn't closed on the line where it opens, the file is refused with that line.

    printf 'name,kind,2,1,0.25,pan\nGull Cove,beach,0,10,80,10\nOtter Ford,riverbed,30,30,30,10\n' > places.csv
    printf 'name,2,1,0.25,pan\nmine,2.5,3,4.5,0\n' > mine.csv
    ./sand compare places.csv mine.csv

That prints the two cumulative curves, and what each sieve adds to the distance:

    mine is closest to Otter Ford (riverbed), at 0.275000 phi.
    The 0.25 mm sieve adds most to that, and there the sample is coarser.

    sieve  sample   match  sample's curve            adds      the sample is
       mm  % over  % over                             phi      finer | coarser
        2    25.0    30.0  #####...............  0.050000         <<<|
        1    55.0    60.0  ###########.........  0.075000       <<<<<|
     0.25   100.0    90.0  ####################  0.150000            |>>>>>>>>>>

## Matches in a spreadsheet

With `--csv`, `rank` prints the same matches as one CSV table, which can be saved and opened as it
is. Its other options work as usual.

    ./sand rank places.csv mine.csv --csv > matches.csv
    cat matches.csv

    sample,rank,phi,kind,reference
    mine,1,0.275000,riverbed,Otter Ford
    mine,2,1.075000,beach,Gull Cove

`kind` is empty if the references have none. A name is written as the list shows it. If it has a
comma or a double quote, it's put in double quotes, and each one inside it is doubled. If the two
files' stacks differ, the lines that say how (see below) go to standard error first, and aren't saved
with the table. If they can't be written, no part of the table is printed, and the exit code is 3.

## Samples on other sieves

The two files needn't have the same stack. Two sieves are *shared* if their openings are equal, or
if the larger is at most 3% over the smaller and neither is that close to a second sieve in the
other file. The references' opening is then the one that's used and shown. Only shared sieves are
used, and in both files, what stayed on any other joins the next finer one that's used, or the pan.
If the stacks differ, the output begins by saying how:

    printf 'name,8,2,1,0.5,0.248,pan\nmine,0,2.5,3,3,1.5,0\n' > school.csv
    ./sand rank places.csv school.csv

    Sieves used: 2, 1, 0.25
    Taken as the same: 0.248 = 0.25
    Left out: 8, 0.5
    --estimate would add: 0.5

    mine
      1.  0.275000 phi  riverbed  Otter Ford
      2.  1.075000 phi  beach     Gull Cove

With `--estimate`, each of the samples' other sieves is used too, if it lies between the references'
coarsest and finest. A reference's share there is read from a straight line, on the phi scale,
between its own nearest sieves on each side. Samples are never estimated. The output lists those
sieves after `Estimated:`, and `compare` puts `~` before each estimated percentage.

Stacks that differ need at least three sieves that can be used, or the exit code is 1. Distances
from runs that used different sieves can't be compared.

## The distance

Sizes are on the phi scale, where one phi finer is half the size. The earth mover's distance is how
far the average grain would have to move along that scale to turn one sand into the other, with
each fraction's grains at its middle. It's the sum of the gaps between the two cumulative curves,
each times the spacing at its sieve. Each curve is rounded down to a millionth of a phi at each
sieve, and all that follows is exact. That can move a distance by up to a millionth for each sieve.
If two references are at the same distance after that rounding, the first in its file wins.

In a run with estimates, a reference's share at every sieve used is first rounded up, by about a
trillionth of its sand at most. That can tip its curve over to the next millionth of a phi, so it
can move a distance by one more millionth for each sieve used.

## Limits

- **The top fraction and the pan are each taken to be one phi wide,** since sieving can't tell how
  large their grains are. That understates the distance between sands that differ mostly in gravel
  or mud.
- **A file needn't end with a line break.** So one that's cut off inside its last weight looks
  whole: a pan of `100` is read as `10`, and the best match can change with no warning.
- **Rounding may settle a tie.** On one sieve, references of `1,2` and `2,1` are equally far from a
  sample of `1,1`, but they come out at 0.166667 and 0.166666 phi, so the second wins.
- **Sands that differ only below the finest sieve used, or above the coarsest, look alike,** and may
  even be at distance zero. Try `--estimate`, or use more of the references' sieves.
- **`--sample` needs exactly the name's characters.** An accent can be encoded in two ways that look
  the same, and those are different names. Copy the name from the file.
- **A spreadsheet may change a name in the `--csv` table.** It may run one that starts with `=`, `+`,
  `-` or `@` as a formula. Such a name is written unguarded, since a guard would change real names
  such as `-2 m depth`. It may also garble accents, since the table is UTF-8 with no byte-order mark.
  To avoid both, import the table as UTF-8, with the two columns of names as text.
- **A saved table doesn't show which sieves were used or estimated.** Save standard error beside it,
  as with `> matches.csv 2> sieves.txt`.
- **Thousands of equal curves are slow,** since every reference that ties for a place is measured.
  20,000 copies of one sand take 0.1 s for a class of 300, and 500,000 take minutes for 30,000.
  Merging can make curves equal too. On just the 16, 8 and 4 mm sieves, which catch little of the
  made-up sand, that larger run takes about 7 s.
- **References on few sieves are slow too,** if they're estimated at many. See Speed for the times.

## Speed

These are whole runs on the made-up data, on four cores of a Xeon, with the output thrown away.
`STET_CORES=1` keeps it to one core, where the larger runs take about 0.1 s.

| References | Samples | `rank` | `compare` | Memory |
|-|-|-|-|-|
| 20,000 | 300 | 2.8 ms | 2.7 ms | 5 MB |
| 500,000 | 30,000 | 33 ms | 32 ms | 64 MB |

With `--plain`, `rank` and `compare` use the plain parser and reports, and check one reference at a
time. That takes 220 ms on the smaller data. The quick way has four stages, and each uses every
core:

1. **Loading** (`loading`, `scanning`, `packed`). Each core reads a part of the file, converts its
   numbers in vector lanes, and packs each row into about 60 bytes.
2. **Indexing** (`outlines`, `partition`, `index`). Each curve gets an outline of five small numbers,
   which set a lower bound on its distance from another. Close outlines are kept together, in blocks
   of 32.
3. **Searching** (`search`, `areas`). A sample's outline is compared with a block at a time, in
   vector lanes. Of 500,000 references, about 30 need their exact distance worked out.
4. **Printing** (`quick_reports`), from tables of ready-made pieces.

Samples on another stack take longer, since each row is then unpacked, merged or estimated
(`pairing`, `restacking`), and packed again. On a machine where the larger run takes 65 ms, it takes
0.2 s and 170 MB on a school's six sieves, and 0.4 s and 190 MB with a seventh to estimate.

Outlines rule out few references if a sample's curve crosses theirs many times, as it does those
that are estimated from a few sieves. So with `--estimate`, a few samples are tried first. If they
need many exact distances, every reference's whole curve is unpacked (`curve_blocks`), and 32 of
those are compared with a sample at once.

**These runs stay slow.** They have 500,000 references and 30,000 samples on twenty sieves, on that
same machine. The search's time is in proportion to the number of samples.

| References' sieves | Run | Time |
|-|-|-|
| 2, 1, 0.5, 0.25, 0.125, 0.063 | `--estimate` | 1 s |
| 4, 1, 0.25, 0.063 | `--estimate` | 2.3 s |
| 4, 1, 0.063 | `--estimate` | 7 s, or 16 s with `--top 100` |
| 2, 0.063 | `--estimate` | 17 s |
| 4, 1, 0.25, 0.063 | with the estimates written into the file | 8 s |
| 4, 1, 0.063 | with the estimates written into the file | 41 s |
| All twenty | with zeros under fourteen of the samples' sieves | 10 s |

Those with `--estimate` take about 270 MB. `slow/few_sieves.sh` times them, and checks their answers.

With `--csv`, the larger run takes as long as the list does. With 50 or more matches for each sample,
where printing is most of the work, it takes 10 to 30% longer.

Other input gets the same answers, more slowly:
- A file takes about five times as long if its rows have quotes, spare spaces, weights of over seven
  characters, or mixed numbers of decimals, as in `1.5,2.25`.
- A file with a mistake or a blank first line is read again by the plain parser, on one core.

## What's proved

`--plain` defines the right answers. The usual run's search is proved to give the same ones, **so
long as both files were loaded correctly, and the usual run's loading is only tested.** So is all
that either run prints, apart from two rules about `--csv` below.

The proofs are about calls that return, so they don't rule out a panic or a search that never ends.
The longer ones are in `src/proofs/`.

**With `--plain`:**
- A sieve's spacing runs from the middle of the fraction above it to the middle of the one below. A
  stack is refused only if it's empty, has an opening that isn't positive, or is out of order.
  Reading the openings from the header, and placing them on the phi scale, are only tested.
- An accepted file has as many rows as it has lines that aren't blank, apart from the header. That
  each row comes from its own line, and which line a refusal names, are only tested.
- An accepted row has exactly the weights that are written in its cells, and none is negative.
  Splitting a line into cells is only tested, and so is that a good file is accepted.
- A curve holds the share of the weight that's coarser than each sieve, times that sieve's spacing,
  rounded down.
- If the numbers in one accepted row are double those in another, or any other whole multiple, the
  two have the same curve.
- The distance is the sum of the gaps between two curves. It's zero from a curve to itself, and to
  no other curve. The gaps that `compare` works out add up to it. That each is shown at the right
  sieve, and rightly as finer or coarser, is only tested.
- A ranking has as many references as were asked for, or all of them, with their true distances, in
  order and none twice. None that it leaves out is closer, or should have won a tie.
- Commas and quotes in a name can't break a line of the `--csv --plain` table: it reads back as the
  cells that it was made from. That those are the right five cells, and that a name's line breaks
  are replaced first, are only tested. Without `--plain`, the quoting is only tested too.

**The usual run's search,** given correctly loaded files:
- Each sample gets exactly the plain ranking, with the same distances and the same ties. Working in
  vector lanes changes no distance, and no reference that's passed over, by its outline or by its
  whole curve, could have been on the list.
- So a sand that's among the references has a best match at distance zero, and doubling a sample's
  weights can't change its ranking.

A file is *correctly loaded* if its rows are packed in order, each with its own curve and an outline
that's close to that curve (see Speed). Working out an outline is proved, and so is packing the rows
of a file that the plain parser has read, both on up to a million sieves. But nearly every file goes
through the quick loader instead, even one with quotes or spare spaces.

**Samples on other sieves:**
- The sieves that are shared are exactly those that the 3% rule gives, and those are the ones used.
  Estimating adds just the samples' other sieves that lie between two of the references'.
- Merging keeps a row's total, and the weight that's coarser than each sieve that's kept. So without
  `--estimate`, a reference's own sand is at distance zero from it on the shared sieves.
- A sample is only ever merged, and so is a reference unless estimating is allowed. Passing the
  option on is only tested.
- If the stacks differ, no part of a `--csv` table is printed until the lines about the sieves have
  been written to standard error. What those lines say, the exit code if they can't be written, and
  that the other reports begin with them, are only tested.
- An estimate lies between the two shares that it came from, and on the straight line between them,
  to within two parts in 10^18. How far along that line its sieve lies takes a logarithm, which is
  only tested.
- A row and any whole multiple of it have the same curve, after merging or estimating.

These cover choosing the sieves, and merging or estimating one row, with `--plain` or without. That
every row of both files gets that treatment on its way to the ranking is only tested.

## What's only tested

- **The quick loader** (`loading`, `scanning`), which reads most files. The proofs don't show that
  it takes the right numbers from the text, or packs them correctly. Its rows and outlines are
  compared with the plain parser's on generated and damaged files, where a `tested claim` also
  checks all that the search's proof assumes of their order and outlines.
- **The reports,** including the percentages and bars in `compare`. The quick ones are compared with
  the plain ones on generated input.
- **That the `--csv` table has the list's matches,** order and distances. It's read back and compared
  with the list, with `--plain` and without, on generated names full of quotes and control
  characters. The usual run's table is also compared with its list for 500,000 references.
- **The whole commands.** `--plain` shares no packing, searching or quick report with the usual run.
  `rank` and `compare` are checked against it on generated files, and on all the usual made-up data
  written in seven ways. So is `rank` for 40 samples against 500,000 references.
- **The rest of matching another stack:** the openings and the spacing of the sieves used, the
  refusal of too few, and unpacking rows to pack them again. `--plain` shares the choice of sieves,
  the merging and the estimating, so those are also compared with a slow model on generated stacks,
  and the reports with those for files that were merged by hand, up to 500,000 references.
- That the distance matches a model that really moves the sand.
- **That each line is one row, or the file is refused with its line,** in the usual run. It's tried on
  generated files with stray quotes and folded cells in any column, with `--plain` and without.
- That a file's other mistakes are refused with their lines, that a repeated option is refused, that
  packing keeps names and kinds, that `--sample` picks the right rows, and the made-up data.
