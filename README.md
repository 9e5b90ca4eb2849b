# Sand Sample Matcher

`sand` is for a student who has shaken some sand through a stack of sieves, weighed what stayed on
each, and wants to know what sort of place it resembles. It compares those weights with a file of
reference beaches and riverbeds, and lists the ones whose grain sizes are closest.

## A first ranking

From the top of the project, these commands build the program, write a file of two references and a
file of one sample, and rank the references for that sample:

    stet build -o tmp/sand
    cd tmp
    printf 'name,kind,2,1,0.25,pan\nGull Cove,beach,0,10,80,10\nOtter Ford,riverbed,30,30,30,10\n' > places.csv
    printf 'name,2,1,0.25,pan\nmine,2.5,3,4.5,0\n' > mine.csv
    ./sand rank places.csv mine.csv

The last one prints the closest place first:

    mine
      1.  0.275000 phi  riverbed  Otter Ford
      2.  1.075000 phi  beach     Gull Cove

The sample left 2.5 g on the 2 mm sieve, 3 g on the 1 mm, 4.5 g on the 0.25 mm and nothing in the
pan. It's most like Otter Ford. A distance of 0 would mean the same grain sizes, and a distance of
1 phi is as far as halving the size of every grain.

`rank` lists five places for each sample, unless `--top` or `-n` gives another number. `--sample`
picks a sample by its name. `--plain` checks one reference at a time, which is slower and gives the
same answer. To try a whole class, have the program make up 20,000 places and 300 samples on twenty
sieves:

    ./sand generate references > references.csv
    ./sand generate samples > samples.csv
    ./sand rank references.csv samples.csv --sample student-001 --top 10

`generate` also takes `--count` and `--seed`. No option may be given twice, even with the same
value. The exit code is 1 for a mistake in the data, 2 for a wrong or repeated option or a file that
can't be read, and 3 if the output couldn't be written.

## Your own sand

Both files are CSV, in UTF-8. The header has each sieve's opening in millimeters, coarsest first,
and then `pan`. A row has the grams that stayed on each. A `kind` column after the name is optional.

**A 0 means that a sieve was used and caught nothing.** If a sieve wasn't used, leave out its
column. With zeros under fourteen unused sieves, 299 of the 300 made-up samples got another best
match.

A row is one line. A cell may be in double quotes, with commas and doubled quotes inside. If a quote
isn't closed on the line where it opens, the file is refused with that line.

## Where a sample differs from its match

`compare` shows each sample's cumulative curve beside its best match's, and what each sieve adds to
the distance between them:

    ./sand compare places.csv mine.csv

For the files above, it prints this:

    mine is closest to Otter Ford (riverbed), at 0.275000 phi.
    The 0.25 mm sieve adds most to that, and there the sample is coarser.

    sieve  sample   match  sample's curve            adds      the sample is
       mm  % over  % over                             phi      finer | coarser
        2    25.0    30.0  #####...............  0.050000         <<<|
        1    55.0    60.0  ###########.........  0.075000       <<<<<|
     0.25   100.0    90.0  ####################  0.150000            |>>>>>>>>>>

## Matches in a spreadsheet

With `--csv`, `rank` prints the same matches as one CSV table, which can be saved and opened as it
is. Its other options work as usual.

    ./sand rank places.csv mine.csv --csv > matches.csv

matches.csv then holds this:

    sample,rank,phi,kind,reference
    mine,1,0.275000,riverbed,Otter Ford
    mine,2,1.075000,beach,Gull Cove

`kind` is empty if the references have none. A name is written as the list shows it. If it has a
comma or a double quote, it's put in double quotes, and each one inside it is doubled. If the two
files' stacks differ, the lines that say how (see below) go to standard error first, and aren't
saved with the table. If they can't be written, no part of the table is printed, and the exit code
is 3.

## Samples on other sieves

The two files needn't have the same stack. Two sieves are *shared* if their openings are equal, or
if the larger is at most 3% over the smaller and neither is that close to a second sieve in the
other file. The references' opening is then the one that's used and shown. Only shared sieves are
used, and in both files, what stayed on any other joins the next finer one that's used, or the pan.
If the stacks differ, the output begins by saying how. This sample has two sieves that the
references lack, and one that's slightly off:

    printf 'name,8,2,1,0.5,0.248,pan\nmine,0,2.5,3,3,1.5,0\n' > school.csv
    ./sand rank places.csv school.csv

That prints the sieves, and then the list:

    Sieves used: 2, 1, 0.25
    Taken as the same: 0.248 = 0.25
    Left out: 8, 0.5
    --estimate would add: 0.5

    mine
      1.  0.275000 phi  riverbed  Otter Ford
      2.  1.075000 phi  beach     Gull Cove

With `--estimate`, each of the samples' other sieves is used too, if it lies between the references'
coarsest and finest. A reference's share there is read from a straight line, on the phi scale,
between its own nearest sieves on each side. Samples are never estimated. The output lists those
sieves after `Estimated:`, and `compare` puts `~` before each estimated percentage.

Stacks that differ need at least three sieves that can be used, or the exit code is 1. Distances
from runs that used different sieves can't be compared.

## The distance

Sizes are on the phi scale, where one phi finer is half the size. The earth mover's distance is how
far the average grain would have to move along that scale to turn one sand into the other, with
each fraction's grains at its middle. It's the sum of the gaps between the two cumulative curves,
each times the spacing at its sieve. Each curve is rounded down to a millionth of a phi at each
sieve, and all that follows is exact. That can move a distance by up to a millionth for each sieve.
If two references are at the same distance after that rounding, the first in its file wins.

In a run with estimates, a reference's share at every sieve used is first rounded up, by about a
trillionth of its sand at most. That can tip its curve over to the next millionth of a phi, so it
can move a distance by one more millionth for each sieve used.

## Limits

- **The top fraction and the pan are each taken to be one phi wide,** since sieving can't tell how
  large their grains are. That understates the distance between sands that differ mostly in gravel
  or mud.
- **A file needn't end with a line break.** So one that's cut off inside its last weight looks
  whole: a pan of `100` is read as `10`, and the best match can change with no warning.
- **Rounding may settle a tie.** On one sieve, references of `1,2` and `2,1` are equally far from a
  sample of `1,1`, but they come out at 0.166667 and 0.166666 phi, so the second wins.
- **Sands that differ only below the finest sieve used, or above the coarsest, look alike,** and may
  even be at distance zero. Try `--estimate`, or use more of the references' sieves.
- **`--sample` needs exactly the name's characters.** An accent can be encoded in two ways that look
  the same, and those are different names. Copy the name from the file.
- **A spreadsheet may change a name in the `--csv` table.** It may run one that starts with `=`,
  `+`, `-` or `@` as a formula. Such a name is written unguarded, since a guard would change real
  names such as `-2 m depth`. It may also garble accents, since the table is UTF-8 with no
  byte-order mark. To avoid both, import the table as UTF-8, with the two columns of names as text.
- **A saved table doesn't show which sieves were used or estimated.** Save standard error beside it,
  as with `> matches.csv 2> sieves.txt`.
- **Thousands of equal curves are slow,** since every reference that ties for a place is measured.
  Merging can make curves equal too, if the sieves used catch little of the sand.
- **References on few sieves are slow too,** if they're estimated at many. They're slower still if
  the estimates were written into the file by hand. Speed, below, gives the times of the slow runs.

## What's proved

A proof covers every input, for the calls that return. It doesn't rule out a panic, or a search that
never ends. What isn't in this section is only tested, and that includes the usual run's loading of
the files and nearly all that either run prints.

**`--plain` defines the right answers, and these are proved of it:**
- A sieve's spacing runs from the middle of the fraction above it to the middle of the one below. A
  stack is refused only if it's empty, has an opening that isn't positive, or is out of order.
- An accepted file has as many rows as it has lines that aren't blank, apart from the header.
- Once a line is split into cells, an accepted row has exactly the weights that are written in them,
  and none is negative.
- A curve holds the share of the weight that's coarser than each sieve, times that sieve's spacing,
  rounded down.
- If the numbers in one accepted row are double those in another, or any other whole multiple, the
  two have the same curve.
- The distance is the sum of the gaps between two curves. It's zero from a curve to itself, and to
  no other curve. The gaps that `compare` works out add up to it.
- A ranking has as many references as were asked for, or all of them, with their true distances, in
  order and none twice. None that it leaves out is closer, or should have won a tie.
- Commas and quotes in a name can't break a line of the `--csv --plain` table. It reads back as the
  cells that it was made from, if none has a line break.

**The usual run's search gives the same answers, so long as both files were loaded correctly:**
- Each sample gets exactly the plain ranking, with the same distances and the same ties. Working in
  vector lanes changes no distance, and no reference that's passed over, by its outline or by its
  whole curve, could have been on the list.
- So a sand that's among the references has a best match at distance zero, and doubling a sample's
  weights can't change its ranking.

A file is *loaded correctly* if its rows are packed in order, each with its own curve and an outline
that's close to that curve (see Speed). Working out an outline is proved, and so is packing the rows
of a file that the plain parser has read, both on up to a million sieves. But nearly every file goes
through the quick loader instead, even one with quotes or spare spaces.

**For samples on other sieves, these are proved with `--plain` or without:**
- The sieves that are shared are exactly those that the 3% rule gives, and those are the ones used.
  Estimating adds just the samples' other sieves that lie between two of the references'.
- Merging a row keeps its total, and the weight that's coarser than each sieve that's kept. So
  without estimates, a reference's own sand is at distance zero from it once both are merged onto
  the shared sieves.
- The method that's chosen for the samples is always merging. So is the references', unless
  estimating is allowed.
- An estimate lies between the two shares that it came from, and on the straight line between them,
  to within two parts in 10^18.
- A row and any whole multiple of it have the same curve, after merging or estimating.
- If the stacks differ, no part of a `--csv` table is printed until the lines about the sieves have
  been written to standard error.

## What's only tested

- **Reading a file.** Tests cover splitting a line into cells, reading the header's openings and
  placing them on the phi scale. They check that a good file is accepted, that each row comes from
  its own line, and that a mistake is refused with its line. They use generated files with stray
  quotes and folded cells in any column, with `--plain` and without.
- **The quick loader,** which reads most files. The proofs don't show that it takes the right
  numbers from the text, or packs them correctly. Its rows and outlines are compared with the plain
  parser's on generated and damaged files, where a `tested claim` also checks all that the search's
  proof assumes of their order and outlines. Other tests check that packing keeps names and kinds.
- **The list and the chart.** That includes the percentages and bars in `compare`, and that each gap
  is shown at the right sieve, and rightly as finer or coarser. The quick reports are compared with
  the plain ones on generated input.
- **The `--csv` table.** Tests check that it has the list's matches, order and distances in the
  right five cells, that a name's line breaks are replaced, and that the usual run quotes names
  rightly. The table is read back and compared with the list, with `--plain` and without, on
  generated names full of quotes and control characters. The usual run's is also compared for
  500,000 references.
- **The rest of matching another stack.** Tests cover passing `--estimate` on, the openings and the
  spacing of the sieves used, and the refusal of too few. They cover the logarithm that places an
  estimated sieve along its line, and that every row of both files is merged or estimated, and
  packed again. `--plain` shares the choice of sieves, the merging and the estimating, so those are
  also compared with a slow model on generated stacks. The reports are compared with those for files
  that were merged by hand, up to 500,000 references.
- **The lines about the sieves.** Tests check what they say, that a list or a chart begins with
  them, and the exit code if they can't be written.
- **The meaning of the distance.** It's compared with a model that really moves the sand.
- **The whole commands.** `--plain` shares no packing, searching or quick report with the usual run.
  `rank` and `compare` are checked against it on generated files, and on all the usual made-up data
  written in seven ways. So is `rank` for 40 samples against 500,000 references. Tests also cover
  the refusal of a repeated option, the rows that `--sample` picks, and the made-up data.

## Speed

Every time here is for a whole run on the made-up data, on four cores of one Xeon, with the output
thrown away. When that machine is busy, a run can take half as long again.

| References | Samples | `rank` | `compare` | Memory |
|-|-|-|-|-|
| 20,000 | 300 | 4 ms | 4 ms | 6 MB |
| 500,000 | 30,000 | 43 ms | 39 ms | 61 MB |

With `--plain`, the smaller run takes 0.3 s. Other ways of doing the larger one take these times:
- On one core, with `STET_CORES=1`, it takes 0.14 s.
- With `--csv`, it takes about as long as the list does. With 50 or more matches for each sample,
  where printing is most of the work, it takes 10 to 30% longer than the list.
- With the samples on a school's six sieves, it takes 0.2 s and 170 MB, since each row is then
  unpacked, merged and packed again. With a seventh sieve to estimate, it takes 0.3 s and 190 MB.
- It takes four to six times as long if the rows have quotes, spare spaces, weights of over seven
  characters, or mixed numbers of decimals, as in `1.5,2.25`.
- A file with a mistake or a blank first line is read again by the plain parser, on one core, which
  takes 0.7 s.

**These runs stay slow.** They have 500,000 references, and 30,000 samples that are on twenty sieves
unless the table says otherwise. The search's time is in proportion to the number of samples.

| References' sieves | Run | Time |
|-|-|-|
| 2, 1, 0.5, 0.25, 0.125, 0.063 | `--estimate` | 0.6 s |
| 4, 1, 0.25, 0.063 | `--estimate` | 1.7 s |
| 4, 1, 0.063 | `--estimate` | 5 s, or 10 s with `--top 100` |
| 2, 0.063 | `--estimate` | 11 s |
| 4, 1, 0.25, 0.063 | with the estimates written into the file | 5 s |
| 4, 1, 0.063 | with the estimates written into the file | 24 s |
| All twenty | with zeros under fourteen of the samples' sieves | 5 s |
| All twenty | with the samples on just the 16, 8 and 4 mm sieves | 4 s |
| All twenty | with every reference a copy of one sand | 2 minutes |

Those with `--estimate` take about 270 MB. `slow/few_sieves.sh` times them, and checks their
answers. At the smaller size, copies of one sand take only 0.05 s.

The usual run has four stages, and each uses every core:

1. **Loading** (`loading`, `scanning`, `packed`). Each core reads a part of the file, converts its
   numbers in vector lanes, and packs each row into about 60 bytes.
2. **Indexing** (`outlines`, `partition`, `index`). Each curve gets an outline of five small
   numbers, which set a lower bound on its distance from another. Close outlines are kept together,
   in blocks of 32.
3. **Searching** (`search`, `areas`). A sample's outline is compared with a block at a time, in
   vector lanes. Of 500,000 references, about 30 need their exact distance worked out.
4. **Printing** (`quick_reports`, `output`). The reports are put together from ready-made pieces.

Outlines rule out few references if a sample's curve crosses theirs many times, as it does those
that are estimated from a few sieves. So with `--estimate`, a few samples are tried first. If they
need many exact distances, every reference's whole curve is worked out (`curve_blocks`), and 32 of
those are compared with a sample at once.

## Working on the code

`src/main.stet` hands each `rank` or `compare` to `usual_run` or to `plain_run`, which are the
places to start reading. The plain run reads with `sheets`, ranks with `curves` and `ranking`, and
prints with `reports`. Both runs bring two stacks together with `pairing` and `restacking`.

A module's tests are beside it. The tests of whole commands are in `src/scenes/`, the scripts that
try the built program are in `test/`, and the longer proofs are in `src/proofs/`. NOTES.md lists the
rules that a change has to keep. To check a change, run these:

    stet prove --thorough
    stet test --thorough --scripts
