# Sand Sample Matcher

`sand` takes the weights from a stack of sieves, and lists the beaches and riverbeds whose grain
sizes are most like them.

    stet build -o tmp/sand
    cd tmp
    ./sand generate references > references.csv    # 20,000 made-up places, on 20 sieves
    ./sand generate samples > samples.csv          # 300 made-up samples from a class
    ./sand rank references.csv samples.csv         # the five closest places for each sample
    ./sand rank references.csv samples.csv --sample student-001 --top 10
    ./sand compare references.csv samples.csv --sample student-001

`generate` also takes `--count` and `--seed`. The exit code is 1 for a mistake in the data, and 2
for a wrong option or a file that can't be read.

## Your own sand

Both files are CSV. The header has each sieve's opening in millimeters, coarsest first, and then
`pan`. A row has the grams that stayed on each. A `kind` column after the name is optional.

    printf 'name,kind,2,1,0.25,pan\nGull Cove,beach,0,10,80,10\nOtter Ford,riverbed,30,30,30,10\n' > places.csv
    printf 'name,2,1,0.25,pan\nmine,2.5,3,4.5,0\n' > mine.csv
    ./sand compare places.csv mine.csv

That prints the two cumulative curves, and what each sieve adds to the distance:

    mine is closest to Otter Ford (riverbed), at 0.275000 phi.
    The 0.25 mm sieve adds most to that, and there the sample is coarser.

    sieve  sample   match  sample's curve            adds      the sample is
       mm  % over  % over                             phi      finer | coarser
        2    25.0    30.0  #####...............  0.050000         <<<|
        1    55.0    60.0  ###########.........  0.075000       <<<<<|
     0.25   100.0    90.0  ####################  0.150000            |>>>>>>>>>>

## The distance

Sizes are on the phi scale, where one phi finer is half the size. The earth mover's distance is how
far the average grain would have to move along that scale to turn one sand into the other, with
each fraction's grains at its middle. It's the sum of the gaps between the two cumulative curves,
each times the spacing at its sieve. Each curve is rounded to a millionth of a phi at each sieve,
and all that follows is exact. A tie goes to the reference that's first in its file.

src/search.stet compares a sample with 32 references at once, in vector lanes. It sorts them by mean
size, and skips the blocks whose mean alone puts them too far away. `rank --plain` checks one
reference at a time instead. These are whole runs against 20,000 references, on one core of a Xeon:

| Samples | `rank` | `rank --plain` |
|-|-|-|
| 300 | 36 ms, nearly all of it loading | 360 ms |
| 20,000 | 0.15 s | 20 s |

## What's proved

- A curve holds the share of the weight that's coarser than each sieve, times that sieve's spacing.
- Doubling all the weights, or multiplying them by any other positive whole number, gives the same
  curve.
- The distance is the sum of the gaps between two curves. It's zero from a curve to itself, and to
  no other curve. The gaps that `compare` draws add up to it.
- The plain ranking lists as many references as were asked for, or all of them, with their true
  distances, in order and none twice. None that it leaves out is closer, or should have won a tie.

## What's only tested

- The vector search gives exactly the plain ranking. That's tried on generated curves, with many
  ties, and by the built program on all the made-up data.
- The sieves' spacing is right, so that the distance matches a model that really moves the sand.
- Reading the files and refusing their mistakes, the printed reports, and the made-up data.
