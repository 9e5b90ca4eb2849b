import random { Rng }
import ./curves { Nanograms, Weights }
import ./made_up { Collection }
import ./pairing { Pairing }
import ./restacking { Restacking }
import ./sheets { Specimen }
import ./sieves { Millimeters, Stack }

type Sand = List<Nanograms>

fn sheet_of(stack: Stack, sands: [Sand]) -> Sheet {
  Sheet {
    stack,
    specimens: sands.map(sand => Specimen { name: "a", kind: none, weights: Weights(sand) }),
  }
}

// Returns the fast rankings, with each reference's position in place of its address.
fn ranked(references: Sheet, samples: Sheet, count: Count, depth: Depth) -> List<List<Match>> {
  // Small pages stand for the parts that several cores would read.
  sheet = PackedSheet(references, 2000)
  addresses = sheet.addresses()
  class = PackedSheet(samples, 100)
  var library = Library(sheet, depth)
  rankings = library.rank_all(class, count)

  // Whole curves change nothing.
  library.use_whole_curves()
  narrowed = library.rank_all(class, count)
  for i in 0..class.count() { expect narrowed.of(i) == rankings.of(i) }

  List.filled_by(samples.specimens.size, sample => rankings.of(sample).map(found => Match {
    ..found,
    reference: addresses.find(found.reference) else panic("a match is a reference"),
  }))
}

fn ranked_sands(
  stack: Stack,
  references: [Sand],
  samples: [Sand],
  count: Count,
  depth: Depth,
) -> List<List<Match>> {
  ranked(sheet_of(stack, references), sheet_of(stack, samples), count, depth)
}

fn expect_agreement(references: Sheet, samples: Sheet, count: Count, depth: Depth) {
  expect ranked(references, samples, count, depth)
    == ranking.rank_all(references.curves(), samples.curves(), count)
}

// Each fraction is from `least` to `most`, and the first has one more.
fn random_sheet(edit rng: Rng, count: Size, sieves: Size, least: Int, most: Int) -> Sheet {
  stack = Stack(List.filled_by(sieves, i => Millimeters.units((sieves - i).pow(4))))
  sheet_of(stack, List.filled_by(count, _ => {
    List.filled_by(sieves + 1, i => Nanograms(rng.between(least, most) + Int(i == 0)))
  }))
}

// With weights of 0 or 1, distances often tie. With nearly equal ones, only rounding tells the
// outlines apart. The rest take each size of weight.
const weight_ranges = [(0, 1), (50_000, 50_009), (0, 2000), (0, 500_000), (0, 1 << 50)]

test "it agrees with the plain ranking" (seed: Int, size: u8, sieves: u8, count: u8) {
  var rng = random.new(seed)
  sieve_count = 1 + Int(sieves) % 24
  (least, most) = weight_ranges[rng.below(weight_ranges.size)]
  references = random_sheet(edit rng, size, sieve_count, least, most)
  samples = random_sheet(edit rng, 2, sieve_count, least, most)
  expect_agreement(references, samples, 1 + (Int(count) >> rng.below(8)), rng.below(7))
}

test "it agrees at each edge of a block" {
  var rng = random.new(1)
  references = random_sheet(edit rng, each(0, 1, 31, 32, 33, 64, 65, 200), 3, 0, each(3, 1000))
  samples = random_sheet(edit rng, 4, 3, 0, 5)
  expect_agreement(references, samples, each(1, 5, 32, 33, Int.max_value()), each(0, 2))
}

// At this depth there's more than one block of the groups' boxes.
test "it agrees with thousands of cells" {
  var rng = random.new(2)
  references = random_sheet(edit rng, 3000, 2, 0, 1000)
  expect_agreement(references, random_sheet(edit rng, 70, 2, 0, 1000), 5, 11)
}

test "it agrees when a ring takes several steps" {
  var rng = random.new(3)
  references = random_sheet(edit rng, lanes * most_blocks_per_step + 500, 2, 0, each(1, 1000))
  expect_agreement(references, random_sheet(edit rng, 2, 2, 0, 9), each(1, 300, 2000), 1)
}

test "a spare lane isn't taken for a reference" {
  expect ranked_sands(Stack([1]), [[7, 999_993]], [[0, 1]], 3, 0)
    == [[Match { reference: 0, distance: 7 }]]
}

// The first reference, which wins the tie, is exactly at the limit, and may be in the farther cell.
test "a cell that can only tie is still searched" {
  gap = each(1, 7, 1000, 300_000)
  (first, others) = each((500_000 - gap, 500_000 + gap), (500_000 + gap, 500_000 - gap))
  references = List.filled_by(3 * lanes, i => {
    coarse = if i < lanes { first } else { others }
    copy [Nanograms(coarse), Nanograms(1_000_000 - coarse)][..]
  })

  expect ranked_sands(Stack([1]), references, [[1, 1]], 1, 2)
    == [[Match { reference: 0, distance: gap }]]
}

// The first two sieves share a dimension, where the decoys' gaps cancel.
test "the best match is found beyond blocks of references with the sample's own outline" {
  stack = Stack(List.filled_by(9, i => Millimeters.units(1 << (9 - i))))
  var references = List.filled(4 * lanes, coarse_sand(0, 200))
  references.push(coarse_sand(100, 10))
  references.append(List.filled(2 * lanes, coarse_sand(each(0, 900), 0)))
  expect ranked_sands(stack, references, [coarse_sand(100, 0)], 1, each(0, 3))
    == [[Match { reference: 4 * lanes, distance: 10_000 }]]
}

// A kilogram of sand on nine sieves, with the rest of it on the third.
fn coarse_sand(first: Nanograms, second: Nanograms) -> Sand {
  [first, second, 1000 - first - second, 0, 0, 0, 0, 0, 0, 0]
}

test "the largest distance fits in a lane" {
  stack = Stack([Millimeters.units(Int.max_value()), Millimeters.units(1)])
  extremes = sheet_of(stack, [[1, 0, 0], [0, 0, 1]])
  expect ranked(extremes, extremes, 2, 1)[0][1].distance == 64_000_000
  expect_agreement(extremes, extremes, 2, 1)
}

test "each reference is at distance zero from itself, and from its double" (seed: Int) {
  var rng = random.new(seed)
  stack = Stack([4, 1, 0.71, 0.125])
  references = List.filled_by(70, _ => List.filled_by(5, _ => Nanograms(1 + rng.below(1 << 40))))
  doubles = references.map(fractions => fractions.map(weight => Nanograms(2 * weight)))
  expected = List.filled_by(70, i => copy [Match { reference: i, distance: 0 }][..])
  expect ranked_sands(stack, references, references, 1, 2) == expected
  expect ranked_sands(stack, references, doubles, 1, 2) == expected
}

fn made_up_sheet(collection: Collection, count: Count) -> Sheet {
  var text = List<u8>()
  made_up.write(collection, count, 1, line => text.extend(line))
  sheets.parse(text)
}

// The references are merged onto the 4, 1 and 0.063 mm sieves, and then estimated at the samples'.
test "whole curves are used for a class that would measure many estimates" {
  class = made_up_sheet(:samples, 2 * samples_per_trial)
  three = Restacking { stack: Stack([4, 1, 0.063]), method: :merge([2, 6, 19]) }
  paired = Pairing(three.stack, class.stack, true)
  references = paired.for_references().sheet(three.sheet(made_up_sheet(:references, 1500)))
  samples = PackedSheet(paired.for_samples().sheet(class))
  var library = Library(PackedSheet(references), 1)

  // One sample can't repay the cost.
  var one = copy samples
  one.keep_named("student-001")
  library.prepare_for(one, 1)
  expect library.filter is :outlines_alone

  library.prepare_for(samples, 1)
  expect library.filter is :whole_curves(_)
}

test "they aren't used where outlines do well" {
  var library = Library(PackedSheet(made_up_sheet(:references, 1500)), 1)
  library.prepare_for(PackedSheet(made_up_sheet(:samples, 2 * samples_per_trial)), 1)
  expect library.filter is :outlines_alone
}
