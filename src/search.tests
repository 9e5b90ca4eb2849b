import random { Rng }
import ./curves { Weights }
import ./sieves { Stack, max_span }

fn expect_agreement(references: [Curve], samples: [Curve], count: Count) {
  expect rank_all(references, samples, count) == ranking.rank_all(references, samples, count)
}

fn random_curves(edit rng: Rng, count: Size, sieves: Size, largest_area: Int) -> List<Curve> {
  List.filled_by(count, _ => Curve {
    areas: List.filled_by(sieves, _ => rng.between(0, largest_area)),
  })
}

// With areas of at most 2, nearly every distance is a tie.
test "it agrees with the plain ranking" (
  seed: Int,
  size: u8,
  sieves: u8,
  count: u8,
  has_ties: Bool,
) {
  var rng = random.new(seed)
  sieve_count = 1 + Int(sieves) % 24
  largest_area = if has_ties { 2 } else { max_span / sieve_count }
  references = random_curves(edit rng, size, sieve_count, largest_area)
  samples = random_curves(edit rng, 2, sieve_count, largest_area)
  expect_agreement(references, samples, 1 + Int(count))
}

test "it agrees at each edge of a block" {
  var rng = random.new(1)
  references = random_curves(edit rng, each(0, 1, 31, 32, 33, 64, 65, 200), 3, each(0, 3, 1000))
  expect_agreement(
    references,
    random_curves(edit rng, 4, 3, 5),
    each(1, 5, 32, 33, Int.max_value()),
  )
}

test "a spare lane's zeros aren't taken for a reference" {
  expect rank_all([Curve { areas: [7] }], [Curve { areas: [0] }], 3)
    == [[Match { reference: 0, distance: 7 }]]
}

// On one sieve, a distance is just the gap between totals. So the first reference, which wins the
// tie, is in a block that's exactly at the limit.
test "a block that can only tie is still searched" {
  (first, others) = each((4, 6), (6, 4))
  references =
    List.filled_by(3 * lanes, i => Curve { areas: [if i < lanes { first } else { others }] })
  expect rank_all(references, [Curve { areas: [5] }], 1) == [[Match { reference: 0, distance: 1 }]]
}

test "the best match is found beyond blocks of references with the sample's own mean" {
  var references = List.filled(4 * lanes, Curve { areas: [0, 200] })
  references.push(Curve { areas: [each(90, 110), 100] })
  references.append(List.filled(2 * lanes, Curve { areas: [each(0, 900), 0] }))
  expect rank_all(references, [Curve { areas: [100, 100] }], 1)
    == [[Match { reference: 4 * lanes, distance: 10 }]]
}

test "the largest distance fits in a lane" {
  extremes = [Curve { areas: [max_span, 0] }, Curve { areas: [0, max_span] }]
  expect rank_all(extremes, extremes, 2)[0][1].distance == 2 * max_span
  expect_agreement(extremes, extremes, 2)
}

test "each reference is at distance zero from itself, and from its double" (seed: Int) {
  var rng = random.new(seed)
  stack = Stack([4, 1, 0.71, 0.125])
  weights =
    List.filled_by(70, _ => List.filled_by(5, _ => curves.Nanograms(1 + rng.below(1 << 40))))
  references = weights.map(fractions => Curve(stack, Weights(fractions)))
  doubles = weights.map(fractions => Curve(stack, Weights(fractions.map(weight => 2 * weight))))
  expected = List.filled_by(70, i => copy [Match { reference: i, distance: 0 }][..])
  expect rank_all(references, references, 1) == expected
  expect rank_all(references, doubles, 1) == expected
}
