import random
import ./curves { Curve, Nanograms, Weights }
import ./sieves { Millimeters }

fn apart(a: Outline, b: Outline) -> Int {
  List.filled_by(dimensions, d => (Int(a[d]) - Int(b[d])).abs()).sum()
}

test "an outline has the curve's area across each run of sieves" {
  outliner = Outliner(Stack([2, 1]))
  expect outliner.unit == 31
  expect outliner.outline([1, 1, 2]).list().filter(area => area > 0) == [250_000 / 31, 500_000 / 31]
}

// The second sand is the first with some weight moved one way, so no gaps cancel, and only the
// allowance for rounding is left to make the difference.
test "outlines are within the reach of their curves' distance" (seed: Int) {
  var rng = random.new(seed)
  sieves = [1, 2, 7, 20, 300][rng.below(5)]
  step = 1 + rng.below(1_000_000_000)
  stack = Stack(List.filled_by(sieves, i => Millimeters.units((sieves - i) * step)))
  heaviest = 1 << rng.below(50)
  first = List.filled_by(sieves + 1, _ => Nanograms(1 + rng.below(heaviest)))
  var second = copy first
  moved = first[sieves] >> rng.below(20)
  second[sieves] -= moved
  second[rng.below(sieves)] += moved

  outliner = Outliner(stack)
  distance = curves.distance(Curve(stack, Weights(first)), Curve(stack, Weights(second)))
  found = apart(outliner.outline(first), outliner.outline(second))
  expect found <= outliner.reach(distance)
  expect found >= Int(outliner.reach(distance)) - 2 * (dimensions + 2 + sieves / 8)
}
