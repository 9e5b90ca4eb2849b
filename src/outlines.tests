import random
import ./curves { Curve, Nanograms, Weights }
import ./sieves { Millimeters }

fn apart(a: Outline, b: Outline) -> Int {
  List.filled_by(dimensions, d => (Int(a[d]) - Int(b[d])).abs()).sum()
}

// How far apart two sands' outlines are, and how far `reach` says that they can be.
fn apart_and_reach(stack: Stack, first: List<Nanograms>, second: List<Nanograms>) -> (Int, Int) {
  outliner = Outliner(stack)
  distance = curves.distance(Curve(stack, Weights(first)), Curve(stack, Weights(second)))
  (apart(outliner.outline(first), outliner.outline(second)), outliner.reach(distance))
}

test "an outline has the curve's area across each run of sieves" {
  outliner = Outliner(Stack([2, 1]))
  expect outliner.unit == 31
  expect outliner.outline([1, 1, 2]).list().filter(area => area > 0) == [250_000 / 31, 500_000 / 31]
}

// The second sand is the first with some weight moved one way, so no gaps cancel, and only the
// allowance for rounding is left to make the difference.
test "outlines are within the reach of their curves' distance" (seed: Int) {
  var rng = random.new(seed)
  sieves = [1, 2, 7, 20, 300][rng.below(5)]
  step = 1 + rng.below(1_000_000_000)
  stack = Stack(List.filled_by(sieves, i => Millimeters.units((sieves - i) * step)))
  heaviest = 1 << rng.below(50)
  first = List.filled_by(sieves + 1, _ => Nanograms(1 + rng.below(heaviest)))
  var second = copy first
  moved = first[sieves] >> rng.below(20)
  second[sieves] -= moved
  second[rng.below(sieves)] += moved

  (found, reach) = apart_and_reach(stack, first, second)
  expect found <= reach
  expect found >= reach - 2 * (dimensions + 2 + sieves / 8)
}

// Each of the next three makes one kind of rounding as bad as it can be.
test "the reach allows for areas that are just on each side of a unit, in every dimension" {
  stack = Stack([16, 8, 4, 2, 1])
  unit = Outliner(stack).unit
  sand = [1000 * unit - 3, unit, unit, unit, unit, 1_000_000 - 1004 * unit + 3]
  shifted = [sand[0] + 6, unit, unit, unit, unit, sand[5] - 6]
  (found, reach) =
    apart_and_reach(stack, sand.map(n => Nanograms(n)), shifted.map(n => Nanograms(n)))
  expect found == dimensions
  expect found <= reach
}

// The inner sieves are a millionth of a phi wide, so both curves are rounded down to zero there.
test "the reach allows for curves that are the same only by rounding" {
  stack = Stack(List.filled_by(600, i => Millimeters.units(1_000_000_000_000 - 700_000 * i)))
  var first = List.filled(601, Nanograms(0)), second = copy first
  first[599] = 1
  (second[1], second[599]) = (99, 1)
  (found, reach) = apart_and_reach(stack, first, second)
  expect found >= 30
  expect found <= reach
}

// There are four running sums. Added to 2^30 in an F32, each 64 is lost, and each 65 counts as 128.
test "the reach allows for sums that are rounded the same way at every sieve" {
  sieves = 20_000
  stack = Stack(List.filled_by(sieves, i => Millimeters.units(Int((62.0 - F64(i) / 400.0).exp2()))))
  first = List.filled_by(sieves + 1, i => Nanograms(if i < 4 { 1 << 30 } else { 64 }))
  second = List.filled_by(sieves + 1, i => Nanograms(if i < 4 { 1 << 30 } else { 65 }))
  (found, reach) = apart_and_reach(stack, first, second)
  expect found >= 35
  expect found <= reach
}
