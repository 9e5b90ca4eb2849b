import random
import ./curves { Curve, Weights }
import ./generated { any_weights }
import ./packed { PackedSheet }
import ./sheets { Sheet, Specimen }
import ./sieves { Millimeters, Stack }

fn curve_of(stack: Stack, weights: Weights) -> List<Area> {
  sheet = PackedSheet(Sheet { stack, specimens: [Specimen { name: "a", kind: none, weights }] })
  var areas: List<Area> = [7]
  fill_curve(edit areas, sheet.record(0), stack.widths())
  areas
}

test "just the lanes within the plain distance are found, ties included" (seed: Int) {
  var rng = random.new(seed)
  sieves = 1 + rng.below(26)
  stack = Stack(List.filled_by(sieves, i => Millimeters.units((sieves - i).pow(3))))
  sample = any_weights(edit rng, sieves)
  references = List.filled_by(lanes, _ => any_weights(edit rng, sieves))

  var block = CurveBlock(sieves)
  for lane in 0..lanes { block.put(lane, curve_of(stack, references[lane])) }

  distances = references.map(each => curves.distance(Curve(stack, sample), Curve(stack, each)))
  limit = max(distances[rng.below(lanes)] - rng.below(2), 0)
  expect block.lanes_within(curve_of(stack, sample), u32(limit))
    == masks.bitmask_x32(k => distances[k] <= limit)
}

test "the largest distance fits in a lane" {
  stack = Stack([Millimeters.units(Int.max_value()), Millimeters.units(1)])
  var block = CurveBlock(2)
  block.put(0, curve_of(stack, Weights([1, 0, 0])))
  finest = curve_of(stack, Weights([0, 0, 1]))
  expect block.lanes_within(finest, 64_000_000) & 1 == 1
  expect block.lanes_within(finest, 63_999_999) & 1 == 0
}
