import random
import ./curves { Curve, Weights }
import ./generated { any_weights }
import ./packed { PackedSheet }
import ./sheets { Sheet, Specimen }
import ./sieves { Millimeters, Stack }

fn expect_plain_answers(stack: Stack, first: Weights, second: Weights) {
  specimens = [first, second].map(weights => Specimen { name: "a", kind: none, weights })
  sheet = PackedSheet(Sheet { stack, specimens })
  addresses = sheet.addresses()
  widths = Widths(stack.widths())
  var areas = copy widths.runs
  fill(edit areas, sheet.record(addresses[0]), widths)

  curve = Curve(stack, first)
  for i in 0..areas.size * run_size {
    expect areas[i / run_size][i % run_size] == F64(curve.areas.get(i) else 0)
  }

  expect distance(areas, proof_only([]), sheet.record(addresses[1]), widths)
    == curves.distance(curve, Curve(stack, second))
}

test "the areas and the distance are the plain ones" (seed: Int) {
  var rng = random.new(seed)
  sieves = 1 + rng.below(26)
  stack = Stack(List.filled_by(sieves, i => Millimeters.units((sieves - i).pow(3))))
  expect_plain_answers(stack, any_weights(edit rng, sieves), any_weights(edit rng, sieves))
}

// Rounding is likeliest to show where an area is large, and is whole or only just not.
test "the widest sieves round as they should, at each size of weight" {
  stack = Stack([Millimeters.units(Int.max_value()), Millimeters.units(1)])
  limit = Widths(stack.widths()).max_quick_total
  total = each(3, 49, 0xffff, 0x10000, limit, limit + 1, 0xff_ffff, 1 << 24, 0xffff_ffff, 1 << 32)
  expect_plain_answers(stack, Weights([total - 1, 1, 0]), Weights([1, total - 2, 1]))
}

test "so do the usual sieves, at the heaviest total that's divided in F64s" {
  stack = Stack([2, 1.4, 1])
  total = Widths(stack.widths()).max_quick_total + each(-1, 0, 1)
  expect_plain_answers(stack, Weights([total - 1, 1, 0, 0]), Weights([1, total - 3, 1, 1]))
}
