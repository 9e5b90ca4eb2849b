import ./sieves { one_phi }

fn between(stack: Stack, a: List<Nanograms>, b: List<Nanograms>) -> Int {
  distance(Curve(stack, Weights(a)), Curve(stack, Weights(b)))
}

test "a curve is the share that's coarser than each sieve, times its width" {
  expect Curve(Stack([2, 1, 0.5]), Weights([1, 1, 0, 2])).areas == [250_000, 500_000, 500_000]
  expect Curve(Stack([8, 1]), Weights([1, 1, 1])).areas == [666_666, 1_333_333]
}

test "halving the size of every grain is a distance of one phi" {
  expect between(Stack([2, 1, 0.5]), [3, 5, 2, 0], [0, 3, 5, 2]) == one_phi
}

test "crossing a widely spaced sieve counts for more" {
  stack = Stack([16, 2, 1, 0.5])
  expect between(stack, [0, 1, 0, 0, 0], [0, 0, 1, 0, 0]) == 2 * one_phi
  expect between(stack, [0, 0, 1, 0, 0], [0, 0, 0, 1, 0]) == one_phi
}

test "sands with the same mean size still differ" {
  expect between(Stack([2, 1]), [1, 0, 1], [0, 1, 0]) == one_phi
}

test "the heaviest sample has the same curve as the lightest" {
  third = Int.max_value() / 3
  expect between(Stack([2, 1]), [third, third, third], [1, 1, 1]) == 0
}

test "weights that have no proportions, or no total, are refused" {
  expect Weights([0, 0]) fails :no_sand
  expect Weights([Int.max_value(), 1]) fails :too_heavy
}

// The middle of a fraction, in phi.
fn middle(openings: [F64], fraction: Int) -> F64 {
  if fraction == 0 { return -openings[0].log2() - 0.5 }
  if fraction == openings.size { return -openings[fraction - 1].log2() + 0.5 }
  -(openings[fraction - 1] * openings[fraction]).sqrt().log2()
}

// A model that draws no curves. It carries sand from one pile to the other, coarsest first, and
// adds up how far each load went.
fn work_to_move(openings: [F64], from: [Nanograms], to: [Nanograms]) -> F64 {
  var supply = from.map(weight => F64(weight) / F64(from.sum()))
  var demand = to.map(weight => F64(weight) / F64(to.sum()))
  var work = 0.0, source = 0, target = 0
  while source < supply.size and target < demand.size {
    load = min(supply[source], demand[target])
    work += load * (middle(openings, source) - middle(openings, target)).abs()
    supply[source] -= load
    demand[target] -= load
    if supply[source] == 0.0 { source += 1 } else { target += 1 }
  }

  work
}

test "the distance is the work of moving the sand" (a: [u16; 7], b: [u16; 7]) {
  from: List<Nanograms> = a.map(weight => Int(weight))
  to: List<Nanograms> = b.map(weight => Int(weight))
  if from.sum() == 0 or to.sum() == 0 { return }

  found = F64(between(Stack([16, 2, 1.4, 0.6, 0.5, 0.063]), from, to))
  expected = work_to_move([16.0, 2.0, 1.4, 0.6, 0.5, 0.063], from, to) * F64(one_phi)

  // Rounding a width and then an area can each cost a millionth of a phi, at each of six sieves.
  expect (found - expected).abs() <= 12.0
}
