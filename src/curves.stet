// Cumulative grain-size curves, and the earth mover's distance between two of them.
import ./sieves { Span, Stack, max_span }

pub type Nanograms = Int where it >= 0

// What stayed on each sieve, coarsest first, and then what fell through to the pan.
pub type Weights { pub readonly fractions: List<Nanograms>, pub readonly total: Int }
  claim @total == @fractions.sum() and @total > 0

pub table WeightsError | message: Str {
  no_sand              | "every weight is zero"
  too_heavy            | "the weights add up to more than 9,000 tonnes"
}

pub fn Weights.new(take fractions: List<Nanograms>) -> Weights {
  claim succeeds == (0 < (old fractions).sum() <= Int.max_value())
  claim if succeeds { result.fractions == old fractions }

  var total = 0
  for fraction in fractions {
    total = total.checked_add(fraction) else fail WeightsError.too_heavy
  }

  if total == 0 { fail WeightsError.no_sand }
  Weights { fractions, total }
}

// The weight that's coarser than each sieve, and then the total.
pub fn Weights.running_totals(self) -> List<Nanograms> {
  var totals = copy @fractions
  for i in 1..totals.size { totals[i] += totals[i - 1] }
  totals
}

// `coarser` has the weight that's coarser than each sieve.
pub fn from_running_totals(coarser: [Nanograms], total: Nanograms) -> Weights {
  fractions = List.filled_by(coarser.size + 1, i => {
    Nanograms((coarser.get(i) else total) - if i == 0 { 0 } else { coarser[i - 1] })
  })

  Weights(fractions) catch _ { panic("the total is more than zero") }
}

// For each sieve, the area under the cumulative curve across that sieve's width: the share of the
// sand that's coarser than the sieve, times the width, rounded down to a millionth of a phi. With
// the spacing built in, comparing two curves takes no multiplication.
pub data Curve { areas: List<Span> } where areas.sum() <= max_span

pub fn Curve.new(stack: Stack, weights: Weights) -> Curve {
  require weights.fractions.size == stack.sieves.size + 1
  claim never panics
  claim result.areas.size == stack.sieves.size
  claim every i in 0..stack.sieves.size {
    result.areas[i] == area(stack.sieves[i].width, weights.fractions, i)
  }

  var areas = List<Span>(), coarser = 0
  areas.reserve(stack.sieves.size)
  for i, sieve in stack.sieves {
    invariant coarser == weights.fractions[..i].sum()
    invariant areas.sum() <= stack.sieves[..i].sum(each => each.width)

    coarser += weights.fractions[i]
    areas.push(
      coarser.mul_div(sieve.width, weights.total, :floor) else panic("a share is at most 1")
    )
  }

  Curve { areas }
}

spec fn area(width: Int, fractions: [Nanograms], sieve: Int) -> Int {
  if 0 <= sieve < fractions.size and fractions.sum() > 0 {
    fractions[..sieve + 1].sum() * width / fractions.sum()
  } else {
    0
  }
}

// The areas of the curve for these weights, on sieves of these widths.
pub spec fn areas_of(widths: [Span], fractions: [Nanograms]) -> [Int] {
  range_list(0, widths.size).map(i => area(widths[i], fractions, i))
}

// The earth mover's distance, in millionths of a phi. It's the area between the two curves.
pub fn distance(a: Curve, b: Curve) -> Int {
  require a.areas.size == b.areas.size
  claim never panics
  claim (result == 0) == (a == b)
  claim result == range_list(0, a.areas.size).sum(i => (a.areas[i] - b.areas[i]).abs())
  claim result == apart(a.areas, b.areas)

  var total = 0
  for i, area_of_a in a.areas {
    invariant 0 <= total <= a.areas[..i].sum() + b.areas[..i].sum()

    total += (area_of_a - b.areas[i]).abs()
  }

  total
}

// The same, for proofs about any two lists of areas.
pub spec fn apart(a: [Int], b: [Int]) -> Int {
  opaque

  claim result >= 0

  range_list(0, min(a.size, b.size)).sum(i => (a[i] - b[i]).abs())
}

// Each sieve's part of the distance. It's positive where more of `a` is coarser than that sieve.
pub fn gaps(a: Curve, b: Curve) -> List<Int> {
  require a.areas.size == b.areas.size
  claim result.sum(gap => gap.abs()) == distance(a, b)

  List.filled_by(a.areas.size, i => a.areas[i] - b.areas[i])
}

// Only proportions count. Doubling is the case where `factor` is 2.
pub proof fn scaling_changes_nothing(stack: Stack, light: Weights, heavy: Weights, factor: Int) {
  require factor > 0
  require light.fractions.size == stack.sieves.size + 1
  require heavy.fractions.size == light.fractions.size
  require every i in 0..light.fractions.size { heavy.fractions[i] == factor * light.fractions[i] }
  claim Curve(stack, heavy) == Curve(stack, light)

  prove every i in 0..stack.sieves.size {
    area(stack.sieves[i].width, heavy.fractions, i)
      == area(stack.sieves[i].width, light.fractions, i)
  } by {
    sum_scales(light.fractions, heavy.fractions, factor)
    sum_scales(light.fractions[..i + 1], heavy.fractions[..i + 1], factor)
  }
}

proof fn sum_scales(light: [Nanograms], heavy: [Nanograms], factor: Int) {
  require heavy.size == light.size
  require every i in 0..light.size { heavy[i] == factor * light[i] }
  claim heavy.sum() == factor * light.sum()

  if light.size > 0 {
    sum_scales(light[..light.size - 1], heavy[..heavy.size - 1], factor)
  }
}
