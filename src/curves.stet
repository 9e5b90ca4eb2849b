// Cumulative grain-size curves, and the earth mover's distance between two of them.
import ./sieves { Span, Stack, max_span }

pub type Nanograms = Int where it >= 0

// What stayed on each sieve, coarsest first, and then what fell through to the pan.
pub type Weights { pub readonly fractions: List<Nanograms>, pub readonly total: Int }
  claim @total == @fractions.sum() and @total > 0

pub table WeightsError | message: Str {
  no_sand              | "every weight is zero"
  too_heavy            | "the weights add up to more than 9,000 tonnes"
}

pub fn Weights.new(take fractions: List<Nanograms>) -> Weights {
  claim succeeds == (0 < (old fractions).sum() <= Int.max_value())
  claim if succeeds { result.fractions == old fractions }

  var total = 0
  for fraction in fractions {
    total = total.checked_add(fraction) else fail WeightsError.too_heavy
  }

  if total == 0 { fail WeightsError.no_sand }
  Weights { fractions, total }
}

// The weight that's coarser than a sieve. One past the last sieve, it's the total.
pub spec fn Weights.coarser(self, sieve: Int) -> Int {
  claim 0 <= result <= @total

  if 0 <= sieve < @fractions.size { @fractions[..sieve + 1].sum() } else { 0 }
}

// Whether each of its weights is `factor` times the other's.
pub spec fn Weights.is_multiple_of(self, other: Weights, factor: Int) -> Bool {
  factor > 0
    and @fractions.size == other.fractions.size
    and every i in 0..@fractions.size { @fractions[i] == factor * other.fractions[i] }
}

// The weight that's coarser than each sieve, and then the total.
pub fn Weights.running_totals(self) -> List<Nanograms> {
  claim result.size == @fractions.size and every i, total in result { total == @coarser(i) }

  var totals = List<Nanograms>(), coarser = 0
  totals.reserve(@fractions.size)
  for fraction in @fractions {
    coarser += fraction
    totals.push(coarser)
  }

  totals
}

// `coarser` has the weight that's coarser than each sieve.
pub fn from_running_totals(coarser: [Nanograms], total: Nanograms) -> Weights {
  claim result.total == total and result.fractions.size == coarser.size + 1
  claim every i, weight in coarser { result.coarser(i) == weight }

  var fractions = List<Nanograms>(), above = 0
  fractions.reserve(coarser.size + 1)
  for i, weight in coarser {
    invariant above == fractions.sum() and fractions.size == i
    invariant every j in 0..i { fractions[..j + 1].sum() == coarser[j] }

    fractions.push(weight - above)
    above = weight
  }

  fractions.push(total - above)
  Weights(fractions) catch _ { panic("the total is more than zero") }
}

// For each sieve, the area under the cumulative curve across that sieve's width: the share of the
// sand that's coarser than the sieve, times the width, rounded down to a millionth of a phi. With
// the spacing built in, comparing two curves takes no multiplication.
pub data Curve { areas: List<Span> } where areas.sum() <= max_span

pub fn Curve.new(stack: Stack, weights: Weights) -> Curve {
  require weights.fractions.size == stack.sieves.size + 1
  claim never panics
  claim result.areas.size == stack.sieves.size
  claim every i in 0..stack.sieves.size {
    result.areas[i] == area(stack.sieves[i].width, weights.fractions, i)
  }

  var areas = List<Span>(), coarser = 0
  areas.reserve(stack.sieves.size)
  for i, sieve in stack.sieves {
    invariant coarser == weights.fractions[..i].sum()
    invariant areas.sum() <= stack.sieves[..i].sum(each => each.width)

    coarser += weights.fractions[i]
    areas.push(
      coarser.mul_div(sieve.width, weights.total, :floor) else panic("a share is at most 1")
    )
  }

  Curve { areas }
}

spec fn area(width: Int, fractions: [Nanograms], sieve: Int) -> Int {
  if 0 <= sieve < fractions.size and fractions.sum() > 0 {
    fractions[..sieve + 1].sum() * width / fractions.sum()
  } else {
    0
  }
}

// The areas of the curve for these weights, on sieves of these widths.
pub spec fn areas_of(widths: [Span], fractions: [Nanograms]) -> [Int] {
  range_list(0, widths.size).map(i => area(widths[i], fractions, i))
}

// The earth mover's distance, in millionths of a phi. It's the area between the two curves.
pub fn distance(a: Curve, b: Curve) -> Int {
  require a.areas.size == b.areas.size
  claim never panics
  claim (result == 0) == (a == b)
  claim result == range_list(0, a.areas.size).sum(i => (a.areas[i] - b.areas[i]).abs())
  claim result == apart(a.areas, b.areas)

  var total = 0
  for i, area_of_a in a.areas {
    invariant 0 <= total <= a.areas[..i].sum() + b.areas[..i].sum()

    total += (area_of_a - b.areas[i]).abs()
  }

  total
}

// The same, for proofs about any two lists of areas.
pub spec fn apart(a: [Int], b: [Int]) -> Int {
  opaque

  claim result >= 0

  range_list(0, min(a.size, b.size)).sum(i => (a[i] - b[i]).abs())
}

// Each sieve's part of the distance. It's positive where more of `a` is coarser than that sieve.
pub fn gaps(a: Curve, b: Curve) -> List<Int> {
  require a.areas.size == b.areas.size
  claim result.sum(gap => gap.abs()) == distance(a, b)

  List.filled_by(a.areas.size, i => a.areas[i] - b.areas[i])
}

pub proof fn running_total_scales(light: Weights, heavy: Weights, factor: Int, sieve: Int) {
  require heavy.is_multiple_of(light, factor)
  claim heavy.total == factor * light.total
  claim heavy.coarser(sieve) == factor * light.coarser(sieve)

  sum_scales(light.fractions, heavy.fractions, factor)
}

// Two sands have the same curve if the same share of each is coarser than every sieve.
pub proof fn equal_shares_make_one_curve(stack: Stack, a: Weights, b: Weights) {
  require a.fractions.size == stack.sieves.size + 1, b.fractions.size == a.fractions.size
  require every i in 0..stack.sieves.size { a.coarser(i) * b.total == b.coarser(i) * a.total }
  claim Curve(stack, a) == Curve(stack, b)

  prove every i in 0..stack.sieves.size {
    area(stack.sieves[i].width, a.fractions, i) == area(stack.sieves[i].width, b.fractions, i)
  } by {
    equal_shares_make_one_area(a.coarser(i), a.total, b.coarser(i), b.total, stack.sieves[i].width)
  }
}

// Only proportions count. Doubling is the case where `factor` is 2.
pub proof fn scaling_changes_nothing(stack: Stack, light: Weights, heavy: Weights, factor: Int) {
  require heavy.is_multiple_of(light, factor), light.fractions.size == stack.sieves.size + 1
  claim Curve(stack, heavy) == Curve(stack, light)

  prove every i in 0..stack.sieves.size {
    heavy.coarser(i) * light.total == light.coarser(i) * heavy.total
  } by {
    running_total_scales(light, heavy, factor, i)
  }

  equal_shares_make_one_curve(stack, heavy, light)
}

proof fn equal_shares_make_one_area(a: Int, a_total: Int, b: Int, b_total: Int, width: Int) {
  require a >= 0, b >= 0, a_total > 0, b_total > 0, width >= 0, a * b_total == b * a_total
  claim a * width / a_total == b * width / b_total

  factor_cancels(a * width, a_total, b_total)
  factor_cancels(b * width, b_total, a_total)
}

pub proof fn factor_cancels(dividend: Int, divisor: Int, factor: Int) {
  require dividend >= 0, divisor > 0, factor > 0
  claim dividend * factor / (divisor * factor) == dividend / divisor
}

proof fn sum_scales(light: [Nanograms], heavy: [Nanograms], factor: Int) {
  require heavy.size == light.size
  require every i in 0..light.size { heavy[i] == factor * light[i] }
  claim heavy.sum() == factor * light.sum()

  if light.size > 0 {
    sum_scales(light[..light.size - 1], heavy[..heavy.size - 1], factor)
  }
}
