// Reads a reference's curve between its own sieves, from straight lines on the phi scale.
//
// Everything here is rounded up, by far less than a curve is later rounded down. So a share that
// should be a round number doesn't end up a millionth of a phi short.
import ./curves { Nanograms, Weights }
import ./sieves { Millimeters }

// A share is in parts of this, whatever its row weighs, so only proportions count.
pub const all_the_sand = 1_000_000_000_000_000_000
pub type Share = Int where 0 <= it <= all_the_sand

pub const all_the_way = 1_000_000_000_000
pub type Way = Int where 0 <= it <= all_the_way

// A point on the phi scale, which is `onward` of the way from one of a file's sieves to the next.
pub data Point { sieve: Size, onward: Way = 0 }

// This doesn't use the sieves' places, which are rounded to a millionth of a phi. Between two close
// sieves, that would move a distance by many millionths.
pub fn way_between(coarser: Millimeters, opening: Millimeters, finer: Millimeters) -> Way {
  require coarser > opening > finer > 0

  way = log_ratio(coarser, opening) / log_ratio(coarser, finer)
  (way * F64(all_the_way)).ceil().to_int(0, all_the_way) else panic("it lies between the two")
}

// It's accurate however close the two are.
fn log_ratio(larger: Millimeters, smaller: Millimeters) -> F64 {
  (F64(larger.units - smaller.units) / F64(smaller.units)).log1p()
}

// The weights that sieves at these points would have held. The points have to be in order.
pub fn estimated(weights: Weights, points: [Point]) -> Weights {
  claim result.total == all_the_sand and result.fractions.size == points.size + 1
  claim every i, point in points { result.coarser(i) == estimate(weights, point) }

  totals = weights.running_totals()
  shares = points.map(point => {
    above = share(totals[point.sieve], weights.total)
    below = share(totals[point.sieve + 1], weights.total)
    Nanograms(on_line(above, below, point.onward))
  })

  curves.from_running_totals(shares, all_the_sand)
}

fn share(part: Nanograms, total: Int) -> Share {
  require part <= total, total > 0
  claim result == rounded_up(all_the_sand * part, total)

  all_the_sand.mul_div(part, total, :ceiling) else panic("a share is at most 1")
}

fn on_line(from: Share, to: Share, onward: Way) -> Share {
  require from <= to
  claim result == from + rounded_up((to - from) * onward, all_the_way)

  from + ((to - from).mul_div(onward, all_the_way, :ceiling) else panic("a way is at most 1"))
}

spec fn rounded_up(dividend: Int, divisor: Int) -> Int {
  claim if divisor > 0 { dividend <= result * divisor < dividend + divisor }

  if divisor > 0 { dividend.ceil_div(divisor) } else { 0 }
}

// The share that's coarser than a point.
pub spec fn estimate(weights: Weights, point: Point) -> Int {
  above = rounded_up(all_the_sand * weights.coarser(point.sieve), weights.total)
  below = rounded_up(all_the_sand * weights.coarser(point.sieve + 1), weights.total)
  above + rounded_up((below - above) * point.onward, all_the_way)
}

// An estimate is no less than the share above it, and less than one part over the share below it.
// It's on the straight line between them, or less than two parts over.
pub proof fn is_on_the_line(weights: Weights, point: Point) {
  require point.sieve + 1 < weights.fractions.size

  spec found = estimate(weights, point) * weights.total
  spec above = all_the_sand * weights.coarser(point.sieve)
  spec below = all_the_sand * weights.coarser(point.sieve + 1)
  spec line = above * (all_the_way - point.onward) + below * point.onward
  claim above <= found < below + weights.total
  claim line <= found * all_the_way < line + 2 * weights.total * all_the_way

  (from, to) = (rounded_up(above, weights.total), rounded_up(below, weights.total))
  mix_is_near(from * weights.total - above, to * weights.total - below, weights.total, point.onward)
  step = rounded_up((to - from) * point.onward, all_the_way)
  excess = step * all_the_way - (to - from) * point.onward
  prove 0 <= excess * weights.total < all_the_way * weights.total
}

proof fn mix_is_near(a: Int, b: Int, limit: Int, onward: Way) {
  require 0 <= a < limit, 0 <= b < limit
  claim 0 <= a * (all_the_way - onward) + b * onward < limit * all_the_way
}

pub proof fn scaling_changes_nothing(light: Weights, heavy: Weights, factor: Int, point: Point) {
  require heavy.is_multiple_of(light, factor)
  claim estimate(heavy, point) == estimate(light, point)

  curves.running_total_scales(light, heavy, factor, point.sieve)
  curves.running_total_scales(light, heavy, factor, point.sieve + 1)
  factor_cancels_rounding_up(all_the_sand * light.coarser(point.sieve), light.total, factor)
  factor_cancels_rounding_up(all_the_sand * light.coarser(point.sieve + 1), light.total, factor)
}

proof fn factor_cancels_rounding_up(dividend: Int, divisor: Int, factor: Int) {
  require divisor > 0, factor > 0
  claim rounded_up(factor * dividend, factor * divisor) == rounded_up(dividend, divisor)
}
