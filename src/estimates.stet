// Reads a reference's curve between its own sieves, from straight lines on the phi scale.
//
// Everything here is rounded up, by far less than a curve is later rounded down. So a share that
// should be a round number doesn't end up a millionth of a phi short.
import ./curves { Nanograms, Weights }
import ./sieves { Millimeters }

// A share is in parts of this, whatever its row weighs, so only proportions count.
pub const all_the_sand = 1_000_000_000_000_000_000
pub type Share = Int where 0 <= it <= all_the_sand

pub const all_the_way = 1_000_000_000_000
pub type Way = Int where 0 <= it <= all_the_way

// A point on the phi scale, which is `onward` of the way from one of a file's sieves to the next.
pub data Point { sieve: Size, onward: Way = 0 }

// This doesn't use the sieves' places, which are rounded to a millionth of a phi. Between two close
// sieves, that would move a distance by many millionths.
pub fn way_between(coarser: Millimeters, opening: Millimeters, finer: Millimeters) -> Way {
  require coarser > opening > finer > 0

  way = log_ratio(coarser, opening) / log_ratio(coarser, finer)
  (way * F64(all_the_way)).ceil().to_int(0, all_the_way) else panic("it lies between the two")
}

// It's accurate however close the two are.
fn log_ratio(larger: Millimeters, smaller: Millimeters) -> F64 {
  (F64(larger.units - smaller.units) / F64(smaller.units)).log1p()
}

// The weights that sieves at these points would have held. The points have to be in order.
pub fn estimated(weights: Weights, points: [Point]) -> Weights {
  totals = weights.running_totals()
  shares = points.map(point => {
    above = share(totals[point.sieve], weights.total)
    below = share(totals[point.sieve + 1], weights.total)
    Nanograms(on_line(above, below, point.onward))
  })

  curves.from_running_totals(shares, all_the_sand)
}

fn share(part: Nanograms, total: Int) -> Share {
  require part <= total, total > 0

  all_the_sand.mul_div(part, total, :ceiling) else panic("a share is at most 1")
}

fn on_line(from: Share, to: Share, onward: Way) -> Share {
  require from <= to

  from + ((to - from).mul_div(onward, all_the_way, :ceiling) else panic("a way is at most 1"))
}
