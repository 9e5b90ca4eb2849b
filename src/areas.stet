// A packed record's curve, worked out eight sieves at a time. It's exactly `Curve.new`'s.
import ./floats { floor_of_ratio }
import ./packed { Record }
import ./sieves { Span }

pub const lanes = 8

// A whole number for each of eight sieves. Lanes past the last sieve hold zero.
pub type Lanes = [F64; lanes]

// The sieves' widths. The areas of a record can be worked out in F64s if its total is at most
// `max_quick_total`.
pub type Widths { pub readonly runs: List<Lanes>, max_quick_total: Int }

pub fn Widths.new(numbers: [Span]) -> Widths {
  var runs = List.filled(numbers.size.ceil_div(lanes), [0.0; lanes]), widest = 1
  for i, number in numbers {
    runs[i / lanes][i % lanes] = F64(number)
    widest = max(widest, number)
  }

  Widths { runs, max_quick_total: floats.max_dividend / widest }
}

// Passes `visit` the number and the areas of each run of eight sieves.
inline fn each_run(record: Record, widths: Widths, visit: fn(Int, Lanes)) {
  var areas = [0.0; lanes]
  if record.weight_size() == 2 {
    weights = record.bytes[1..1 + 2 * lanes * widths.runs.size]
    inverse = 1.0 / F64(record.bytes.load_le16(1 + 2 * record.sieves))
    for run, width in widths.runs {
      for k in 0..lanes {
        areas[k] = floor_of_ratio(F64(weights.load_le16(2 * (lanes * run + k))) * width[k], inverse)
      }

      visit(run, areas)
    }
  } else {
    for run, width in widths.runs {
      visit(run, heavy_run(record, run, width, widths.max_quick_total))
    }
  }
}

simd fn heavy_run(record: Record, run: Size, widths: Lanes, max_quick_total: Int) -> Lanes {
  var areas = [0.0; lanes]
  total = record.coarser(record.sieves)
  if record.weight_size() == 4 and total <= max_quick_total {
    weights = record.bytes[1 + 4 * lanes * run..][..4 * lanes]
    inverse = 1.0 / F64(total)
    for k in 0..lanes {
      areas[k] = floor_of_ratio(F64(weights.load_le32(4 * k)) * widths[k], inverse)
    }
  } else {
    for k in 0..min(lanes, record.sieves - lanes * run) {
      width = widths[k].to_int() else panic("a width is a whole number")
      area = record.coarser(lanes * run + k).mul_div(width, total, :floor)
      areas[k] = F64(area else panic("a share is at most 1"))
    }
  }

  areas
}

pub inline fn fill(edit areas: [Lanes], record: Record, widths: Widths) {
  require areas.size == widths.runs.size

  each_run(record, widths, (run, found) => { areas[run] = found })
}

// The distance from a record's curve to one with these areas. The sums are of whole numbers below
// 2^53, so they're exact in any order.
pub inline fn distance(areas: [Lanes], record: Record, widths: Widths) -> Int {
  require areas.size == widths.runs.size

  var sums = [0.0; lanes], halves = [0.0; lanes / 2]
  each_run(record, widths, (run, found) => {
    for k in 0..lanes { sums[k] += (found[k] - areas[run][k]).abs() }
  })

  for k in 0..lanes / 2 { halves[k] = sums[k] + sums[k + lanes / 2] }
  ((halves[0] + halves[2]) + (halves[1] + halves[3])).to_int() else panic("a distance is whole")
}
