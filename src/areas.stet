// A packed record's curve, worked out eight sieves at a time. It's exactly `Curve.new`'s.
import ./packed { Record }
import ./sieves { Stack }

pub const lanes = 8

// A whole number for each of eight sieves. Lanes past the last sieve hold zero.
pub type Lanes = [F64; lanes]

// `floor_of_ratio` is exact below this total.
pub const max_quick_total = 1 << 24

pub fn in_lanes(numbers: [Int]) -> List<Lanes> {
  var runs = List.filled(numbers.size.ceil_div(lanes), [0.0; lanes])
  for i, number in numbers { runs[i / lanes][i % lanes] = F64(number) }
  runs
}

pub fn widths(stack: Stack) -> List<Lanes> { in_lanes(stack.sieves.map(sieve => Int(sieve.width))) }

// Divides one whole number by another, given the other's inverse. Adding a half to the dividend
// puts the quotient at least 1 / (2 * divisor) from a whole number, and the two roundings move it
// by less than that if the quotient times the divisor is below 2^51.
pub inline fn floor_of_ratio(dividend: F64, inverse: F64) -> F64 {
  dividend.mul_add(inverse, 0.5 * inverse).floor()
}

// Passes `visit` the number and the areas of each run of eight sieves.
inline fn each_run(record: Record, widths: [Lanes], visit: fn(Int, Lanes)) {
  var areas = [0.0; lanes]
  if record.weight_size() == 2 {
    weights = record.bytes[1..1 + 2 * lanes * widths.size]
    inverse = 1.0 / F64(record.bytes.load_le16(1 + 2 * record.sieves))
    for run, width in widths {
      for k in 0..lanes {
        areas[k] = floor_of_ratio(F64(weights.load_le16(2 * (lanes * run + k))) * width[k], inverse)
      }

      visit(run, areas)
    }
  } else {
    for run, width in widths { visit(run, heavy_run(record, run, width)) }
  }
}

simd fn heavy_run(record: Record, run: Size, widths: Lanes) -> Lanes {
  var areas = [0.0; lanes]
  total = record.coarser(record.sieves)
  if record.weight_size() == 4 and total < max_quick_total {
    weights = record.bytes[1 + 4 * lanes * run..][..4 * lanes]
    inverse = 1.0 / F64(total)
    for k in 0..lanes {
      areas[k] = floor_of_ratio(F64(weights.load_le32(4 * k)) * widths[k], inverse)
    }
  } else {
    for k in 0..min(lanes, record.sieves - lanes * run) {
      width = widths[k].to_int() else panic("a width is a whole number")
      area = record.coarser(lanes * run + k).mul_div(width, total, :floor)
      areas[k] = F64(area else panic("a share is at most 1"))
    }
  }

  areas
}

pub inline fn fill(edit areas: [Lanes], record: Record, widths: [Lanes]) {
  require areas.size == widths.size

  each_run(record, widths, (run, found) => { areas[run] = found })
}

// The distance from a record's curve to one with these areas. The sums are of whole numbers below
// 2^53, so they're exact in any order.
pub inline fn distance(areas: [Lanes], record: Record, widths: [Lanes]) -> Int {
  require areas.size == widths.size

  var sums = [0.0; lanes], halves = [0.0; lanes / 2]
  each_run(record, widths, (run, found) => {
    for k in 0..lanes { sums[k] += (found[k] - areas[run][k]).abs() }
  })

  for k in 0..lanes / 2 { halves[k] = sums[k] + sums[k + lanes / 2] }
  ((halves[0] + halves[2]) + (halves[1] + halves[3])).to_int() else panic("a distance is whole")
}
