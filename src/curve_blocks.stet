// Whole curves side by side, one in each vector lane, so that a sample can be compared with all of
// them at once. Unlike outlines they give exact distances, but they take far more memory.
import masks
import ./curves { apart }
import ./index { lanes }
import ./packed { Record }
import ./sieves { Span }

pub type Area = u32

// It has a row for each sieve.
pub type CurveBlock { rows: List<[Area; lanes]> }

// The areas in one lane.
pub spec fn CurveBlock.curve(self, lane: Int) -> [Int] {
  if 0 <= lane < lanes { @rows.map(row => Int(row[lane])) } else { [] }
}

pub spec fn as_numbers(areas: [Area]) -> [Int] { areas.map(area => Int(area)) }

// Each lane starts with an area of zero at every sieve.
pub fn CurveBlock.new(sieves: Size) -> CurveBlock {
  CurveBlock { rows: List.filled(sieves, [Area(0); lanes]) }
}

// Replaces `areas` with the record's curve.
pub fn fill_curve(edit areas: List<Area>, record: Record, widths: [Span]) {
  require record.sieves == widths.size
  claim if record.has_shares() { as_numbers(areas) == record.areas(widths) }

  areas.clear()
  total = record.coarser(record.sieves)
  for i, width in widths {
    area = record.coarser(i).mul_div(width, total, :floor) else panic("a share is at most 1")
    areas.push(Area(area))
  }
}

pub fn CurveBlock.put(edit self, lane: masks.Lane32, areas: [Area]) {
  require areas.size == @rows.size
  claim @curve(lane) == as_numbers(areas)
  claim every other in 0..lanes { other == lane or @curve(other) == (old self).curve(other) }

  for i, area in areas { @rows[i][lane] = area }
}

// Returns a bit for each lane whose curve is within `distance` of the one with these areas.
pub inline fn CurveBlock.lanes_within(self, areas: [Area], distance: u32) -> u32 {
  require areas.size == @rows.size
  claim every k in 0..lanes {
    if apart(as_numbers(areas), @curve(k)) <= distance { has_bit(result, k) }
  }

  var sums = [u32(0); lanes]
  for i, area in areas {
    invariant every k in 0..lanes { sums[k] <= apart_before(as_numbers(areas), @curve(k), i) }

    add_gaps(edit sums, @rows[i], area)
  }

  prove every k in 0..lanes { sums[k] <= apart(as_numbers(areas), @curve(k)) }
  masks.bitmask_x32(k => sums[k] <= distance)
}

// No two curves are far enough apart for a sum to wrap, and a guard would undo the vector code.
inline fn add_gaps(edit sums: [u32; lanes], row: [Area; lanes], area: Area) {
  claim every k in 0..lanes { sums[k] <= (old sums)[k] + (Int(area) - row[k]).abs() }

  for k in 0..lanes { sums[k] = sums[k] +% (max(row[k], area) - min(row[k], area)) }
}

// As `apart`, for the sieves before `end`.
spec fn apart_before(a: [Int], b: [Int], end: Int) -> Int {
  range_list(0, min(end, min(a.size, b.size))).sum(i => (a[i] - b[i]).abs())
}
