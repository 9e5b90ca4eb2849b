// A packed record's curve, worked out eight sieves at a time. It's exactly `Curve.new`'s.
part proofs/areas

import ./curves { apart }
import ./floats { floor_of_ratio, is_whole }
import ./packed { Record }
import ./sieves { Span, max_span }

pub const run_size = 8

// A whole number for each of a run of sieves, one in each vector lane. Lanes past the last sieve
// hold zero.
pub type Run = [F64; run_size]

spec fn padded(numbers: [Int], i: Int) -> Int {
  if 0 <= i < numbers.size { numbers[i] } else { 0 }
}

spec fn is_run(values: Run, numbers: [Int], run: Int) -> Bool {
  every k in 0..run_size { is_whole(values[k], padded(numbers, run_size * run + k)) }
}

pub spec fn are_lanes(runs: [Run], numbers: [Int]) -> Bool {
  runs.size == numbers.size.ceil_div(run_size)
    and every run in 0..runs.size { is_run(runs[run], numbers, run) }
}

// The sieves' widths. The areas of a record can be worked out in F64s if its total is at most
// `max_quick_total`.
pub type Widths {
  pub readonly numbers: List<Span>,
  pub readonly runs: List<Run>,
  max_quick_total: Int,
}
  claim are_lanes(@runs, @numbers)
  claim @max_quick_total >= u16.max_value()
  claim every width in @numbers { @max_quick_total * width <= floats.max_dividend }

pub fn Widths.new(numbers: [Span]) -> Widths {
  claim result.numbers == numbers

  var widest = 1
  for number in numbers { widest = max(widest, number) }

  runs = List.filled_by(numbers.size.ceil_div(run_size), run => in_lanes(numbers, run))
  Widths { numbers, runs, max_quick_total: floats.max_dividend / widest }
}

fn in_lanes(numbers: [Span], run: Size) -> Run {
  claim is_run(result, numbers, run)

  var values = [0.0; run_size]
  for k in 0..run_size { values[k] = F64(numbers.get(run_size * run + k) else 0) }
  values
}

// Whether the record has a curve on these sieves.
pub spec fn Widths.suit(self, record: Record) -> Bool {
  record.sieves == @numbers.size and record.has_shares()
}

// Passes `visit` the number and the areas of each run of eight sieves.
inline fn each_run(record: Record, widths: Widths, visit: fn(Int, Run)) {
  if record.weight_size() == 2 {
    weights = record.bytes[1..1 + 2 * run_size * widths.runs.size]
    inverse = 1.0 / F64(record.coarser(record.sieves))
    for run in 0..widths.runs.size { visit(run, light_run(record, weights, inverse, run, widths)) }
  } else {
    for run in 0..widths.runs.size { visit(run, heavy_run(record, run, widths)) }
  }
}

inline fn light_run(record: Record, weights: [u8], inverse: F64, run: Size, widths: Widths) -> Run {
  proved require record.bytes.size > 0 and record.weight_size() == 2
  proved require weights.size < record.bytes.size and weights == record.bytes[1..1 + weights.size]
  proved require identical(inverse, 1.0 / F64(record.weight(record.sieves)))
  claim if widths.suit(record) { is_run(result, record.areas(widths.numbers), run) }

  var areas = [0.0; run_size]
  for k in 0..run_size {
    invariant if widths.suit(record) {
      every j in 0..k {
        is_whole(areas[j], padded(record.areas(widths.numbers), run_size * run + j))
      }
    }

    weight = weights.load_le16(2 * (run_size * run + k))
    areas[k] = floor_of_ratio(F64(Int(weight)) * widths.runs[run][k], inverse)
    proof lane_is_exact(record, widths, run, k, weight)
  }

  areas
}

simd fn heavy_run(record: Record, run: Size, widths: Widths) -> Run {
  proved require run < widths.runs.size
  claim if widths.suit(record) { is_run(result, record.areas(widths.numbers), run) }

  var areas = [0.0; run_size]
  total = record.coarser(record.sieves)
  if record.weight_size() == 4 and total <= widths.max_quick_total {
    weights = record.bytes[1 + 4 * run_size * run..][..4 * run_size]
    inverse = 1.0 / F64(total)
    for k in 0..run_size {
      weight = weights.load_le32(4 * k)
      areas[k] = floor_of_ratio(F64(Int(weight)) * widths.runs[run][k], inverse)
      proof lane_is_exact(record, widths, run, k, weight)
    }
  } else {
    for k in 0..min(run_size, record.sieves - run_size * run) {
      sieve = run_size * run + k
      area = record.coarser(sieve).mul_div(widths.numbers[sieve], total, :floor)
      areas[k] = F64(area else panic("a share is at most 1"))
    }
  }

  areas
}

pub inline fn fill(edit areas: [Run], record: Record, widths: Widths) {
  require areas.size == widths.runs.size
  claim if widths.suit(record) { are_lanes(areas, record.areas(widths.numbers)) }

  spec var done = 0
  each_run(record, widths, (run, found) => {
    invariant if widths.suit(record) {
      every before in 0..done { is_run(areas[before], record.areas(widths.numbers), before) }
    }

    areas[run] = found
    spec done += 1
  })
}

// The distance from a record's curve to the one that `fill` put in `areas`, which is `own`'s.
pub inline fn distance(
  areas: [Run],
  own: ProofOnly<List<Int>>,
  record: Record,
  widths: Widths,
) -> Int {
  require areas.size == widths.runs.size
  spec other = record.areas(widths.numbers)
  spec is_usable = widths.suit(record)
    and are_lanes(areas, own)
    and own.size == other.size
    and apart(own, other) <= max_span
  claim if is_usable { result == apart(own, other) }

  var sums = [0.0; run_size]
  spec var done = 0
  each_run(record, widths, (run, found) => {
    // Each lane has exactly the sum of its own sieves' gaps so far.
    invariant if is_usable { are_lane_sums(sums, own, other, done) }

    spec before = sums
    add_gaps(edit sums, areas[run], found)
    prove if is_usable { are_lane_sums(sums, own, other, run + 1) } by {
      gaps_are_added(before, sums, areas[run], found, own, other, run)
    }

    spec done += 1
  })

  prove if is_usable { add_lanes(sums).to_int() == apart(own, other) } by {
    lanes_are_added(sums, own, other, areas.size)
  }

  add_lanes(sums).to_int() else panic("a distance is whole")
}

inline fn add_gaps(edit sums: Run, a: Run, b: Run) {
  claim every k in 0..run_size { identical(sums[k], (old sums)[k] + (a[k] - b[k]).abs()) }

  for k in 0..run_size { sums[k] += (a[k] - b[k]).abs() }
}

inline fn add_lanes(sums: Run) -> F64 {
  var halves = [0.0; run_size / 2]
  for k in 0..run_size / 2 { halves[k] = sums[k] + sums[k + run_size / 2] }
  (halves[0] + halves[2]) + (halves[1] + halves[3])
}
