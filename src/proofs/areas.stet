part of areas

proof fn lane_is_exact(record: Record, widths: Widths, run: Int, k: Int, weight: Int) {
  require 0 <= run < widths.runs.size, 0 <= k < run_size, 0 <= weight <= u32.max_value()
  require weight == record.weight(run_size * run + k)

  spec total = record.weight(record.sieves)

  require 0 <= total <= min(widths.max_quick_total, u32.max_value())

  claim if widths.suit(record) {
    is_whole(
      floor_of_ratio(F64(weight) * widths.runs[run][k], 1.0 / F64(total)),
      padded(record.areas(widths.numbers), run_size * run + k),
    )
  }

  if widths.suit(record) {
    width = padded(widths.numbers, run_size * run + k)
    floats.share_is_exact(weight, total, widths.runs[run][k], width)
  }
}

spec fn gap_at(a: [Int], b: [Int], i: Int) -> Int { (padded(a, i) - padded(b, i)).abs() }

// What lane `k` has added up after this many runs.
spec fn lane_sum(a: [Int], b: [Int], k: Int, runs: Int) -> Int {
  claim result >= 0

  if runs <= 0 {
    0
  } else {
    lane_sum(a, b, k, runs - 1) + gap_at(a, b, run_size * (runs - 1) + k)
  }
}

spec fn are_lane_sums(sums: Run, a: [Int], b: [Int], runs: Int) -> Bool {
  every k in 0..run_size { is_whole(sums[k], lane_sum(a, b, k, runs)) }
}

spec fn gaps_before(a: [Int], b: [Int], end: Int) -> Int {
  if end <= 0 { 0 } else { gaps_before(a, b, end - 1) + gap_at(a, b, end - 1) }
}

spec fn all_lanes(a: [Int], b: [Int], runs: Int) -> Int {
  lane_sum(a, b, 0, runs)
    + lane_sum(a, b, 1, runs)
    + lane_sum(a, b, 2, runs)
    + lane_sum(a, b, 3, runs)
    + lane_sum(a, b, 4, runs)
    + lane_sum(a, b, 5, runs)
    + lane_sum(a, b, 6, runs)
    + lane_sum(a, b, 7, runs)
}

proof fn lanes_cover_the_gaps(a: [Int], b: [Int], runs: Int) {
  require runs >= 0
  claim all_lanes(a, b, runs) == gaps_before(a, b, run_size * runs)

  if runs > 0 { lanes_cover_the_gaps(a, b, runs - 1) }
}

proof fn gaps_add_up(a: [Int], b: [Int], end: Int) {
  require a.size == b.size, end >= 0
  claim gaps_before(a, b, end) == range_list(0, min(end, a.size)).sum(i => (a[i] - b[i]).abs())

  if end > 0 { gaps_add_up(a, b, end - 1) }
}

proof fn lanes_add_up(a: [Int], b: [Int], runs: Int) {
  require a.size == b.size, runs >= 0
  claim all_lanes(a, b, runs) <= apart(a, b)
  claim if run_size * runs >= a.size { all_lanes(a, b, runs) == apart(a, b) }

  lanes_cover_the_gaps(a, b, runs)
  gaps_add_up(a, b, run_size * runs)
}

proof fn gaps_are_added(
  before: Run,
  after: Run,
  own: Run,
  other: Run,
  a: [Int],
  b: [Int],
  run: Int,
) {
  require a.size == b.size, apart(a, b) <= max_span, run >= 0
  require are_lane_sums(before, a, b, run), is_run(own, a, run), is_run(other, b, run)
  require every k in 0..run_size { identical(after[k], before[k] + (own[k] - other[k]).abs()) }
  claim are_lane_sums(after, a, b, run + 1)

  lanes_add_up(a, b, run + 1)
  prove every k in 0..run_size { is_whole(after[k], lane_sum(a, b, k, run + 1)) } by {
    sieve = run_size * run + k
    floats.gap_is_exact(own[k], other[k], padded(a, sieve), padded(b, sieve))
    floats.sum_is_exact(
      before[k],
      (own[k] - other[k]).abs(),
      lane_sum(a, b, k, run),
      gap_at(a, b, sieve),
    )
  }
}

proof fn lanes_are_added(sums: Run, a: [Int], b: [Int], runs: Int) {
  require a.size == b.size, apart(a, b) <= max_span, run_size * runs >= a.size
  require are_lane_sums(sums, a, b, runs)
  claim add_lanes(sums).to_int() == apart(a, b)

  lanes_add_up(a, b, runs)
  n = range_list(0, run_size).map(k => lane_sum(a, b, k, runs))
  (s, t, u, v) = (sums[0] + sums[4], sums[1] + sums[5], sums[2] + sums[6], sums[3] + sums[7])
  floats.sum_is_exact(sums[0], sums[4], n[0], n[4])
  floats.sum_is_exact(sums[1], sums[5], n[1], n[5])
  floats.sum_is_exact(sums[2], sums[6], n[2], n[6])
  floats.sum_is_exact(sums[3], sums[7], n[3], n[7])
  floats.sum_is_exact(t, v, n[1] + n[5], n[3] + n[7])
  floats.converts_exactly((s + u) + (t + v), apart(a, b))
}
