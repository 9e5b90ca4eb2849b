part of outlines

// As `in_dimension`, for the sieves before `end`.
spec fn in_dimension_before(numbers: [Int], d: Int, end: Int) -> Int {
  if end <= 0 or end > numbers.size { return 0 }
  in_dimension_before(numbers, d, end - 1)
    + if dimension_of(end - 1, numbers.size) == d { numbers[end - 1] } else { 0 }
}

spec fn dimension_of(sieve: Int, count: Int) -> Int {
  opaque

  claim if 0 <= sieve < count { 0 <= result < dimensions }

  sieve * dimensions / max(count, 1)
}

proof fn is_in_dimension(numbers: [Int], d: Int, end: Int) {
  require 0 <= end <= numbers.size
  claim in_dimension_before(numbers, d, end)
    == range_list(0, end)
      .sum(i => if i * dimensions / max(numbers.size, 1) == d { numbers[i] } else { 0 })

  if end > 0 { is_in_dimension(numbers, d, end - 1) }
}

proof fn ends_in_dimension(numbers: [Int]) {
  claim every d in 0..dimensions {
    in_dimension(numbers, d) == in_dimension_before(numbers, d, numbers.size)
  } by {
    is_in_dimension(numbers, d, numbers.size)
  }
}

proof fn dimensions_add_up(numbers: [Int], end: Int) {
  require 0 <= end <= numbers.size
  claim numbers[..end].sum()
    == in_dimension_before(numbers, 0, end)
      + in_dimension_before(numbers, 1, end)
      + in_dimension_before(numbers, 2, end)
      + in_dimension_before(numbers, 3, end)
      + in_dimension_before(numbers, 4, end)

  if end > 0 { dimensions_add_up(numbers, end - 1) }
}

spec fn net_gap(a: [Int], b: [Int], d: Int, end: Int) -> Int {
  (in_dimension_before(a, d, end) - in_dimension_before(b, d, end)).abs()
}

// Gaps of opposite signs can only cancel.
proof fn gaps_cancel(a: [Int], b: [Int], end: Int) {
  require a.size == b.size, 0 <= end <= a.size
  claim net_gap(a, b, 0, end)
      + net_gap(a, b, 1, end)
      + net_gap(a, b, 2, end)
      + net_gap(a, b, 3, end)
      + net_gap(a, b, 4, end)
    <= range_list(0, end).sum(i => (a[i] - b[i]).abs())

  if end > 0 { gaps_cancel(a, b, end - 1) }
}

proof fn one_gap(widths: [Span], a: Outline, b: Outline, own: [Int], other: [Int], d: Int) {
  require is_close(widths, a, own), is_close(widths, b, other), 0 <= d < dimensions

  spec count = widths.size
  claim drift_scale * (
    gap_in(a, b, d) * unit_of(widths) - unit_of(widths) - net_gap(own, other, d, count)
      - in_dimension_before(widths.map(_ => 1), d, count)
  ) < 2 * in_dimension_before(widths, d, count) * drift_of(widths)

  ends_in_dimension(own)
  ends_in_dimension(other)
  ends_in_dimension(widths)
  ends_in_dimension(widths.map(_ => 1))
}

proof fn gaps_add_up(widths: [Span], a: Outline, b: Outline, own: [Int], other: [Int]) {
  require is_close(widths, a, own), is_close(widths, b, other)
  claim 50 * unit_of(widths) * (gap(a, b) - dimensions)
    < 50 * (curves.apart(own, other) + own.size) + unit_of(widths) * drift_of(widths)

  (count, unit, drift) = (widths.size, unit_of(widths), drift_of(widths))
  prove own.size == count and other.size == count
  one_gap(widths, a, b, own, other, 0)
  one_gap(widths, a, b, own, other, 1)
  one_gap(widths, a, b, own, other, 2)
  one_gap(widths, a, b, own, other, 3)
  one_gap(widths, a, b, own, other, 4)
  gaps_cancel(own, other, count)
  dimensions_add_up(widths, count)
  dimensions_add_up(widths.map(_ => 1), count)
  prove widths.map(_ => 1).sum() == count
  total = gap_in(a, b, 0) + gap_in(a, b, 1) + gap_in(a, b, 2) + gap_in(a, b, 3) + gap_in(a, b, 4)
  prove drift_scale * (total * unit - dimensions * unit - curves.apart(own, other) - count)
    < 2 * widths.sum() * drift
  prove widths.sum() * drift <= units_in_span * unit * drift
  prove gap(a, b) * unit <= total * unit
}
