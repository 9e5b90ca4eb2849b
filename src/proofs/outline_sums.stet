// Why the sums that `add_up` works out are a curve's areas, apart from rounding.
part of outlines

// The width of the sieves in dimension `d` that a fraction is coarser than.
spec fn width_below(widths: [Span], fraction: Int, d: Int) -> Int {
  decreases widths.size - fraction
  claim result >= 0

  if fraction < 0 or fraction >= widths.size { return 0 }
  width_below(widths, fraction + 1, d)
    + if dimension_of(fraction, widths.size) == d { Int(widths[fraction]) } else { 0 }
}

proof fn width_is_split(widths: [Span], fraction: Int, d: Int) {
  require 0 <= fraction <= widths.size
  claim width_below(widths, fraction, d) <= widths[fraction..].sum()
  claim width_below(widths, fraction, d) + in_dimension_before(widths, d, fraction)
    == in_dimension_before(widths, d, widths.size)
  decreases widths.size - fraction

  if fraction < widths.size { width_is_split(widths, fraction + 1, d) }
}

spec fn is_lane(k: Int) -> Bool { 0 <= k < dimensions or k == total_lane }

// What a fraction that was all of the sand would add to lane `k`, in millionths of a phi.
spec fn exact_factor(widths: [Span], fraction: Int, k: Int) -> Int {
  if fraction > widths.size {
    0
  } else if k == total_lane {
    unit_of(widths)
  } else {
    width_below(widths, fraction, k)
  }
}

spec fn are_factors(sums: Sums, widths: [Span], fraction: Int) -> Bool {
  opaque
  every k in 0..8 {
    if is_lane(k) {
      is_factor(sums[k], exact_factor(widths, fraction, k), unit_of(widths))
    }
  }
}

proof fn factors_are_right(sums: Sums, widths: [Span], fraction: Int) {
  require widths.sum() <= max_span,
    0 <= fraction <= widths.size,
    identical(sums[total_lane], F32(1))
  require every d in 0..dimensions {
    width_below(widths, fraction, d) <= Int.max_value()
      and identical(sums[d], F32(F64(width_below(widths, fraction, d)) / F64(unit_of(widths))))
  }

  claim are_factors(sums, widths, fraction)

  prove every d in 0..dimensions {
    is_factor(sums[d], width_below(widths, fraction, d), unit_of(widths))
  } by {
    width_is_split(widths, fraction, d)
    factor_is_near(width_below(widths, fraction, d), unit_of(widths))
  }
}

// Lane `k` of running sum `j`, after `fours` steps.
spec fn Outliner.part_sum(self, values: [F32], j: Int, k: Int, fours: Int) -> F32 {
  if not (0 < fours <= @factors.size and 4 * fours <= values.size and 0 <= j < 4 and 0 <= k < 8) {
    return 0.0
  }

  values[4 * (fours - 1) + j].mul_add(@factors[fours - 1][j][k], @part_sum(values, j, k, fours - 1))
}

spec fn Outliner.whole_sum(self, values: [F32], k: Int) -> F32 {
  fours = @factors.size
  (@part_sum(values, 0, k, fours) + @part_sum(values, 1, k, fours))
    + (@part_sum(values, 2, k, fours) + @part_sum(values, 3, k, fours))
}

// What a fraction adds to lane `k`, in `fine` parts and rounded down.
spec fn exact_term(widths: [Span], fractions: [Nanograms], i: Int, k: Int) -> Int {
  opaque

  claim result >= 0

  if 0 <= i < fractions.size and fractions.sum() > 0 {
    fractions[i] * (exact_factor(widths, i, k) * fine) / fractions.sum()
  } else {
    0
  }
}

spec fn exact_part(widths: [Span], fractions: [Nanograms], j: Int, k: Int, fours: Int) -> Int {
  claim result >= 0

  if fours <= 0 {
    0
  } else {
    exact_part(widths, fractions, j, k, fours - 1)
      + exact_term(widths, fractions, 4 * (fours - 1) + j, k)
  }
}

spec fn exact_sum(widths: [Span], fractions: [Nanograms], k: Int, end: Int) -> Int {
  claim result >= 0

  if end <= 0 {
    0
  } else {
    exact_sum(widths, fractions, k, end - 1) + exact_term(widths, fractions, end - 1, k)
  }
}

proof fn parts_add_up(widths: [Span], fractions: [Nanograms], k: Int, fours: Int) {
  require fours >= 0
  claim exact_sum(widths, fractions, k, 4 * fours)
    == exact_part(widths, fractions, 0, k, fours)
      + exact_part(widths, fractions, 1, k, fours)
      + exact_part(widths, fractions, 2, k, fours)
      + exact_part(widths, fractions, 3, k, fours)

  if fours > 0 { parts_add_up(widths, fractions, k, fours - 1) }
}

proof fn part_is_near(
  outliner: Outliner,
  values: [F32],
  fractions: [Nanograms],
  j: Int,
  k: Int,
  fours: Int,
) {
  require outliner.can_add_up(values, fractions),
    0 <= j < 4,
    is_lane(k),
    0 <= fours <= outliner.factors.size
  require exact_part(outliner.widths, fractions, j, k, fours) <= 1 << 58

  spec scale = scale_for(outliner.unit, fractions.sum())
  claim 1e-10 <= scale <= 3e12
  claim is_near(
    outliner.part_sum(values, j, k, fours),
    scale,
    exact_part(outliner.widths, fractions, j, k, fours),
    fours + 4,
    2.0,
  )

  if fours > 0 {
    part_is_near(outliner, values, fractions, j, k, fours - 1)
    (widths, i, factor) = (outliner.widths, 4 * (fours - 1) + j, outliner.factors[fours - 1][j][k])
    prove i / 4 == fours - 1
      and i % 4 == j
      and are_factors(outliner.factors[i / 4][i % 4], widths, i)
    prove is_factor(factor, exact_factor(widths, i, k), outliner.unit)
    if i < fractions.size {
      term_is_near(fractions[i], fractions.sum(), factor, exact_factor(widths, i, k), outliner.unit)
    }

    term_is_added(
      outliner.part_sum(values, j, k, fours - 1),
      values[i],
      factor,
      scale,
      exact_part(widths, fractions, j, k, fours - 1),
      exact_term(widths, fractions, i, k),
      fours + 3,
    )
  }
}

proof fn sum_is_near(outliner: Outliner, values: [F32], fractions: [Nanograms], k: Int) {
  require outliner.can_add_up(values, fractions), is_lane(k)

  spec exact = exact_sum(outliner.widths, fractions, k, values.size)

  require exact <= 1 << 58

  spec scale = scale_for(outliner.unit, fractions.sum())
  claim is_near(outliner.whole_sum(values, k), scale, exact, outliner.factors.size + 6, 8.0)

  (widths, fours) = (outliner.widths, outliner.factors.size)
  parts_add_up(widths, fractions, k, fours)
  part_is_near(outliner, values, fractions, 0, k, fours)
  part_is_near(outliner, values, fractions, 1, k, fours)
  part_is_near(outliner, values, fractions, 2, k, fours)
  part_is_near(outliner, values, fractions, 3, k, fours)
  (a, b) = (outliner.part_sum(values, 0, k, fours), outliner.part_sum(values, 1, k, fours))
  (c, d) = (outliner.part_sum(values, 2, k, fours), outliner.part_sum(values, 3, k, fours))
  (w, x) = (exact_part(widths, fractions, 0, k, fours), exact_part(widths, fractions, 1, k, fours))
  (y, z) = (exact_part(widths, fractions, 2, k, fours), exact_part(widths, fractions, 3, k, fours))
  sums_are_added(a, b, scale, w, x, fours + 4, 2.0, 4.0)
  sums_are_added(c, d, scale, y, z, fours + 4, 2.0, 4.0)
  sums_are_added(a + b, c + d, scale, w + x, y + z, fours + 5, 4.0, 8.0)
}

// The first fractions' weights times their factors, with no rounding.
spec fn weighted(widths: [Span], fractions: [Nanograms], k: Int, end: Int) -> Int {
  if end <= 0 { return 0 }
  weighted(widths, fractions, k, end - 1)
    + if end <= fractions.size { fractions[end - 1] * exact_factor(widths, end - 1, k) } else { 0 }
}

proof fn terms_are_rounded_down(widths: [Span], fractions: [Nanograms], k: Int, end: Int) {
  require fractions.sum() > 0, end >= 0

  spec sum = exact_sum(widths, fractions, k, end)
  claim fractions.sum() * sum
    <= fine * weighted(widths, fractions, k, end)
    <= fractions.sum() * (sum + end)

  if end > 0 { terms_are_rounded_down(widths, fractions, k, end - 1) }
}

proof fn total_is_weighted(widths: [Span], fractions: [Nanograms], end: Int) {
  require fractions.size == widths.size + 1, end >= 0
  claim weighted(widths, fractions, total_lane, end)
    == fractions[..min(end, fractions.size)].sum() * unit_of(widths)

  if end > 0 { total_is_weighted(widths, fractions, end - 1) }
}

// Adding up by fractions gives the same as adding up the curve by sieves.
proof fn curve_is_weighted(widths: [Span], fractions: [Nanograms], d: Int, end: Int) {
  require fractions.size == widths.size + 1,
    fractions.sum() > 0,
    0 <= d < dimensions,
    0 <= end <= widths.size

  spec total = fractions.sum()
  spec so_far =
    weighted(widths, fractions, d, end) - fractions[..end].sum() * width_below(widths, end, d)
  spec curve = in_dimension_before(curves.areas_of(widths, fractions), d, end)
  spec sieves = in_dimension_before(widths.map(_ => 1), d, end)
  claim total * curve <= so_far <= total * (curve + sieves)
  claim so_far <= total * in_dimension_before(widths, d, end)
  claim 0 <= sieves <= end and 0 <= curve <= in_dimension_before(widths, d, end)

  if end > 0 {
    curve_is_weighted(widths, fractions, d, end - 1)
    (coarser, width, area) =
      (fractions[..end].sum(), widths[end - 1], curves.areas_of(widths, fractions)[end - 1])
    prove coarser == fractions[..end - 1].sum() + fractions[end - 1] and 0 <= coarser <= total
    prove area == coarser * width / total
    earlier = weighted(widths, fractions, d, end - 1)
      - fractions[..end - 1].sum() * width_below(widths, end - 1, d)
    prove so_far
      == earlier + if dimension_of(end - 1, widths.size) == d { coarser * width } else { 0 }
  }
}

proof fn pan_adds_no_area(widths: [Span], fractions: [Nanograms], d: Int, end: Int) {
  require 0 <= d < dimensions, end >= widths.size
  claim weighted(widths, fractions, d, end) == weighted(widths, fractions, d, widths.size)

  if end > widths.size { pan_adds_no_area(widths, fractions, d, end - 1) }
}

proof fn exact_sums_are_right(widths: [Span], fractions: [Nanograms], d: Int, end: Int) {
  require fractions.size == widths.size + 1,
    fractions.sum() > 0,
    0 <= d < dimensions,
    end >= fractions.size

  spec exact = exact_sum(widths, fractions, d, end)
  spec curve = in_dimension(curves.areas_of(widths, fractions), d)
  spec sieves = in_dimension(widths.map(_ => 1), d)
  claim unit_of(widths) * fine - end
    <= exact_sum(widths, fractions, total_lane, end)
    <= unit_of(widths) * fine
  claim curve * fine - end <= exact <= (curve + sieves) * fine
    and exact <= in_dimension(widths, d) * fine
  claim 0 <= sieves <= widths.size and 0 <= curve <= in_dimension(widths, d) <= widths.sum()

  ends_in_dimension(widths)
  ends_in_dimension(widths.map(_ => 1))
  ends_in_dimension(curves.areas_of(widths, fractions))
  width_is_split(widths, 0, d)
  terms_are_rounded_down(widths, fractions, total_lane, end)
  total_is_weighted(widths, fractions, end)
  (total, whole) = (fractions.sum(), exact_sum(widths, fractions, total_lane, end))
  terms_are_rounded_down(widths, fractions, d, end)
  curve_is_weighted(widths, fractions, d, widths.size)
  pan_adds_no_area(widths, fractions, d, end)
  prove total * (curve * fine) <= total * (exact + end)
  prove total * exact <= total * (in_dimension(widths, d) * fine)
}

proof fn dimension_is_close(
  outliner: Outliner,
  values: [F32],
  fractions: [Nanograms],
  outline: Outline,
  d: Int,
) {
  require outliner.can_add_up(values, fractions), 0 <= d < dimensions

  spec sum = outliner.whole_sum(values, d)
  spec total = outliner.whole_sum(values, total_lane)

  require outline[d] == (sum * (1.0 / total)).to_int_clamped(0, 0xffff)

  claim is_close_in(outliner.widths, outline, curves.areas_of(outliner.widths, fractions), d)

  (widths, unit) = (outliner.widths, outliner.unit)
  exact_sums_are_right(widths, fractions, d, values.size)
  sum_is_near(outliner, values, fractions, d)
  sum_is_near(outliner, values, fractions, total_lane)
  (exact, whole) = (
    exact_sum(widths, fractions, d, values.size),
    exact_sum(widths, fractions, total_lane, values.size),
  )
  area_is_near(
    sum,
    total,
    scale_for(unit, fractions.sum()),
    exact,
    whole,
    unit,
    outliner.factors.size + 6,
    drift_of(widths),
  )
  rounded_area_is_close(
    sum * (1.0 / total),
    exact,
    unit,
    in_dimension(curves.areas_of(widths, fractions), d),
    in_dimension(widths.map(_ => 1), d),
    in_dimension(widths, d),
    drift_of(widths),
  )
}
