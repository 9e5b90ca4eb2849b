// A curve's outline is a few small numbers, from which most references can be ruled out.
//
// The sieves are split into `dimensions` runs of neighbors, and the outline has the curve's area
// across each run. Gaps of opposite signs cancel within a run, so two outlines are never farther
// apart than their curves, except by rounding. `Outliner.reach` allows for that.
part proofs/outlines, proofs/outline_sums, proofs/outline_floats

import ./curves { Nanograms }
import ./sieves { Span, Stack, max_span }

pub const dimensions = 5

pub type Outline = [u16; dimensions]

// A sum for each dimension, and in the last lane the total weight.
pub type Sums = [F32; 8]
pub const total_lane = 7

// The whole stack spans at most this many units, so that a distance between outlines fits a u16.
const units_in_span = 65_000

// `unit` is an outline's unit, in millionths of a phi. `factors` has, for each fraction, what one
// gram of it adds to the sums. They're in fours, and any past the last fraction are zero.
pub type Outliner {
  pub readonly widths: List<Span>,
  unit: Int where it >= 1,
  pub readonly factors: List<[Sums; 4]>,
}
  claim @unit == unit_of(@widths)
  claim @factors.size == @widths.size / 4 + 1
  claim @widths.sum() <= max_span
  claim every i in 0..4 * @factors.size { are_factors(@factors[i / 4][i % 4], @widths, i) }

pub fn Outliner.new(stack: Stack) -> Outliner {
  claim result.widths == stack.widths()

  widths = stack.widths()
  count = widths.size
  unit = widths.sum() / units_in_span + 1
  var factors = List.filled(count / 4 + 1, [[F32(0); 8]; 4]), below = [0; dimensions]

  prove every j in count + 1..4 * factors.size { are_factors(factors[j / 4][j % 4], widths, j) }

  // A fraction is coarser than its own sieve and all those below it.
  for i in reverse 0..count + 1 {
    invariant every d in 0..dimensions { below[d] == width_below(widths, i, d) }

    if i < count { below[i * dimensions / count] += widths[i] }
    sums = factors_for(below, unit)
    proof factors_are_right(sums, widths, i)
    factors[i / 4][i % 4] = sums
  }

  Outliner { widths, unit, factors }
}

fn factors_for(widths: [Int; dimensions], unit: Int) -> Sums {
  claim every d in 0..dimensions { identical(result[d], F32(F64(widths[d]) / F64(unit))) }
  claim identical(result[total_lane], F32(1))

  var sums = [F32(0); 8]
  for d in 0..dimensions { sums[d] = F32(F64(widths[d]) / F64(unit)) }
  sums[total_lane] = 1.0
  sums
}

// The proof that an outline is close to its curve covers stacks of up to this many sieves.
pub const max_proved_sieves = 1_000_000

// `fractions` may be in any unit, and can't all be zero.
pub fn Outliner.outline(self, fractions: [Nanograms]) -> Outline {
  require fractions.size == @widths.size + 1
  spec is_usable = 0 < fractions.sum() <= Int.max_value() and @widths.size <= max_proved_sieves
  claim if is_usable {
    is_close(@widths, result, curves.areas_of(@widths, fractions))
  }

  values = List.filled_by(4 * @factors.size, i => F32(fractions.get(i) else 0))
  outline = from_sums(@add_up(values))
  prove if is_usable {
    is_close(@widths, outline, curves.areas_of(@widths, fractions))
  } by {
    @gives_a_close_outline(values, fractions)
  }

  outline
}

// The outline of what `add_up` returns is close to the fractions' curve, whatever weights follow
// them in `values`.
pub proof fn Outliner.gives_a_close_outline(self, values: [F32], fractions: [Nanograms]) {
  require @can_add_up(values, fractions)
  claim is_close(@widths, from_sums(@add_up(values)), curves.areas_of(@widths, fractions))

  sums = @add_up(values)
  prove every d in 0..dimensions {
    is_close_in(@widths, from_sums(sums), curves.areas_of(@widths, fractions), d)
  } by {
    dimension_is_close(self, values, fractions, from_sums(sums), d)
  }
}

spec fn Outliner.can_add_up(self, values: [F32], fractions: [Nanograms]) -> Bool {
  @widths.size <= max_proved_sieves
    and fractions.size == @widths.size + 1
    and 0 < fractions.sum() <= Int.max_value()
    and values.size == 4 * @factors.size
    and every i, value in values {
      if i < fractions.size {
        fractions[i] <= Int.max_value() and identical(value, F32(fractions[i]))
      } else {
        0.0 <= value <= 2e19
      }
    }
}

// `values` has the fractions, and then any other weights up to a multiple of four.
pub inline fn Outliner.add_up(self, values: [F32]) -> Sums {
  require values.size == 4 * @factors.size
  claim every k in 0..8 { identical(result[k], @whole_sum(values, k)) }

  var parts = [[F32(0); 8]; 4]
  for i, four in @factors {
    invariant every j in 0..4 {
      every k in 0..8 { identical(parts[j][k], @part_sum(values, j, k, i)) }
    }

    for j in 0..4 { add_products(edit parts[j], values[4 * i + j], four[j]) }
  }

  var sums = [F32(0); 8]
  for k in 0..8 {
    sums[k] = (parts[0][k] + parts[1][k]) + (parts[2][k] + parts[3][k])
  }

  sums
}

inline fn add_products(edit sums: Sums, value: F32, factors: Sums) {
  claim every k in 0..8 { identical(sums[k], value.mul_add(factors[k], (old sums)[k])) }

  for k in 0..8 { sums[k] = value.mul_add(factors[k], sums[k]) }
}

// The clamp only matters with so many sieves that rounding adds up. It can't move two outlines
// farther apart.
pub inline fn from_sums(sums: Sums) -> Outline {
  claim every d in 0..dimensions {
    result[d] == (sums[d] * (1.0 / sums[total_lane])).to_int_clamped(0, 0xffff)
  }

  scale = 1.0 / sums[total_lane]
  var areas = [u16(0); 8], outline = [u16(0); dimensions]
  for k in 0..8 { areas[k] = u16((sums[k] * scale).to_int_clamped(0, 0xffff)) }
  for d in 0..dimensions { outline[d] = areas[d] }
  outline
}

// The sum of the numbers that belong to the sieves in dimension `d`.
spec fn in_dimension(numbers: [Int], d: Int) -> Int {
  opaque
  range_list(0, numbers.size)
    .sum(i => if i * dimensions / max(numbers.size, 1) == d { numbers[i] } else { 0 })
}

spec fn unit_of(widths: [Span]) -> Int {
  claim result >= 1

  widths.sum() / units_in_span + 1
}

// F32 arithmetic may move an area by this many parts in `drift_scale` of its dimension's width.
spec fn drift_of(widths: [Span]) -> Int { widths.size + 17 }

const drift_scale = 6_500_000

// Whether an outline is right for the curve with these areas. It's rounded down by up to a unit in
// each dimension, and the curve by up to a millionth of a phi at each sieve.
pub spec fn is_close(widths: [Span], outline: Outline, areas: [Int]) -> Bool {
  opaque
  areas.size == widths.size and every d in 0..dimensions { is_close_in(widths, outline, areas, d) }
}

spec fn is_close_in(widths: [Span], outline: Outline, areas: [Int], d: Int) -> Bool {
  require 0 <= d < dimensions

  excess = outline[d] * unit_of(widths) - in_dimension(areas, d)
  drift = in_dimension(widths, d) * drift_of(widths)
  sieves = in_dimension(widths.map(_ => 1), d)
  drift_scale * (excess - sieves) <= drift and drift_scale * (-excess - unit_of(widths)) < drift
}

// How far apart two outlines are, as far as a u16 can say.
pub spec fn gap(a: Outline, b: Outline) -> Int {
  opaque

  claim 0 <= result <= 0xffff

  min(
    gap_in(a, b, 0) + gap_in(a, b, 1) + gap_in(a, b, 2) + gap_in(a, b, 3) + gap_in(a, b, 4),
    0xffff,
  )
}

spec fn gap_in(a: Outline, b: Outline, d: Int) -> Int {
  require 0 <= d < dimensions

  (Int(a[d]) - Int(b[d])).abs()
}

// Whether `radius` is enough to take in the outline of each curve within `distance` of a sample's.
pub spec fn is_enough(widths: [Span], radius: Int, distance: Int) -> Bool {
  radius >= 0xffff or 50 * distance <= farthest(widths, radius)
}

// In fiftieths of a millionth of a phi.
spec fn farthest(widths: [Span], radius: Int) -> Int {
  opaque
  unit_of(widths) * (50 * (radius + 1 - dimensions) - drift_of(widths)) - 50 * widths.size
}

// Such a radius really is enough.
pub proof fn is_taken_in(
  widths: [Span],
  a: Outline,
  b: Outline,
  own: [Int],
  other: [Int],
  radius: Int,
) {
  require is_close(widths, a, own), is_close(widths, b, other)
  require is_enough(widths, radius, curves.apart(own, other))
  claim gap(a, b) <= radius

  if radius < 0xffff { gaps_add_up(widths, a, b, own, other) }
}

// If two curves are within `distance` of each other, their outlines are within this many units.
pub fn Outliner.reach(self, distance: Int) -> u16 {
  require distance >= 0
  claim is_enough(@widths, result, distance)

  fractions = @widths.size + 1
  units = (distance + fractions).ceil_div(@unit) + dimensions + 1 + fractions / 32
  u16(min(units, 0xffff))
}
