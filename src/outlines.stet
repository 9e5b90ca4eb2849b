// A curve's outline is a few small numbers, from which most references can be ruled out.
//
// The sieves are split into `dimensions` runs of neighbors, and the outline has the curve's area
// across each run. Gaps of opposite signs cancel within a run, so two outlines are never farther
// apart than their curves, except by rounding. `Outliner.reach` allows for that.
import ./sieves { Stack }

pub const dimensions = 5

pub type Outline = [u16; dimensions]

// A sum for each dimension, and in the last lane the total weight.
pub type Sums = [F32; 8]
pub const total_lane = 7

// The whole stack spans at most this many units, so that a distance between outlines fits a u16.
const units_in_span = 65_000

// `unit` is an outline's unit, in millionths of a phi. `factors` has, for each fraction, what one
// gram of it adds to the sums.
pub type Outliner { unit: Int where it >= 1, pub readonly factors: List<Sums> }

pub fn Outliner.new(stack: Stack) -> Outliner {
  count = stack.sieves.size
  unit = stack.sieves.sum(sieve => sieve.width) / units_in_span + 1
  var factors = List.filled(count + 1, [F32(0); 8]), widths = [0; dimensions]

  // A fraction is coarser than its own sieve and all those below it.
  for i, sieve in reverse stack.sieves {
    widths[i * dimensions / count] += sieve.width
    for d in 0..dimensions { factors[i][d] = F32(F64(widths[d]) / F64(unit)) }
  }

  for edit sums in factors { sums[total_lane] = 1.0 }
  Outliner { unit, factors }
}

// `fractions` may be in any unit, and can't all be zero.
pub fn Outliner.outline(self, fractions: [Int]) -> Outline {
  require fractions.size == @factors.size

  var sums = [F32(0); 8]
  for i, fraction in fractions {
    for k in 0..8 { sums[k] += F32(fraction) * @factors[i][k] }
  }

  from_sums(sums)
}

// The clamp only matters with so many sieves that rounding adds up. It can't move two outlines
// farther apart.
pub inline fn from_sums(sums: Sums) -> Outline {
  scale = 1.0 / sums[total_lane]
  var areas = [u16(0); 8], outline = [u16(0); dimensions]
  for k in 0..8 { areas[k] = u16((sums[k] * scale).to_int_clamped(0, 0xffff)) }
  for d in 0..dimensions { outline[d] = areas[d] }
  outline
}

// If two curves are within `distance` of each other, their outlines are within this many units.
pub fn Outliner.reach(self, distance: Int) -> u16 {
  require distance >= 0

  // A curve is rounded by up to a millionth of a phi at each sieve, and an outline by up to a unit
  // in each dimension. For each fraction, F32 arithmetic adds under a 64th of a unit.
  fractions = @factors.size
  units = (distance + fractions).ceil_div(@unit) + dimensions + 1 + fractions / 32
  u16(min(units, 0xffff))
}
