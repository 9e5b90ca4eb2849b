// Where each of the samples' sieves falls among the references', and which of them the two share.
import ./sieves { Millimeters, Stack }

// The numbers are positions in the references' stack.
pub type Place =
  | shared(Size)  // It's the same as this sieve.
  | below(Size)   // It isn't shared, and lies between this sieve and the next.
  | outside       // It isn't shared, and lies beyond the coarsest or the finest.

// The place of the samples' sieve at position `own`.
pub fn place_of(references: Stack, samples: Stack, own: Size) -> Place {
  require own < samples.sieves.size
  claim is_place(references, samples, own, result)

  opening = samples.sieves[own].opening
  coarser = references.sieves.partition_point(sieve => sieve.opening > opening)
  if references.sieves.get(coarser)?.opening == opening { return :shared(coarser) }

  if only_close_sieve(references, opening) is some(other)
      and only_close_sieve(samples, references.sieves[other].opening) == own {
    return :shared(other)
  }

  if 0 < coarser < references.sieves.size { :below(coarser - 1) } else { :outside }
}

// A sieve is shared with just the one that's the same as it. Otherwise its opening gives its place.
pub spec fn is_place(references: Stack, samples: Stack, own: Int, place: Place) -> Bool {
  if not (0 <= own < samples.sieves.size) { return false }
  (opening, others) = (samples.sieves[own].opening, references.sieves)
  (every other in 0..others.size {
    (place is :shared(found) and found == other) == are_the_same(references, other, samples, own)
  })
    and match place {
      :shared(other) => other < others.size
      :below(other) =>
        other + 1 < others.size and others[other].opening > opening > others[other + 1].opening
      :outside => (every sieve in others { sieve.opening > opening })
        or every sieve in others { sieve.opening < opening }
    }
}

// Their openings are equal, or they're close and neither is close to a second in the other stack.
pub spec fn are_the_same(references: Stack, other: Int, samples: Stack, own: Int) -> Bool {
  if not (0 <= other < references.sieves.size and 0 <= own < samples.sieves.size) { return false }
  (theirs, ours) = (references.sieves[other].opening, samples.sieves[own].opening)
  theirs == ours or (is_only_close(references, other, ours) and is_only_close(samples, own, theirs))
}

spec fn is_only_close(stack: Stack, position: Int, opening: Millimeters) -> Bool {
  0 <= position < stack.sieves.size
    and every i, sieve in stack.sieves { are_close(sieve.opening, opening) == (i == position) }
}

// The larger is at most 3% over the smaller.
spec fn are_close(a: Millimeters, b: Millimeters) -> Bool {
  100 * (max(a.units, b.units) - min(a.units, b.units)) <= 3 * min(a.units, b.units)
}

// Returns none if no sieve is close to the opening, or if several are.
fn only_close_sieve(stack: Stack, opening: Millimeters) -> Size? {
  require opening > 0
  claim every i in 0..stack.sieves.size { (result == i) == is_only_close(stack, i, opening) }
  claim if result is some(found) { found < stack.sieves.size }

  from = stack.sieves.partition_point(sieve => is_well_over(sieve.opening, opening))
  to = stack.sieves.partition_point(sieve => not is_well_over(opening, sieve.opening))
  if to - from == 1 { from } else { none }
}

// By more than 3%.
fn is_well_over(a: Millimeters, b: Millimeters) -> Bool {
  100 * i128(a.units) > 103 * i128(b.units)
}
