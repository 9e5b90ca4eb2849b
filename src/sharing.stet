// Where each of the samples' sieves falls among the references', and which of them the two share.
import ./sieves { Millimeters, Stack }

// The numbers are positions in the references' stack.
pub type Place =
  | shared(Size)  // It's the same as this sieve.
  | below(Size)   // It isn't shared, and lies between this sieve and the next.
  | outside       // It isn't shared, and lies beyond the coarsest or the finest.

// The place of the samples' sieve at position `own`.
pub fn place_of(references: Stack, samples: Stack, own: Size) -> Place {
  require own < samples.sieves.size

  opening = samples.sieves[own].opening
  coarser = references.sieves.partition_point(sieve => sieve.opening > opening)
  if references.sieves.get(coarser)?.opening == opening { return :shared(coarser) }

  if only_close_sieve(references, opening) is some(other)
      and only_close_sieve(samples, references.sieves[other].opening) == own {
    return :shared(other)
  }

  if 0 < coarser < references.sieves.size { :below(coarser - 1) } else { :outside }
}

// Returns none if no sieve is close to the opening, or if several are.
fn only_close_sieve(stack: Stack, opening: Millimeters) -> Size? {
  from = stack.sieves.partition_point(sieve => is_well_over(sieve.opening, opening))
  to = stack.sieves.partition_point(sieve => not is_well_over(opening, sieve.opening))
  if to - from == 1 { from } else { none }
}

// By more than 3%.
fn is_well_over(a: Millimeters, b: Millimeters) -> Bool {
  100 * i128(a.units) > 103 * i128(b.units)
}
