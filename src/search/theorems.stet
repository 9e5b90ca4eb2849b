// What's proved of the whole search. The reasons are in proofs/.
part of search

// On sound sheets, the search gives exactly the plain ranking, with each reference's address in
// place of its position. That holds for any library, whatever its depth and its filter.
pub proof fn is_the_plain_ranking(
  library: Library,
  reference_curves: [Curve],
  samples: PackedSheet,
  sample_curves: [Curve],
  count: Count,
) {
  spec references = library.references

  require references.is_sound(), references.has_curves(reference_curves)
  require samples.has_right_entries(),
    samples.has_curves(sample_curves),
    samples.stack == references.stack
  require sample_curves.size <= 1 << 48, reference_curves.size <= 1 << 48  // as in any list

  claim if library.rank_all(samples, count) returns fast {
    if ranking.rank_all(reference_curves, sample_curves, count) returns plain {
      every i in 0..sample_curves.size { are_the_same(references, fast.matches_of(i), plain[i]) }
    }
  }

  if library.rank_all(samples, count) returns fast {
    if ranking.rank_all(reference_curves, sample_curves, count) returns plain {
      prove every i in 0..sample_curves.size {
        are_the_same(references, fast.matches_of(i), plain[i])
      } by {
        rankings_agree(references, reference_curves, sample_curves[i], fast.matches_of(i), plain[i])
      }
    }
  }
}

// So it does for any two sheets that the plain parser has read, once they're packed.
pub proof fn packed_sheets_get_the_plain_ranking(
  references: Sheet,
  samples: Sheet,
  count: Count,
  library: Library,
) {
  require samples.stack == references.stack,
    references.stack.sieves.size <= outlines.max_proved_sieves
  claim if PackedSheet(references) returns places and PackedSheet(samples) returns class {
    if references.curves() returns reference_curves and samples.curves() returns sample_curves {
      if identical(library.references, places)
          and library.rank_all(class, count) returns fast
          and ranking.rank_all(reference_curves, sample_curves, count) returns plain {
        every i in 0..sample_curves.size { are_the_same(places, fast.matches_of(i), plain[i]) }
      }
    }
  }

  if PackedSheet(references) returns places and PackedSheet(samples) returns class {
    if references.curves() returns reference_curves and samples.curves() returns sample_curves {
      if identical(library.references, places) {
        is_the_plain_ranking(library, reference_curves, class, sample_curves, count)
      }
    }
  }
}

// A sand that's among the references is never told that its best match is any distance away.
pub proof fn own_curve_is_at_zero(references: PackedSheet, entry: Entry, matches: [Match]) {
  require references.entries().has(entry), matches.size > 0

  spec own = references.areas_at(entry.address())

  require is_ranking(references, own, matches, matches.size)

  claim matches[0].distance == 0

  prove distance_to(references, own, entry.address()) == 0
}

spec fn are_the_same(references: PackedSheet, fast: [Match], plain: [Match]) -> Bool {
  entries = references.entries()
  fast.size == plain.size and every place, found in plain {
    found.reference < entries.size
      and fast[place].reference == entries[found.reference].address()
      and fast[place].distance == found.distance
  }
}
