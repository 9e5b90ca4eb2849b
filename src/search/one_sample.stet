// One sample's search. It goes through rings of growing radius, and stops once every reference
// that's left is out of reach of the last place in the ranking.
part of search

// It looks for a sample's `length` best matches. Its lists are used again for the next sample.
// - `blocks` has every block whose box is within `horizon`, and `gaps` has the gaps to their
//   outlines.
// - Everything inside `ring` has been tried. So has what's in it, in the first `gathered` blocks,
//   except the `candidates`, which are waiting to be measured.
// - `best` has the closest so far, and a reference has to beat `last_place` to join them.
// - `is_last_ring` says that nothing outside `ring` could do that.
// - `curve` has the sample's areas too, if the library's filter needs them.
// - For proofs, `sample` has the numbers that are in `sample_areas`.
type Search {
  length: Size,
  sample_areas: List<Run>,
  sample: ProofOnly<List<Int>> = proof_only([]),
  curve: List<Area> = [],
  outline: Outline = [0; outlines.dimensions],
  horizon: u16 = 0,
  blocks: List<Size> = [],
  gaps: List<Row> = [],
  ring: Ring = Ring { inner: 0, outer: 0 },
  gathered: Size = 0,
  candidates: List<Match> = [],
  best: List<Match> = [],
  last_place: Match = nobody,
  is_last_ring: Bool = false,
  is_done: Bool = false,
}

// Every reference beats this.
const nobody = Match { reference: 0, distance: 2 * sieves.max_span }

// The first horizon and the first ring are guesses, which aim for this many outlines more than the
// ranking needs. A poor guess only costs time.
const spare_guesses = 5

simd fn Search.start(edit self, library: Library, query: Query, record: Record) {
  claim @length == old @length and @sample == record.areas(library.widths.numbers)
  claim if library.can_rank(record, query.entry.outline, @length) { @is_right(library) }

  areas.fill(edit @sample_areas, record, library.widths)
  @sample = proof_only(record.areas(library.widths.numbers))
  library.filter.read_sample(edit @curve, record, library.widths)

  @blocks.clear()
  @gaps.clear()
  @candidates.clear()
  @best.clear()
  (@outline, @last_place, @gathered) = (query.entry.outline, nobody, 0)
  (@is_last_ring, @is_done) = (false, false)

  wanted = @length + spare_guesses
  @horizon = guess_horizon(library.index, query, wanted)
  @open_blocks(library.index, Ring { inner: 0, outer: @horizon })
  @ring = Ring { inner: 0, outer: min(guess_radius(@gaps, wanted), @horizon) }

  @gather(library)
}

inline fn guess_horizon(index: Index, query: Query, wanted: Size) -> u16 {
  sample = in_every_lane(query.entry.outline)
  block = index.nearest_block(query.home, sample) else return 0
  nth_smallest(index.block(block).gaps(sample), wanted)
}

inline fn guess_radius(rows: [Row], wanted: Size) -> u16 {
  var nearest = [u16.max_value(); lanes]
  for gaps in rows {
    for k in 0..lanes { nearest[k] = min(nearest[k], gaps[k]) }
  }

  nth_smallest(nearest, wanted)
}

// Counts from 1, and leaves out the lanes that are as far off as a spare one.
inline fn nth_smallest(gaps: Row, n: Size) -> u16 {
  var smaller = [u16(0); lanes], found = u16(0)
  for other in gaps {
    for k in 0..lanes { smaller[k] = smaller[k] +% u16(other < gaps[k]) }
  }

  wanted = u16(min(n, lanes))
  for k in 0..lanes {
    is_counted = (smaller[k] < wanted) & (gaps[k] < index.spare_gap)
    found = max(found, if is_counted { gaps[k] } else { 0 })
  }

  found
}

// Measures the candidates, and then gathers more or finds that the search is done.
simd fn Search.advance(edit self, library: Library) {
  proved require not @is_done
  spec was_right = (old self).is_right(library)
  claim @length == old @length and @sample == old @sample
  claim if was_right { @is_right(library) }

  @measure(library)
  spec measured = self
  is_ring_done = @gathered == @blocks.size
  if is_ring_done or @best.size >= 2 * @length {
    @trim()
    prove if was_right { @is_on_track(library) } by {
      trimming_keeps_track(measured, self, library)
    }
  }

  needed = library.outliner.reach(@last_place.distance)
  if needed <= @ring.outer { (@ring.outer, @is_last_ring) = (needed, true) }

  if is_ring_done {
    if @is_last_ring {
      prove if was_right { is_ranking(library.references, @sample, @best, @length) } by {
        ends_with_the_ranking(self, library)
      }

      @is_done = true
      return
    }

    @widen(library, needed)
  }

  @gather(library)
}

// Moves on to the next ring, which reaches to `needed` once the ranking is full.
inline fn Search.widen(edit self, library: Library, needed: u16) {
  proved require needed > @ring.outer and not @is_last_ring
  proved require @gathered == @blocks.size and @candidates.is_empty()
  claim @length == old @length and @sample == old @sample and @is_done == old @is_done
  claim if (old self).is_on_track(library) { @is_on_track(library) }

  inner = @ring.outer + 1
  outer = if @best.size == @length { needed } else { inner.saturating_add(inner / 4 + 8) }
  if outer > @horizon {
    spec before = self
    ring = Ring { inner: @horizon + 1, outer }
    @open_blocks(library.index, ring)
    @horizon = outer
    prove if before.has_blocks(library.index) { @has_blocks(library.index) } by {
      horizon_moves_out(before, self, library.index, ring)
    }
  }

  (@ring, @gathered) = (Ring { inner, outer }, 0)
  prove if (old self).is_on_track(library) { @is_on_track(library) } by {
    widening_keeps_track(old self, self, library)
  }
}

// Adds the blocks whose boxes are in the ring.
simd fn Search.open_blocks(edit self, index: Index, ring: Ring) {
  claim identical(self, Search { ..old self, blocks: @blocks, gaps: @gaps })
  claim @blocks == old @blocks + index.blocks_in(@outline, ring)
  claim if are_gaps(index, @outline, old @blocks, old @gaps) {
    are_gaps(index, @outline, @blocks, @gaps)
  }

  sample = in_every_lane(@outline)
  index.find_blocks(sample, ring, edit @blocks)
  for i in @gaps.size..@blocks.size { @gaps.push(index.block(@blocks[i]).gaps(sample)) }
}

// Moves the candidates that beat the last place to `best`, and drops the others.
inline fn Search.measure(edit self, library: Library) {
  spec was_right = (old self).is_on_track(library)
  claim identical(self, Search { ..old self, candidates: [], best: @best })
  claim if was_right { @is_on_track(library) }

  var kept: Size = 0
  for i in 0..@candidates.size {
    // The first `kept` are the winners among the candidates that have been measured.
    invariant if was_right {
      (old self).are_winners(library, @candidates[..kept], (old @candidates)[..i])
    }

    spec winners = @candidates[..kept]
    reference = @candidates[i].reference
    prove if was_right { (old self).can_measure(library, reference) } by {
      candidate_can_be_measured(old self, library, i)
    }

    found = Match {
      reference,
      distance: areas.distance(
        @sample_areas,
        @sample,
        library.sheet.record(reference),
        library.widths,
      ),
    }

    @candidates[kept] = found
    kept += Int(is_before(found, @last_place))
    prove if was_right {
      (old self).are_winners(library, @candidates[..kept], (old @candidates)[..i + 1])
    } by {
      one_more_is_measured(old self, library, winners, found, i)
    }
  }

  spec all_winners = @candidates[..kept]
  @best.extend(@candidates[..kept])
  @candidates.clear()
  prove if was_right { @is_on_track(library) } by {
    measuring_keeps_track(old self, self, library, all_winners)
  }
}

// Once there are enough matches, it puts them in order and keeps only the best.
fn Search.trim(edit self) {
  claim identical(self, Search { ..old self, best: @best, last_place: @last_place })
  claim if old @best.size < @length {
    @best == old @best and @last_place == old @last_place
  } else {
    @is_trimmed() and @has_best_of(old @best)
  }

  if @best.size < @length { return }

  @best.sort_with(is_before)
  spec sorted = @best
  @best.truncate(@length)
  @last_place = @best[@length - 1]
  proof keeps_the_best(self, sorted, old @best)
}

// It has no branches, since which of two matches is closer can't be predicted.
inline fn is_before(a: Match, b: Match) -> Bool {
  claim result == beats(a, b)

  (a.distance < b.distance) | ((a.distance == b.distance) & (a.reference < b.reference))
}
