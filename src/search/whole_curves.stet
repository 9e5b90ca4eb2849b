// Where outlines leave too many references in reach, whole curves narrow the choice further.
part of search

// Unpacks the references' curves, if that's likely to save time in ranking these samples.
pub fn Library.prepare_for(edit self, samples: PackedSheet, count: Count) {
  require samples.stack == @sheet.stack
  claim identical(self, Library { ..old self, unpacked: @unpacked })

  if @would_measure_over(2 * @count, samples, count) { @unpack_curves() }
}

// One sample in this many gets a trial, so that trials add little to the time.
const samples_per_trial = 32
const most_trials = 16

// Guesses whether ranking all the samples would take over `limit` exact distances, from trials of a
// few. It stops as soon as those have had their share.
fn Library.would_measure_over(self, limit: Size, samples: PackedSheet, count: Count) -> Bool {
  trials = min(samples.count() / samples_per_trial, most_trials)
  if trials == 0 or @count == 0 { return false }

  queries = queries_for(samples, @index.partition)
  var search = Search { length: min(count, @count), sample_areas: copy @widths.runs }
  var left = limit * trials / queries.size
  for trial in 0..trials {
    query = queries[trial * queries.size / trials]
    search.start(self, query, samples.record(query.entry.address()))
    while not search.is_done {
      left -= search.candidates.size
      if left < 0 { return true }
      search.advance(self)
    }
  }

  false
}

// It changes no answer, and takes about as long as measuring every reference once.
fn Library.unpack_curves(edit self) {
  claim identical(self, Library { ..old self, unpacked: @unpacked })

  @unpacked = parallel.filled_by(@index.block_count(), block => @curves_of(block))
}

inline fn Library.is_unpacked(self) -> Bool { not @unpacked.is_empty() }

fn Library.curves_of(self, block: Size) -> CurveBlock {
  claim are_curves_of(@references, @index, block, result)

  var found = CurveBlock(@widths.numbers.size), curve = List<Area>()
  for lane in 0..lanes {
    invariant every k in 0..lane { is_curve_of(@references, @index, block, found, k) }

    if @index.block(block).address(lane) is some(reference) {
      curve_blocks.unpack(edit curve, @sheet.record(reference), @widths.numbers)
      found.put(lane, curve)
    }
  }

  found
}

// Whole curves let through all that beat the last place, so it pays to update that more often.
const unpacked_blocks_per_step = 8

// Drops the lanes whose whole curves are farther off than the last place. It moves the hits that
// have any left to the front, and returns how many do.
simd fn Search.keep_near(self, edit hits: [Hit], library: Library) -> Size {
  claim result <= hits.size and every hit in hits[..result] { hit.bits != 0 }
  claim @are_narrowed(library, hits[..result], old hits)

  var kept: Size = 0
  for i in 0..hits.size {
    invariant kept <= i and hits[i..] == (old hits)[i..]
    invariant @are_narrowed(library, hits[..kept], (old hits)[..i])

    spec earlier = hits[..kept]
    Hit { block, bits } = hits[i]
    near = library.unpacked[block].lanes_within(@curve, u32(@last_place.distance))
    hit = Hit { block, bits: bits & near }
    hits[kept] = hit
    kept += Int(hit.bits != 0)
    prove if @has_curve() { @are_narrowed(library, hits[..kept], (old hits)[..i + 1]) } by {
      one_more_is_narrowed(self, library, earlier, old hits, i, near)
    }
  }

  kept
}
