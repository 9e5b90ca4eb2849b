// The fast ranking. It compares a sample's outline with those of 32 references at once, one in each
// vector lane, and works out a true distance only for the few that could be a match.
//
// It searches in rings of growing radius, and stops once every reference that's left is out of
// reach of the last place in the ranking. Where outlines leave too many in reach, the library can
// keep whole curves in lanes too, and those narrow the choice further.
part proofs/search_steps, proofs/search_hits, proofs/search_curves, proofs/search_results

import parallel
import ./areas { Run, Widths }
import ./counting
import ./curve_blocks { Area, CurveBlock }
import ./curves { Curve, apart }
import ./index { Index, Ring, Row, in_every_lane, lanes }
import ./outlines { Outline, Outliner }
import ./packed { Address, Entry, PackedSheet, Record }
import ./partition { Cell, Depth, Partition }
import ./ranking { Count, Match, beats }
import ./sheets { Sheet }
import ./sieves

// The references, ready to be searched. Their sheet keeps only its records. `unpacked` is empty, or
// has the curves of each of the index's blocks. For proofs, `references` is the sheet as it came.
pub type Library {
  pub readonly sheet: PackedSheet,
  count: Size,
  index: Index,
  outliner: Outliner,
  widths: Widths,
  unpacked: List<CurveBlock> = [],
  pub readonly references: ProofOnly<PackedSheet>,
}
  claim @sheet.stack == @references.stack and @index.entries == @references.entries()
  claim every at: Address { @sheet.record_at(at) == @references.record_at(at) }
  claim @count == @references.entries().size
  claim @widths.numbers == @references.stack.widths() and @outliner.widths == @widths.numbers
  claim every block, curves in @unpacked { are_curves_of(@references, @index, block, curves) }

// On average, a cell has from one to two times this many references.
const smallest_cell = 768

pub fn best_depth(references: Size) -> Depth {
  ((references / smallest_cell).bit_width() - 1).clamp(0, partition.max_depth)
}

// The answers are the same at any `depth`.
pub fn Library.new(take sheet: PackedSheet, depth: Depth) -> Library {
  claim identical(result.references, old sheet)

  Library {
    references: proof_only(sheet),
    count: sheet.count(),
    index: Index(sheet.take_entries(), depth),
    outliner: Outliner(sheet.stack),
    widths: Widths(sheet.stack.widths()),
    sheet,
  }
}

// Unpacks the references' curves, if that's likely to save time in ranking these samples.
pub fn Library.prepare_for(edit self, samples: PackedSheet, count: Count) {
  require samples.stack == @sheet.stack
  claim identical(self, Library { ..old self, unpacked: @unpacked })

  if @would_measure_over(2 * @count, samples, count) { @unpack_curves() }
}

// One sample in this many gets a trial, so that trials add little to the time.
const samples_per_trial = 32
const most_trials = 16

// Guesses whether ranking all the samples would take over `limit` exact distances, from trials of a
// few. It stops as soon as those have had their share.
fn Library.would_measure_over(self, limit: Size, samples: PackedSheet, count: Count) -> Bool {
  trials = min(samples.count() / samples_per_trial, most_trials)
  if trials == 0 or @count == 0 { return false }

  queries = queries_for(samples, @index.partition)
  var search = Search { length: min(count, @count), sample_areas: copy @widths.runs }
  var left = limit * trials / queries.size
  for trial in 0..trials {
    query = queries[trial * queries.size / trials]
    search.start(self, query, samples.record(query.entry.address()))
    while not search.is_done {
      left -= search.candidates.size
      if left < 0 { return true }
      search.advance(self)
    }
  }

  false
}

// It changes no answer, and takes about as long as measuring every reference once.
fn Library.unpack_curves(edit self) {
  claim identical(self, Library { ..old self, unpacked: @unpacked })

  @unpacked = parallel.filled_by(@index.block_count(), block => @curves_of(block))
}

inline fn Library.is_unpacked(self) -> Bool { not @unpacked.is_empty() }

fn Library.curves_of(self, block: Size) -> CurveBlock {
  claim are_curves_of(@references, @index, block, result)

  var found = CurveBlock(@widths.numbers.size), curve = List<Area>()
  for lane in 0..lanes {
    invariant every k in 0..lane { is_curve_of(@references, @index, block, found, k) }

    if @index.block(block).address(lane) is some(reference) {
      curve_blocks.unpack(edit curve, @sheet.record(reference), @widths.numbers)
      found.put(lane, curve)
    }
  }

  found
}

// A core takes at most this many samples at a time.
const largest_batch = 256

// Each sample's matches, closest first. A match's `reference` is its record's address. They're kept
// in the order that the samples took their turns, in a list for each batch.
pub type Rankings {
  pub readonly length: Size,
  batch_size: Size,
  batches: List<List<Match>>,
  turns: List<Size>,
}

// `sample` is a position among the samples.
pub fn Rankings.of(self, sample: Size) -> [Match] {
  claim result == @matches_of(sample)

  @batches[@turns[sample] / @batch_size].chunk(@turns[sample] % @batch_size, @length)
}

// The same, for proofs.
pub spec fn Rankings.matches_of(self, sample: Int) -> [Match] {
  if sample < 0 or sample >= @turns.size or @batch_size == 0 { return [] }
  turn = @turns[sample]
  if turn / @batch_size < @batches.size {
    nth_ranking(@batches[turn / @batch_size], turn % @batch_size, @length)
  } else {
    []
  }
}

// For a caller that goes through the samples in order. It starts to fetch the matches of a sample
// that's well ahead of this one, and the records of one that's half as far.
pub fn Rankings.prefetch(self, sample: Size, references: PackedSheet) {
  if sample + 8 >= @turns.size { return }

  @of(sample + 8).prefetch(0)
  @of(sample + 8).prefetch(@length - 1)
  for found in @of(sample + 4) { references.record(found.reference).prefetch() }
}

// How far the reference at an address is from the curve with the areas in `sample`.
spec fn distance_to(references: PackedSheet, sample: [Int], at: Address) -> Int {
  opaque

  claim result >= 0

  apart(sample, references.areas_at(at))
}

spec fn is_reference(references: PackedSheet, at: Address) -> Bool {
  opaque
  any entry in references.entries() { entry.address() == at }
}

spec fn is_true(references: PackedSheet, sample: [Int], found: Match) -> Bool {
  is_reference(references, found.reference)
    and found.distance == distance_to(references, sample, found.reference)
}

// Whether the reference at an address is closer than a match, or ties and comes first in the file.
spec fn would_beat(references: PackedSheet, sample: [Int], at: Address, found: Match) -> Bool {
  distance = distance_to(references, sample, at)
  distance < found.distance or (distance == found.distance and at < found.reference)
}

// The matches are references at their true distances, in order, and none that's left out would
// beat one of them.
pub spec fn is_ranking(
  references: PackedSheet,
  sample: [Int],
  matches: [Match],
  length: Int,
) -> Bool {
  opaque
  matches.size == length
    and (every found in matches { is_true(references, sample, found) })
    and (every i in 0..matches.size {
      every j in 0..i { beats(matches[j], matches[i]) }
    })
    and every entry in references.entries() {
      (any found in matches { found.reference == entry.address() })
        or every found in matches { not would_beat(references, sample, entry.address(), found) }
    }
}

// A sample, its position among the samples, and the cell that it would belong to.
data Query { entry: Entry, sample: Size, home: Cell }

pub fn Library.rank_all(self, samples: PackedSheet, count: Count) -> Rankings {
  require samples.stack == @sheet.stack
  claim result.length == min(count, @references.entries().size)
  claim if @references.is_sound() and samples.has_right_entries() {
    every i, entry in samples.entries() {
      is_ranking(
        @references,
        samples.areas_at(entry.address()),
        result.matches_of(i),
        result.length,
      )
    }
  }

  length = min(count, @count)
  (queries, turns) = in_search_order(samples, @index.partition)
  batch_size = (queries.size / 16).clamp(1, largest_batch)
  batches = parallel.filled_by(queries.size.ceil_div(batch_size), i => {
    @rank_batch(samples, queries[i * batch_size..min((i + 1) * batch_size, queries.size)], length)
  })

  rankings = Rankings { length, batch_size, batches, turns }

  prove every i, entry in samples.entries() {
    @is_ranking_for(samples, entry, rankings.matches_of(i), length)
  } by {
    turn_has_its_ranking(self, samples, queries, rankings, i)
  }

  rankings
}

// On sound sheets, the search gives exactly the plain ranking, with each reference's address in
// place of its position. That holds for any library, whatever its depth, and unpacked or not.
pub proof fn is_the_plain_ranking(
  library: Library,
  reference_curves: [Curve],
  samples: PackedSheet,
  sample_curves: [Curve],
  count: Count,
) {
  spec references = library.references

  require references.is_sound(), references.has_curves(reference_curves)
  require samples.has_right_entries(),
    samples.has_curves(sample_curves),
    samples.stack == references.stack
  require sample_curves.size <= 1 << 48, reference_curves.size <= 1 << 48  // as in any list

  claim if library.rank_all(samples, count) returns fast {
    if ranking.rank_all(reference_curves, sample_curves, count) returns plain {
      every i in 0..sample_curves.size { are_the_same(references, fast.matches_of(i), plain[i]) }
    }
  }

  if library.rank_all(samples, count) returns fast {
    if ranking.rank_all(reference_curves, sample_curves, count) returns plain {
      prove every i in 0..sample_curves.size {
        are_the_same(references, fast.matches_of(i), plain[i])
      } by {
        rankings_agree(references, reference_curves, sample_curves[i], fast.matches_of(i), plain[i])
      }
    }
  }
}

// So it does for any two sheets that the plain parser has read, once they're packed.
pub proof fn packed_sheets_get_the_plain_ranking(
  references: Sheet,
  samples: Sheet,
  count: Count,
  library: Library,
) {
  require samples.stack == references.stack,
    references.stack.sieves.size <= outlines.max_proved_sieves
  claim if PackedSheet(references) returns places and PackedSheet(samples) returns class {
    if references.curves() returns reference_curves and samples.curves() returns sample_curves {
      if identical(library.references, places)
          and library.rank_all(class, count) returns fast
          and ranking.rank_all(reference_curves, sample_curves, count) returns plain {
        every i in 0..sample_curves.size { are_the_same(places, fast.matches_of(i), plain[i]) }
      }
    }
  }

  if PackedSheet(references) returns places and PackedSheet(samples) returns class {
    if references.curves() returns reference_curves and samples.curves() returns sample_curves {
      if identical(library.references, places) {
        is_the_plain_ranking(library, reference_curves, class, sample_curves, count)
      }
    }
  }
}

// A sand that's among the references is never told that its best match is any distance away.
pub proof fn own_curve_is_at_zero(references: PackedSheet, entry: Entry, matches: [Match]) {
  require references.entries().has(entry), matches.size > 0

  spec own = references.areas_at(entry.address())

  require is_ranking(references, own, matches, matches.size)

  claim matches[0].distance == 0

  prove distance_to(references, own, entry.address()) == 0
}

spec fn are_the_same(references: PackedSheet, fast: [Match], plain: [Match]) -> Bool {
  entries = references.entries()
  fast.size == plain.size and every place, found in plain {
    found.reference < entries.size
      and fast[place].reference == entries[found.reference].address()
      and fast[place].distance == found.distance
  }
}

// This many searches take turns on a core, so that each one's records arrive from memory while the
// others work.
const side_by_side = 4

// Returns `length` matches for each of the batch, one after another.
simd fn Library.rank_batch(
  self,
  samples: PackedSheet,
  batch: [Query],
  length: Size,
) -> List<Match> {
  proved require samples.stack == @sheet.stack and length <= @count
  proved require length > 0 or @count == 0
  claim @are_rankings(samples, batch, result, length)

  var matches = List<Match>()
  if length == 0 { return matches }

  matches.reserve_exact(batch.size * length)
  var searches =
    List.filled_by(side_by_side, _ => Search { length, sample_areas: copy @widths.runs })
  for query in batch { samples.record(query.entry.address()).prefetch() }
  var done: Size = 0
  while done < batch.size {
    invariant every search in searches { search.length == length }
    invariant done <= batch.size and matches.size == done * length
    invariant @are_rankings(samples, batch[..done], matches, length)

    group = batch[done..min(done + side_by_side, batch.size)]
    @search_side_by_side(samples, group, edit searches[..group.size], proof_only(length))
    for i in 0..group.size {
      invariant matches.size == (done + i) * length
      invariant @are_rankings(samples, batch[..done + i], matches, length)

      matches.extend(searches[i].best[..length])
    }

    done += group.size
  }

  matches
}

// Runs a search for each of the group, until all are done.
inline fn Library.search_side_by_side(
  self,
  samples: PackedSheet,
  group: [Query],
  edit searches: [Search],
  length: ProofOnly<Size>,
) {
  proved require samples.stack == @sheet.stack and 1 <= length <= @count
  proved require searches.size == group.size
    and every search in searches { search.length == length }
  claim every i, search in searches {
    search.length == length and @is_ranking_for(samples, group[i].entry, search.best, length)
  }

  for i, query in group {
    invariant every search in searches { search.length == length }
    invariant every j in 0..i { searches[j].is_for(self, samples, group[j].entry) }

    searches[i].start(self, query, samples.record(query.entry.address()))
  }

  while searches.any(search => not search.is_done) {
    invariant every j, search in searches {
      search.length == length and search.is_for(self, samples, group[j].entry)
    }

    for i in 0..searches.size {
      if not searches[i].is_done { searches[i].advance(self) }
    }
  }
}

// Samples of one cell take their turns together, while what they need is in the cache. This also
// returns each sample's turn.
fn in_search_order(samples: PackedSheet, tree: Partition) -> (List<Query>, List<Size>) {
  claim result.0.size == samples.entries().size and result.1.size == result.0.size
  claim every i, turn in result.1 {
    turn < result.0.size and result.0[turn].entry == samples.entries()[i]
  }

  unsorted = queries_for(samples, tree)
  var queries = copy unsorted, ends = List.filled(tree.cell_count(), Size(0))
  counting.sort_into(unsorted, edit queries, edit ends, i => unsorted[i].home)

  var turns = List.filled(queries.size, Size(0))
  for turn, query in queries {
    invariant every earlier in queries[..turn] {
      turns[earlier.sample] < turn and queries[turns[earlier.sample]] == earlier
    }

    turns[query.sample] = turn
  }

  (queries, turns)
}

fn queries_for(samples: PackedSheet, tree: Partition) -> List<Query> {
  claim result.map(query => query.entry) == samples.entries()
  claim every i, query in result { query.sample == i }

  homes = parallel.map(samples.pages, page => tree.cells_of(page.entries))
  var queries = List<Query>()
  queries.reserve_exact(samples.count())
  for number, page in samples.pages {
    spec earlier = samples.pages[..number].flat_map(each => each.entries)

    invariant queries.map(query => query.entry) == earlier

    for i, entry in page.entries {
      invariant queries.map(query => query.entry) == earlier + page.entries[..i]

      queries.push(Query { entry, sample: queries.size, home: homes[number][i] })
    }
  }

  queries
}

// One sample's search for its `length` best matches. Its lists are used again for the next sample.
// - `blocks` has every block whose box is within `horizon`, and `gaps` has the gaps to their
//   outlines.
// - Everything inside `ring` has been tried. So has what's in it, in the first `gathered` blocks,
//   except the `candidates`, which are waiting to be measured.
// - `best` has the closest so far, and a reference has to beat `last_place` to join them.
// - `is_last_ring` says that nothing outside `ring` could do that.
// - `curve` has the sample's areas too, if the library has unpacked its own.
// - For proofs, `sample` has the numbers that are in `sample_areas`.
type Search {
  length: Size,
  sample_areas: List<Run>,
  sample: ProofOnly<List<Int>> = proof_only([]),
  curve: List<Area> = [],
  outline: Outline = [0; outlines.dimensions],
  horizon: u16 = 0,
  blocks: List<Size> = [],
  gaps: List<Row> = [],
  ring: Ring = Ring { inner: 0, outer: 0 },
  gathered: Size = 0,
  candidates: List<Match> = [],
  best: List<Match> = [],
  last_place: Match = nobody,
  is_last_ring: Bool = false,
  is_done: Bool = false,
}

// Every reference beats this.
const nobody = Match { reference: 0, distance: 2 * sieves.max_span }

// The first horizon and the first ring are guesses, which aim for this many outlines more than the
// ranking needs. A poor guess only costs time.
const spare_guesses = 5

simd fn Search.start(edit self, library: Library, query: Query, record: Record) {
  claim @length == old @length and @sample == record.areas(library.widths.numbers)
  claim if library.can_rank(record, query.entry.outline, @length) { @is_right(library) }

  areas.fill(edit @sample_areas, record, library.widths)
  @sample = proof_only(record.areas(library.widths.numbers))
  if library.is_unpacked() {
    curve_blocks.unpack(edit @curve, record, library.widths.numbers)
  }

  @blocks.clear()
  @gaps.clear()
  @candidates.clear()
  @best.clear()
  (@outline, @last_place, @gathered) = (query.entry.outline, nobody, 0)
  (@is_last_ring, @is_done) = (false, false)

  wanted = @length + spare_guesses
  @horizon = guess_horizon(library.index, query, wanted)
  @open_blocks(library.index, Ring { inner: 0, outer: @horizon })
  @ring = Ring { inner: 0, outer: min(guess_radius(@gaps, wanted), @horizon) }

  @gather(library)
}

inline fn guess_horizon(index: Index, query: Query, wanted: Size) -> u16 {
  sample = in_every_lane(query.entry.outline)
  block = index.nearest_block(query.home, sample) else return 0
  nth_smallest(index.block(block).gaps(sample), wanted)
}

inline fn guess_radius(rows: [Row], wanted: Size) -> u16 {
  var nearest = [u16.max_value(); lanes]
  for gaps in rows {
    for k in 0..lanes { nearest[k] = min(nearest[k], gaps[k]) }
  }

  nth_smallest(nearest, wanted)
}

// Counts from 1, and leaves out the lanes that are as far off as a spare one.
inline fn nth_smallest(gaps: Row, n: Size) -> u16 {
  var smaller = [u16(0); lanes], found = u16(0)
  for other in gaps {
    for k in 0..lanes { smaller[k] = smaller[k] +% u16(other < gaps[k]) }
  }

  wanted = u16(min(n, lanes))
  for k in 0..lanes {
    found =
      max(found, if (smaller[k] < wanted) & (gaps[k] < index.spare_gap) { gaps[k] } else { 0 })
  }

  found
}

// Measures the candidates, and then gathers more or finds that the search is done.
simd fn Search.advance(edit self, library: Library) {
  proved require not @is_done
  spec was_right = (old self).is_right(library)
  claim @length == old @length and @sample == old @sample
  claim if was_right { @is_right(library) }

  @measure(library)
  spec measured = self
  is_ring_done = @gathered == @blocks.size
  if is_ring_done or @best.size >= 2 * @length {
    @trim()
    prove if was_right { @is_on_track(library) } by {
      trimming_keeps_track(measured, self, library)
    }
  }

  needed = library.outliner.reach(@last_place.distance)
  if needed <= @ring.outer { (@ring.outer, @is_last_ring) = (needed, true) }

  if is_ring_done {
    if @is_last_ring {
      prove if was_right { is_ranking(library.references, @sample, @best, @length) } by {
        ends_with_the_ranking(self, library)
      }

      @is_done = true
      return
    }

    @widen(library, needed)
  }

  @gather(library)
}

// Moves on to the next ring, which reaches to `needed` once the ranking is full.
inline fn Search.widen(edit self, library: Library, needed: u16) {
  proved require needed > @ring.outer and not @is_last_ring
  proved require @gathered == @blocks.size and @candidates.is_empty()
  claim @length == old @length and @sample == old @sample and @is_done == old @is_done
  claim if (old self).is_on_track(library) { @is_on_track(library) }

  inner = @ring.outer + 1
  outer = if @best.size == @length { needed } else { inner.saturating_add(inner / 4 + 8) }
  if outer > @horizon {
    spec before = self
    ring = Ring { inner: @horizon + 1, outer }
    @open_blocks(library.index, ring)
    @horizon = outer
    prove if before.has_blocks(library.index) { @has_blocks(library.index) } by {
      horizon_moves_out(before, self, library.index, ring)
    }
  }

  (@ring, @gathered) = (Ring { inner, outer }, 0)
  prove if (old self).is_on_track(library) { @is_on_track(library) } by {
    widening_keeps_track(old self, self, library)
  }
}

// Adds the blocks whose boxes are in the ring.
simd fn Search.open_blocks(edit self, index: Index, ring: Ring) {
  claim identical(self, Search { ..old self, blocks: @blocks, gaps: @gaps })
  claim @blocks == old @blocks + index.blocks_in(@outline, ring)
  claim if are_gaps(index, @outline, old @blocks, old @gaps) {
    are_gaps(index, @outline, @blocks, @gaps)
  }

  sample = in_every_lane(@outline)
  index.find_blocks(sample, ring, edit @blocks)
  for i in @gaps.size..@blocks.size { @gaps.push(index.block(@blocks[i]).gaps(sample)) }
}

// After this many blocks their candidates are measured, which may narrow the ring for the rest.
const blocks_per_step = 64

// Whole curves let through all that beat the last place, so it pays to update that more often.
const unpacked_blocks_per_step = 8

// A block's number, and a bit for some of its lanes.
data Hit { block: Size, bits: u32 }

// Makes candidates of what the next few blocks have in the ring, and starts to fetch their records.
// The processor can't predict which blocks and lanes those are, so neither stage branches on it.
simd fn Search.gather(edit self, library: Library) {
  claim identical(self, Search { ..old self, gathered: @gathered, candidates: @candidates })
  claim if (old self).is_on_track(library) { @is_on_track(library) }

  var hits = [Hit { block: 0, bits: 0 }; blocks_per_step]
  step = if library.is_unpacked() { unpacked_blocks_per_step } else { blocks_per_step }
  end = min(@gathered + step, @blocks.size)
  var count = @find_hits(end, edit hits, proof_only(library.index))
  spec found = hits[..count]
  if library.is_unpacked() { count = @keep_near(edit hits[..count], library) }
  spec kept = hits[..count]
  library.add_candidates(edit hits[..count], edit @candidates)
  @gathered = end
  prove if (old self).is_on_track(library) { @is_on_track(library) } by {
    gathering_keeps_track(old self, self, library, found, kept)
  }
}

// Puts a hit in `hits` for each block in `gathered..end` that has something in the ring, and
// returns how many do.
inline fn Search.find_hits(
  self,
  end: Size,
  edit hits: [Hit; blocks_per_step],
  index: ProofOnly<Index>,
) -> Size {
  proved require end <= @blocks.size
  claim result <= blocks_per_step and every hit in hits[..result] { hit.bits != 0 }
  claim if are_gaps(index, @outline, @blocks, @gaps) and @gathered <= end {
    @are_hits(index, hits[..result], end)
  }

  var count: Size = 0
  for i in @gathered..end {
    invariant if are_gaps(index, @outline, @blocks, @gaps) and @gathered <= end {
      @are_hits(index, hits[..count], i)
    }

    spec earlier = hits[..count]
    hit = Hit { block: @blocks[i], bits: @ring.lanes_in(@gaps[i]) }
    hits[count] = hit
    count += Int(hit.bits != 0)
    prove if are_gaps(index, @outline, @blocks, @gaps) {
      @are_hits(index, hits[..count], i + 1)
    } by {
      one_more_hit(self, index, earlier, hit, i)
    }
  }

  count
}

// Drops the lanes whose whole curves are farther off than the last place. It moves the hits that
// have any left to the front, and returns how many do.
simd fn Search.keep_near(self, edit hits: [Hit], library: Library) -> Size {
  claim result <= hits.size and every hit in hits[..result] { hit.bits != 0 }
  claim @are_narrowed(library, hits[..result], old hits)

  var kept: Size = 0
  for i in 0..hits.size {
    invariant kept <= i and hits[i..] == (old hits)[i..]
    invariant @are_narrowed(library, hits[..kept], (old hits)[..i])

    spec earlier = hits[..kept]
    Hit { block, bits } = hits[i]
    near = library.unpacked[block].lanes_within(@curve, u32(@last_place.distance))
    hit = Hit { block, bits: bits & near }
    hits[kept] = hit
    kept += Int(hit.bits != 0)
    prove if @has_curve() { @are_narrowed(library, hits[..kept], (old hits)[..i + 1]) } by {
      one_more_is_narrowed(self, library, earlier, old hits, i, near)
    }
  }

  kept
}

// Adds a candidate for each lane of each hit, unless it's a spare one.
inline fn Library.add_candidates(self, edit hits: [Hit], edit candidates: List<Match>) {
  proved require every hit in hits { hit.bits != 0 }
  claim addresses_of(candidates)
    == addresses_of(old candidates) + entries_hit(@index, old hits).map(entry => entry.address())

  var at: Size = 0
  spec var taken: List<Entry> = []
  while at < hits.size {
    invariant at <= hits.size and every hit in hits[at..] { hit.bits != 0 }
    invariant addresses_of(candidates)
      == addresses_of(old candidates) + taken.map(entry => entry.address())
    invariant entries_hit(@index, old hits) == taken + entries_hit(@index, hits[at..])

    spec before = hits[at..]
    Hit { block, bits } = hits[at]
    lane = bits.trailing_zeros()
    rest = bits & (bits -% 1)
    hits[at].bits = rest
    at += Int(rest == 0)
    prove hits[at..]
      == if rest == 0 { before[1..] } else { [Hit { block, bits: rest }] + before[1..] }
    proof first_lane_is_taken(@index, before, lane, rest)
    spec taken += entry_as_list(@index, block, lane)
    if @index.block(block).address(lane) is some(reference) {
      @sheet.record(reference).prefetch()
      candidates.push(Match { reference, distance: 0 })
    }
  }
}

// Moves the candidates that beat the last place to `best`, and drops the others.
inline fn Search.measure(edit self, library: Library) {
  spec was_right = (old self).is_on_track(library)
  claim identical(self, Search { ..old self, candidates: [], best: @best })
  claim if was_right { @is_on_track(library) }

  var kept: Size = 0
  for i in 0..@candidates.size {
    // The first `kept` are the winners among the candidates that have been measured.
    invariant if was_right {
      (old self).are_winners(library, @candidates[..kept], (old @candidates)[..i])
    }

    spec winners = @candidates[..kept]
    reference = @candidates[i].reference
    prove if was_right { (old self).can_measure(library, reference) } by {
      candidate_can_be_measured(old self, library, i)
    }

    found = Match {
      reference,
      distance: areas.distance(
        @sample_areas,
        @sample,
        library.sheet.record(reference),
        library.widths,
      ),
    }

    @candidates[kept] = found
    kept += Int(is_before(found, @last_place))
    prove if was_right {
      (old self).are_winners(library, @candidates[..kept], (old @candidates)[..i + 1])
    } by {
      one_more_is_measured(old self, library, winners, found, i)
    }
  }

  spec all_winners = @candidates[..kept]
  @best.extend(@candidates[..kept])
  @candidates.clear()
  prove if was_right { @is_on_track(library) } by {
    measuring_keeps_track(old self, self, library, all_winners)
  }
}

// Once there are enough matches, it puts them in order and keeps only the best.
fn Search.trim(edit self) {
  claim identical(self, Search { ..old self, best: @best, last_place: @last_place })
  claim if old @best.size < @length {
    @best == old @best and @last_place == old @last_place
  } else {
    @is_trimmed() and @has_best_of(old @best)
  }

  if @best.size < @length { return }

  @best.sort_with(is_before)
  spec sorted = @best
  @best.truncate(@length)
  @last_place = @best[@length - 1]
  proof keeps_the_best(self, sorted, old @best)
}

// It has no branches, since which of two matches is closer can't be predicted.
inline fn is_before(a: Match, b: Match) -> Bool {
  claim result == beats(a, b)

  (a.distance < b.distance) | ((a.distance == b.distance) & (a.reference < b.reference))
}
