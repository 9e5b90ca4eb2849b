// The fast ranking. It compares a sample's outline with those of 32 references at once, one in each
// vector lane, and works out a true distance only for the few that could be a match.
//
// It searches in rings of growing radius, and stops once every reference that's left is out of
// reach of the last place in the ranking.
import parallel
import ./areas { Lanes, Widths }
import ./counting
import ./index { Index, Ring, Row, in_every_lane, lanes }
import ./outlines { Outline, Outliner }
import ./packed { Address, Entry, PackedSheet, Record }
import ./partition { Cell, Depth, Partition }
import ./ranking { Count, Match }
import ./sieves

// The references, ready to be searched. Their sheet keeps only its records.
pub type Library {
  pub readonly sheet: PackedSheet,
  count: Size,
  index: Index,
  outliner: Outliner,
  widths: Widths,
}

// On average, a cell has from one to two times this many references.
const smallest_cell = 768

pub fn best_depth(references: Size) -> Depth {
  ((references / smallest_cell).bit_width() - 1).clamp(0, partition.max_depth)
}

// The answers are the same at any `depth`.
pub fn Library.new(take sheet: PackedSheet, depth: Depth) -> Library {
  Library {
    count: sheet.count(),
    index: Index(sheet.take_entries(), depth),
    outliner: Outliner(sheet.stack),
    widths: Widths(sheet.stack.widths()),
    sheet,
  }
}

// A core takes at most this many samples at a time.
const largest_batch = 256

// Each sample's matches, closest first. A match's `reference` is its record's address. They're kept
// in the order that the samples took their turns, in a list for each batch.
pub type Rankings {
  pub readonly length: Size,
  batch_size: Size,
  batches: List<List<Match>>,
  turns: List<Size>,
}

// `sample` is a position among the samples.
pub fn Rankings.of(self, sample: Size) -> [Match] {
  @batches[@turns[sample] / @batch_size].chunk(@turns[sample] % @batch_size, @length)
}

// For a caller that goes through the samples in order. It starts to fetch the matches of a sample
// that's well ahead of this one, and the records of one that's half as far.
pub fn Rankings.prefetch(self, sample: Size, references: PackedSheet) {
  if sample + 8 >= @turns.size { return }

  @of(sample + 8).prefetch(0)
  @of(sample + 8).prefetch(@length - 1)
  for found in @of(sample + 4) { references.record(found.reference).prefetch() }
}

// A sample, its position among the samples, and the cell that it would belong to.
data Query { entry: Entry, sample: Size, home: Cell }

pub fn Library.rank_all(self, samples: PackedSheet, count: Count) -> Rankings {
  require samples.stack == @sheet.stack

  length = min(count, @count)
  (queries, turns) = in_search_order(samples, @index.partition)
  batch_size = (queries.size / 16).clamp(1, largest_batch)
  batches = parallel.map(queries.chunks(batch_size).list(), batch => {
    @rank_batch(samples, batch, length)
  })

  Rankings { length, batch_size, batches, turns }
}

// This many searches take turns on a core, so that each one's records arrive from memory while the
// others work.
const side_by_side = 4

// Returns `length` matches for each of the batch, one after another.
simd fn Library.rank_batch(
  self,
  samples: PackedSheet,
  batch: [Query],
  length: Size,
) -> List<Match> {
  var matches = List<Match>()
  if length == 0 { return matches }

  matches.reserve_exact(batch.size * length)
  var searches =
    List.filled_by(side_by_side, _ => Search { length, sample_areas: copy @widths.runs })
  for query in batch { samples.record(query.entry.address()).prefetch() }
  for group in batch.chunks(side_by_side) {
    edit active = searches[..group.size]
    for i, edit search in active {
      search.start(self, group[i], samples.record(group[i].entry.address()))
    }

    while active.any(search => not search.is_done) {
      for edit search in active {
        if not search.is_done { search.advance(self) }
      }
    }

    for search in active { matches.extend(search.best) }
  }

  matches
}

// Samples of one cell take their turns together, while what they need is in the cache. This also
// returns each sample's turn.
fn in_search_order(samples: PackedSheet, tree: Partition) -> (List<Query>, List<Size>) {
  claim result.0.size == samples.entries().size and result.1.size == result.0.size
  claim every i, turn in result.1 {
    turn < result.0.size and result.0[turn].entry == samples.entries()[i]
  }

  unsorted = queries_for(samples, tree)
  var queries = copy unsorted, ends = List.filled(tree.cell_count(), Size(0))
  counting.sort_into(unsorted, edit queries, edit ends, i => unsorted[i].home)
  prove every query in queries {
    query.sample < unsorted.size and query == unsorted[query.sample]
  }

  prove every i in 0..unsorted.size { queries.has(unsorted[i]) }

  var turns = List.filled(queries.size, Size(0))
  for turn, query in queries {
    invariant every earlier in queries[..turn] {
      turns[earlier.sample] < turn and queries[turns[earlier.sample]] == earlier
    }

    turns[query.sample] = turn
  }

  (queries, turns)
}

fn queries_for(samples: PackedSheet, tree: Partition) -> List<Query> {
  claim result.map(query => query.entry) == samples.entries()
  claim every i, query in result { query.sample == i }

  homes = parallel.map(samples.pages, page => tree.cells_of(page.entries))
  var queries = List<Query>()
  queries.reserve_exact(samples.count())
  for number, page in samples.pages {
    spec earlier = samples.pages[..number].flat_map(each => each.entries)

    invariant queries.map(query => query.entry) == earlier

    for i, entry in page.entries {
      invariant queries.map(query => query.entry) == earlier + page.entries[..i]

      queries.push(Query { entry, sample: queries.size, home: homes[number][i] })
    }
  }

  queries
}

// One sample's search for its `length` best matches. Its lists are used again for the next sample.
// - `blocks` has every block whose box is within `horizon`, and `gaps` has the gaps to their
//   outlines.
// - Everything inside `ring` has been tried. So has what's in it, in the first `gathered` blocks,
//   except the `candidates`, which are waiting to be measured.
// - `best` has the closest so far, and a reference has to beat `last_place` to join them.
type Search {
  length: Size,
  sample_areas: List<Lanes>,
  outline: Outline = [0; outlines.dimensions],
  horizon: u16 = 0,
  blocks: List<Size> = [],
  gaps: List<Row> = [],
  ring: Ring = Ring { inner: 0, outer: 0 },
  gathered: Size = 0,
  candidates: List<Match> = [],
  best: List<Match> = [],
  last_place: Match = nobody,
  is_done: Bool = false,
}

// Every reference beats this.
const nobody = Match { reference: 0, distance: 2 * sieves.max_span }

// The first horizon and the first ring are guesses, which aim for this many outlines more than the
// ranking needs. A poor guess only costs time.
const spare_guesses = 5

simd fn Search.start(edit self, library: Library, query: Query, record: Record) {
  areas.fill(edit @sample_areas, record, library.widths)
  @blocks.clear()
  @gaps.clear()
  @best.clear()
  (@outline, @last_place, @gathered, @is_done) = (query.entry.outline, nobody, 0, false)

  sample = in_every_lane(@outline)
  wanted = @length + spare_guesses
  @horizon = 0
  if library.index.nearest_block(query.home, sample) is some(block) {
    @horizon = nth_smallest(library.index.block(block).gaps(sample), wanted)
  }

  @open_blocks(library.index, Ring { inner: 0, outer: @horizon })
  var nearest = [u16.max_value(); lanes]
  for gaps in @gaps {
    for k in 0..lanes { nearest[k] = min(nearest[k], gaps[k]) }
  }

  @ring = Ring { inner: 0, outer: min(nth_smallest(nearest, wanted), @horizon) }
  @gather(library)
}

// Counts from 1, and leaves out the lanes that are as far off as a spare one.
inline fn nth_smallest(gaps: Row, n: Size) -> u16 {
  var smaller = [u16(0); lanes], found = u16(0)
  for other in gaps {
    for k in 0..lanes { smaller[k] = smaller[k] +% u16(other < gaps[k]) }
  }

  wanted = u16(min(n, lanes))
  for k in 0..lanes {
    found = max(found, if (smaller[k] < wanted) & (gaps[k] < 0x7000) { gaps[k] } else { 0 })
  }

  found
}

// Measures the candidates, and then gathers more or finds that the search is done.
simd fn Search.advance(edit self, library: Library) {
  @measure(library)
  is_ring_done = @gathered == @blocks.size
  if is_ring_done or @best.size >= 2 * @length { @trim() }

  needed = library.outliner.reach(@last_place.distance)
  if not is_ring_done {
    @ring.outer = min(@ring.outer, needed)
  } else if needed <= @ring.outer {
    @is_done = true
    return
  } else {
    inner = @ring.outer + 1
    outer = if @best.size == @length { needed } else { inner.saturating_add(inner / 4 + 8) }
    (@ring, @gathered) = (Ring { inner, outer }, 0)
    if outer > @horizon {
      @open_blocks(library.index, Ring { inner: @horizon + 1, outer })
      @horizon = outer
    }
  }

  @gather(library)
}

// Adds the blocks whose boxes are in the ring.
simd fn Search.open_blocks(edit self, index: Index, ring: Ring) {
  sample = in_every_lane(@outline)
  index.find_blocks(sample, ring, edit @blocks)
  for block in @blocks[@gaps.size..] { @gaps.push(index.block(block).gaps(sample)) }
}

// After this many blocks their candidates are measured, which may narrow the ring for the rest.
const blocks_per_step = 64

// Makes candidates of what the next few blocks have in the ring, and starts to fetch their records.
// The processor can't predict which blocks and lanes those are, so neither loop branches on it.
simd fn Search.gather(edit self, library: Library) {
  var hits = [(Size(0), u32(0)); blocks_per_step], hit_count: Size = 0
  end = min(@gathered + blocks_per_step, @blocks.size)
  for i in @gathered..end {
    found = @ring.lanes_in(@gaps[i])
    hits[hit_count] = (@blocks[i], found)
    hit_count += Int(found != 0)
  }

  @gathered = end
  var at: Size = 0
  while at < hit_count {
    (block, found) = hits[at]
    rest = found & (found -% 1)
    hits[at].1 = rest
    at += Int(rest == 0)
    if library.index.block(block).address(found.trailing_zeros()) is some(reference) {
      library.sheet.record(reference).prefetch()
      @candidates.push(Match { reference, distance: 0 })
    }
  }
}

// Moves the candidates that beat the last place to `best`, and drops the others.
inline fn Search.measure(edit self, library: Library) {
  var kept: Size = 0
  for i in 0..@candidates.size {
    reference = @candidates[i].reference
    distance =
      areas.distance(@sample_areas, proof_only([]), library.sheet.record(reference), library.widths)
    @candidates[kept] = Match { reference, distance }
    kept += Int(is_before(Match { reference, distance }, @last_place))
  }

  @best.extend(@candidates[..kept])
  @candidates.clear()
}

// Once there are enough matches, it puts them in order and keeps only the best.
fn Search.trim(edit self) {
  if @best.size < @length { return }

  @best.sort_with(is_before)
  @best.truncate(@length)
  @last_place = @best[@length - 1]
}

// It has no branches, since which of two matches is closer can't be predicted.
inline fn is_before(a: Match, b: Match) -> Bool {
  a.distance < b.distance + Int(a.reference < b.reference)
}
