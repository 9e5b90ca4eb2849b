// The fast ranking. It compares a sample's outline with those of 32 references at once, one in each
// vector lane, and works out a true distance only for the few that could be a match.
//
// It searches in rings of growing radius, and stops once every reference that's left is out of
// reach of the last place in the ranking.
import masks
import ./areas { Lanes }
import ./index { Index, Members, Row, Rows, lanes }
import ./outlines { Outline, Outliner }
import ./packed { Address, PackedSheet }
import ./partition { Cell, Depth }
import ./ranking { Count, Match }
import ./sieves

// Each sample's matches, closest first. A match's `reference` is its record's address.
pub type Rankings { pub readonly length: Size, matches: List<Match>, turns: List<Size> }

// `sample` is a position among the samples.
pub fn Rankings.of(self, sample: Size) -> [Match] { @matches.chunk(@turns[sample], @length) }

// For a caller that goes through the samples in order. It starts to fetch the matches of a sample
// that's well ahead of this one, and the records of one that's half as far.
pub fn Rankings.prefetch(self, sample: Size, references: PackedSheet) {
  if sample + 8 >= @turns.size { return }

  @matches.prefetch(@turns[sample + 8] * @length)
  for found in @of(sample + 4) { references.record(found.reference).prefetch() }
}

// Smaller cells would take longer to sort out than they save, and so would more cells than samples.
const smallest_cell = 256

pub fn best_depth(references: Size, samples: Size) -> Depth {
  (min(references / smallest_cell, samples).bit_width() - 1).clamp(0, partition.max_depth)
}

// A sample, with its position in its file and the cell that it would belong to.
data Query { outline: Outline, home: Cell, address: Address, position: Size }

// What every sample's search reads.
data Library { sheet: read PackedSheet, index: Index, outliner: Outliner, widths: List<Lanes> }

// A core takes this many samples at a time.
const batch_size = 32

// It takes the entries from `references`, which keeps only its records. The answer is the same at
// any `depth`.
pub fn rank_all(
  edit references: PackedSheet,
  samples: PackedSheet,
  count: Count,
  depth: Depth,
) -> Rankings {
  require references.stack == samples.stack

  length = min(count, references.count())
  library = Library {
    index: Index(edit references, depth),
    sheet: references,
    outliner: Outliner(samples.stack),
    widths: areas.widths(samples.stack),
  }

  queries = in_search_order(samples, library.index)
  var turns = List.filled(queries.size, Size(0))
  for turn, query in queries { turns[query.position] = turn }

  var matches = List.filled(queries.size * length, Match { reference: 0, distance: 0 })
  if length > 0 {
    matches.parallel_chunks(batch_size * length, (start, edit rankings) => {
      var search = Search { sample_areas: copy library.widths }
      for i, query in queries[start / length..].first_items(batch_size) {
        search.rank(library, query, samples.record(query.address), edit rankings.chunk(i, length))
      }
    })
  }

  Rankings { length, matches, turns }
}

// Samples that are alike take their turns together, while what they need is in the cache.
fn in_search_order(samples: PackedSheet, index: Index) -> List<Query> {
  var queries = List<Query>()
  queries.reserve(samples.count())
  for number, page in samples.pages {
    var homes = List.filled(page.entries.size, Cell(0))
    index.partition.find_cells(edit homes, i => page.entries[i].outline)
    for i, entry in page.entries {
      address = packed.address(u16(number), entry.at)
      queries.push(Query {
        outline: entry.outline,
        home: homes[i],
        address,
        position: queries.size,
      })
    }
  }

  queries.sort_by_int(query => query.home)
  queries
}

// One sample's search, whose lists are used again for the next. `best` has the closest so far, with
// the worst of them on top. A reference that's farther than `limit` can't join them, but one at
// exactly that distance may win a tie.
type Search {
  sample_areas: List<Lanes>,
  candidates: List<Address> = [],
  best: Heap<Match> = Heap.of([], is_worse),
  limit: Int = no_limit,
}

const no_limit = 2 * sieves.max_span

fn is_worse(a: Match, b: Match) -> Bool { (a.distance, a.reference) > (b.distance, b.reference) }

// Candidates are gathered before they're measured, so that their records are fetched side by side.
const enough_candidates = 64

simd fn Search.rank(
  edit self,
  library: Library,
  query: Query,
  record: packed.Record,
  edit ranking: [Match],
) {
  areas.fill(edit @sample_areas, record, library.widths)
  sample = index.in_every_lane(query.outline)
  @limit = no_limit

  // The ring has the references whose outlines are from `inner` to `outer` units away.
  var inner: u16 = 0, outer = first_radius(library.index, query.home, sample, ranking.size)
  loop {
    library.index.each_cell_within(sample, outer, cell => {
      @gather(library, cell, sample, inner, outer)
      if @candidates.size >= enough_candidates {
        @measure(library, ranking.size)
        outer = min(outer, library.outliner.reach(@limit))
      }
    })

    @measure(library, ranking.size)
    needed = library.outliner.reach(@limit)
    if needed <= outer { break }
    inner = outer + 1
    outer = if @best.size == ranking.size { needed } else { inner.saturating_add(inner / 4 + 8) }
  }

  for edit found in reverse ranking {
    found = @best.pop(is_worse) else panic("there are enough references")
  }
}

// Guesses a radius that holds a few more than `length` references, from the home cell.
inline fn first_radius(index: Index, home: Cell, sample: Rows, length: Size) -> u16 {
  cell = index.cells[home]
  if cell.count == 0 { return 0 }

  var nearest = [u16.max_value(); lanes]
  for block in index.blocks[cell.first_block..][..max(cell.count / lanes, 1)] {
    apart = outline_distances(sample, block.outlines)
    for k in 0..lanes { nearest[k] = min(nearest[k], apart[k]) }
  }

  // Each lane counts the lanes that are nearer than it.
  var nearer = [u16(0); lanes], radius = u16(0)
  for other in nearest {
    for k in 0..lanes { nearer[k] = nearer[k] +% u16(other < nearest[k]) }
  }

  wanted = u16(min(length + 1, lanes))
  for k in 0..lanes {
    radius = max(radius, if nearer[k] < wanted { nearest[k] } else { 0 })
  }

  radius
}

inline fn outline_distances(sample: Rows, others: Rows) -> Row {
  index.gaps(sample, others, others)
}

// Adds the cell's references that are in the ring to the candidates.
inline fn Search.gather(
  edit self,
  library: Library,
  cell: Members,
  sample: Rows,
  inner: u16,
  outer: u16,
) {
  for i, block in library.index.blocks[cell.first_block..][..cell.count.ceil_div(lanes)] {
    apart = outline_distances(sample, block.outlines)
    var found = u64(masks.bitmask_x32(k => (inner <= apart[k]) & (apart[k] <= outer)))
    while found != 0 {
      lane = masks.first_set_bit(found)
      if i * lanes + lane >= cell.count { break }
      address = block.address(lane)
      library.sheet.record(address).prefetch()
      @candidates.push(address)
      found = masks.clear_first_set_bit(found)
    }
  }
}

// Offers each candidate a place among the `length` best.
simd fn Search.measure(edit self, library: Library, length: Size) {
  for reference in @candidates {
    distance = areas.distance(@sample_areas, library.sheet.record(reference), library.widths)
    if distance > @limit { continue }

    found = Match { reference, distance }
    if @best.size < length {
      @best.push(found, is_worse)
    } else if is_worse(@worst(), found) {
      @best.replace_first(found, is_worse)
    }

    if @best.size == length { @limit = @worst().distance }
  }

  @candidates.clear()
}

fn Search.worst(self) -> Match {
  @best.peek() else panic("it's only asked once the heap is full")
}
