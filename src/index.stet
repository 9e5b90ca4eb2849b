// The references' outlines, laid out so that 32 can be compared with a sample's at once.
//
// Close outlines share a block, up to 32 blocks of one cell make a shelf, and 32 shelves make a
// group. Each of those has a box around its outlines, so that a search can pass over it whole.
part proofs/index_search, proofs/index_filling, proofs/index_sorting

import masks
import parallel
import ./counting
import ./outlines { Outline, dimensions }
import ./packed { Address, Entry }
import ./partition { Cell, Depth, Partition }

pub const lanes = 32

pub type Row = [u16; lanes]

// An outline in each lane.
pub type Rows = [Row; dimensions]

// A block has a row of outlines for each dimension, and then each lane's address in three parts.
// They're bare numbers so that the system can zero a long list of them, on whichever core needs it.
pub type Block { pub readonly numbers: [u16] } where numbers.size == block_size

const addresses_at = dimensions * lanes
const block_size = addresses_at + 3 * lanes

// The offset in a lane that a cell had no reference for.
pub const spare = u32.max_value()

// A spare lane repeats another's outline, moved this far in its first dimension, so that a search
// seldom has to look at it.
const spare_shift: u16 = 0x8000

// So from a sample that's anywhere near that outline, a spare lane is at least this far.
pub const spare_gap: u16 = spare_shift - spare_shift / 8

// The entry in a lane of the block with these numbers, unless it's a spare one.
pub spec fn entry_in(block: [u16], lane: Int) -> Entry? {
  opaque

  claim if result is some(entry) { 0 <= lane < lanes and entry.at != spare }

  if block.size != block_size or lane < 0 or lane >= lanes { return none }
  parts = addresses_at + 3 * lane
  at = u32(block[parts]) | (u32(block[parts + 1]) << 16)
  outline: Outline = [
    block[lane],
    block[lanes + lane],
    block[2 * lanes + lane],
    block[3 * lanes + lane],
    block[4 * lanes + lane],
  ]
  if at == spare { none } else { Entry { outline, page: block[parts + 2], at } }
}

// How many of a block's first `end` lanes have this entry.
pub spec fn times_in(block: [u16], entry: Entry, end: Int) -> Int {
  claim result >= 0

  if end <= 0 {
    0
  } else {
    times_in(block, entry, end - 1) + Int(entry_in(block, end - 1) == entry)
  }
}

spec fn block_at(blocks: [u16], number: Int) -> [u16] {
  if 0 <= number and (number + 1) * block_size <= blocks.size {
    blocks[number * block_size..(number + 1) * block_size]
  } else {
    []
  }
}

pub inline fn Block.address(self, lane: masks.Lane32) -> Address? {
  claim result == entry_in(@numbers, lane).map(entry => entry.address())

  parts = @numbers[addresses_at + 3 * lane..][..3]
  at = u32(parts[0]) | (u32(parts[1]) << 16)
  if at == spare { none } else { packed.address(parts[2], at) }
}

// A box in each lane. An unused lane's is inside out, and holds nothing.
type Boxes { lows: Rows = [[0xffff; lanes]; dimensions], highs: Rows = [[0; lanes]; dimensions] }

// The boxes of the blocks from `first_block` on. For proofs, `blocks` has those blocks' numbers.
type Shelf { boxes: Boxes, first_block: Size, blocks: ProofOnly<List<List<u16>>> }
  claim are_boxed(@boxes, @blocks)

// `groups` has the shelves' boxes, and `top` has the groups'. Each cell has at least one shelf, and
// `first_shelves` says where they start. For proofs, `entries` has what the index was made from.
pub type Index {
  pub readonly partition: Partition,
  blocks: List<u16>,
  shelves: List<Shelf>,
  groups: List<Boxes>,
  top: List<Boxes>,
  first_shelves: List<Size>,
  pub readonly entries: ProofOnly<List<Entry>>,
}
  claim are_filled(@shelves, @blocks, 0, @entries)
  claim are_around(@groups, @shelves.map(shelf => shelf.boxes)) and are_around(@top, @groups)

// A core fills this many cells at a time.
const cells_per_job = 4

// Makes 2^depth cells, from the entries of each page.
pub fn Index.new(take pages: List<List<Entry>>, depth: Depth) -> Index {
  claim result.entries == (old pages).flat_map(page => page)

  spec entries = pages.flat_map(page => page)
  var examples = pick_examples(pages, partition.examples_per_cell << depth)
  tree = Partition(edit examples, depth)
  sorted = Sorted(pages, tree)

  // Each job's blocks start where the last one's end.
  var job_starts: List<Int> = [0], first_shelves: List<Size> = [0], block_count = 0, shelf_count = 0
  for cell in 0..tree.cell_count() {
    invariant job_starts.size == cell / cells_per_job + 1 and job_starts[0] == 0

    own = sorted.count_in(cell).ceil_div(lanes)
    block_count += own
    shelf_count += max(own.ceil_div(lanes), 1)
    first_shelves.push(shelf_count)
    if (cell + 1) % cells_per_job == 0 { job_starts.push(block_count * block_size) }
  }

  if tree.cell_count() % cells_per_job != 0 { job_starts.push(block_count * block_size) }
  var blocks = List.filled(block_count * block_size, u16(0))
  shelves = fill_all(edit blocks, job_starts, sorted)
  proof cells_have_every_entry(sorted, entries)
  groups = boxes_around(shelves.size, i => shelves[i].boxes)
  top = boxes_around(groups.size, i => groups[i])
  Index {
    partition: tree,
    blocks,
    shelves,
    groups,
    top,
    first_shelves,
    entries: proof_only(entries),
  }
}

// Returns the shelves of all the cells.
fn fill_all(edit blocks: [u16], job_starts: [Int], sorted: Sorted) -> List<Shelf> {
  proved require job_starts.size == sorted.cells.ceil_div(cells_per_job) + 1 and job_starts[0] == 0
  proved require every start in job_starts { start % block_size == 0 }
  claim are_filled(result, blocks, 0, sorted.members(0, sorted.cells))

  shelves_by_job = parallel.map_parts(edit blocks, job_starts, (job, edit own) => {
    (from, to) = (job * cells_per_job, min((job + 1) * cells_per_job, sorted.cells))
    fill_cells(edit own, job_starts[job] / block_size, sorted, from, to)
  })

  proof jobs_join(shelves_by_job, blocks, job_starts, sorted, shelves_by_job.size)
  proof spare_room_is_ignored(
    shelves_by_job.flat_map(shelves => shelves),
    blocks,
    job_starts[shelves_by_job.size],
    0,
    sorted.members(0, sorted.cells),
  )
  shelves_by_job.flatten()
}

fn pick_examples(pages: [List<Entry>], count: Size) -> List<Outline> {
  var examples = List<Outline>()
  step = max(pages.sum(page => page.size) / count, 1)
  for page in pages {
    for i in 0..page.size by step { examples.push(page[i].outline) }
  }

  examples
}

// This many entries are sorted at a time, which keeps them in a core's own cache.
const batch_size = 16 * 1024

// A batch of a page's entries, sorted by cell. Cell c has those in `starts[c]..starts[c + 1]`,
// counting from `first`. For proofs, `entries` has them too.
type Batch { page: Size, first: Size, starts: List<Size>, entries: ProofOnly<List<Entry>> }
  claim @starts.size > 0 and @starts[0] == 0 and @starts[@starts.size - 1] == @entries.size
  claim every c in 1..@starts.size { @starts[c - 1] <= @starts[c] <= @entries.size }

// Each page's entries, in sorted batches.
type Sorted { cells: Size, pages: List<List<Entry>>, batches: List<Batch> }
  claim every batch in @batches {
    batch.starts.size == @cells + 1 and batch.page < @pages.size and batch.is_in(@pages[batch.page])
  }

fn Sorted.new(take pages: List<List<Entry>>, tree: Partition) -> Sorted {
  claim result.cells == tree.cell_count()
  claim is_permutation(entries_of(result.batches), (old pages).flat_map(page => page))

  one_each = List.filled_by(pages.size + 1, page => page)
  batches = parallel.map_parts(edit pages, one_each, (page, edit own) => {
    sort_by_cell(edit own[0], page, tree)
  })

  proof pages_join(batches, pages, old pages, tree.cell_count(), pages.size)
  Sorted { cells: tree.cell_count(), pages, batches: batches.flatten() }
}

fn Sorted.count_in(self, cell: Size) -> Int {
  @batches.sum(batch => batch.starts[cell + 1] - batch.starts[cell])
}

simd fn sort_by_cell(edit entries: [Entry], page: Size, tree: Partition) -> List<Batch> {
  claim are_batches_of(result, page, entries, old entries, tree.cell_count())

  var batches = List<Batch>(), unsorted = List<Entry>(), first: Size = 0
  while first < entries.size {
    invariant first <= entries.size and entries[first..] == (old entries)[first..]

    end = min(first + batch_size, entries.size)
    unsorted.clear()
    unsorted.extend(entries[first..end])
    cells = tree.cells_of(unsorted)

    spec before = entries
    var starts = List.filled(tree.cell_count() + 1, Size(0))
    counting.sort_into(unsorted, edit entries[first..end], edit starts[1..], i => cells[i])
    batch = Batch { page, first, starts, entries: proof_only(entries[first..end]) }
    proof one_more_batch(
      batches,
      batch,
      before[..first],
      (old entries)[..first],
      unsorted,
      tree.cell_count(),
    )
    batches.push(batch)
    first = end
  }

  batches
}

// Puts the cells in `from..to` in `blocks`, which start at `first_block` in the index, and returns
// their shelves.
fn fill_cells(
  edit blocks: [u16],
  first_block: Size,
  sorted: Sorted,
  from: Size,
  to: Size,
) -> List<Shelf> {
  proved require from <= to <= sorted.cells
  claim are_filled(result, blocks, first_block, sorted.members(from, to))

  var shelves = List<Shelf>(), members = List<Entry>(), scratch = List<Entry>(), filled: Size = 0
  for cell in from..to {
    invariant are_filled(
      shelves,
      blocks[..filled * block_size],
      first_block,
      sorted.members(from, cell),
    )

    sorted.collect(cell, edit members)
    scratch.grow_to(members.size, packed.blank_entry)
    partition.arrange(edit members, lanes, edit scratch)
    pad(edit members)

    spec before = blocks[..filled * block_size]
    end = filled + members.size / lanes
    added =
      fill_cell(edit blocks[filled * block_size..end * block_size], members, first_block + filled)
    spec own = blocks[filled * block_size..end * block_size]
    proof fillings_join(
      shelves,
      added,
      before,
      own,
      first_block,
      sorted.members(from, cell),
      sorted.members_of(cell),
    )
    shelves.append(added)
    filled = end
  }

  shelves
}

inline fn Sorted.collect(self, cell: Size, edit members: List<Entry>) {
  proved require cell < @cells
  claim members == @members_of(cell)

  members.clear()
  for batch in @batches {
    own = @pages[batch.page][batch.first + batch.starts[cell]..batch.first + batch.starts[cell + 1]]
    members.extend(own)
  }
}

// Adds spare entries, up to a whole number of blocks. They repeat an outline, so that they don't
// stretch the last block's box.
inline fn pad(edit members: List<Entry>) {
  claim members.size % lanes == 0 and have_same_references(members, old members)

  if members.last() is some(last) {
    members.grow_to(members.size.round_up(lanes), Entry { ..last, at: spare })
  }
}

// Puts `members` in `blocks`, which start at `first_block` in the index, and returns the cell's
// shelves.
fn fill_cell(edit blocks: [u16], members: [Entry], first_block: Size) -> List<Shelf> {
  require members.size % lanes == 0, blocks.size == members.size / lanes * block_size
  claim are_filled(result, blocks, first_block, members)

  var shelves = List<Shelf>(), from: Size = 0
  count = members.size / lanes
  while from < count or shelves.is_empty() {
    invariant are_filled(shelves, blocks[..from * block_size], first_block, members[..from * lanes])

    to = min(from + lanes, count)
    own = members[from * lanes..to * lanes]
    shelf = fill_shelf(edit blocks[from * block_size..to * block_size], own, first_block + from)
    shelves.push(shelf)
    from = to
  }

  shelves
}

simd fn fill_shelf(edit blocks: [u16], members: [Entry], first_block: Size) -> Shelf {
  require members.size % lanes == 0
  claim are_filled([result], blocks, first_block, members)

  var boxes = Boxes {}
  spec var filled: List<List<u16>> = []
  for i in 0..members.size / lanes {
    // The blocks so far are inside their boxes, and have just the members so far.
    invariant filled.size == i and are_boxed(boxes, filled)
    invariant have_entries(filled, members[..i * lanes])

    edit block = blocks.chunk(i, block_size)
    rows = fill_block(edit block, members.chunk(i, lanes))
    spec before = boxes
    boxes.enclose(i, rows, rows)
    proof one_more_box(before, boxes, filled, block, rows)
    proof one_more_block(filled, block, members[..i * lanes], members.chunk(i, lanes))
    spec filled += [block]
  }

  Shelf { boxes, first_block, blocks: proof_only(filled) }
}

// Returns the entries' outlines.
inline fn fill_block(edit block: [u16], entries: [Entry]) -> Rows {
  require block.size == block_size, entries.size == lanes
  claim every k, entry in entries {
    entry_in(block, k) == if entry.at == spare { none } else { some(entry) }
  }

  claim every d in 0..dimensions {
    every k in 0..lanes { result[d][k] == entries[k].outline[d] }
  }

  var rows = [[u16(0); lanes]; dimensions]
  for d in 0..dimensions {
    invariant every e in 0..d {
      every k in 0..lanes {
        rows[e][k] == entries[k].outline[e] and block[e * lanes + k] == rows[e][k]
      }
    }

    for k in 0..lanes { rows[d][k] = entries[k].outline[d] }
    block[d * lanes..][..lanes].copy_from(rows[d])
  }

  if entries[lanes - 1].at == spare {
    for lane, entry in entries {
      if entry.at == spare { block[lane] ^= spare_shift }
    }
  }

  for lane, entry in entries {
    invariant every k in 0..lanes { entries[k].at == spare or has_outline(block, k, entries[k]) }
    invariant every k in 0..lane { has_address(block, k, entries[k]) }

    edit parts = block[addresses_at + 3 * lane..][..3]
    (parts[0], parts[1], parts[2]) = (u16.wrap(entry.at), u16(entry.at >> 16), entry.page)
  }

  rows
}

pub fn Index.block_count(self) -> Size { @blocks.size / block_size }

pub spec fn Index.numbers_of(self, block: Int) -> [u16] { block_at(@blocks, block) }

pub inline fn Index.block(self, number: Size) -> Block {
  claim result.numbers == @numbers_of(number)

  Block { numbers: @blocks.chunk(number, block_size) }
}

simd fn boxes_around(count: Size, inner: fn(Size) -> read Boxes) -> List<Boxes> {
  claim result.size == count.ceil_div(lanes)
  claim every i in 0..count {
    result[i / lanes].is_around(i % lanes, inner(i).lows, inner(i).highs)
  }

  var outer = List.filled(count.ceil_div(lanes), Boxes {})
  for i in 0..count {
    outer[i / lanes].enclose(i % lanes, inner(i).lows, inner(i).highs)
  }

  outer
}

// Makes the box in `lane` the smallest that holds all those with these corners.
inline fn Boxes.enclose(edit self, lane: Size, lows: Rows, highs: Rows) {
  claim @is_around(lane, lows, highs)
  claim every d in 0..dimensions {
    every k in 0..lanes {
      k == lane or (@lows[d][k] == (old @lows)[d][k] and @highs[d][k] == (old @highs)[d][k])
    }
  }

  for d in 0..dimensions {
    (@lows[d][lane], @highs[d][lane]) = (least(lows[d]), greatest(highs[d]))
  }
}

inline fn least(row: Row) -> u16 {
  claim every k in 0..lanes { result <= row[k] }

  var low = u16.max_value()
  for k in 0..lanes { low = min(low, row[k]) }
  low
}

inline fn greatest(row: Row) -> u16 {
  claim every k in 0..lanes { result >= row[k] }

  var high = u16(0)
  for k in 0..lanes { high = max(high, row[k]) }
  high
}

pub spec fn is_in_every_lane(rows: Rows, outline: Outline) -> Bool {
  every d in 0..dimensions {
    every k in 0..lanes { rows[d][k] == outline[d] }
  }
}

pub spec fn first_outline(rows: Rows) -> Outline {
  [rows[0][0], rows[1][0], rows[2][0], rows[3][0], rows[4][0]]
}

pub inline fn in_every_lane(outline: Outline) -> Rows {
  claim is_in_every_lane(result, outline) and first_outline(result) == outline

  var rows = [[u16(0); lanes]; dimensions]
  for d in 0..dimensions {
    for k in 0..lanes { rows[d][k] = outline[d] }
  }

  rows
}

// Adds up `gap(d, k)` over the dimensions, in each lane. A sum that saturates is still a lower
// bound.
inline fn sum_gaps(gap: fn(Size, Size) -> u16) -> Row {
  claim every k in 0..lanes {
    result[k] == min(Int(gap(0, k)) + gap(1, k) + gap(2, k) + gap(3, k) + gap(4, k), 0xffff)
  }

  var sums = [u16(0); lanes]
  for k in 0..lanes { sums[k] = gap(0, k) }
  for d in 1..dimensions {
    for k in 0..lanes { sums[k] = sums[k].saturating_add(gap(d, k)) }
  }

  sums
}

// How far `sample` is from the outline in each lane.
pub inline fn Block.gaps(self, sample: Rows) -> Row {
  proved require is_in_every_lane(sample, first_outline(sample))
  claim every k in 0..lanes {
    if entry_in(@numbers, k) is some(entry) {
      result[k] == outlines.gap(first_outline(sample), entry.outline)
    }
  }

  sum_gaps((d, k) => {
    max(@numbers[d * lanes + k], sample[d][k]) - min(@numbers[d * lanes + k], sample[d][k])
  })
}

// How far `sample` is from the box in each lane. An unused lane's is as far as can be.
inline fn Boxes.gaps(self, sample: Rows) -> Row {
  claim if is_in_every_lane(sample, first_outline(sample)) {
    every k in 0..lanes {
      if @is_box(k) { result[k] == @gap_to(k, first_outline(sample)) }
    }
  }

  sum_gaps((d, k) => {
    @lows[d][k].saturating_sub(sample[d][k]) | sample[d][k].saturating_sub(@highs[d][k])
  })
}

// The distances from `inner` to `outer`, inclusive.
pub data Ring { inner: u16, outer: u16 }

pub inline fn Ring.lanes_in(self, gaps: Row) -> u32 {
  claim every k in 0..64 {
    has_bit(result, k) == (k < lanes and @inner <= gaps[k] <= @outer)
  }

  masks.bitmask_x32(k => (@inner <= gaps[k]) & (gaps[k] <= @outer))
}

// Returns a bit for each box in the ring.
inline fn Boxes.lanes_in(self, sample: Rows, ring: Ring) -> u64 {
  proved require is_in_every_lane(sample, first_outline(sample))
  claim every k in 0..64 {
    if has_bit(result, k) { @is_used(k) }
  }

  claim every k in 0..lanes {
    if @is_box(k) {
      has_bit(result, k) == (ring.inner <= @gap_to(k, first_outline(sample)) <= ring.outer)
    }
  }

  used = masks.bitmask_x32(k => @lows[0][k] <= @highs[0][k])
  in_ring = ring.lanes_in(@gaps(sample))

  u64(in_ring & used)
}

// The blocks whose boxes are in the ring, as a look at every shelf would find them.
pub spec fn Index.blocks_in(self, outline: Outline, ring: Ring) -> [Int] {
  @found_between(outline, ring, 0, @shelves.size)
}

// How often these blocks have an entry.
pub spec fn Index.times(self, blocks: [Int], entry: Entry) -> Int {
  claim result >= 0

  blocks.sum(block => times_in(@numbers_of(block), entry, lanes))
}

// The blocks within a radius have no entry too often, and miss none that's within that radius.
pub proof fn Index.misses_nothing(self, outline: Outline, radius: u16, entry: Entry) {
  spec times = @times(@blocks_in(outline, Ring { inner: 0, outer: radius }), entry)
  claim times <= times_listed(@entries, entry)
  claim if outlines.gap(outline, entry.outline) <= radius { times == times_listed(@entries, entry) }

  shelves_miss_nothing(self, outline, radius, entry, @shelves.size)
}

// A radius may be searched in two parts.
pub proof fn Index.rings_add_up(self, outline: Outline, disk: Ring, ring: Ring, entry: Entry) {
  require disk.inner == 0, ring.inner == disk.outer + 1, disk.outer <= ring.outer
  claim @times(@blocks_in(outline, Ring { inner: 0, outer: ring.outer }), entry)
    == @times(@blocks_in(outline, disk), entry) + @times(@blocks_in(outline, ring), entry)

  shelves_add_up(self, outline, disk, ring, entry, @shelves.size)
}

// Adds the number of each block whose box is in the ring around the sample.
pub inline fn Index.find_blocks(self, sample: Rows, ring: Ring, edit found: List<Size>) {
  proved require is_in_every_lane(sample, first_outline(sample))
  spec outline = first_outline(sample)
  claim found == old found + @blocks_in(outline, ring)

  for i, boxes in @top {
    invariant found == old found + @found_between(outline, ring, 0, i * lanes * lanes)

    all = boxes.lanes_in(sample, Ring { inner: 0, outer: ring.outer })
    var near = all
    spec var done = 0
    while near != 0 {
      invariant 0 <= done <= lanes and are_bits_from(near, all, done)
      invariant found == old found + @found_between(outline, ring, 0, (i * lanes + done) * lanes)

      lane = masks.first_set_bit(near)
      proof groups_are_passed_over(self, outline, ring, i, done, lane)
      proof found_joins(
        self,
        outline,
        ring,
        0,
        (i * lanes + lane) * lanes,
        (i * lanes + lane + 1) * lanes,
      )
      @find_in_group(i * lanes + lane, sample, ring, edit found)
      near = masks.clear_first_set_bit(near)
      spec done = lane + 1
    }

    proof groups_are_passed_over(self, outline, ring, i, done, lanes)
  }

  proof nothing_is_found(self, outline, ring, 0, @shelves.size, @top.size * lanes * lanes)
}

inline fn Index.find_in_group(self, group: Size, sample: Rows, ring: Ring, edit found: List<Size>) {
  proved require is_in_every_lane(sample, first_outline(sample))
  spec outline = first_outline(sample)
  claim found == old found + @found_between(outline, ring, group * lanes, (group + 1) * lanes)

  all = @groups[group].lanes_in(sample, Ring { inner: 0, outer: ring.outer })
  var near = all
  spec var done = 0
  while near != 0 {
    invariant 0 <= done <= lanes and are_bits_from(near, all, done)
    invariant found
      == old found + @found_between(outline, ring, group * lanes, group * lanes + done)

    lane = masks.first_set_bit(near)
    proof shelves_are_passed_over(self, outline, ring, group, done, lane)
    @shelves[group * lanes + lane].find_blocks(sample, ring, edit found)
    near = masks.clear_first_set_bit(near)
    spec done = lane + 1
  }

  proof shelves_are_passed_over(self, outline, ring, group, done, lanes)
}

inline fn Shelf.find_blocks(self, sample: Rows, ring: Ring, edit found: List<Size>) {
  proved require is_in_every_lane(sample, first_outline(sample))
  spec outline = first_outline(sample)
  claim found == old found + @found(outline, ring, lanes)

  all = @boxes.lanes_in(sample, ring)
  var near = all
  spec var done = 0
  while near != 0 {
    invariant 0 <= done <= lanes and are_bits_from(near, all, done)
    invariant found == old found + @found(outline, ring, done)

    lane = masks.first_set_bit(near)
    proof blocks_are_passed_over(self, outline, ring, done, lane)
    found.push(@first_block + lane)
    near = masks.clear_first_set_bit(near)
    spec done = lane + 1
  }

  proof blocks_are_passed_over(self, outline, ring, done, lanes)
}

// The cell's block whose box is nearest to the sample, unless the cell is empty.
pub inline fn Index.nearest_block(self, cell: Cell, sample: Rows) -> Size? {
  var nearest: Size? = none, nearest_gap = u16.max_value()
  for shelf in @shelves[@first_shelves[cell]..@first_shelves[Int(cell) + 1]] {
    gaps = shelf.boxes.gaps(sample)
    gap = least(gaps)
    if gap < nearest_gap {
      nearest_gap = gap
      nearest = shelf.first_block + masks.bitmask_x32(k => gaps[k] == gap).trailing_zeros()
    }
  }

  nearest
}
