// The references' outlines, laid out so that 32 can be compared with a sample's at once.
//
// Close outlines share a block, up to 32 blocks of one cell make a shelf, and 32 shelves make a
// group. Each of those has a box around its outlines, so that a search can pass over it whole.
import masks
import parallel
import ./counting
import ./outlines { Outline, dimensions }
import ./packed { Address, Entry, PackedSheet }
import ./partition { Cell, Depth, Partition }

pub const lanes = 32

pub type Row = [u16; lanes]

// An outline in each lane.
pub type Rows = [Row; dimensions]

// A block has a row of outlines for each dimension, and then each lane's address in three parts.
// They're bare numbers so that the system can zero a long list of them, on whichever core needs it.
pub type Block { numbers: [u16] } where numbers.size == block_size

const addresses_at = dimensions * lanes
const block_size = addresses_at + 3 * lanes

// The offset in a lane that a cell had no reference for.
const spare = u32.max_value()

pub inline fn Block.address(self, lane: masks.Lane32) -> Address? {
  parts = @numbers[addresses_at + 3 * lane..][..3]
  at = u32(parts[0]) | (u32(parts[1]) << 16)
  if at == spare { none } else { packed.address(parts[2], at) }
}

// A box in each lane. An unused lane's is inside out, and holds nothing.
type Boxes { lows: Rows = [[0xffff; lanes]; dimensions], highs: Rows = [[0; lanes]; dimensions] }

// The boxes of the blocks from `first_block` on.
type Shelf { boxes: Boxes = Boxes {}, first_block: Size }

// `groups` has the shelves' boxes, and `top` has the groups'. Each cell has at least one shelf, and
// `first_shelves` says where they start.
pub type Index {
  pub readonly partition: Partition,
  blocks: List<u16>,
  shelves: List<Shelf>,
  groups: List<Boxes>,
  top: List<Boxes>,
  first_shelves: List<Size>,
}

// A core fills this many cells at a time.
const cells_per_job = 4

// Makes 2^depth cells. It takes the entries from `references`, which keeps only its records.
pub fn Index.new(edit references: PackedSheet, depth: Depth) -> Index {
  var examples = pick_examples(references, partition.examples_per_cell << depth)
  tree = Partition(edit examples, depth)
  sorted = Sorted(edit references, tree)

  var job_starts = List<Int>(), first_shelves = List<Size>(), block_count = 0, shelf_count = 0
  for cell in 0..tree.cell_count() {
    if cell % cells_per_job == 0 { job_starts.push(block_count * block_size) }
    first_shelves.push(shelf_count)
    own = sorted.count_in(cell).ceil_div(lanes)
    block_count += own
    shelf_count += max(own.ceil_div(lanes), 1)
  }

  job_starts.push(block_count * block_size)
  first_shelves.push(shelf_count)
  var blocks = List.filled(block_count * block_size, u16(0))
  shelves_by_job = parallel.map_parts(edit blocks, job_starts, (job, edit own) => {
    (from, to) = (job * cells_per_job, min((job + 1) * cells_per_job, tree.cell_count()))
    fill_cells(edit own, job_starts[job] / block_size, sorted, from, to)
  })

  shelves = shelves_by_job.flatten()
  groups = boxes_around(shelves.size, i => shelves[i].boxes)
  top = boxes_around(groups.size, i => groups[i])
  Index { partition: tree, blocks, shelves, groups, top, first_shelves }
}

fn pick_examples(references: PackedSheet, count: Size) -> List<Outline> {
  var examples = List<Outline>()
  step = max(references.count() / count, 1)
  for page in references.pages {
    for i in 0..page.entries.size by step { examples.push(page.entries[i].outline) }
  }

  examples
}

// This many entries are sorted at a time, which keeps them in a core's own cache.
const batch_size = 16 * 1024

// A batch of a page's entries, sorted by cell. Cell c has those in `starts[c]..starts[c + 1]`,
// counting from `first`.
data Batch { page: Size, first: Size, starts: List<Size> }

// Each page's entries, in sorted batches.
type Sorted { entries: List<List<Entry>>, batches: List<Batch> }

fn Sorted.new(edit references: PackedSheet, tree: Partition) -> Sorted {
  var entries = List<List<Entry>>()
  for edit page in references.pages { entries.push(page.entries.take()) }
  one_each = List.filled_by(entries.size + 1, page => page)
  batches = parallel.map_parts(edit entries, one_each, (page, edit own) => {
    sort_by_cell(edit own[0], page, tree)
  })

  Sorted { entries, batches: batches.flatten() }
}

fn Sorted.count_in(self, cell: Size) -> Int {
  @batches.sum(batch => batch.starts[cell + 1] - batch.starts[cell])
}

simd fn sort_by_cell(edit entries: [Entry], page: Size, tree: Partition) -> List<Batch> {
  var batches = List<Batch>(), unsorted = List<Entry>()
  for first in 0..entries.size by batch_size {
    unsorted.clear()
    unsorted.extend(entries[first..].first_items(batch_size))
    cells = tree.cells_of(unsorted)

    var starts = List.filled(tree.cell_count() + 1, Size(0))
    counting.sort_into(
      unsorted,
      edit entries[first..first + unsorted.size],
      edit starts[1..],
      i => cells[i],
    )
    batches.push(Batch { page, first, starts })
  }

  batches
}

// Puts the cells in `from..to` in `blocks`, which start at `first_block` in the index, and returns
// their shelves.
fn fill_cells(
  edit blocks: [u16],
  first_block: Size,
  sorted: Sorted,
  from: Size,
  to: Size,
) -> List<Shelf> {
  var shelves = List<Shelf>(), members = List<Entry>(), scratch = List<Entry>(), filled: Size = 0
  for cell in from..to {
    members.clear()
    for batch in sorted.batches {
      entries = sorted.entries[batch.page][batch.first..]
      members.extend(entries[batch.starts[cell]..batch.starts[cell + 1]])
    }

    scratch.grow_to(members.size, packed.blank_entry)
    partition.arrange(edit members, lanes, edit scratch)
    fill_cell(edit blocks[filled * block_size..], edit members, first_block + filled, edit shelves)
    filled += members.size / lanes
  }

  shelves
}

// Pads `members` to whole blocks, puts them at the start of `blocks`, and adds the cell's shelves.
// `first_block` is where `blocks` starts in the index.
simd fn fill_cell(
  edit blocks: [u16],
  edit members: List<Entry>,
  first_block: Size,
  edit shelves: List<Shelf>,
) {
  count = members.size

  // A spare lane repeats an outline at first, so that it doesn't stretch the block's box.
  if count > 0 {
    members.grow_to(count.round_up(lanes), Entry { ..members[count - 1], at: spare })
  }

  shelves.push(Shelf { first_block })
  for i in 0..members.size / lanes {
    if i > 0 and i % lanes == 0 { shelves.push(Shelf { first_block: first_block + i }) }
    edit block = blocks.chunk(i, block_size)
    entries = members.chunk(i, lanes)
    var rows = [[u16(0); lanes]; dimensions]
    for d in 0..dimensions {
      for k in 0..lanes { rows[d][k] = entries[k].outline[d] }
      for k in 0..lanes { block[d * lanes + k] = rows[d][k] }
    }

    for lane, entry in entries {
      edit parts = block[addresses_at + 3 * lane..][..3]
      (parts[0], parts[1], parts[2]) = (u16.wrap(entry.at), u16(entry.at >> 16), entry.page)
    }

    shelves[shelves.size - 1].boxes.enclose(i % lanes, rows, rows)
  }

  // Then it moves far away, so that a search seldom has to look at it.
  for slot in count..members.size { blocks[slot / lanes * block_size + slot % lanes] ^= 0x8000 }
}

pub inline fn Index.block(self, number: Size) -> Block {
  Block { numbers: @blocks.chunk(number, block_size) }
}

simd fn boxes_around(count: Size, inner: fn(Size) -> read Boxes) -> List<Boxes> {
  var outer = List.filled(count.ceil_div(lanes), Boxes {})
  for i in 0..count {
    outer[i / lanes].enclose(i % lanes, inner(i).lows, inner(i).highs)
  }

  outer
}

// Makes the box in `lane` the smallest that holds all those with these corners.
inline fn Boxes.enclose(edit self, lane: Size, lows: Rows, highs: Rows) {
  for d in 0..dimensions {
    var low = u16.max_value(), high = u16(0)
    for k in 0..lanes { low = min(low, lows[d][k]) }
    for k in 0..lanes { high = max(high, highs[d][k]) }
    (@lows[d][lane], @highs[d][lane]) = (low, high)
  }
}

pub inline fn in_every_lane(outline: Outline) -> Rows {
  var rows = [[u16(0); lanes]; dimensions]
  for d in 0..dimensions {
    for k in 0..lanes { rows[d][k] = outline[d] }
  }

  rows
}

// Adds up `gap(d, k)` over the dimensions, in each lane. A sum that saturates is still a lower
// bound.
inline fn sum_gaps(gap: fn(Size, Size) -> u16) -> Row {
  var sums = [u16(0); lanes]
  for k in 0..lanes { sums[k] = gap(0, k) }
  for d in 1..dimensions {
    for k in 0..lanes { sums[k] = sums[k].saturating_add(gap(d, k)) }
  }

  sums
}

// How far `sample` is from the outline in each lane.
pub inline fn Block.gaps(self, sample: Rows) -> Row {
  sum_gaps((d, k) => {
    max(@numbers[d * lanes + k], sample[d][k]) - min(@numbers[d * lanes + k], sample[d][k])
  })
}

// How far `sample` is from the box in each lane. An unused lane's is as far as can be.
inline fn Boxes.gaps(self, sample: Rows) -> Row {
  sum_gaps((d, k) => {
    @lows[d][k].saturating_sub(sample[d][k]) | sample[d][k].saturating_sub(@highs[d][k])
  })
}

// The distances from `inner` to `outer`, inclusive.
pub data Ring { inner: u16, outer: u16 }

pub inline fn Ring.lanes_in(self, gaps: Row) -> u32 {
  masks.bitmask_x32(k => (@inner <= gaps[k]) & (gaps[k] <= @outer))
}

// Passes `visit` the number of each box in the ring, where the first lane's is `first`.
inline fn Boxes.each_in(self, sample: Rows, ring: Ring, first: Size, visit: fn(Size)) {
  used = masks.bitmask_x32(k => @lows[0][k] <= @highs[0][k])
  var near = u64(ring.lanes_in(@gaps(sample)) & used)
  while near != 0 {
    visit(first + masks.first_set_bit(near))
    near = masks.clear_first_set_bit(near)
  }
}

// Adds the number of each block whose box is in the ring around the sample.
pub inline fn Index.find_blocks(self, sample: Rows, ring: Ring, edit found: List<Size>) {
  disk = Ring { inner: 0, outer: ring.outer }
  for i, boxes in @top {
    boxes.each_in(sample, disk, i * lanes, group => {
      @groups[group].each_in(sample, disk, group * lanes, number => {
        shelf = @shelves[number]
        shelf.boxes.each_in(sample, ring, shelf.first_block, block => found.push(block))
      })
    })
  }
}

// The cell's block whose box is nearest to the sample, unless the cell is empty.
pub inline fn Index.nearest_block(self, cell: Cell, sample: Rows) -> Size? {
  var nearest: Size? = none, nearest_gap = u16.max_value()
  for shelf in @shelves[@first_shelves[cell]..@first_shelves[Int(cell) + 1]] {
    gaps = shelf.boxes.gaps(sample)
    var least = u16.max_value()
    for k in 0..lanes { least = min(least, gaps[k]) }
    if least < nearest_gap {
      nearest_gap = least
      nearest = shelf.first_block + masks.bitmask_x32(k => gaps[k] == least).trailing_zeros()
    }
  }

  nearest
}
