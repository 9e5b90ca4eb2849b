// The references' outlines, laid out so that 32 can be compared with a sample's at once.
//
// Close outlines share a cell, and 32 cells make a group. Each cell and each group has a box around
// its outlines, so that a search can pass over it whole.
import masks
import parallel
import ./outlines { Outline, dimensions }
import ./packed { Address, Entry, PackedSheet }
import ./partition { Cell, Depth, Partition }

pub const lanes = 32

pub type Row = [u16; lanes]

// An outline in each lane.
pub type Rows = [Row; dimensions]

pub type Block {
  pub readonly outlines: Rows = [[0; lanes]; dimensions],
  pages: Row = [0; lanes],
  offsets: [u32; lanes] = [0; lanes],
}

pub inline fn Block.address(self, lane: Size) -> Address {
  packed.address(@pages[lane], @offsets[lane])
}

// A box in each lane. Until a box is widened it's inside out, and holds nothing.
type Boxes { lows: Rows = [[0xffff; lanes]; dimensions], highs: Rows = [[0; lanes]; dimensions] }

// A cell's references fill the lanes from the start of `first_block` on.
pub data Members { first_block: Size, count: Size }

pub type Index {
  pub readonly partition: Partition,
  pub readonly cells: List<Members>,
  pub readonly blocks: List<Block>,
  cell_boxes: List<Boxes>,
  group_boxes: List<Boxes>,
}

// This many entries are sorted at a time, which keeps them in a core's own cache.
const batch_size = 16 * 1024

// A batch of a page's entries, sorted by cell. Cell c has those in `starts[c]..starts[c + 1]`.
data Batch { page: u16, starts: List<u32> }

// Makes 2^depth cells. It takes the entries from `references`, which keeps only its records.
pub fn Index.new(edit references: PackedSheet, depth: Depth) -> Index {
  var examples = pick_examples(references, partition.examples_per_cell << depth)
  tree = Partition(edit examples, depth)

  var entries = List<List<Entry>>()
  for edit page in references.pages { entries.push(page.entries.take()) }
  bounds = List.filled_by(entries.size + 1, page => page)
  batches = parallel
    .map_parts(edit entries, bounds, (page, edit own) => {
      sort_by_cell(edit own[0], u16(page), tree)
    })
    .flatten()

  var cells = List<Members>(), block_count: Size = 0
  for cell in 0..tree.cell_count() {
    count = batches.sum(batch => Size(batch.starts[cell + 1] - batch.starts[cell]))
    cells.push(Members { first_block: block_count, count })
    block_count += count.ceil_div(lanes)
  }

  var blocks = List.filled(block_count, Block {})
  var group_starts = cells.chunks(lanes).map(group => Int(group[0].first_block))
  group_starts.push(block_count)
  cell_boxes = parallel.map_parts(edit blocks, group_starts, (group, edit own) => {
    fill_group(edit own, group * lanes, cells.chunk_up_to(group, lanes), entries, batches)
  })

  var group_boxes = List.filled(cell_boxes.size.ceil_div(lanes), Boxes {})
  for group, boxes in cell_boxes { group_boxes[group / lanes].enclose(group % lanes, boxes) }

  Index { partition: tree, cells, blocks, cell_boxes, group_boxes }
}

fn pick_examples(references: PackedSheet, count: Size) -> List<Outline> {
  var examples = List<Outline>()
  step = max(references.count() / count, 1)
  for page in references.pages {
    for i in 0..page.entries.size by step { examples.push(page.entries[i].outline) }
  }

  examples
}

simd fn sort_by_cell(edit entries: [Entry], page: u16, tree: Partition) -> List<Batch> {
  var batches = List<Batch>(), unsorted = List<Entry>(), cells = List<Cell>()
  for first in 0..entries.size by batch_size {
    unsorted.clear()
    unsorted.extend(entries[first..].first_items(batch_size))
    cells.grow_to(unsorted.size, 0)
    cells.truncate(unsorted.size)
    tree.find_cells(edit cells, i => unsorted[i].outline)

    // Each cell's start begins at its end, and moves down as the cell is filled.
    var starts = List.filled(tree.cell_count() + 1, u32(0)), end = u32(first)
    for cell in cells { starts[cell] += 1 }
    for edit start in starts {
      end += start
      start = end
    }

    for i, cell in cells {
      starts[cell] -= 1
      entries[starts[cell]] = unsorted[i]
    }

    batches.push(Batch { page, starts })
  }

  batches
}

// Fills the blocks of one group's cells, and returns those cells' boxes.
simd fn fill_group(
  edit blocks: [Block],
  first_cell: Size,
  cells: [Members],
  entries: [List<Entry>],
  batches: [Batch],
) -> Boxes {
  var slots = cells.map(cell => Size((cell.first_block - cells[0].first_block) * lanes))
  for batch in batches {
    page_entries = entries[batch.page][..]
    for i, edit slot in slots {
      for entry in page_entries[batch.starts[first_cell + i]..batch.starts[first_cell + i + 1]] {
        edit block = blocks[slot / lanes]
        lane = slot % lanes
        for d in 0..dimensions { block.outlines[d][lane] = entry.outline[d] }
        (block.pages[lane], block.offsets[lane]) = (batch.page, entry.at)
        slot += 1
      }
    }
  }

  var boxes = Boxes {}
  for i, cell in cells {
    edit own = blocks[cell.first_block - cells[0].first_block..][..cell.count.ceil_div(lanes)]

    // The last block's spare lanes repeat its first outline, so they don't stretch the box.
    for lane in cell.count % lanes..if cell.count % lanes == 0 { 0 } else { lanes } {
      for edit row in own[own.size - 1].outlines { row[lane] = row[0] }
    }

    var by_lane = Boxes {}
    for block in own {
      for d in 0..dimensions {
        for k in 0..lanes {
          by_lane.lows[d][k] = min(by_lane.lows[d][k], block.outlines[d][k])
        }

        for k in 0..lanes {
          by_lane.highs[d][k] = max(by_lane.highs[d][k], block.outlines[d][k])
        }
      }
    }

    boxes.enclose(i, by_lane)
  }

  boxes
}

// Makes the box in `lane` the smallest that holds all of `inner`.
inline fn Boxes.enclose(edit self, lane: Size, inner: Boxes) {
  for d in 0..dimensions {
    var low = u16.max_value(), high = u16(0)
    for k in 0..lanes { low = min(low, inner.lows[d][k]) }
    for k in 0..lanes { high = max(high, inner.highs[d][k]) }
    (@lows[d][lane], @highs[d][lane]) = (low, high)
  }
}

pub inline fn in_every_lane(outline: Outline) -> Rows {
  var rows = [[u16(0); lanes]; dimensions]
  for d in 0..dimensions {
    for k in 0..lanes { rows[d][k] = outline[d] }
  }

  rows
}

// How far `sample` is from the box in each lane. A sum that saturates is still a lower bound.
pub inline fn gaps(sample: Rows, lows: Rows, highs: Rows) -> Row {
  var sums = [u16(0); lanes]
  for d in 0..dimensions {
    for k in 0..lanes {
      gap = lows[d][k].saturating_sub(sample[d][k]) | sample[d][k].saturating_sub(highs[d][k])
      sums[k] = sums[k].saturating_add(gap)
    }
  }

  sums
}

// Passes `visit` the number of each box within `radius`, where the first lane's is `first`.
inline fn Boxes.each_within(self, sample: Rows, radius: u16, first: Size, visit: fn(Size)) {
  apart = gaps(sample, @lows, @highs)
  var near = u64(masks.bitmask_x32(k => (apart[k] <= radius) & (@lows[0][k] <= @highs[0][k])))
  while near != 0 {
    visit(first + masks.first_set_bit(near))
    near = masks.clear_first_set_bit(near)
  }
}

// Passes `visit` each cell that may have an outline within `radius` of the sample's.
pub inline fn Index.each_cell_within(self, sample: Rows, radius: u16, visit: fn(Members)) {
  for i, boxes in @group_boxes {
    boxes.each_within(sample, radius, i * lanes, group => {
      @cell_boxes[group].each_within(sample, radius, group * lanes, cell => visit(@cells[cell]))
    })
  }
}
