// Divides outlines into cells of close neighbors, by a k-d tree that's grown from a few of them.
//
// No answer depends on it. A poor partition only makes the search slower.
import ./counting
import ./outlines { Outline, dimensions }
import ./packed { Entry }

// How many outlines are enough to place each cell.
pub const examples_per_cell = 8

pub const max_depth = 16
pub type Depth = Int where 0 <= it <= max_depth
pub type Cell = u16

// An outline goes right if it's above `threshold` in `dimension`.
type Split { dimension: u8 where it < dimensions = 0, threshold: u16 = 0 }

// The root is split 1, and the children of split n are 2n and 2n + 1.
pub type Partition { depth: Depth, splits: List<Split> }

// It reorders the examples.
pub fn Partition.new(edit examples: [Outline], depth: Depth) -> Partition {
  var splits = List.filled(1 << depth, Split {}), values = List.filled(examples.size, u16(0))
  grow(edit splits, 1, edit examples, edit values)
  Partition { depth, splits }
}

pub fn Partition.cell_count(self) -> Size { @splits.size }

fn grow(edit splits: [Split], node: Size, edit examples: [Outline], edit values: [u16]) {
  if node >= splits.size { return }

  (split, left) = halve(edit examples, edit values[..examples.size])
  splits[node] = split
  grow(edit splits, 2 * node, edit examples[..left], edit values)
  grow(edit splits, 2 * node + 1, edit examples[left..], edit values)
}

// The dimension in which some outlines are most spread out, and their range there.
data Spread { dimension: Size where it < dimensions, low: u16, high: u16 }

// It only looks at a few of the `count` outlines, so others may lie outside the range.
inline fn widest_spread(count: Size, outline: fn(Size) -> read Outline) -> Spread {
  var lows = [u16.max_value(); 8], highs = [u16(0); 8]
  for i in 0..count by 1 + count / 24 {
    var row = [u16(0); 8]
    for d in 0..dimensions { row[d] = outline(i)[d] }
    for k in 0..8 { lows[k] = min(lows[k], row[k]) }
    for k in 0..8 { highs[k] = max(highs[k], row[k]) }
  }

  // The dimension rides in the low bits, which saves a branch for each.
  var widest = 0
  for d in 0..dimensions {
    widest = max(widest, 8 * Int(highs[d].saturating_sub(lows[d])) + d)
  }

  Spread { dimension: widest % 8, low: lows[widest % 8], high: highs[widest % 8] }
}

// Splits the examples at the median of their widest dimension, and puts those that go left first.
// Also returns how many do. `values` is scratch space.
simd fn halve(edit examples: [Outline], edit values: [u16]) -> (Split, Size) {
  require values.size == examples.size

  spread = widest_spread(examples.size, i => examples[i])
  widest = spread.dimension
  for i, example in examples { values[i] = example[widest] }
  var low = Int(spread.low), high = Int(spread.high)
  while low < high {
    middle = u16((low + high) / 2)
    is_enough = 2 * values.count(value => value <= middle) >= values.size
    (low, high) = if is_enough { (low, Int(middle)) } else { (middle + 1, high) }
  }

  var left: Size = 0
  for i, value in values {
    examples.swap(i, left)
    left += Int(value <= high)
  }

  (Split { dimension: u8(widest), threshold: u16(high) }, left)
}

pub fn Partition.cells_of(self, entries: [Entry]) -> List<Cell> {
  var cells = List<Cell>()
  cells.reserve_exact(entries.size)

  // Each step down waits for the one before it, so several entries go down side by side.
  var at: Size = 0
  while at + 8 <= entries.size {
    eight = entries[at..at + 8]
    var nodes = [Size(1); 8]
    for _ in 0..@depth {
      for k in 0..8 { nodes[k] = @child(nodes[k], eight[k]) }
    }

    for node in nodes { cells.push(Cell(node - @splits.size)) }
    at += 8
  }

  for entry in entries[at..] {
    var node: Size = 1
    for _ in 0..@depth { node = @child(node, entry) }
    cells.push(Cell(node - @splits.size))
  }

  cells
}

inline fn Partition.child(self, node: Size, entry: Entry) -> Size {
  split = @splits[node]
  2 * node + Int(entry.outline[split.dimension] > split.threshold)
}

// A run is cut into at most this many slices along one dimension, before another is chosen.
const max_slices = 6
const bins = 64

// Reorders a cell's entries so that each run of `run_size` is close together. `scratch` has to be
// at least as long.
pub simd fn arrange(edit entries: [Entry], run_size: Size, edit scratch: [Entry]) {
  require run_size > 0
  claim is_permutation(entries, old entries)

  runs = entries.size.ceil_div(run_size)
  if runs <= 1 { return }

  sort_roughly(edit entries, edit scratch[..entries.size])
  if runs <= max_slices { return }

  slice_size = run_size * runs.ceil_div(min((runs - 1).isqrt() + 1, max_slices))
  for start in 0..entries.size by slice_size {
    end = min(start + slice_size, entries.size)
    arrange(edit entries[start..end], run_size, edit scratch)
  }
}

// A counting sort, by which of `bins` equal steps along the widest dimension each entry is in.
inline fn sort_roughly(edit entries: [Entry], edit scratch: [Entry]) {
  require scratch.size == entries.size
  claim is_permutation(entries, old entries)

  spread = widest_spread(entries.size, i => entries[i].outline)
  shift = (spread.high.saturating_sub(spread.low) / bins).bit_width()
  scratch.copy_from(entries)

  var ends = [Size(0); bins]
  counting.sort_into(scratch, edit entries, edit ends, i => spread.bin(scratch[i], shift))
}

inline fn Spread.bin(self, entry: Entry, shift: Int) -> Int {
  ((Int(entry.outline[@dimension]) - @low) >> shift).clamp(0, bins - 1)
}
