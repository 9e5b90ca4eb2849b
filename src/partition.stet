// Divides outlines into cells of close neighbors, by a k-d tree that's grown from a few of them.
//
// No answer depends on it. A poor partition only makes the search slower.
import ./outlines { Outline, dimensions }

// How many outlines are enough to place each cell.
pub const examples_per_cell = 8

pub const max_depth = 16
pub type Depth = Int where 0 <= it <= max_depth
pub type Cell = u16

// An outline goes right if it's above `threshold` in `dimension`.
type Split { dimension: u8 where it < dimensions = 0, threshold: u16 = 0 }

// The root is split 1, and the children of split n are 2n and 2n + 1.
pub type Partition { depth: Depth, splits: List<Split> }

// It reorders the examples.
pub fn Partition.new(edit examples: [Outline], depth: Depth) -> Partition {
  var splits = List.filled(1 << depth, Split {}), values = List.filled(examples.size, u16(0))
  grow(edit splits, 1, edit examples, edit values)
  Partition { depth, splits }
}

pub fn Partition.cell_count(self) -> Size { @splits.size }

fn grow(edit splits: [Split], node: Size, edit examples: [Outline], edit values: [u16]) {
  if node >= splits.size { return }

  (split, left) = halve(edit examples, edit values[..examples.size])
  splits[node] = split
  grow(edit splits, 2 * node, edit examples[..left], edit values)
  grow(edit splits, 2 * node + 1, edit examples[left..], edit values)
}

// Splits the examples at the median of their widest dimension, and puts those that go left first.
// Also returns how many do. `values` is scratch space.
simd fn halve(edit examples: [Outline], edit values: [u16]) -> (Split, Size) {
  require values.size == examples.size

  var lows = [u16.max_value(); dimensions], highs = [u16(0); dimensions]
  for i in 0..examples.size by 1 + examples.size / 32 {
    for d in 0..dimensions {
      (lows[d], highs[d]) = (min(lows[d], examples[i][d]), max(highs[d], examples[i][d]))
    }
  }

  var widest = 0
  for d in 1..dimensions {
    if Int(highs[d]) - lows[d] > Int(highs[widest]) - lows[widest] { widest = d }
  }

  for i, example in examples { values[i] = example[widest] }
  var low = Int(lows[widest]), high = Int(highs[widest])
  while low < high {
    middle = u16((low + high) / 2)
    is_enough = 2 * values.count(value => value <= middle) >= values.size
    (low, high) = if is_enough { (low, Int(middle)) } else { (middle + 1, high) }
  }

  var left: Size = 0
  for i, value in values {
    examples.swap(i, left)
    left += Int(value <= high)
  }

  (Split { dimension: u8(widest), threshold: u16(high) }, left)
}

// Sets each of `cells` to the cell of `outline(i)`.
pub inline fn Partition.find_cells(self, edit cells: [Cell], outline: fn(Size) -> read Outline) {
  // Each step down waits for the one before it, so several outlines go down side by side.
  for start in 0..cells.size by 32 {
    count = min(32, cells.size - start)
    var nodes = [u32(1); 32]
    for _ in 0..@depth {
      for k in 0..count {
        split = @splits[nodes[k]]
        nodes[k] = 2 * nodes[k] + u32(outline(start + k)[split.dimension] > split.threshold)
      }
    }

    for k in 0..count { cells[start + k] = Cell(nodes[k] - @splits.size) }
  }
}
