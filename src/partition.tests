import arrays
import random

fn cell_sizes(outlines: [Outline], depth: Depth) -> List<Int> {
  var examples = outlines.list(), cells = List.filled(outlines.size, Cell(0))
  partition = Partition(edit examples, depth)
  partition.find_cells(edit cells, i => outlines[i])
  List.filled_by(partition.cell_count(), cell => cells.count(found => found == cell))
}

test "the cells are about the same size" (seed: Int) {
  var rng = random.new(seed)
  outlines = List.filled_by(200, _ => arrays.map([0; dimensions], _ => u16(rng.below(1 << 16))))
  expect cell_sizes(outlines, 3).all(size => 22 <= size <= 28)
}

test "equal outlines share a cell, and the other cells are empty" {
  expect cell_sizes(List.filled(5, [u16(9); dimensions]), 2) == [5, 0, 0, 0]
  expect cell_sizes([], 1) == [0, 0]
  expect cell_sizes([[u16(9); dimensions]], 0) == [1]
}
