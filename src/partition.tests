import random

fn cell_sizes(outlines: [Outline], depth: Depth) -> List<Int> {
  var examples = outlines.list()
  partition = Partition(edit examples, depth)
  cells = partition.cells_of(outlines.map(outline => Entry { outline, page: 0, at: 0 }))
  List.filled_by(partition.cell_count(), cell => cells.count(found => found == cell))
}

test "the cells are about the same size" (seed: Int) {
  var rng = random.new(seed)
  var outlines = List.filled(200, [u16(0); dimensions])
  for edit outline in outlines {
    for edit area in outline { area = u16(rng.below(1 << 16)) }
  }

  expect cell_sizes(outlines, 3).all(size => 22 <= size <= 28)
}

test "equal outlines share a cell, and the other cells are empty" {
  expect cell_sizes(List.filled(5, [u16(9); dimensions]), 2) == [5, 0, 0, 0]
  expect cell_sizes([], 1) == [0, 0]
  expect cell_sizes([[u16(9); dimensions]], 0) == [1]
}

test "arranging puts outlines that are far apart in different runs, and loses none" {
  runs = each(2, 6, 7, 40)
  entries = List.filled_by(4 * runs, i => {
    var outline = [u16(0); dimensions]
    outline[2] = u16(1000 * (i % runs))
    Entry { outline, page: 0, at: u32(i) }
  })

  var arranged = copy entries, scratch = copy entries
  arrange(edit arranged, 4, edit scratch)
  expect arranged.chunks(4).all(run => run.all(entry => entry.outline == run[0].outline))
  expect arranged.sorted_by(entry => entry.at) == entries
}
