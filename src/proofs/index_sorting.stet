// Why each entry is in just one cell.
part of index

spec fn Batch.is_in(self, page: [Entry]) -> Bool {
  @first + @entries.size <= page.size and page[@first..@first + @entries.size] == @entries
}

spec fn entries_of(batches: [Batch]) -> [Entry] { batches.flat_map(batch => batch.entries) }

spec fn are_batches_of(
  batches: [Batch],
  page: Int,
  sorted: [Entry],
  unsorted: [Entry],
  cells: Int,
) -> Bool {
  is_permutation(entries_of(batches), unsorted) and every batch in batches {
    batch.page == page and batch.starts.size == cells + 1 and batch.is_in(sorted)
  }
}

proof fn one_more_batch(
  batches: [Batch],
  batch: Batch,
  sorted: [Entry],
  unsorted: [Entry],
  more: [Entry],
  cells: Int,
) {
  require are_batches_of(batches, batch.page, sorted, unsorted, cells)
  require batch.first == sorted.size,
    batch.starts.size == cells + 1,
    is_permutation(batch.entries, more)
  claim are_batches_of(
    batches + [batch],
    batch.page,
    sorted + batch.entries,
    unsorted + more,
    cells,
  )
}

proof fn pages_join(
  by_page: [List<Batch>],
  sorted: [List<Entry>],
  unsorted: [List<Entry>],
  cells: Int,
  end: Int,
) {
  require 0 <= end <= by_page.size, sorted.size == by_page.size, unsorted.size == by_page.size
  require every page, batches in by_page {
    are_batches_of(batches, page, sorted[page], unsorted[page], cells)
  }

  spec all = by_page[..end].flat_map(batches => batches)
  claim is_permutation(entries_of(all), unsorted[..end].flat_map(page => page))
  claim every batch in all {
    batch.starts.size == cells + 1 and batch.page < sorted.size and batch.is_in(sorted[batch.page])
  }

  if end > 0 { pages_join(by_page, sorted, unsorted, cells, end - 1) }
}

spec fn Batch.in_cell(self, cell: Int) -> [Entry] {
  if 0 <= cell < @starts.size - 1 { @entries[@starts[cell]..@starts[cell + 1]] } else { [] }
}

spec fn Batch.before_cell(self, cell: Int) -> [Entry] {
  if 0 < cell < @starts.size { @entries[..@starts[cell]] } else { [] }
}

spec fn Sorted.members_of(self, cell: Int) -> [Entry] {
  @batches.flat_map(batch => batch.in_cell(cell))
}

// The entries of the cells in `from..to`.
spec fn Sorted.members(self, from: Int, to: Int) -> [Entry] {
  decreases to - from

  if to <= from { [] } else { @members(from, to - 1) + @members_of(to - 1) }
}

proof fn members_join(sorted: Sorted, middle: Int, to: Int) {
  require 0 <= middle <= to
  claim sorted.members(0, to) == sorted.members(0, middle) + sorted.members(middle, to)
  decreases to - middle

  if middle < to { members_join(sorted, middle, to - 1) }
}

spec fn times_before(batches: [Batch], cell: Int, entry: Entry) -> Int {
  batches.sum(batch => batch.before_cell(cell).count_of(entry))
}

proof fn one_more_cell(batches: [Batch], cell: Int, entry: Entry) {
  require cell >= 0, every batch in batches { cell + 1 < batch.starts.size }
  claim times_before(batches, cell + 1, entry)
    == times_before(batches, cell, entry)
      + batches.flat_map(batch => batch.in_cell(cell)).count_of(entry)

  if batches.last() is some(last) { one_more_cell(batches[..batches.size - 1], cell, entry) }
}

proof fn cells_add_up(sorted: Sorted, cell: Int, entry: Entry) {
  require 0 <= cell <= sorted.cells
  claim sorted.members(0, cell).count_of(entry) == times_before(sorted.batches, cell, entry)

  if cell > 0 {
    cells_add_up(sorted, cell - 1, entry)
    one_more_cell(sorted.batches, cell - 1, entry)
  }
}

proof fn last_cell_ends_each_batch(batches: [Batch], cells: Int, entry: Entry) {
  require every batch in batches { batch.starts.size == cells + 1 }
  claim times_before(batches, cells, entry) == entries_of(batches).count_of(entry)

  if batches.last() is some(last) {
    last_cell_ends_each_batch(batches[..batches.size - 1], cells, entry)
  }
}

proof fn cells_have_every_entry(sorted: Sorted, entries: [Entry]) {
  require is_permutation(entries_of(sorted.batches), entries)
  claim have_same_references(sorted.members(0, sorted.cells), entries)

  prove every entry: Entry {
    sorted.members(0, sorted.cells).count_of(entry) == entries.count_of(entry)
  } by {
    cells_add_up(sorted, sorted.cells, entry)
    last_cell_ends_each_batch(sorted.batches, sorted.cells, entry)
  }
}
