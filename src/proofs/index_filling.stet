// Why the index has each entry just once, inside its boxes.
part of index

spec fn has_outline(block: [u16], lane: Int, entry: Entry) -> Bool {
  block.size == block_size
    and 0 <= lane < lanes
    and block[lane] == entry.outline[0]
    and block[lanes + lane] == entry.outline[1]
    and block[2 * lanes + lane] == entry.outline[2]
    and block[3 * lanes + lane] == entry.outline[3]
    and block[4 * lanes + lane] == entry.outline[4]
}

spec fn has_address(block: [u16], lane: Int, entry: Entry) -> Bool {
  block.size == block_size
    and 0 <= lane < lanes
    and block[addresses_at + 3 * lane] == u16.wrap(entry.at)
    and block[addresses_at + 3 * lane + 1] == entry.at >> 16
    and block[addresses_at + 3 * lane + 2] == entry.page
}

proof fn one_more_box(before: Boxes, after: Boxes, blocks: [List<u16>], block: [u16], rows: Rows) {
  require are_boxed(before, blocks), after.is_around(blocks.size, rows, rows)
  require every d in 0..dimensions {
    every k in 0..lanes {
      k == blocks.size
        or (after.lows[d][k] == before.lows[d][k] and after.highs[d][k] == before.highs[d][k])
    }
  }

  require every k in 0..lanes {
    if entry_in(block, k) is some(entry) {
      every d in 0..dimensions { rows[d][k] == entry.outline[d] }
    }
  }

  claim are_boxed(after, blocks + [block])
}

spec fn times_among(blocks: [List<u16>], entry: Entry) -> Int {
  blocks.sum(block => times_in(block, entry, lanes))
}

// How often a list has an entry, which is never for a spare one.
pub spec fn times_listed(entries: [Entry], entry: Entry) -> Int {
  if entry.at == spare { 0 } else { entries.count_of(entry) }
}

spec fn have_entries(blocks: [List<u16>], entries: [Entry]) -> Bool {
  every entry: Entry { times_among(blocks, entry) == times_listed(entries, entry) }
}

spec fn have_same_references(a: [Entry], b: [Entry]) -> Bool {
  every entry: Entry { times_listed(a, entry) == times_listed(b, entry) }
}

proof fn block_has_entry(block: [u16], entries: [Entry], entry: Entry, end: Int) {
  require 0 <= end <= entries.size
  require every k, own in entries {
    entry_in(block, k) == if own.at == spare { none } else { some(own) }
  }

  claim times_in(block, entry, end) == times_listed(entries[..end], entry)

  if end > 0 { block_has_entry(block, entries, entry, end - 1) }
}

proof fn one_more_block(blocks: [List<u16>], block: [u16], earlier: [Entry], entries: [Entry]) {
  require have_entries(blocks, earlier), entries.size == lanes
  require every k, own in entries {
    entry_in(block, k) == if own.at == spare { none } else { some(own) }
  }

  claim have_entries(blocks + [block], earlier + entries)

  prove every entry: Entry {
    times_in(block, entry, lanes) == times_listed(entries, entry)
  } by {
    block_has_entry(block, entries, entry, lanes)
  }
}

// Whether its blocks are in `numbers`, which start at block `first` of the index.
spec fn Shelf.is_in(self, numbers: [u16], first: Int) -> Bool {
  opaque
  every k, block in @blocks {
    block.size == block_size and block_at(numbers, @first_block - first + k) == block
  }
}

// Whether these shelves' blocks are in `numbers`, and have just these entries.
spec fn are_filled(shelves: [Shelf], numbers: [u16], first: Int, entries: [Entry]) -> Bool {
  (every shelf in shelves { shelf.is_in(numbers, first) }) and every entry: Entry {
    shelves.sum(shelf => times_among(shelf.blocks, entry)) == times_listed(entries, entry)
  }
}

proof fn spare_room_is_ignored(
  shelves: [Shelf],
  numbers: [u16],
  used: Int,
  first: Int,
  entries: [Entry],
) {
  require 0 <= used <= numbers.size, are_filled(shelves, numbers[..used], first, entries)
  claim are_filled(shelves, numbers, first, entries)
}

proof fn fillings_join(
  shelves: [Shelf],
  more_shelves: [Shelf],
  numbers: [u16],
  more_numbers: [u16],
  first: Int,
  entries: [Entry],
  more_entries: [Entry],
) {
  require numbers.size % block_size == 0, are_filled(shelves, numbers, first, entries)
  require are_filled(more_shelves, more_numbers, first + numbers.size / block_size, more_entries)
  claim are_filled(shelves + more_shelves, numbers + more_numbers, first, entries + more_entries)
}

proof fn jobs_join(
  by_job: [List<Shelf>],
  numbers: [u16],
  starts: [Int],
  sorted: Sorted,
  jobs: Int,
) {
  require 0 <= jobs <= by_job.size, by_job.size == sorted.cells.ceil_div(cells_per_job)
  require starts.size == by_job.size + 1, starts[0] == 0
  require every start in starts { start % block_size == 0 }
  require every job, shelves in by_job {
    0 <= starts[job] <= starts[job + 1] <= numbers.size
      and are_filled(
        shelves,
        numbers[starts[job]..starts[job + 1]],
        starts[job] / block_size,
        sorted.members(job * cells_per_job, min((job + 1) * cells_per_job, sorted.cells)),
      )
  }

  claim 0 <= starts[jobs] <= numbers.size
  claim are_filled(
    by_job[..jobs].flat_map(shelves => shelves),
    numbers[..starts[jobs]],
    0,
    sorted.members(0, min(jobs * cells_per_job, sorted.cells)),
  )

  if jobs > 0 {
    last = jobs - 1
    jobs_join(by_job, numbers, starts, sorted, last)
    (from, to) = (last * cells_per_job, min(jobs * cells_per_job, sorted.cells))
    earlier = by_job[..last].flat_map(shelves => shelves)
    fillings_join(
      earlier,
      by_job[last],
      numbers[..starts[last]],
      numbers[starts[last]..starts[jobs]],
      0,
      sorted.members(0, from),
      sorted.members(from, to),
    )
    members_join(sorted, from, to)
  }
}
