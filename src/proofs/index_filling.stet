// Why the index has each entry just once, inside its boxes.
part of index

spec fn has_outline(block: [u16], lane: Int, entry: Entry) -> Bool {
  block.size == block_size
    and 0 <= lane < lanes
    and block[lane] == entry.outline[0]
    and block[lanes + lane] == entry.outline[1]
    and block[2 * lanes + lane] == entry.outline[2]
    and block[3 * lanes + lane] == entry.outline[3]
    and block[4 * lanes + lane] == entry.outline[4]
}

spec fn has_address(block: [u16], lane: Int, entry: Entry) -> Bool {
  block.size == block_size
    and 0 <= lane < lanes
    and block[addresses_at + 3 * lane] == u16.wrap(entry.at)
    and block[addresses_at + 3 * lane + 1] == entry.at >> 16
    and block[addresses_at + 3 * lane + 2] == entry.page
}

proof fn reads_back(block: [u16], lane: Int, entry: Entry) {
  require has_address(block, lane, entry), entry.at == spare or has_outline(block, lane, entry)
  claim entry_in(block, lane) == if entry.at == spare { none } else { some(entry) }

  parts = addresses_at + 3 * lane
  prove u32(block[parts]) | (u32(block[parts + 1]) << 16) == entry.at
}

proof fn one_more_box(before: Boxes, after: Boxes, blocks: [List<u16>], block: [u16], rows: Rows) {
  require are_boxed(before, blocks), after.is_around(blocks.size, rows, rows)
  require every d in 0..dimensions {
    every k in 0..lanes {
      k == blocks.size
        or (after.lows[d][k] == before.lows[d][k] and after.highs[d][k] == before.highs[d][k])
    }
  }

  require every k in 0..lanes {
    if entry_in(block, k) is some(entry) {
      every d in 0..dimensions { rows[d][k] == entry.outline[d] }
    }
  }

  claim are_boxed(after, blocks + [block])

  prove every d in 0..dimensions {
    after.lows[d][blocks.size] <= rows[d][0] <= after.highs[d][blocks.size]
  }

  prove after.holds(blocks.size, block)
  prove every k, earlier in blocks { after.is_box(k) and after.holds(k, earlier) }
}
