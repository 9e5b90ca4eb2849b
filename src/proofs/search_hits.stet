// Why gathering makes a candidate of just what its blocks have in the ring.
part of search

spec fn are_gaps(tree: Index, outline: Outline, blocks: [Size], gaps: [Row]) -> Bool {
  gaps.size == blocks.size
    and every i, block in blocks { is_row_of_gaps(tree, outline, block, gaps[i]) }
}

spec fn is_row_of_gaps(tree: Index, outline: Outline, block: Int, gaps: Row) -> Bool {
  every k in 0..lanes {
    if index.entry_in(tree.numbers_of(block), k) is some(entry) {
      gaps[k] == outlines.gap(outline, entry.outline)
    }
  }
}

spec fn addresses_of(matches: [Match]) -> [Address] { matches.map(found => found.reference) }

spec fn entry_as_list(tree: Index, block: Int, lane: Int) -> [Entry] {
  if index.entry_in(tree.numbers_of(block), lane) is some(entry) { [entry] } else { [] }
}

// The entries in a hit's first `end` lanes.
spec fn entries_of(tree: Index, hit: Hit, end: Int) -> [Entry] {
  if end <= 0 { return [] }
  entries_of(tree, hit, end - 1)
    + if has_bit(hit.bits, end - 1) { entry_as_list(tree, hit.block, end - 1) } else { [] }
}

spec fn entries_hit(tree: Index, hits: [Hit]) -> [Entry] {
  hits.flat_map(hit => entries_of(tree, hit, lanes))
}

proof fn no_bits_no_entries(tree: Index, hit: Hit, end: Int) {
  require every k in 0..end { not has_bit(hit.bits, k) }
  claim entries_of(tree, hit, end).size == 0

  if end > 0 { no_bits_no_entries(tree, hit, end - 1) }
}

proof fn lowest_bit_is_first(tree: Index, hit: Hit, rest: Hit, lane: Int, end: Int) {
  require rest.block == hit.block, 0 <= lane < end <= lanes, has_bit(hit.bits, lane)
  require every k in 0..lane { not has_bit(hit.bits, k) }
  require every k in 0..lanes {
    has_bit(rest.bits, k) == (k != lane and has_bit(hit.bits, k))
  }

  claim entries_of(tree, hit, end)
    == entry_as_list(tree, hit.block, lane) + entries_of(tree, rest, end)

  if end == lane + 1 {
    no_bits_no_entries(tree, hit, lane)
  } else {
    lowest_bit_is_first(tree, hit, rest, lane, end - 1)
  }
}

proof fn first_lane_is_taken(tree: Index, hits: [Hit], lane: Int, rest: u32) {
  require hits.size > 0, hits[0].bits != 0, lane == hits[0].bits.trailing_zeros()
  require rest == hits[0].bits & (hits[0].bits -% 1)

  spec left = Hit { block: hits[0].block, bits: rest }
  claim entries_hit(tree, hits)
    == entry_as_list(tree, left.block, lane)
      + entries_hit(tree, if rest == 0 { hits[1..] } else { [left] + hits[1..] })

  lowest_bit_is_first(tree, hits[0], left, lane, lanes)
  prove hits == [hits[0]] + hits[1..]
  prove entries_hit(tree, hits) == entries_of(tree, hits[0], lanes) + entries_hit(tree, hits[1..])
  prove entries_hit(tree, [left] + hits[1..])
    == entries_of(tree, left, lanes) + entries_hit(tree, hits[1..])
  if rest == 0 { no_bits_no_entries(tree, left, lanes) }
}

spec fn Search.has_in_ring(self, entry: Entry) -> Bool {
  @ring.inner <= outlines.gap(@outline, entry.outline) <= @ring.outer
}

// Whether the hits have just what's in the ring, of the blocks in `gathered..end`.
spec fn Search.are_hits(self, tree: Index, hits: [Hit], end: Int) -> Bool {
  @gathered <= end <= @blocks.size and every entry: Entry {
    entries_hit(tree, hits).count_of(entry)
      == if @has_in_ring(entry) { tree.times(@blocks[@gathered..end], entry) } else { 0 }
  }
}

proof fn hit_has_entry(search: Search, tree: Index, hit: Hit, gaps: Row, entry: Entry, end: Int) {
  require is_row_of_gaps(tree, search.outline, hit.block, gaps), end <= lanes
  require every k in 0..lanes {
    has_bit(hit.bits, k) == (search.ring.inner <= gaps[k] <= search.ring.outer)
  }

  claim entries_of(tree, hit, end).count_of(entry)
    == if search.has_in_ring(entry) {
      index.times_in(tree.numbers_of(hit.block), entry, end)
    } else {
      0
    }

  if end > 0 { hit_has_entry(search, tree, hit, gaps, entry, end - 1) }
}

proof fn one_more_hit(search: Search, tree: Index, hits: [Hit], hit: Hit, i: Int) {
  require are_gaps(tree, search.outline, search.blocks, search.gaps), search.are_hits(tree, hits, i)
  require i < search.blocks.size, hit.block == search.blocks[i]
  require every k in 0..lanes {
    has_bit(hit.bits, k) == (search.ring.inner <= search.gaps[i][k] <= search.ring.outer)
  }

  claim search.are_hits(tree, if hit.bits != 0 { hits + [hit] } else { hits }, i + 1)

  if hit.bits == 0 { no_bits_no_entries(tree, hit, lanes) }
  prove entries_hit(tree, hits + [hit]) == entries_hit(tree, hits) + entries_of(tree, hit, lanes)
  prove search.blocks[search.gathered..i + 1] == search.blocks[search.gathered..i] + [hit.block]
  prove every entry: Entry {
    entries_of(tree, hit, lanes).count_of(entry)
      == if search.has_in_ring(entry) { tree.times([hit.block], entry) } else { 0 }
  } by {
    hit_has_entry(search, tree, hit, search.gaps[i], entry, lanes)
  }
}
