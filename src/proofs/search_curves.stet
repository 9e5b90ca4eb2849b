// Why a lane may be dropped if its whole curve is farther off than the last place.
part of search

// Whether a lane has the curve of the reference in that lane of one of the index's blocks.
spec fn is_curve_of(
  references: PackedSheet,
  tree: Index,
  block: Int,
  curves: CurveBlock,
  lane: Int,
) -> Bool {
  if index.entry_in(tree.numbers_of(block), lane) is some(entry) {
    if references.record_at(entry.address()).has_shares() {
      curves.curve(lane) == references.areas_at(entry.address())
    }
  }
}

spec fn are_curves_of(
  references: PackedSheet,
  tree: Index,
  block: Int,
  curves: CurveBlock,
) -> Bool {
  opaque
  every lane in 0..lanes { is_curve_of(references, tree, block, curves, lane) }
}

spec fn Search.has_curve(self) -> Bool { curve_blocks.as_numbers(@curve) == @sample }

spec fn Search.is_winner(self, library: Library, entry: Entry) -> Bool {
  library.references.record_at(entry.address()).has_shares()
    and would_beat(library.references, @sample, entry.address(), @last_place)
}

// Whether `kept` is some of `all`, and has those that would beat the last place.
spec fn Search.keeps_winners(self, library: Library, kept: [Entry], all: [Entry]) -> Bool {
  every entry: Entry {
    kept.count_of(entry) == all.count_of(entry)
      or (kept.count_of(entry) < all.count_of(entry) and not @is_winner(library, entry))
  }
}

// The same for hits, if the search has its sample's curve.
spec fn Search.are_narrowed(self, library: Library, kept: [Hit], all: [Hit]) -> Bool {
  if @has_curve() {
    @keeps_winners(library, entries_hit(library.index, kept), entries_hit(library.index, all))
  }
}

// Whether `near` has a bit for each of a block's references that would beat the last place.
spec fn Search.has_winners(self, library: Library, block: Int, near: u32) -> Bool {
  every k in 0..lanes {
    if index.entry_in(library.index.numbers_of(block), k) is some(entry) {
      has_bit(near, k) or not @is_winner(library, entry)
    }
  }
}

proof fn hit_keeps_winners(search: Search, library: Library, hit: Hit, near: u32, end: Int) {
  require search.has_winners(library, hit.block, near), end <= lanes
  claim search.keeps_winners(
    library,
    entries_of(library.index, Hit { ..hit, bits: hit.bits & near }, end),
    entries_of(library.index, hit, end),
  )

  if end > 0 { hit_keeps_winners(search, library, hit, near, end - 1) }
}

proof fn one_more_is_narrowed(
  search: Search,
  library: Library,
  kept: [Hit],
  all: [Hit],
  i: Int,
  near: u32,
) {
  require 0 <= i < all.size, all[i].block < library.filter.blocks().size

  spec tree = library.index
  spec hit = Hit { ..all[i], bits: all[i].bits & near }

  require search.keeps_winners(library, entries_hit(tree, kept), entries_hit(tree, all[..i]))
  require every k in 0..lanes {
    if apart(search.sample, library.filter.blocks()[hit.block].curve(k))
        <= search.last_place.distance {
      has_bit(near, k)
    }
  }

  claim search.keeps_winners(
    library,
    entries_hit(tree, if hit.bits != 0 { kept + [hit] } else { kept }),
    entries_hit(tree, all[..i + 1]),
  )

  hit_keeps_winners(search, library, all[i], near, lanes)
  if hit.bits == 0 { no_bits_no_entries(tree, hit, lanes) }
}
