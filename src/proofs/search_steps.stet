// What's true between the steps of a search, and why that makes its last `best` the ranking.
part of search

// Whether a sample, with this record and outline, can be given this many matches.
spec fn Library.can_rank(self, record: Record, outline: Outline, length: Int) -> Bool {
  @references.is_sound()
    and 1 <= length <= @count
    and @widths.suit(record)
    and outlines.is_close(@widths.numbers, outline, record.areas(@widths.numbers))
}

spec fn Search.is_right(self, library: Library) -> Bool {
  if @is_done {
    is_ranking(library.references, @sample, @best, @length)
  } else {
    @is_on_track(library)
  }
}

spec fn Search.is_on_track(self, library: Library) -> Bool {
  opaque
  knows_sample(library, @sample, @sample_areas, @outline)
    and (library.filter is :outlines_alone or @has_curve())
    and 1 <= @length <= library.count
    and @has_blocks(library.index)
    and @gathered <= @blocks.size
    and @ring.outer <= @horizon
    and (if @is_last_ring {
      outlines.is_enough(library.widths.numbers, @ring.outer, @last_place.distance)
    } else {
      @ring.inner <= @ring.outer + 1
    })
    and (@last_place == nobody or @best.size >= @length)
    and (every at in addresses_of(@candidates) { is_reference(library.references, at) })
    and (every found in @best {
      is_true(library.references, @sample, found) and not beats(@last_place, found)
    })
    and every entry in library.references.entries() { @accounts_for(library, entry) }
}

spec fn knows_sample(library: Library, sample: [Int], runs: [Run], outline: Outline) -> Bool {
  opaque
  widths = library.widths.numbers
  library.references.is_sound()
    and are_areas(sample, widths)
    and areas.are_lanes(runs, sample)
    and outlines.is_close(widths, outline, sample)
}

spec fn are_areas(numbers: [Int], widths: [Int]) -> Bool {
  numbers.size == widths.size and every i, area in numbers { 0 <= area <= widths[i] }
}

spec fn Search.has_blocks(self, tree: Index) -> Bool {
  are_blocks(tree, @outline, @horizon, @blocks) and are_gaps(tree, @outline, @blocks, @gaps)
}

spec fn are_blocks(tree: Index, outline: Outline, horizon: u16, blocks: [Size]) -> Bool {
  opaque
  every entry: Entry {
    tree.times(blocks, entry)
      == tree.times(tree.blocks_in(outline, Ring { inner: 0, outer: horizon }), entry)
  }
}

spec fn times_held(matches: [Match], at: Address) -> Int { addresses_of(matches).count_of(at) }

// A reference is held at most once, and only if it has been tried. If it has been, and it would
// beat the last place, it's still held.
spec fn Search.accounts_for(self, library: Library, entry: Entry) -> Bool {
  gap = outlines.gap(@outline, entry.outline)
  seen = library.index.times(@blocks[..min(@gathered, @blocks.size)], entry)
  held = times_held(@best, entry.address()) + times_held(@candidates, entry.address())
  is_tried = gap < @ring.inner or (gap <= @ring.outer and seen > 0)
  held <= Int(is_tried or (@is_last_ring and seen > 0))
    and (held == 1
      or not is_tried
      or not would_beat(library.references, @sample, entry.address(), @last_place))
}

proof fn references_are_in_order(references: PackedSheet) {
  require references.is_sound()

  spec entries = references.entries()
  claim every j in 0..entries.size {
    every i in 0..j { entries[i].address() < entries[j].address() }
  }
}

proof fn is_listed_once(references: PackedSheet, entry: Entry) {
  require references.is_sound(), references.entries().has(entry)
  claim references.is_right(entry) and index.times_listed(references.entries(), entry) == 1
  claim every other in references.entries() { other == entry or other.address() != entry.address() }

  references_are_in_order(references)
}

// The open blocks have a reference at most once, and do have it if it's within the horizon.
proof fn blocks_have(search: Search, library: Library, entry: Entry) {
  require library.references.is_sound(), search.has_blocks(library.index)

  spec times = library.index.times(search.blocks, entry)
  claim times <= Int(library.references.entries().has(entry))
  claim if library.references.entries().has(entry)
      and outlines.gap(search.outline, entry.outline) <= search.horizon {
    times == 1
  }

  library.index.misses_nothing(search.outline, search.horizon, entry)
  if library.references.entries().has(entry) { is_listed_once(library.references, entry) }
}

proof fn stays_within_the_stack(a: [Int], b: [Int], widths: [Int]) {
  require are_areas(a, widths), are_areas(b, widths)
  claim apart(a, b) <= widths.sum()
}

spec fn Search.can_measure(self, library: Library, at: Address) -> Bool {
  library.widths.suit(library.references.record_at(at))
    and areas.are_lanes(@sample_areas, @sample)
    and @sample.size == library.widths.numbers.size
    and distance_to(library.references, @sample, at)
      == apart(@sample, library.references.record_at(at).areas(library.widths.numbers))
    and distance_to(library.references, @sample, at) <= sieves.max_span
}

proof fn reference_can_be_measured(search: Search, library: Library, entry: Entry) {
  require knows_sample(library, search.sample, search.sample_areas, search.outline)
  require library.references.entries().has(entry)
  claim search.can_measure(library, entry.address())

  stays_within_the_stack(
    search.sample,
    library.references.areas_at(entry.address()),
    library.widths.numbers,
  )
}

proof fn candidate_can_be_measured(search: Search, library: Library, i: Int) {
  require search.is_on_track(library), 0 <= i < search.candidates.size
  claim search.can_measure(library, search.candidates[i].reference)
  claim is_reference(library.references, search.candidates[i].reference)

  at = addresses_of(search.candidates)[i]
  if library.references.entries().first_where(entry => entry.address() == at) is some(entry) {
    reference_can_be_measured(search, library, entry)
  }
}

proof fn addresses_count_alike(entries: [Entry], entry: Entry) {
  require every other in entries { other == entry or other.address() != entry.address() }
  claim entries.map(each => each.address()).count_of(entry.address()) == entries.count_of(entry)

  if entries.size > 0 { addresses_count_alike(entries[..entries.size - 1], entry) }
}

proof fn gathering_keeps_track(
  before: Search,
  after: Search,
  library: Library,
  hits: [Hit],
  kept: [Hit],
) {
  require before.is_on_track(library), before.are_hits(library.index, hits, after.gathered)
  require identical(after, Search {
    ..before,
    gathered: after.gathered,
    candidates: after.candidates,
  })

  spec added = entries_hit(library.index, kept)

  require before.keeps_winners(library, added, entries_hit(library.index, hits))
  require addresses_of(after.candidates)
    == addresses_of(before.candidates) + added.map(entry => entry.address())

  claim after.is_on_track(library)

  (tree, blocks, from, to) = (library.index, before.blocks, before.gathered, after.gathered)
  prove blocks[..to] == blocks[..from] + blocks[from..to] and blocks == blocks[..to] + blocks[to..]
  prove every entry: Entry {
    tree.times(blocks[..from], entry) + tree.times(blocks[from..to], entry)
        == tree.times(blocks[..to], entry)
      and tree.times(blocks[..to], entry) <= Int(library.references.entries().has(entry))
  } by {
    blocks_have(before, library, entry)
  }

  prove every entry in added { library.references.entries().has(entry) }

  prove every entry in added { is_reference(library.references, entry.address()) }
  prove every entry in library.references.entries() { after.accounts_for(library, entry) } by {
    is_listed_once(library.references, entry)
    addresses_count_alike(added, entry)
    prove times_held(after.candidates, entry.address())
      == times_held(before.candidates, entry.address()) + added.count_of(entry)
  }
}

// Whether `winners` are those of the candidates that beat the last place, at their true distances.
spec fn Search.are_winners(self, library: Library, winners: [Match], candidates: [Match]) -> Bool {
  (every found in winners {
    is_true(library.references, @sample, found) and beats(found, @last_place)
  })
    and every at: Address {
      times_held(winners, at)
        == if would_beat(library.references, @sample, at, @last_place) {
          times_held(candidates, at)
        } else {
          0
        }
    }
}

proof fn one_more_is_measured(
  search: Search,
  library: Library,
  winners: [Match],
  found: Match,
  i: Int,
) {
  require 0 <= i < search.candidates.size, found.reference == search.candidates[i].reference
  require search.is_on_track(library), search.are_winners(library, winners, search.candidates[..i])
  require found.distance == distance_to(library.references, search.sample, found.reference)
  claim search.are_winners(
    library,
    if beats(found, search.last_place) { winners + [found] } else { winners },
    search.candidates[..i + 1],
  )

  prove addresses_of(search.candidates[..i + 1])
    == addresses_of(search.candidates[..i]) + [found.reference]
  prove addresses_of(winners + [found]) == addresses_of(winners) + [found.reference]
}

proof fn measuring_keeps_track(before: Search, after: Search, library: Library, winners: [Match]) {
  require before.is_on_track(library), before.are_winners(library, winners, before.candidates)
  require identical(after, Search { ..before, candidates: [], best: after.best }),
    after.best == before.best + winners
  claim after.is_on_track(library)

  prove addresses_of(after.best) == addresses_of(before.best) + addresses_of(winners)
}

spec fn Search.is_trimmed(self) -> Bool {
  @best.size == @length
    and @length > 0
    and @last_place == @best[@length - 1]
    and every i in 0..@best.size {
      every j in 0..i { not beats(@best[i], @best[j]) }
    }
}

// Whether `best` is some of `all`, and has those that beat the last place.
spec fn Search.has_best_of(self, all: [Match]) -> Bool {
  (every found in @best { all.has(found) })
    and (every found in all { @best.has(found) or not beats(found, @last_place) })
    and every at: Address { times_held(@best, at) <= times_held(all, at) }
}

proof fn keeps_the_best(search: Search, sorted: [Match], all: [Match]) {
  require is_permutation(sorted, all), 1 <= search.length <= sorted.size
  require every i in 0..sorted.size {
    every j in 0..i { not beats(sorted[i], sorted[j]) }
  }

  require search.best == sorted[..search.length], search.last_place == sorted[search.length - 1]
  claim search.is_trimmed() and search.has_best_of(all)
}

proof fn held_is_found(matches: [Match], at: Address) {
  claim (times_held(matches, at) > 0) == any found in matches { found.reference == at }
}

proof fn trimming_keeps_track(before: Search, after: Search, library: Library) {
  require before.is_on_track(library), before.candidates.is_empty()
  require identical(after, Search { ..before, best: after.best, last_place: after.last_place })
  require if before.best.size < before.length {
    after.best == before.best and after.last_place == before.last_place
  } else {
    after.is_trimmed() and after.has_best_of(before.best)
  }

  claim after.is_on_track(library)

  if before.best.size >= before.length {
    prove before.best.has(after.last_place) and not beats(before.last_place, after.last_place)

    prove every entry in library.references.entries() { after.accounts_for(library, entry) } by {
      held_is_found(before.best, entry.address())
    }
  }
}

proof fn horizon_moves_out(before: Search, after: Search, tree: Index, ring: Ring) {
  require are_blocks(tree, before.outline, before.horizon, before.blocks),
    after.outline == before.outline
  require ring.inner == before.horizon + 1,
    before.horizon <= ring.outer,
    after.horizon == ring.outer
  require after.blocks == before.blocks + tree.blocks_in(before.outline, ring)
  claim are_blocks(tree, after.outline, after.horizon, after.blocks)

  prove every entry: Entry {
    tree.times(after.blocks, entry)
      == tree.times(tree.blocks_in(after.outline, Ring { inner: 0, outer: after.horizon }), entry)
  } by {
    tree.rings_add_up(before.outline, Ring { inner: 0, outer: before.horizon }, ring, entry)
  }
}

proof fn widening_keeps_track(before: Search, after: Search, library: Library) {
  require before.is_on_track(library),
    not before.is_last_ring,
    before.gathered == before.blocks.size
  require identical(after, Search {
    ..before,
    ring: after.ring,
    gathered: 0,
    horizon: after.horizon,
    blocks: after.blocks,
    gaps: after.gaps,
  })

  require after.has_blocks(library.index), after.ring.inner == before.ring.outer + 1
  require before.ring.outer <= after.ring.outer <= after.horizon
  claim after.is_on_track(library)

  prove every entry in library.references.entries() { after.accounts_for(library, entry) } by {
    blocks_have(before, library, entry)
  }
}

// This is why no reference that's passed over could have been on the list.
proof fn winner_is_held(search: Search, library: Library, entry: Entry) {
  require search.is_on_track(library), search.is_last_ring, search.gathered == search.blocks.size
  require search.candidates.is_empty(), library.references.entries().has(entry)
  claim times_held(search.best, entry.address()) <= 1
  claim if would_beat(library.references, search.sample, entry.address(), search.last_place) {
    times_held(search.best, entry.address()) == 1
  }

  prove library.references.is_sound() and search.accounts_for(library, entry)

  if would_beat(library.references, search.sample, entry.address(), search.last_place) {
    other = library.references.areas_at(entry.address())
    outlines.is_taken_in(
      library.widths.numbers, search.outline, entry.outline, search.sample, other,
      search.ring.outer,
    )
    blocks_have(search, library, entry)
  }
}

proof fn ends_with_the_ranking(search: Search, library: Library) {
  require search.is_on_track(library), search.is_last_ring, search.gathered == search.blocks.size
  require search.candidates.is_empty(), search.best.size < search.length or search.is_trimmed()
  claim is_ranking(library.references, search.sample, search.best, search.length)

  (references, best) = (library.references, search.best)
  entries = references.entries()
  prove every entry in entries {
    addresses_of(best).has(entry.address())
      or not would_beat(references, search.sample, entry.address(), search.last_place)
  } by {
    winner_is_held(search, library, entry)
  }

  // A short list would have every reference, and there are too many of those.
  if best.size < search.length {
    prove references.is_sound()
    references_are_in_order(references)
    prove every entry in entries { addresses_of(best).has(entry.address()) } by {
      reference_can_be_measured(search, library, entry)
    }

    pigeonhole(entries, entry => entry.address(), addresses_of(best))
  }

  prove every i in 0..best.size {
    every j in 0..i { beats(best[j], best[i]) }
  } by {
    none_is_held_twice(search, library, j, i)
  }

  prove every entry in entries {
    (any found in best { found.reference == entry.address() }) or every found in best {
      not would_beat(references, search.sample, entry.address(), found)
    }
  }
}

proof fn none_is_held_twice(search: Search, library: Library, i: Int, j: Int) {
  require search.is_on_track(library), 0 <= i < j < search.best.size
  claim search.best[i].reference != search.best[j].reference

  (held, at) = (addresses_of(search.best), search.best[i].reference)
  if library.references.entries().first_where(entry => entry.address() == at) is some(entry) {
    prove held[..j].count_of(at) > 0
  }
}
