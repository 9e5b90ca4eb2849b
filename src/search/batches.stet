// The order in which the samples take their turns, and how a core works through a batch of them.
part of search

// A sample, its position among the samples, and the cell that it would belong to.
data Query { entry: Entry, sample: Size, home: Cell }

// Samples of one cell take their turns together, while what they need is in the cache. This also
// returns each sample's turn.
fn in_search_order(samples: PackedSheet, tree: Partition) -> (List<Query>, List<Size>) {
  claim result.0.size == samples.entries().size and result.1.size == result.0.size
  claim every i, turn in result.1 {
    turn < result.0.size and result.0[turn].entry == samples.entries()[i]
  }

  unsorted = queries_for(samples, tree)
  var queries = copy unsorted, ends = List.filled(tree.cell_count(), Size(0))
  counting.sort_into(unsorted, edit queries, edit ends, i => unsorted[i].home)

  var turns = List.filled(queries.size, Size(0))
  for turn, query in queries {
    invariant every earlier in queries[..turn] {
      turns[earlier.sample] < turn and queries[turns[earlier.sample]] == earlier
    }

    turns[query.sample] = turn
  }

  (queries, turns)
}

fn queries_for(samples: PackedSheet, tree: Partition) -> List<Query> {
  claim result.map(query => query.entry) == samples.entries()
  claim every i, query in result { query.sample == i }

  homes = parallel.map(samples.pages, page => tree.cells_of(page.entries))
  var queries = List<Query>()
  queries.reserve_exact(samples.count())
  for number, page in samples.pages {
    spec earlier = samples.pages[..number].flat_map(each => each.entries)

    invariant queries.map(query => query.entry) == earlier

    for i, entry in page.entries {
      invariant queries.map(query => query.entry) == earlier + page.entries[..i]

      queries.push(Query { entry, sample: queries.size, home: homes[number][i] })
    }
  }

  queries
}

// This many searches take turns on a core, so that each one's records arrive from memory while the
// others work.
const side_by_side = 4

// Returns `length` matches for each of the batch, one after another.
simd fn Library.rank_batch(
  self,
  samples: PackedSheet,
  batch: [Query],
  length: Size,
) -> List<Match> {
  proved require samples.stack == @sheet.stack and length <= @count
  proved require length > 0 or @count == 0
  claim @are_rankings(samples, batch, result, length)

  var matches = List<Match>()
  if length == 0 { return matches }

  matches.reserve_exact(batch.size * length)
  var searches =
    List.filled_by(side_by_side, _ => Search { length, sample_areas: copy @widths.runs })
  for query in batch { samples.record(query.entry.address()).prefetch() }
  var done: Size = 0
  while done < batch.size {
    invariant every search in searches { search.length == length }
    invariant done <= batch.size and matches.size == done * length
    invariant @are_rankings(samples, batch[..done], matches, length)

    group = batch[done..min(done + side_by_side, batch.size)]
    @search_side_by_side(samples, group, edit searches[..group.size], proof_only(length))
    for i in 0..group.size {
      invariant matches.size == (done + i) * length
      invariant @are_rankings(samples, batch[..done + i], matches, length)

      matches.extend(searches[i].best[..length])
    }

    done += group.size
  }

  matches
}

// Runs a search for each of the group, until all are done.
inline fn Library.search_side_by_side(
  self,
  samples: PackedSheet,
  group: [Query],
  edit searches: [Search],
  length: ProofOnly<Size>,
) {
  proved require samples.stack == @sheet.stack and 1 <= length <= @count
  proved require searches.size == group.size
    and every search in searches { search.length == length }
  claim every i, search in searches {
    search.length == length and @is_ranking_for(samples, group[i].entry, search.best, length)
  }

  for i, query in group {
    invariant every search in searches { search.length == length }
    invariant every j in 0..i { searches[j].is_for(self, samples, group[j].entry) }

    searches[i].start(self, query, samples.record(query.entry.address()))
  }

  while searches.any(search => not search.is_done) {
    invariant every j, search in searches {
      search.length == length and search.is_for(self, samples, group[j].entry)
    }

    for i in 0..searches.size {
      if not searches[i].is_done { searches[i].advance(self) }
    }
  }
}
