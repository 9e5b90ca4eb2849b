// Why each sample gets its own search's ranking, and why that's the plain one.
part of search

// Whether the matches are the ranking for the sample with this entry, if the sheets are sound.
spec fn Library.is_ranking_for(
  self,
  samples: PackedSheet,
  entry: Entry,
  matches: [Match],
  length: Int,
) -> Bool {
  if @references.is_sound() and samples.is_right(entry) {
    is_ranking(@references, samples.areas_at(entry.address()), matches, length)
  }
}

spec fn Search.is_for(self, library: Library, samples: PackedSheet, entry: Entry) -> Bool {
  if library.references.is_sound() and samples.is_right(entry) {
    @sample == samples.areas_at(entry.address()) and @is_right(library)
  }
}

spec fn nth_ranking(matches: [Match], n: Int, length: Int) -> [Match] {
  if 0 <= n * length <= n * length + length <= matches.size {
    matches[n * length..n * length + length]
  } else {
    []
  }
}

spec fn Library.are_rankings(
  self,
  samples: PackedSheet,
  batch: [Query],
  matches: [Match],
  length: Int,
) -> Bool {
  every i, query in batch {
    @is_ranking_for(samples, query.entry, nth_ranking(matches, i, length), length)
  }
}

proof fn one_more_ranking(
  library: Library,
  samples: PackedSheet,
  batch: [Query],
  query: Query,
  matches: [Match],
  best: [Match],
  length: Int,
) {
  require matches.size == batch.size * length,
    length >= 1,
    library.are_rankings(samples, batch, matches, length)
  require library.is_ranking_for(samples, query.entry, best, length)
  claim if best.size >= length {
    library.are_rankings(samples, batch + [query], matches + best[..length], length)
  }

  if best.size >= length {
    all = matches + best[..length]
    prove every i in 0..batch.size {
      nth_ranking(all, i, length) == nth_ranking(matches, i, length)
    } by {
      prove 0 <= i * length and i * length + length <= batch.size * length
    }

    prove nth_ranking(all, batch.size, length) == best[..length]
    prove if library.references.is_sound() and samples.is_right(query.entry) {
      best[..length] == best
    }
  }
}

spec fn batch_of(queries: [Query], number: Int, size: Int) -> [Query] {
  (from, to) = (number * size, min((number + 1) * size, queries.size))
  if 0 <= from <= to { queries[from..to] } else { [] }
}

proof fn turn_has_its_ranking(
  library: Library,
  samples: PackedSheet,
  queries: [Query],
  rankings: Rankings,
  sample: Int,
) {
  require 0 <= sample < rankings.turns.size,
    rankings.turns[sample] < queries.size,
    rankings.batch_size >= 1
  require rankings.batches.size == queries.size.ceil_div(rankings.batch_size)
  require every i, matches in rankings.batches {
    library.are_rankings(
      samples,
      batch_of(queries, i, rankings.batch_size),
      matches,
      rankings.length,
    )
  }

  claim library.is_ranking_for(
    samples,
    queries[rankings.turns[sample]].entry,
    rankings.matches_of(sample),
    rankings.length,
  )

  (turn, size) = (rankings.turns[sample], rankings.batch_size)
  (number, place) = (turn / size, turn % size)
  prove 0 <= number < rankings.batches.size and number * size + place == turn
  batch = batch_of(queries, number, size)
  prove place < batch.size and batch[place] == queries[turn]
  prove library.are_rankings(samples, batch, rankings.batches[number], rankings.length)
}

// The plain matches, with addresses in place of positions, are a ranking too.
proof fn rankings_agree(
  references: PackedSheet,
  all: [Curve],
  sample: Curve,
  fast: [Match],
  plain: [Match],
) {
  require references.is_sound(), references.has_curves(all)
  require is_ranking(references, sample.areas, fast, plain.size),
    ranking.are_closest(all, sample, plain)
  claim are_the_same(references, fast, plain)

  entries = references.entries()
  references_are_in_order(references)
  prove every i, entry in entries {
    distance_to(references, sample.areas, entry.address()) == apart(sample.areas, all[i].areas)
  }

  prove every found in plain { found.reference < entries.size }
  moved = plain.map(found => by_address(entries, found))
  prove every found in moved { is_true(references, sample.areas, found) }
  prove every i in 0..moved.size {
    every j in 0..i { beats(moved[j], moved[i]) }
  } by {
    prove beats(plain[j], plain[i])
  }

  prove every at, entry in entries {
    (any found in moved { found.reference == entry.address() }) or every found in moved {
      not would_beat(references, sample.areas, entry.address(), found)
    }
  } by {
    if plain.find_where(found => found.reference == at) is some(place) {
      prove moved[place].reference == entry.address()
    } else {
      prove every place, found in plain {
        not would_beat(references, sample.areas, entry.address(), moved[place])
      }
    }
  }

  prove is_ranking(references, sample.areas, moved, plain.size)
  there_is_one_ranking(references, sample.areas, fast, moved, plain.size)
}

spec fn by_address(entries: [Entry], found: Match) -> Match {
  if found.reference < entries.size {
    Match { ..found, reference: entries[found.reference].address() }
  } else {
    found
  }
}

proof fn there_is_one_ranking(
  references: PackedSheet,
  sample: [Int],
  a: [Match],
  b: [Match],
  end: Int,
) {
  require is_ranking(references, sample, a, b.size),
    is_ranking(references, sample, b, b.size),
    0 <= end <= b.size
  claim a.size == b.size and every i in 0..end { a[i] == b[i] }

  if end > 0 {
    there_is_one_ranking(references, sample, a, b, end - 1)
    next_is_not_beaten(references, sample, a, b, end - 1)
    next_is_not_beaten(references, sample, b, a, end - 1)
  }
}

proof fn next_is_not_beaten(
  references: PackedSheet,
  sample: [Int],
  a: [Match],
  b: [Match],
  place: Int,
) {
  require a.size == b.size,
    is_ranking(references, sample, a, b.size),
    is_ranking(references, sample, b, b.size)
  require 0 <= place < b.size, every i in 0..place { a[i] == b[i] }
  claim not beats(a[place], b[place])

  own = a[place]
  prove is_true(references, sample, own)
  if references.entries().first_where(entry => entry.address() == own.reference) is some(entry) {
    if b.find_where(found => found.reference == own.reference) is some(other) {
      prove is_true(references, sample, b[other]) and b[other] == own
      prove if other < place { beats(a[other], own) }
      prove if other > place { beats(b[place], b[other]) }
    } else {
      prove not would_beat(references, sample, entry.address(), b[place])
    }
  }
}
