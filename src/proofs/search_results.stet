// Why each sample gets its own search's ranking, and why that's the plain one.
part of search

// Whether the matches are the ranking for the sample with this entry, if the sheets are sound.
spec fn Library.is_ranking_for(
  self,
  samples: PackedSheet,
  entry: Entry,
  matches: [Match],
  length: Int,
) -> Bool {
  if @references.is_sound() and samples.is_right(entry) {
    is_ranking(@references, samples.areas_at(entry.address()), matches, length)
  }
}

spec fn Search.is_for(self, library: Library, samples: PackedSheet, entry: Entry) -> Bool {
  if library.references.is_sound() and samples.is_right(entry) {
    @sample == samples.areas_at(entry.address()) and @is_right(library)
  }
}

spec fn nth_ranking(matches: [Match], n: Int, length: Int) -> [Match] {
  if 0 <= n * length <= n * length + length <= matches.size {
    matches[n * length..n * length + length]
  } else {
    []
  }
}

spec fn Library.are_rankings(
  self,
  samples: PackedSheet,
  batch: [Query],
  matches: [Match],
  length: Int,
) -> Bool {
  every i, query in batch {
    @is_ranking_for(samples, query.entry, nth_ranking(matches, i, length), length)
  }
}

spec fn batch_of(queries: [Query], number: Int, size: Int) -> [Query] {
  (from, to) = (number * size, min((number + 1) * size, queries.size))
  if 0 <= from <= to { queries[from..to] } else { [] }
}

proof fn turn_has_its_ranking(
  library: Library,
  samples: PackedSheet,
  queries: [Query],
  rankings: Rankings,
  sample: Int,
) {
  require 0 <= sample < rankings.turns.size,
    rankings.turns[sample] < queries.size,
    rankings.batch_size >= 1
  require rankings.batches.size == queries.size.ceil_div(rankings.batch_size)
  require every i, matches in rankings.batches {
    library.are_rankings(
      samples,
      batch_of(queries, i, rankings.batch_size),
      matches,
      rankings.length,
    )
  }

  claim library.is_ranking_for(
    samples,
    queries[rankings.turns[sample]].entry,
    rankings.matches_of(sample),
    rankings.length,
  )
}

// The plain matches, with addresses in place of positions, are a ranking too.
proof fn rankings_agree(
  references: PackedSheet,
  all: [Curve],
  sample: Curve,
  fast: [Match],
  plain: [Match],
) {
  require references.is_sound(), references.has_curves(all)
  require is_ranking(references, sample.areas, fast, plain.size),
    ranking.are_closest(all, sample, plain)
  claim are_the_same(references, fast, plain)

  entries = references.entries()
  references_are_in_order(references)

  moved = plain.map(found => by_address(entries, found))
  prove every i in 0..moved.size {
    every j in 0..i { beats(moved[j], moved[i]) }
  }

  prove every at, entry in entries {
    (any found in moved { found.reference == entry.address() }) or every found in moved {
      not would_beat(references, sample.areas, entry.address(), found)
    }
  } by {
    if plain.find_where(found => found.reference == at) is some(place) {
      prove moved[place].reference == entry.address()
    }
  }

  there_is_one_ranking(references, sample.areas, fast, moved, plain.size)
}

spec fn by_address(entries: [Entry], found: Match) -> Match {
  if found.reference < entries.size {
    Match { ..found, reference: entries[found.reference].address() }
  } else {
    found
  }
}

proof fn there_is_one_ranking(
  references: PackedSheet,
  sample: [Int],
  a: [Match],
  b: [Match],
  end: Int,
) {
  require is_ranking(references, sample, a, b.size),
    is_ranking(references, sample, b, b.size),
    0 <= end <= b.size
  claim a.size == b.size and every i in 0..end { a[i] == b[i] }

  if end > 0 {
    there_is_one_ranking(references, sample, a, b, end - 1)
    next_is_not_beaten(references, sample, a, b, end - 1)
    next_is_not_beaten(references, sample, b, a, end - 1)
  }
}

proof fn next_is_not_beaten(
  references: PackedSheet,
  sample: [Int],
  a: [Match],
  b: [Match],
  place: Int,
) {
  require a.size == b.size,
    is_ranking(references, sample, a, b.size),
    is_ranking(references, sample, b, b.size)
  require 0 <= place < b.size, every i in 0..place { a[i] == b[i] }
  claim not beats(a[place], b[place])
}
