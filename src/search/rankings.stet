// What a search of all the samples returns.
part of search

// Each sample's matches, closest first. A match's `reference` is its record's address. They're kept
// in the order that the samples took their turns, in a list for each batch.
pub type Rankings {
  pub readonly length: Size,
  batch_size: Size,
  batches: List<List<Match>>,
  turns: List<Size>,
}

// `sample` is a position among the samples.
pub fn Rankings.of(self, sample: Size) -> [Match] {
  claim result == @matches_of(sample)

  @batches[@turns[sample] / @batch_size].chunk(@turns[sample] % @batch_size, @length)
}

// The same, for proofs.
pub spec fn Rankings.matches_of(self, sample: Int) -> [Match] {
  if sample < 0 or sample >= @turns.size or @batch_size == 0 { return [] }
  turn = @turns[sample]
  if turn / @batch_size < @batches.size {
    nth_ranking(@batches[turn / @batch_size], turn % @batch_size, @length)
  } else {
    []
  }
}

// For a caller that goes through the samples in order. It starts to fetch the matches of a sample
// that's well ahead of this one, and the records of one that's half as far.
pub fn Rankings.prefetch(self, sample: Size, references: PackedSheet) {
  if sample + 8 >= @turns.size { return }

  @of(sample + 8).prefetch(0)
  @of(sample + 8).prefetch(@length - 1)
  for found in @of(sample + 4) { references.record(found.reference).prefetch() }
}
