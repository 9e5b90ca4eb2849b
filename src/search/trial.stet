// Guesses whether whole curves are worth their cost, by searching for a few of the samples.
part of search

// Working out the whole curves takes about as long as measuring every reference once. They save
// only some of the measuring, and a trial is only a guess, so it has to promise this many times as
// much.
const payback_factor = 2

// Filters by whole curves from now on, if that's likely to save time in ranking these samples.
pub fn Library.prepare_for(edit self, samples: PackedSheet, count: Count) {
  require samples.stack == @sheet.stack
  claim identical(self, Library { ..old self, filter: @filter })

  if @would_measure_over(payback_factor * @count, samples, count) { @use_whole_curves() }
}

// One sample in this many gets a trial, so that trials add little to the time.
const samples_per_trial = 32
const most_trials = 16

// Guesses whether ranking all the samples would take over `limit` exact distances, from trials of a
// few. It stops as soon as those have had their share.
fn Library.would_measure_over(self, limit: Size, samples: PackedSheet, count: Count) -> Bool {
  trials = min(samples.count() / samples_per_trial, most_trials)
  if trials == 0 or @count == 0 { return false }

  queries = queries_for(samples, @index.partition)
  var search = Search { length: min(count, @count), sample_areas: copy @widths.runs }
  var left = limit * trials / queries.size
  for trial in 0..trials {
    query = queries[trial * queries.size / trials]
    search.start(self, query, samples.record(query.entry.address()))
    while not search.is_done {
      left -= search.candidates.size
      if left < 0 { return true }
      search.advance(self)
    }
  }

  false
}
