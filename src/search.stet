// The fast ranking. It compares a sample's outline with those of 32 references at once, one in each
// vector lane, and works out a true distance only for the few that could be a match.
//
// Start at `Library.rank_all`, below. The rest is in search/:
// - `batches` puts the samples in order, and runs several searches side by side.
// - `one_sample` is one of those searches, and `gathering` finds its candidates.
// - `filters` can narrow those by their whole curves, and `trial` guesses whether that will pay.
// - `rankings` holds the answers, and `theorems` says that they're the plain ones.
part search/batches, search/one_sample, search/gathering, search/filters, search/trial
part search/rankings, search/theorems
part proofs/search_steps, proofs/search_hits, proofs/search_curves, proofs/search_results

import parallel
import ./areas { Run, Widths }
import ./counting
import ./curve_blocks { Area, CurveBlock }
import ./curves { Curve, apart }
import ./index { Index, Ring, Row, in_every_lane, lanes }
import ./outlines { Outline, Outliner }
import ./packed { Address, Entry, PackedSheet, Record }
import ./partition { Cell, Depth, Partition }
import ./ranking { Count, Match, beats }
import ./sheets { Sheet }
import ./sieves

// The references, ready to be searched. Their sheet keeps only its records. For proofs,
// `references` is the sheet as it came.
pub type Library {
  pub readonly sheet: PackedSheet,
  count: Size,
  index: Index,
  outliner: Outliner,
  widths: Widths,
  filter: Filter = :outlines_alone,
  pub readonly references: ProofOnly<PackedSheet>,
}
  claim @sheet.stack == @references.stack and @index.entries == @references.entries()
  claim every at: Address { @sheet.record_at(at) == @references.record_at(at) }
  claim @count == @references.entries().size
  claim @widths.numbers == @references.stack.widths() and @outliner.widths == @widths.numbers
  claim every block, curves in @filter.blocks() {
    are_curves_of(@references, @index, block, curves)
  }

// On average, a cell has from one to two times this many references.
const smallest_cell = 768

pub fn best_depth(references: Size) -> Depth {
  ((references / smallest_cell).bit_width() - 1).clamp(0, partition.max_depth)
}

// The answers are the same at any `depth`.
pub fn Library.new(take sheet: PackedSheet, depth: Depth) -> Library {
  claim identical(result.references, old sheet)

  Library {
    references: proof_only(sheet),
    count: sheet.count(),
    index: Index(sheet.take_entries(), depth),
    outliner: Outliner(sheet.stack),
    widths: Widths(sheet.stack.widths()),
    sheet,
  }
}

// A core takes at most this many samples at a time.
const largest_batch = 256

pub fn Library.rank_all(self, samples: PackedSheet, count: Count) -> Rankings {
  require samples.stack == @sheet.stack
  claim result.length == min(count, @references.entries().size)
  claim if @references.is_sound() and samples.has_right_entries() {
    every i, entry in samples.entries() {
      is_ranking(
        @references,
        samples.areas_at(entry.address()),
        result.matches_of(i),
        result.length,
      )
    }
  }

  length = min(count, @count)
  (queries, turns) = in_search_order(samples, @index.partition)
  batch_size = (queries.size / 16).clamp(1, largest_batch)
  batches = parallel.filled_by(queries.size.ceil_div(batch_size), i => {
    @rank_batch(samples, queries[i * batch_size..min((i + 1) * batch_size, queries.size)], length)
  })

  rankings = Rankings { length, batch_size, batches, turns }

  prove every i, entry in samples.entries() {
    @is_ranking_for(samples, entry, rankings.matches_of(i), length)
  } by {
    turn_has_its_ranking(self, samples, queries, rankings, i)
  }

  rankings
}

// How far the reference at an address is from the curve with the areas in `sample`.
spec fn distance_to(references: PackedSheet, sample: [Int], at: Address) -> Int {
  opaque

  claim result >= 0

  apart(sample, references.areas_at(at))
}

spec fn is_reference(references: PackedSheet, at: Address) -> Bool {
  opaque
  any entry in references.entries() { entry.address() == at }
}

spec fn is_true(references: PackedSheet, sample: [Int], found: Match) -> Bool {
  is_reference(references, found.reference)
    and found.distance == distance_to(references, sample, found.reference)
}

// Whether the reference at an address is closer than a match, or ties and comes first in the file.
spec fn would_beat(references: PackedSheet, sample: [Int], at: Address, found: Match) -> Bool {
  distance = distance_to(references, sample, at)
  distance < found.distance or (distance == found.distance and at < found.reference)
}

// The matches are references at their true distances, in order, and none that's left out would
// beat one of them.
pub spec fn is_ranking(
  references: PackedSheet,
  sample: [Int],
  matches: [Match],
  length: Int,
) -> Bool {
  opaque
  matches.size == length
    and (every found in matches { is_true(references, sample, found) })
    and (every i in 0..matches.size {
      every j in 0..i { beats(matches[j], matches[i]) }
    })
    and every entry in references.entries() {
      (any found in matches { found.reference == entry.address() })
        or every found in matches { not would_beat(references, sample, entry.address(), found) }
    }
}
