// The plain ranking, which checks one reference at a time. It defines the right answer.
import ./curves { Curve, apart, distance }

pub type Count = Int where it >= 1

// `reference` is a position in the list of references, and `distance` is in millionths of a phi.
pub data Match { reference: Size, distance: Int }

// Of two references at the same distance, the one that was listed first wins.
pub spec fn beats(a: Match, b: Match) -> Bool {
  a.distance < b.distance or (a.distance == b.distance and a.reference < b.reference)
}

// Returns the `count` closest references, closest first, or all of them if there are fewer.
pub fn closest(references: [Curve], sample: Curve, count: Count) -> List<Match> {
  require every curve in references { curve.areas.size == sample.areas.size }
  claim result.size == min(count, references.size)
  claim every found in result {
    found.reference < references.size
      and found.distance == distance(sample, references[found.reference])
  }

  claim every i in 0..result.size {
    every j in 0..i { beats(result[j], result[i]) }
  }

  // A reference that's left out is no closer than any that's listed.
  claim every reference, curve in references {
    (any found in result { found.reference == reference }) or every found in result {
      beats(found, Match { reference, distance: distance(sample, curve) })
    }
  }

  var matches = List<Match>()
  for reference, curve in references {
    matches.push(Match { reference, distance: distance(sample, curve) })
  }

  matches.sort_by(found => (found.distance, found.reference))

  // A truncated list would keep its room for every reference, for each sample in the class.
  copy matches[..min(count, matches.size)]
}

// What `closest` claims of its matches, in terms that other proofs can use.
pub spec fn are_closest(references: [Curve], sample: Curve, matches: [Match]) -> Bool {
  opaque
  (every found in matches {
    found.reference < references.size
      and found.distance == apart(sample.areas, references[found.reference].areas)
  })
    and (every i in 0..matches.size {
      every j in 0..i { beats(matches[j], matches[i]) }
    })
    and every reference, curve in references {
      (any found in matches { found.reference == reference }) or every found in matches {
        found.distance < apart(sample.areas, curve.areas)
          or (found.distance == apart(sample.areas, curve.areas) and found.reference < reference)
      }
    }
}

// Returns a ranking for each sample.
pub fn rank_all(references: [Curve], samples: [Curve], count: Count) -> List<List<Match>> {
  require share_sieves(references, samples)
  claim result.size == samples.size
  claim every i, matches in result {
    matches.size == min(count, references.size) and are_closest(references, samples[i], matches)
  }

  samples.map(sample => closest(references, sample, count))
}

// Whether every curve has the same number of sieves.
pub fn share_sieves(references: [Curve], samples: [Curve]) -> Bool {
  first = references.first() else return true
  references.all(curve => curve.areas.size == first.areas.size)
    and samples.all(curve => curve.areas.size == first.areas.size)
}
