const references = [
  Curve { areas: [50, 90] },
  Curve { areas: [10, 20] },
  Curve { areas: [30, 40] },
  Curve { areas: [10, 20] },
]

fn ranked(sample: Curve, count: Count) -> List<(Int, Int)> {
  closest(references, sample, count).map(found => (Int(found.reference), found.distance))
}

test "the closest come first" {
  expect ranked(Curve { areas: [45, 80] }, 2) == [(0, 15), (2, 55)]
}

test "a tie goes to the reference that was listed first, even for the last place" {
  expect ranked(Curve { areas: [20, 30] }, 3) == [(1, 20), (2, 20), (3, 20)]
  expect ranked(Curve { areas: [10, 20] }, 1) == [(1, 0)]
}

test "asking for more than there are gives them all" {
  expect ranked(Curve { areas: [0, 0] }, 9) == [(1, 30), (3, 30), (2, 70), (0, 140)]
  expect closest([], Curve { areas: [0, 0] }, 9) == []
}

test "each sample gets its own ranking" {
  expect rank_all(references, references[..2], 1)
    == [[Match { reference: 0, distance: 0 }], [Match { reference: 1, distance: 0 }]]
}
