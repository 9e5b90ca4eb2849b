fn places(references: [Millimeters], samples: [Millimeters]) -> List<Place> {
  List.filled_by(samples.size, own => place_of(Stack(references), Stack(samples), own))
}

test "a sieve is shared, between two of the references', or outside them" {
  expect places([4, 2, 1, 0.25, 0.063], [8, 2, 0.5, 0.0625, 0.038])
    == [:outside, :shared(1), :below(2), :shared(4), :outside]
}

test "the larger of two shared sieves is at most 3% over the smaller" {
  expect places([4], [4.12]) == [:shared(0)]
  expect places([4.12], [4]) == [:shared(0)]
  expect places([4], [4.120000001]) == [:outside]
  expect places([4.120000001], [4]) == [:outside]

  // This is 3% under, which makes the other more than 3% over.
  expect places([4], [3.88]) == [:outside]
}

test "a sieve that's close to two is shared only with its equal" {
  expect places([1.02, 1], [1.01]) == [:below(0)]
  expect places([1.02, 1], [1]) == [:shared(1)]
  expect places([1, 0.25], [0.252, 0.248]) == [:below(0), :outside]
  expect places([1, 0.5], [0.505, 0.5]) == [:below(0), :shared(1)]

  // 1.02 has an equal of its own, and still stops 1 from being taken for 0.995.
  expect places([1.02, 1], [1.02, 0.995]) == [:shared(0), :outside]
}

test "the largest and smallest openings can be compared" {
  (largest, smallest) = (Millimeters.units(Int.max_value()), Millimeters.units(1))
  expect places([largest, smallest], [9e9, 1, smallest]) == [:shared(0), :below(0), :shared(1)]
}
