import ./curves { Curve }
import ./sieves { Stack }

test "the way between two sieves is measured on the phi scale" {
  expect way_between(1, 0.5, 0.25) - 500_000_000_000 is 0 | 1
  expect way_between(1, 0.125, 0.0625) - 750_000_000_000 is 0 | 1
  expect way_between(4, 2, 0.5) == 333_333_333_334
  expect way_between(0.18, 0.15, 0.125) - 500_000_000_000 is 0 | 1
}

test "it's as accurate between close sieves, and at the ends of the scale" {
  expect way_between(1.02, 1.01, 1) == 497_524_712_033
  top = Int.max_value()
  (first, second) = (Millimeters.units(top), Millimeters.units(top - 1))
  expect way_between(first, second, Millimeters.units(top - 3)) == 333_333_333_334
  expect way_between(first, second, Millimeters.units(1)) == 1
}

test "an estimate is read from the line between the sieves on each side" {
  points = [
    Point { sieve: 0, onward: all_the_way / 2 },
    Point { sieve: 1 },
    Point { sieve: 1, onward: all_the_way / 4 },
    Point { sieve: 2 },
  ]
  expect estimated(Weights([10, 20, 40, 30]), points).fractions
    == [20, 10, 10, 30, 30].map(percent => Nanograms(percent * (all_the_sand / 100)))
}

// The shares are 1/7 and 11/14, so a third of the way between them is 5/14.
test "rounding doesn't cost a whole area its last millionth" {
  point = Point { sieve: 0, onward: way_between(4, 2, 0.5) }
  weights = estimated(Weights([2, 9, 3]), [point, Point { sieve: 1 }])
  expect Curve(Stack([8192, 1]), weights).areas == [2_500_000, 5_500_000]
}

test "the heaviest row has the same estimates as the lightest" {
  third = Int.max_value() / 3
  points = [Point { sieve: 0, onward: each(0, 1, 123_456_789, all_the_way) }]
  expect estimated(Weights([third, third, third]), points) == estimated(Weights([1, 1, 1]), points)
}
