fn widths(openings: [Millimeters]) -> List<Int> { Stack(openings).sieves.map(sieve => sieve.width) }

test phi_of {
  4     => -2_000_000
  1     => 0
  0.71  => 494_109
  0.125 => 3_000_000
}

test "an opening is placed at the nearest millionth of a phi" (nanometers: u32, shift: u8) {
  opening = Millimeters.units((1 + Int(nanometers)) << (shift % 31))
  ratio = (-F64(phi_of(opening)) / F64(one_phi)).exp2() / F64(opening)
  expect (ratio - 1.0).abs() <= 3.47e-7  // Half a millionth of a phi is 3.466e-7 of a size.
}

test "a sieve's width runs between the middles of the fractions on each side of it" {
  expect widths([2, 1, 0.5]) == [1_000_000, 1_000_000, 1_000_000]
  expect widths([8, 1, 0.5, 0.125]) == [2_000_000, 2_000_000, 1_500_000, 1_500_000]
  expect widths([1]) == [1_000_000]
}

test "the largest and smallest openings fit on the scale" {
  expect widths([Millimeters.units(Int.max_value()), Millimeters.units(1)]).sum() == 64_000_000
}

test "a stack that can't exist is refused" {
  expect Stack([]) fails :empty
  expect Stack([1, 0]) fails :not_positive
  expect Stack([1, -1]) fails :not_positive
  expect Stack([1, 2]) fails :out_of_order
  expect Stack([2, 1, 1]) fails :out_of_order
}

test "a label has no needless zeros" {
  expect Stack([10, 0.5, 0.063]).sieves.map(sieve => sieve.label()) == ["10", "0.5", "0.063"]
}
