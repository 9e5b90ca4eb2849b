import ./curves { Nanograms }

fn merged_fractions(kept: List<Size>) -> List<Nanograms> {
  merged(Weights([1, 2, 4, 8, 16]), kept).fractions
}

test merged_fractions {
  [0, 1, 2, 3] => [1, 2, 4, 8, 16]
  [1, 2, 3]    => [3, 4, 8, 16]
  [0, 3]       => [1, 14, 16]
  [0, 1]       => [1, 2, 28]
  [2]          => [7, 24]
}

test "the heaviest row can be merged" {
  expect merged(Weights([Int.max_value() - 2, 1, 1]), [1]).fractions == [Int.max_value() - 1, 1]
}

test "a restacked sheet is the one that was merged by hand" {
  sheet = sheets.parse("name,kind,4,2,1,0.5,pan\na,beach,1,2,3,4,5\nb,riverbed,0.5,0,0,0,0.25")
  expect Restacking { stack: Stack([2, 1]), method: :merge([1, 2]) }.sheet(sheet)
    == sheets.parse("name,kind,2,1,pan\na,beach,3,3,9\nb,riverbed,0.5,0,0.25")
}
