// Random input that the tests of several modules share.
import random { Rng }
import ./curves { Nanograms, Weights }

// A weight for each sieve and the pan, each drawn by `draw`. The first has one more, so that
// there's some sand.
fn any_sand(sieves: Size, draw: fn() -> Int) -> List<Int> {
  List.filled_by(sieves + 1, i => draw() + Int(i == 0))
}

pub fn any_weights(edit rng: Rng, sieves: Size) -> Weights {
  heaviest = 1 << rng.below(57)
  Weights(any_sand(sieves, () => rng.below(heaviest)).map(weight => Nanograms(weight)))
}

// From sands that often tie, through each size of packed weight. No row is over 9,000 tonnes.
pub const weight_limits = [2, 2000, 100_000, 999_999, 430_000_000]

pub fn any_sands(edit rng: Rng, count: Size, sieves: Size) -> List<List<Int>> {
  heaviest = weight_limits[rng.below(4)]
  List.filled_by(count, _ => any_sand(sieves, () => rng.below(heaviest)))
}

// Each row's weights are multiplied by `factor` of its number.
pub fn file_of(openings: Str, sands: [List<Int>], factor: fn(Size) -> Int) -> Text {
  var text = "name,{openings},pan\n"
  for row, sand in sands {
    text.add("row {row},{sand.map(weight => "{weight * factor(row)}").join(",")}\n")
  }

  text
}

// A row's weights as a balance would print them, each with the same number of decimals. `draw`
// gives a weight in units of the last decimal place.
pub fn any_balance_row(sieves: Size, decimals: Size, draw: fn() -> Int) -> Text {
  cells = any_sand(sieves, draw).map(weight => {
    digits = weight.zero_pad(decimals + 1)
    point = digits.size - decimals
    if decimals == 0 { digits } else { "{digits[..point]}.{digits[point..]}" }
  })

  cells.join(",")
}
