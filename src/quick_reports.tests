import random { Rng }
import ./curves { Curve, Nanograms, Weights }
import ./sheets { Kind, Sheet, Specimen }
import ./sieves { Millimeters }

// The last few need the plain reports.
const names: List<Text> = [
  "a",
  "Gull Cove 12",
  "~".repeat(31),
  "x".repeat(32),
  "y z".repeat(30),
  "Hythe, Kent",
  `"The" "" Narrows"`,
  "Étretat",
  "a\tb",
  "\u{7f}",
]

// A stack may have long labels, and may span far more than 10 phi.
fn any_sheet(edit rng: Rng, count: Size) -> Sheet {
  sieves = 1 + rng.below(20)
  (power, unit) = (1 + rng.below(7), 10.pow(rng.below(10)))
  heaviest = [2, 9, 3000, 1 << 20, 1 << 50][rng.below(5)]
  name_count = if rng.chance(0.8) { 7 } else { names.size }
  kinds: [Kind?; 3] = [none, :beach, :riverbed]
  (first_kind, last_kind) = [(0, 0), (1, 1), (1, 2), (2, 2)][rng.below(4)]
  Sheet {
    stack: Stack(List.filled_by(sieves, i => Millimeters.units((sieves - i).pow(power) * unit))),
    specimens: List.filled_by(count, _ => {
      var fractions = List.filled_by(sieves + 1, _ => Nanograms(rng.below(heaviest)))
      fractions[rng.below(fractions.size)] += 1 + heaviest * rng.below(20)
      Specimen {
        name: names[rng.below(name_count)],
        kind: kinds[rng.between(first_kind, last_kind)],
        weights: Weights(fractions),
      }
    }),
  }
}

fn expect_plain_comparison(sheet: Sheet, sample: Size, reference: Size) {
  (own, other) = (sheet.specimens[sample], sheet.specimens[reference])
  distance = curves.distance(Curve(sheet.stack, own.weights), Curve(sheet.stack, other.weights))
  packed_sheet = PackedSheet(sheet)
  records = packed_sheet.addresses().map(address => packed_sheet.record(address))
  period = each(1, 2, 100)
  estimated = List.filled_by(sheet.stack.sieves.size, i => (i + 1) % period == 0)
  chart = Chart(sheet.stack, estimated)
  var out = copy "before".bytes, figures = Figures(chart)
  chart.add_comparison(edit out, records[sample], records[reference], distance, edit figures)
  expect out.utf8_lossy() == "before" + reports.comparison_text(sheet.stack, estimated, own, other)
}

test "a comparison is the plain one" (seed: Int) {
  var rng = random.new(seed)
  expect_plain_comparison(any_sheet(edit rng, 2), 0, Int(rng.chance(0.9)))
}

test "a comparison is the plain one at the edges of its rounding and its columns" {
  sheet = sheets.parse("""
    name,4,2,1,pan
    halves,1,49,1949,1
    nearly,1,49,1950,1
    gaps,0,10,1,189
    none,0,0,0,1
    """)
  expect_plain_comparison(sheet, each(0..4), each(0..4))

  wide = sheets.parse("name,9223372036.854775807,0.000000001,pan\na,1,0,0\nb,27,0,5\nc,27.01,0,5")
  expect_plain_comparison(wide, each(0..3), each(0..3))
}

test "a ranking is the plain one, as a list and as CSV" (seed: Int) {
  var rng = random.new(seed)
  sheet = any_sheet(edit rng, 3)
  packed_sheet = PackedSheet(sheet)
  addresses = packed_sheet.addresses()
  farthest = [2, too_far, 3 * too_far][rng.below(3)]
  matches = List.filled_by([1, 2, 5, 9, 10, 101][rng.below(6)], _ => Match {
    reference: rng.below(3),
    distance: rng.below(farthest),
  })

  by_address = matches.map(found => Match { ..found, reference: addresses[found.reference] })
  for format in Format.all {
    var out = copy "before".bytes
    add_ranking(edit out, format, packed_sheet.record(addresses[0]), by_address, packed_sheet)
    plain = reports.ranking_text(format, sheet.specimens[0], matches, i => sheet.specimens[i])
    expect out.utf8_lossy() == "before" + plain
  }
}
