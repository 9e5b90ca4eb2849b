fn unpacked(sheet: PackedSheet) -> List<Specimen> {
  sheet.addresses().map(address => sheet.record(address).specimen())
}

fn weight_size(weights: Str) -> Int {
  PackedSheet(sheets.parse("name,1,pan\na,{weights}")).record(0).weight_size()
}

test weight_size {
  "655.34,0.01"            => 2
  "655.35,0.01"            => 4
  "65534000,1000"          => 2
  "4.294967294,1e-9"       => 4
  "4.294967295,1e-9"       => 8
  "9223372036.854775807,0" => 8
}

test "a specimen keeps its name, its kind and its proportions" (
  name: Text,
  kind: Kind?,
  fractions: [u32; 3],
  power: u8,
) {
  scale = 10.pow(power % 9)
  weights = Weights(fractions.map(fraction => Nanograms(fraction * scale))) catch _ { return }
  specimen = Specimen { name, kind, weights }
  for found in unpacked(PackedSheet(Sheet {
    stack: Stack([2, 1]),
    specimens: [specimen, specimen],
  })) {
    expect (found.name, found.kind) == (name, kind)
    expect weights.total % found.weights.total == 0
    unit = weights.total / found.weights.total
    expect found.weights.fractions.map(fraction => fraction * unit) == weights.fractions
  }
}

test "only the specimens with exactly that name are kept" {
  var sheet = PackedSheet(sheets.parse("name,1,pan\na,1,1\nab,1,2\nA,1,3\na,1,4"))
  sheet.keep_named("a")
  expect unpacked(sheet).map(specimen => specimen.weights.total) == [2, 5]
}

test "a packed sheet is restacked as the plain one is" {
  sheet = sheets.parse("name,kind,4,2,1,pan\na,beach,1,2,3,4\nb,riverbed,0.5,0,1e-9,7")
  restacking = Restacking { stack: Stack([2]), method: :merge([1]) }
  expect PackedSheet(sheet, 1).restacked(restacking) == PackedSheet(restacking.sheet(sheet))
}
