import sim
import ./generated { any_balance_row }
import ./sheets { Kind }

// Whatever unit a record is in, it gives the same shares.
fn contents(sheet: PackedSheet) -> List<(Text, Kind?, List<Int>)> {
  sheet.addresses().map(address => {
    specimen = sheet.record(address).specimen()
    var common = 0
    for fraction in specimen.weights.fractions { common = common.gcd(fraction) }
    (specimen.name, specimen.kind, specimen.weights.fractions.map(fraction => fraction / common))
  })
}

fn outline_areas(sheet: PackedSheet) -> List<Int> {
  sheet.pages.flat_map(page => page.entries).flat_map(entry => entry.outline.map(area => Int(area)))
}

// Returns whether the text was loaded, having checked that the plain parser reads it the same way.
fn loads(text: [u8], plan: Plan = Plan { parts: 1 }) -> Bool {
  loaded = load(:bytes(text), text.size, plan) catch GaveUp {} { return false }
  plain = PackedSheet(sheets.parse(text))
  expect loaded.stack == plain.stack
  expect contents(loaded) == contents(plain)

  // The scanner adds up in another order, so it may round an area to the next unit.
  expected = outline_areas(plain)
  for i, area in outline_areas(loaded) { expect (area - expected[i]).abs() <= 1 }
  true
}

fn loads_rows(rows: Str) -> Bool { loads("name,kind,1,pan\na,beach,1.00,2.00\n{rows}") }

test loads_rows {
  ""                              => true
  "b,riverbed,1.00,2.00"          => true
  "\n\r\nb,beach,1.00,2.00\r\n\n" => true
  "\"b, c\", Beach ,1e2, 2\n"     => true
  " \"b, c\" , \"beach\",1,2\n"   => true
  "Étretat,beach,1.00,2.00\n"     => true
  "b,beach,1.00,2.00\r"           => false
  "b,beach,0.00,0.00\n"           => false
  "b,beach,1.00\n"                => false
  " \n"                           => false
  "\u{feff}b,beach,1.00,2.00\n"   => true
  "\u{feff}b,beach,1.00,2e0\n"    => true
  " \"b\nc\",beach,1.00,2.00\n"   => false
  "\"b\nc\",beach,1.00,2.00\n"    => false
}

test "a row is packed rightly on each side of a limit on its total" {
  weights = each("655.34,0.01", "655.35,0.01", "9999999,6777216", "9999999,6777217")
  expect loads("name,1,pan\na,{weights}\n")
}

// A batch has room for 1,536 cells, and a longer row is left to the plain parser.
test "rows of hundreds of sieves are packed rightly, at each size of weight" {
  set_max_claim_steps(20_000_000)
  (sieves, weight) = (each(500, 1500, 1700), each(9, 9999))
  header = "name,{List.filled_by(sieves, i => "{sieves - i}").join(",")},pan\n"
  row = "a,{List.filled_by(sieves + 1, i => "{weight - i % 7}").join(",")}\n"
  expect loads(header + row + row)
}

test "it gives up on a bad header, and on bytes that aren't text" {
  expect not loads(each("", "name,1", "\nname,1,pan", "name,1,pan\r"))
  expect not loads(concat(["name,1,pan\na", [0xff], ",1.00,2.00\n"]))
  expect loads("\u{feff}name,1,pan\r\na,1,2")
}

test "a file may be divided anywhere" {
  text = "name,2,1,pan\nfirst,1.5,2.5,3.5\n\nthe second row,0,0,1\r\nc,10.25,0.00,7.50"
  expect loads(text, Plan { parts: each(1, 2, 3, 7, 100), buffer_size: each(1, 16, 19, 1000) })
}

// Mostly rows with the same number of decimals in each cell, as a balance would print them.
fn any_sheet(rows: Int) -> List<u8> {
  has_kind = Sim.below(2) == 0
  sieves = sim.one_of([1, 2, 3, 4, 7, 20, 33])
  decimals = Sim.below(8)
  heaviest = sim.one_of([2, 100, 5000, 100_000, 10_000_000, 1_000_000_000])
  ending = sim.one_of(["\n", "\r\n"])

  var text = if has_kind { "name,kind" } else { "name" }
  for sieve in 0..sieves { text.add(",{sieves - sieve}") }
  text.add(",pan")
  for _ in 0..rows {
    text.add(ending + sim.one_of(["a", "Gull Cove", "É", "1.00", "n".repeat(1 + Sim.below(80))]))
    if has_kind { text.add(sim.one_of([",beach", ",riverbed"])) }
    text.add(",{any_balance_row(sieves, decimals, () => Sim.below(heaviest))}")
  }

  if Sim.below(2) == 0 { text.add(ending) }
  text.into_bytes()
}

fn any_plan() -> Plan {
  Plan { parts: 1 + Sim.below(3), buffer_size: sim.one_of([50, 700, 65536]) }
}

test "a generated sheet is loaded as the plain parser reads it" (rows: u8) {
  text = any_sheet(rows % 12)
  is_valid = (sheets.parse(text).stack.sieves.size > 0) catch _ { false }
  expect loads(text, any_plan()) == is_valid
}

test "a damaged sheet is never loaded as anything else" (rows: u8) {
  var text = any_sheet(1 + rows % 3)
  for _ in 0..=Sim.below(2) {
    at = Sim.below(text.size)
    byte: u8 = sim.one_of([',', '.', '\n', '\r', '"', ' ', '\t', '-', '/', ':', 'e', '0', 0, 0xc3])
    match Sim.below(3) {
      0 => text[at] = byte
      1 => text.insert(at, byte)
      else => text.remove(at)
    }
  }

  _ = loads(text, any_plan())
}
