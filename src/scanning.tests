// loading.tests compares what's packed here with the plain parser's answer, on generated sheets.
import ./splitting { Splitter }

// Returns the lines that are handed back.
fn others(header: Str, lines: Str) -> List<Text> {
  var splitter = Splitter()
  layout = sheets.parse_layout(edit splitter, header)
  var scanner = Scanner(layout, Outliner(layout.stack))
  var page = Page { number: 0 }
  var found = List<Text>()
  text = concat(["1".repeat(margin_before), lines, ",1\n".repeat(margin_after)])
  scanner.add_lines(edit page, text, margin_before + lines.size, (edit _, line) => {
    found.push(line.utf8_lossy())
  })

  expect page.entries.size + found.size == lines.lines().size
  found
}

fn is_usual(row: Str) -> Bool { others("name,kind,1,pan", "{row}\n").is_empty() }

test is_usual {
  "Gull Cove,beach,0.40,31.25" => true
  "a,riverbed,1,2\r"           => true
  "Étretat,beach,.5,99999.9"   => true
  "a,beach,0.00001,9.99999"    => true
  "a,beach,9999999,6777216"    => true
  "{"a".repeat(99)},beach,1,2" => true
  "a,beach,9999999,6777217"    => false
  "a,beach,12345678,1"         => false
  "a,beach,0.00,0.00"          => false
  "a,beach,1.5,2.25"           => false
  "a,beach,5,2.25"             => false
  "a,beach,,2"                 => false
  "a,beach,-1,2"               => false
  "a,beach,1\t2"               => false
  "a,beach,1,2\t"              => false
  "a,beach,1,2,3"              => false
  "a,beaches,1,2"              => false
  "a,riverbeds,1,2"            => false
  "a ,beach,1,2"               => false
  " a,beach,1,2"               => false
  "a\u{a0},beach,1,2"          => false
  ",beach,1,2"                 => false
  "\"a\",beach,1,2"            => false
  "É\",beach,1,2"              => false
  ""                           => false
}

test "lines are handed back whole, from any batch" {
  usual = each("a,1,2\n", "{"b".repeat(200)},1.00,2.00\n").repeat(700)
  long = "{"c".repeat(batch_bytes)},1,2\n"
  expect others("name,1,pan", "{usual}x,1\n{usual}{long}{usual}z,1,2") == ["x,1\n", long, "z,1,2"]
}

test "a batch has room for the most cells, lines and records that it can have" {
  expect others("name,1,pan", "\n".repeat(2 * cell_room)).size == 2 * cell_room
  expect others("name,1,pan", "a,1,99999\n".repeat(2000)).is_empty()
}
