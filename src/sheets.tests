fn mistake_in(bytes: [u8]) -> Text {
  _ = parse(bytes) catch e { return e.text() }
  "no mistake"
}

test "a sheet has its sieves, and a specimen for each row" {
  sheet = parse("name,kind,2,0.5,pan\nGull Cove,beach,0.4,31.25,2\nOtter Ford,riverbed,0,1,0\n")
  expect sheet.stack.sieves.map(sieve => sieve.label()) == ["2", "0.5"]
  expect sheet.specimens.map(specimen => specimen.name) == ["Gull Cove", "Otter Ford"]
  expect sheet.specimens.map(specimen => specimen.kind) == [some(:beach), some(:riverbed)]
  expect sheet.specimens[0].weights.fractions == [400_000_000, 31_250_000_000, 2_000_000_000]
}

test "a spreadsheet's export is read" {
  sheet = parse("\u{feff}Name, Kind, 1, Pan\r\n\r\n\"Étretat, north\", Beach, 1.5E-3 , 2\r\n")
  [specimen] = sheet.specimens else panic("there's one row")
  expect specimen.name == "Étretat, north"
  expect specimen.kind == :beach
  expect specimen.weights.fractions == [1_500_000, 2_000_000_000]
}

test "the kind may be left out" {
  expect parse("name,1,pan\nmine,1,3").specimens[0].kind is none
}

test "doubling the weights in a file gives the same curve" {
  [light, heavy] = parse("name,2,0.71,pan\na,0.1,0.25,0.35\nb,0.2,0.5,0.7\n").curves()
    else panic("there are two rows")
  expect light == heavy
}

test parse_weight {
  "0"                    => 0
  "12.5"                 => 12_500_000_000
  ".5"                   => 500_000_000
  "0.000000001"          => 1
  "9223372036.854775807" => Int.max_value()
  "9223372036.854775808" => none
  "0.0000000001"         => none
  "-1"                   => none
  "1.2.3"                => none
  "."                    => none
  ""                     => none
  "nan"                  => none
}

test "a weight is read exactly, with any number of decimals" (digits: u32) {
  decimals = each(0..=9)
  (whole, rest) = (Int(digits) / 10.pow(decimals), Int(digits) % 10.pow(decimals))
  expected = Int(digits) * 10.pow(9 - decimals)
  expect parse_weight("{whole}.{rest.zero_pad(decimals)}") == expected
  expect parse_weight(" {digits}e-{decimals} ") == expected
}

test "a mistake in the header is refused" {
  for text in ["", "name", "mine,1,2", "name,2,1", "2,1,pan"] {
    expect mistake_in(text) == "line 1: expected a header such as name,2,0.5,0.125,pan"
  }

  expect mistake_in("name,kind,pan") == "line 1: there has to be at least one sieve"
  expect mistake_in("name,1,2,pan") == "line 1: each sieve has to be finer than the one before it"
  expect mistake_in("name,1,0,pan") == "line 1: a sieve's opening has to be more than 0 mm"
  expect mistake_in("name,2mm,pan")
    == `line 1: "2mm" isn't an opening in millimeters, with up to 9 decimals`
}

test "bytes that aren't UTF-8 are refused with their own line" {
  reason = "this isn't UTF-8 text, so save the file as UTF-8"
  expect mistake_in([0xff, 0xfe, 'n', 0]) == "line 1: {reason}"
  expect mistake_in(concat(["name,1,pan\r\n\r\n\"a\r\nb", [0xc3]])) == "line 4: {reason}"
}

fn mistake_in_row(row: Str) -> Text { mistake_in("name,kind,1,pan\ngood,beach,1,2\n\n{row}\n") }

test mistake_in_row {
  "a,beach,1"          => "line 4: expected 4 cells, but found 3"
  "a,beach,1,2,5"      => "line 4: expected 4 cells, but found 5"
  " ,beach,1,2"        => "line 4: the name is blank"
  "a,dune,1,2"         => `line 4: "dune" isn't beach or riverbed`
  "a,beach,,2"         => `line 4: "" isn't a weight of 0 g or more, with up to 9 decimals`
  "a,beach,-1,2"       => `line 4: "-1" isn't a weight of 0 g or more, with up to 9 decimals`
  "a,beach,0,0.0"      => "line 4: every weight is zero"
  "a,beach,9e9,9e9"    => "line 4: the weights add up to more than 9,000 tonnes"
  "\"a\" b,beach,1,2"  => "line 4: there's text after a cell's closing quote"
  "a \"b\",beach,1,2"  => "line 4: an unquoted cell contains a quote"
  "a,beach,1\u{a0}0,2" => "line 4: \"1\u{a0}0\" isn't a weight of 0 g or more, with up to 9 decimals"
  "\"a,beach,1,2"      => "line 4: a quote isn't closed"
}
