fn cells_of(line: Str) -> List<Text> {
  var splitter = Splitter()
  splitter.split(line)
  splitter.cells()
}

test cells_of {
  "a, b ,"         => ["a", " b ", ""]
  `"a,""b""",c`    => [`a,"b"`, "c"]
  ` "a",b`         => ["a", "b"]
  `a,"b" `         => ["a", "b"]
  "\"a\",\t\"b\""  => ["a", "b"]
  "\"a\"\t,\" b\"" => ["a", " b"]
  "\u{feff}a,b"    => ["\u{feff}a", "b"]
}

test "a quote that's left open is refused" {
  expect cells_of(each(`"a,b`, `a, "b`, `a,"b""`)) fails :unclosed_quote
}

fn outcome_after(earlier: Str, line: Str) -> Text {
  var splitter = Splitter()
  splitter.split(earlier)
  splitter.split(line) catch kind { return "{kind}" }
  "{splitter.cells()}"
}

// A core of the quick loader sees only some of the lines that the plain parser does.
test "a line's cells don't depend on the lines before it" {
  pieces: List<Text> = ["a", ",", "\"", " ", "\r", "\u{feff}"]
  for number in 0..pieces.size.pow(5) {
    line = List.filled_by(5, i => pieces[number / pieces.size.pow(i) % pieces.size]).join("")
    expect outcome_after("a,b", line) == outcome_after(`a, "b"`, line)
  }
}
