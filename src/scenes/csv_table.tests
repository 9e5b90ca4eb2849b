// `rank --csv`.
import csv
import random { Rng }
import server/scenarios { CommandResult, run_command }
import ../generated { any_sands }
import ../main { advice, refused, run_on, table_of, too_few, with_tool }
import ./fixtures {
  ann_and_bo, five_sieves, seven_sieves, three_sieves, two_places, unshared_class, wider_class,
}

// Tern Bay has Gull Cove's proportions.
const tied_places = "{two_places}\nTern Bay,beach,0,20,160,20"

test "--csv prints a row for each match" with scenarios {
  with_tool(() => {
    expect run_on(tied_places, ann_and_bo, "rank", "--csv") == table_of("""
      Ann,1,0.000000,beach,Gull Cove
      Ann,2,0.000000,beach,Tern Bay
      Ann,3,1.050000,riverbed,Otter Ford
      Bo,1,0.275000,riverbed,Otter Ford
      Bo,2,1.075000,beach,Gull Cove
      Bo,3,1.075000,beach,Tern Bay
      """)
    expect run_on(tied_places, "{ann_and_bo}Ann,4,3,2,1\n", "rank", "--csv --sample Ann --top 2")
      == table_of("""
        Ann,1,0.000000,beach,Gull Cove
        Ann,2,0.000000,beach,Tern Bay
        Ann,1,0.250000,riverbed,Otter Ford
        Ann,2,1.300000,beach,Gull Cove
        """)
  })
}

test "the table's kind is empty if the references have none" with scenarios {
  places = tied_places.replace("kind,", "").replace("beach,", "").replace("riverbed,", "")
  with_tool(() => {
    expect run_on(places, ann_and_bo, "rank", "--csv --top 1")
      == table_of("Ann,1,0.000000,,Gull Cove\nBo,1,0.275000,,Otter Ford")
  })
}

test "the table quotes a name with a comma or a double quote" with scenarios {
  places = [
    "name,kind,2,1,0.25,pan",
    `"Hythe, Kent",beach,0,10,80,10`,
    `"The ""Narrows""",riverbed,30,30,30,10`,
    "Plage d'Été; nord,beach,10,10,70,10\n",
  ].join("\n")
  lee = `"Lee, ""Jo"""`
  rows: List<Text> = [
    `1,0.350000,riverbed,"The ""Narrows"""`,
    "2,0.750000,beach,Plage d'Été; nord",
    `3,1.000000,beach,"Hythe, Kent"`,
  ]
  with_tool(() => {
    expect run_on(places, "name,2,1,0.25,pan\n{lee},1,1,2,0\n", "rank", "--csv")
      == table_of(rows.map(row => "{lee},{row}").join("\n"))
  })
}

test "the table has a name as the list shows it, and quotes nothing else" with scenarios {
  (name, as_sample, as_reference) = each(
    ("a\r\tb\u{1b}", "a\u{fffd}\u{fffd}b\u{fffd}", "a\u{fffd}\u{fffd}b\u{fffd}"),
    ("a\u{200e}b", "a\u{fffd}b", "ab"),
    ("\u{200f}", "\u{fffd}", ""),
    ("\u{feff}a", "\u{feff}a", "\u{feff}a"),
    ("=1+1", "=1+1", "=1+1"),
  )
  file = "name,1,pan\n\"{name}\",1,1\n"
  with_tool(() => {
    expect run_on(file, file, "rank", "--csv") == table_of("{as_sample},1,0.000000,,{as_reference}")
  })
}

test "the table doesn't pad a place or a distance" with scenarios {
  var places = "name,kind,16,0.0078125,pan\n"
  for i in 0..=10 {
    places.add("Bar {i},{if i % 3 == 0 { "riverbed" } else { "beach" }},{i},0,{10 - i}\n")
  }

  with_tool(() => {
    expect run_on(places, "name,16,0.0078125,pan\nCy,1,0,0\n", "rank", "--csv --top 11")
      == table_of("""
        Cy,1,0.000000,beach,Bar 10
        Cy,2,1.200000,riverbed,Bar 9
        Cy,3,2.400000,beach,Bar 8
        Cy,4,3.600000,beach,Bar 7
        Cy,5,4.800000,riverbed,Bar 6
        Cy,6,6.000000,beach,Bar 5
        Cy,7,7.200000,beach,Bar 4
        Cy,8,8.400000,riverbed,Bar 3
        Cy,9,9.600000,beach,Bar 2
        Cy,10,10.800000,beach,Bar 1
        Cy,11,12.000000,riverbed,Bar 0
        """)
  })
}

test "with --csv, the sieves are told on standard error" with scenarios {
  with_tool(() => {
    expect run_on(five_sieves, wider_class, "rank", "--csv --top 1 --estimate") == CommandResult {
      ..table_of("Ann,1,0.374281,beach,Gull Cove\nBo,1,0.000000,riverbed,Otter Ford"),
      stderr: """
        Sieves used: 2, 0.5, 0.25, 0.063
        Taken as the same: 0.0625 = 0.063
        Estimated: 0.5
        Left out: 8, 0.038

        """,
    }
  })
}

test "a table may rest on an estimate and on a sieve that's taken as the same" with scenarios {
  class = "name,2,1,0.5,0.248,pan\nAnn,0,5,20,20,5\nBo,2.5,3,3,1.5,0\n"
  with_tool(() => {
    expect run_on(two_places, class, "rank", "--csv --estimate") == CommandResult {
      ..table_of("""
        Ann,1,0.000000,beach,Gull Cove
        Ann,2,1.050000,riverbed,Otter Ford
        Bo,1,0.300000,riverbed,Otter Ford
        Bo,2,1.150000,beach,Gull Cove
        """),
      stderr: "Sieves used: 2, 1, 0.5, 0.25\nTaken as the same: 0.248 = 0.25\nEstimated: 0.5\n",
    }
  })
}

test "a refused run prints no part of the table" with scenarios {
  with_tool(() => {
    expect run_on(tied_places, ann_and_bo.replace(",3,", ",-3,"), "rank", "--csv")
      == refused(1, `students: line 3: "-3" isn't a weight of 0 g or more, with up to 9 decimals`)
    expect run_on(each(tied_places, seven_sieves), ann_and_bo, "rank", "--csv --sample Di")
      == refused(1, `students: no sample is named "Di"`)
    expect run_on(three_sieves, unshared_class, "rank", "--csv")
      == refused(1, too_few("students", 0, "4, 1, 0.0625") + advice)
    expect run_command("rank refs x --csv") == refused(2, "x: no such file or folder")
  })
}

// The five cells of each match in a usual list, whose references have no kinds or only `kind`.
fn cells_in_list(list: Str, kind: Str) -> List<List<Text>> {
  var rows = List<List<Text>>()
  for report in list.trim_suffix("\n").split_text("\n\n") {
    // `lines` would drop a byte-order mark from the start of the sample's name.
    lines = report.split('\n').list()
    for line in lines[1..] {
      (place, some(after_place)) = line.cut('.') else panic("a match has a place")
      (phi, some(rest)) = after_place.cut_text(" phi") else panic("a match has a distance")

      // A line has no spaces at its end if the name that's shown is empty.
      name = rest.strip_prefix("  {kind}  ") else ""
      rows.push([lines[0], place.trim(), phi.trim(), kind, name])
    }
  }

  rows
}

// Whatever CSV, a terminal or the list's layout might treat specially.
const name_pieces: List<Text> = [
  "a",
  " ",
  ",",
  "\"",
  "\",\"",
  ";",
  "\\",
  "'",
  "=",
  "é",
  "\r",
  "\t",
  "\u{0}",
  "\u{85}",
  "\u{61c}",
  "\u{200e}",
  "\u{2028}",
  "\u{202e}",
  "\u{feff}",
  "a name of more than thirty-two bytes",
]

// `kind` is empty for a file with no such column.
fn oddly_named(edit rng: Rng, count: Size, kind: Str) -> Text {
  (heading, cell) = if kind.is_empty() { ("", "") } else { ("kind,", "{kind},") }
  var text = "name,{heading}16,0.0078125,pan\n"
  for sand in any_sands(edit rng, count, 2) {
    var name = ""
    while name.chars.all(c => c.is_space()) or rng.chance(0.6) {
      name.add(name_pieces[rng.below(name_pieces.size)])
    }

    text.add("\"{name.replace("\"", "\"\"")}\",{cell}{sand[0]},{sand[1]},{sand[2]}\n")
  }

  text
}

test "whatever the names, each line reads back as a match on the list" (seed: Int) with scenarios {
  var rng = random.new(seed)
  kind = ["", "beach", "riverbed"][rng.below(3)]
  top = 1 + rng.below(14)
  with_tool(() => {
    (places, class) = (oddly_named(edit rng, 12, kind), oddly_named(edit rng, 3, ""))
    expected = cells_in_list(run_on(places, class, "rank", "--top {top}").stdout, kind)
    expect expected.size == 3 * min(top, 12)

    text = run_on(places, class, "rank", "--top {top} --csv").stdout
    expect text.count("\n") == 1 + expected.size and not text.has('\r')
    expect csv.rows(text, ',')[1..] == expected
  })
}
