// How a file is read, and how its mistakes are refused.
import csv
import random
import sim
import server/scenarios { run_command, write_file }
import ../main { advice, printed, refused, run_on, table_of, too_few, with_tool }
import ./fixtures { ann_and_bo, samples, three_places, two_places }

test "a file that the quick loader gives up on is still read" with scenarios {
  with_tool(() => {
    write_file("late", "\nname,1,pan\n\"a\rb\",1,1\nc,1,3")
    expect run_command("rank late late --sample c")
      == printed("c\n  1.  0.000000 phi    c\n  2.  0.250000 phi    a\u{fffd}b")
  })
}

test "a header and its weights may be written in many ways" with scenarios {
  places = "\n{two_places}\n".replace("\n", "\r\n")
  class = [
    "\u{feff}Name, 2 ,1,0.250,PAN",
    "",
    ` "Lee, Ann" ,.5,3.,+4.5,-0`,
    "Bo\u{a0},1e1,\"20\",2.5000000000000,7.5",
  ].join("\r\n")
  with_tool(() => {
    expect run_on(places, class, "rank") == printed("""
      Lee, Ann
        1.  0.631250 phi  riverbed  Otter Ford
        2.  0.718750 phi  beach     Gull Cove

      Bo
        1.  0.406250 phi  riverbed  Otter Ford
        2.  1.356250 phi  beach     Gull Cove
      """)
  })
}

test "only the byte-order mark that starts a file is dropped" with scenarios {
  places = "\u{feff}{two_places}\n".replace("Gull ", "Gull\u{200e} ").replace("Otter ", "Otter\t")
  class = "\u{feff}name,2,1,0.25,pan\n\u{feff}Ann,0,5,40,5\nB\u{200e}o,2.5,3,4.5,0\n"
  with_tool(() => {
    expect run_on(places, class, "rank", "--csv") == table_of("""
      \u{feff}Ann,1,0.000000,beach,Gull Cove
      \u{feff}Ann,2,1.050000,riverbed,Otter\u{fffd}Ford
      B\u{fffd}o,1,0.275000,riverbed,Otter\u{fffd}Ford
      B\u{fffd}o,2,1.075000,beach,Gull Cove
      """)
  })
}

test "spaces around a quoted cell are ignored" with scenarios {
  with_tool(() => {
    write_file("typed", "name, kind, 2, 1, 0.25, pan\n\"Cove, north\" , \"beach\", 0, 1, 8, 1\n")
    expect run_command("{each("rank", "rank --plain")} typed class --sample Ann")
      == printed("Ann\n  1.  0.000000 phi  beach  Cove, north")
  })
}

// A cell that's pasted from a web page often ends with a no-break space.
test "no-break spaces around a name are ignored" with scenarios {
  with_tool(() => {
    command = each("rank -n 1", "rank -n 1 --plain")
    write_file("pasted", "name,2,1,0.25,pan\nAnn,0,1,8,1\nAnn\u{a0},3,3,3,1\n")
    expect run_command("{command} refs pasted --sample Ann") == printed("""
      Ann
        1.  0.000000 phi  beach  Gull Cove

      Ann
        1.  0.000000 phi  riverbed  Otter Ford
      """)

    write_file("blank", "name,2,1,0.25,pan\n\u{a0},0,1,8,1\n")
    expect run_command("{command} refs blank") == refused(1, "blank: line 2: the name is blank")
  })
}

// Between them, they take one, two and three bytes.
const spaces: List<Text> = ["", " ", "\t ", "\u{b}", "\u{a0}", " \u{202f}", "\u{3000}"]

// Most cells stay as they are, so that the scanner meets rows where only the name has spaces.
fn with_any_spaces(cell: Str) -> Text {
  if Sim.below(4) < 3 { return cell }
  spaced = "{sim.one_of(spaces)}{cell}{sim.one_of(spaces)}"
  if Sim.below(2) == 0 { return spaced }
  "{sim.one_of(spaces[..3])}\"{spaced}\"{sim.one_of(spaces[..3])}"
}

test "spaces around any cells change nothing" (has_mark: Bool) with scenarios {
  lines = three_places.lines().map(line => line.split(',').map(with_any_spaces).join(","))
  with_tool(() => {
    write_file("spaced", "{if has_mark { "\u{feff}" } else { "" }}{lines.join("\n")}\n")
    expected = run_command("rank refs refs")
    expect run_command("rank spaced spaced") == expected
    expect run_command("rank spaced spaced --plain") == expected
  })
}

test "quoted commas and doubled quotes are read within a line" with scenarios {
  (lee, ditto) = (`"Lee, Ann"`, `""""`)
  class = "name,2,1,0.25,pan\n{lee},1,1,1,1\n{ditto},7,1,1,1\n{ditto},0,1,8,1\n"
  with_tool(() => {
    expect run_on(two_places, class, "rank", "--csv --top 1") == table_of("""
      {lee},1,0.425000,riverbed,Otter Ford
      {ditto},1,0.700000,riverbed,Otter Ford
      {ditto},1,0.000000,beach,Gull Cove
      """)
  })
}

test "bad data is refused, and nothing is ranked" with scenarios {
  with_tool(() => {
    write_file("late", "{samples}\nCy,0,0,0,0")
    write_file("other", "name,2,1,0.5,pan\nAnn,1,1,1,1")
    write_file("bare", "name,2,1,0.25,pan")
    command = each("rank", "rank --plain", "compare", "compare --plain")
    expect run_command("{command} refs late") == refused(1, "late: line 4: every weight is zero")
    expect run_command("{command} refs late --sample Ann")
      == refused(1, "late: line 4: every weight is zero")
    expect run_command("{command} refs other")
      == refused(1, too_few("other", 2, "2, 1, 0.25") + advice)
    expect run_command("{command} bare class")
      == refused(1, "bare: there are no rows below the header")
    expect run_command("{command} refs class --sample Cy")
      == refused(1, `class: no sample is named "Cy"`)
  })
}

test "a blank line isn't a row" with scenarios {
  with_tool(() => {
    expect run_on(two_places, "name,2,1,0.25,pan\n\n", "rank")
      == refused(1, "students: there are no rows below the header")
  })
}

// Excel's usual export on Windows writes É as this one byte.
test "a name that isn't UTF-8 is refused with its line" with scenarios {
  with_tool(() => {
    write_file("excel", concat([samples, "\n", [0xc9], "lise,1,2,3,4\n"]))
    command = each("rank", "rank --plain", "compare", "compare --plain")
    expect run_command("{command} {each("refs excel", "excel class")}")
      == refused(1, "excel: line 4: this isn't UTF-8 text, so save the file as UTF-8")
  })
}

test "whatever bytes spoil a row, a refusal gives its line" (junk: List<u8>) with scenarios {
  var lines = three_places.lines().map(line => copy line.bytes)
  row = 1 + Sim.below(lines.size - 1)
  at = Sim.below(lines[row].size + 1)
  lines[row] = concat([lines[row][..at], junk.filter(byte => byte != '\n'), lines[row][at..]])
  with_tool(() => {
    write_file("spoiled", lines.join("\n".bytes))
    outcome = run_command("rank spoiled class")
    expect outcome == run_command("rank spoiled class --plain")

    // Some text does no harm, as in a name.
    if outcome.exit_code != 0 or lines[row].utf8() is none {
      expect (outcome.exit_code, outcome.stdout) == (1, "")
      expect outcome.stderr.starts_with("sand: spoiled: line {row + 1}: ")
    }
  })
}

test "ditto marks don't swallow the rows between them" with scenarios {
  class = "name,2,1,0.25,pan\nAnn,1,1,1,1\n\",9,1,1,1\nBo,1,2,3,4\nCy,4,3,2,1\n\",0,1,8,1\n"
  with_tool(() => {
    expect run_on(two_places, class, "rank") == refused(1, "students: line 3: a quote isn't closed")
  })
}

test "a name or a weight can't take two lines" with scenarios {
  places = "{two_places}\n\n\"Tern Bay\nnorth end\",beach,0,20,70,10\n".replace("\n", "\r\n")
  class = "name,2,1,0.25,pan\nAnn,0,\"5\n\",40,5\nBo,2.5,3,4.5,0\n"
  with_tool(() => {
    expect run_on(places, ann_and_bo, "compare")
      == refused(1, "places: line 5: a quote isn't closed")
    expect run_on(two_places, class, "rank", "--csv --sample Bo")
      == refused(1, "students: line 2: a quote isn't closed")
  })
}

// Ways to write a cell, which stands in place of the `_`.
const sound_cells: List<Text> = ["_", "_", `"_"`, ` "_" `]
const spoiled_cells: List<Text> = [`"`, `"_`, `_"`, ` "_`, `"_""`, `"""`]

test "each line is one row, or the first bad one is refused" (seed: Int) with scenarios {
  var rng = random.new(seed), lines = List<Text>(), first_bad: Int? = none
  names = List.filled_by(1 + rng.below(5), i => "s{i}")

  // A quote that's left open is likeliest to go unnoticed if it's closed in the same column.
  column = rng.below(3)
  for row in ["name,1,pan"] + names.map(name => "{name},1,3") {
    if rng.chance(0.2) { lines.push("") }
    var cells = row.split(',').map(cell => sound_cells[rng.below(4)].replace("_", cell))
    if rng.chance(0.3) {
      own = row.split(',').list()[column]
      broken: List<Text> = ["\"{own}\n\"", "\"\n{own}\"", "\"{own}\r\n\r\n\""]
      ways = broken + spoiled_cells.map(way => way.replace("_", own))
      cells[column] = ways[rng.below(ways.size)]
      first_bad = first_bad else (lines.size + 1)
    }

    lines.push(cells.join(","))
  }

  file = lines.join(if rng.chance(0.5) { "\n" } else { "\r\n" })
  other = "name,1,pan\nother,1,3\n"
  with_tool(() => {
    as_references = run_on(file, other, "rank", "--csv")
    as_samples = run_on(other, file, "rank", "--csv")
    if first_bad is some(line) {
      for (outcome, name) in [(as_references, "places"), (as_samples, "students")] {
        expect (outcome.exit_code, outcome.stdout) == (1, "")
        expect outcome.stderr.starts_with("sand: {name}: line {line}: ")
      }
    } else {
      expect csv.rows(as_references.stdout, ',')[1..].map(cells => cells[4]) == names
      expect csv.rows(as_samples.stdout, ',')[1..].map(cells => cells[0]) == names
    }
  })
}
