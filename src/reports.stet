// The text that a student reads.
import printf
import unicode
import ./ranking { Match }
import ./sheets { Specimen }

type PhiUnits = Decimal(6)

// The sample's name, and then a line for each match.
pub fn ranking_text(sample: Specimen, matches: [Match], references: [Specimen]) -> Text {
  var rows = List<List<Text>>()
  for place, found in matches {
    reference = references[found.reference]
    kind = reference.kind?.name else ""
    rows.push(["", "{place + 1}.", "{phi_text(found.distance)} phi", kind, reference.name])
  }

  "{printf.replace_control_chars(sample.name)}\n{unicode.format_table(rows, [:left, :right, :right])}"
}

fn phi_text(millionths: Int) -> Text { PhiUnits.units(millionths).text() }
