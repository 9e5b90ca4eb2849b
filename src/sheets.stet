// The file format, which is the same for references and samples. It's CSV:
//
//     name,kind,2,0.5,0.125,pan
//     Gull Cove,beach,0.4,31.25,66.1,2
//
// The header has each sieve's opening in millimeters, and a row has the grams that stayed on each.
// The `kind` column may be left out. A row is one line, so a quoted cell can't hold a line feed.
import csv
import unicode
import ./curves { Curve, Nanograms, Weights, WeightsError }
import ./sieves { Millimeters, Stack, StackError }
import ./splitting { Splitter }

type Grams = Decimal(9)

pub type Kind = beach | riverbed
pub data Specimen { name: Text, kind: Kind?, weights: Weights }
pub data Sheet { stack: Stack, specimens: List<Specimen> }

pub data Mistake { line: Int, problem: Problem }

pub type Problem =
  | not_utf8
  | bad_csv(csv.ErrorKind)
  | bad_header
  | bad_opening(Text)
  | bad_stack(StackError)
  | wrong_cell_count(found: Int, expected: Int)
  | no_name
  | bad_kind(Text)
  | bad_weight(Text)
  | bad_weights(WeightsError)

Mistake is Shown {
  fn text(self) -> Text {
    reason: Text = match @problem {
      :not_utf8 => "this isn't UTF-8 text, so save the file as UTF-8"
      :bad_csv(kind) => "{kind.message()}"
      :bad_header => "expected a header such as name,2,0.5,0.125,pan"
      :bad_opening(cell) => "\"{cell}\" isn't an opening in millimeters, with up to 9 decimals"
      :bad_stack(error) => error.message
      :wrong_cell_count(found, expected) => "expected {expected} cells, but found {found}"
      :no_name => "the name is blank"
      :bad_kind(cell) => "\"{cell}\" isn't beach or riverbed"
      :bad_weight(cell) => "\"{cell}\" isn't a weight of 0 g or more, with up to 9 decimals"
      :bad_weights(error) => error.message
    }

    "line {@line}: {reason}"
  }
}

// What the header says about the rows below it.
pub data Layout { has_kind: Bool, stack: Stack }

pub fn parse(bytes: [u8]) -> Sheet {
  // No row is lost: apart from the header, there's one for each line that isn't blank.
  claim if succeeds {
    bytes.utf8() is some(text)
      and 1 + result.specimens.size == text.lines().count(line => not line.is_empty())
  }

  lines = decode(bytes).lines()
  var splitter = Splitter(), header: Layout? = none, specimens = List<Specimen>()
  for i, line in lines {
    invariant Int(header is not none) + specimens.size
      == lines[..i].count(each => not each.is_empty())

    if line.is_empty() { continue }
    {
      match header {
        none => header = parse_layout(edit splitter, line)
        some(layout) => specimens.push(parse_row(edit splitter, line, layout))
      }
    } catch problem {
      fail Mistake { line: i + 1, problem }
    }
  }

  layout = header else fail Mistake { line: 1, problem: :bad_header }
  Sheet { stack: layout.stack, specimens }
}

fn decode(bytes: [u8]) -> Str {
  if bytes.utf8() is some(text) { return text }
  at = bytes.find_invalid_utf8() else panic("the bytes aren't UTF-8")
  fail Mistake { line: bytes[..at].count(byte => byte == '\n') + 1, problem: :not_utf8 }
}

// Reads the header, without its line ending.
pub fn parse_layout(edit splitter: Splitter, line: Str) -> Layout {
  splitter.split(line) catch kind { fail Problem.bad_csv(kind) }
  parse_header(splitter.cells())
}

// Reads a later line that isn't blank, without its line ending.
pub fn parse_row(edit splitter: Splitter, line: Str, layout: Layout) -> Specimen {
  splitter.split(line) catch kind { fail Problem.bad_csv(kind) }
  parse_specimen(splitter.cells(), layout)
}

fn parse_header(cells: [Text]) -> Layout {
  if cells.size < 2 or not is_word(cells[0], "name") or not is_word(cells[cells.size - 1], "pan") {
    fail Problem.bad_header
  }

  has_kind = is_word(cells[1], "kind")
  openings = cells[label_count(has_kind)..cells.size - 1].map(cell => {
    Millimeters.read(unicode.trim(cell)) else fail Problem.bad_opening(cell)
  })

  Layout { has_kind, stack: Stack(openings) catch e { fail Problem.bad_stack(e) } }
}

fn parse_specimen(cells: [Text], layout: Layout) -> Specimen {
  claim if succeeds {
    result.weights.fractions.size == layout.stack.sieves.size + 1
      and cells.size == label_count(layout.has_kind) + result.weights.fractions.size
      and every i, weight in result.weights.fractions {
        nanograms_in(cells[label_count(layout.has_kind) + i]) == weight
      }
  }

  labels = label_count(layout.has_kind)
  expected = labels + layout.stack.sieves.size + 1
  if cells.size != expected { fail Problem.wrong_cell_count(cells.size, expected) }

  name = unicode.trim(cells[0])
  if name.is_empty() { fail Problem.no_name }
  kind: Kind? = if layout.has_kind { parse_kind(cells[1]) } else { none }
  fractions = cells[labels..].map(cell => parse_weight(cell) else fail Problem.bad_weight(cell))
  Specimen { name, kind, weights: Weights(fractions) catch e { fail Problem.bad_weights(e) } }
}

// The number of columns before the first weight.
fn label_count(has_kind: Bool) -> Size {
  if has_kind { 2 } else { 1 }
}

fn is_word(cell: Str, word: Str) -> Bool { unicode.trim(cell).equals_no_case_ascii(word) }

fn parse_kind(cell: Str) -> Kind {
  Kind.all.first_where(kind => is_word(cell, kind.name)) else fail Problem.bad_kind(cell)
}

// A weight is never rounded, since doubling it could then change the proportions.
fn parse_weight(cell: Str) -> Nanograms? {
  claim (result is not none) == (nanograms_in(cell) is some(exact) and exact >= 0)
  claim if result is some(weight) { nanograms_in(cell) == weight }
  claim every weight: Nanograms {
    if unicode.trim(cell).bytes == fixed_point_text(weight, 9) { result == weight }
  }

  Nanograms.of((try Grams.read(unicode.trim(cell))).units)
}

// The number that's written in a cell, times a billion. std proves that `read` is exact.
spec fn nanograms_in(cell: Str) -> Int? { (try Grams.read(unicode.trim(cell))).units }

// Only the proportions of the numbers in a row count, however they're written.
pub proof fn scaling_a_row_changes_nothing(
  layout: Layout,
  light: [Text],
  heavy: [Text],
  factor: Int,
) {
  require factor > 0, heavy.size == light.size
  require every i in label_count(layout.has_kind)..light.size {
    nanograms_in(light[i]) is some(weight) and nanograms_in(heavy[i]) == factor * weight
  }

  claim if parse_specimen(light, layout) returns a and parse_specimen(heavy, layout) returns b {
    Curve(layout.stack, a.weights) == Curve(layout.stack, b.weights)
  }

  if parse_specimen(light, layout) returns a and parse_specimen(heavy, layout) returns b {
    curves.scaling_changes_nothing(layout.stack, a.weights, b.weights, factor)
  }
}

pub fn Sheet.curves(self) -> List<Curve> {
  claim result.size == @specimens.size
  claim every i, curve in result {
    curve.areas == curves.areas_of(@stack.widths(), @specimens[i].weights.fractions)
  }

  @specimens.map(specimen => Curve(@stack, specimen.weights))
}
