// The file format, which is the same for references and samples. It's CSV:
//
//     name,kind,2,0.5,0.125,pan
//     Gull Cove,beach,0.4,31.25,66.1,2
//
// The header has each sieve's opening in millimeters, and a row has the grams that stayed on each.
// The `kind` column may be left out. A row is one line, so a quoted cell can't hold a line feed.
import csv
import system
import unicode
import ./curves { Curve, Nanograms, Weights, WeightsError }
import ./sieves { Millimeters, Stack, StackError }

type Grams = Decimal(9)

pub type Kind = beach | riverbed
pub data Specimen { name: Text, kind: Kind?, weights: Weights }
pub data Sheet { stack: Stack, specimens: List<Specimen> }

pub data Mistake { line: Int, problem: Problem }

pub type Problem =
  | not_utf8
  | bad_csv(csv.ErrorKind)
  | bad_header
  | bad_opening(Text)
  | bad_stack(StackError)
  | wrong_cell_count(found: Int, expected: Int)
  | no_name
  | bad_kind(Text)
  | bad_weight(Text)
  | bad_weights(WeightsError)

Mistake is Shown {
  fn text(self) -> Text {
    reason: Text = match @problem {
      :not_utf8 => "this isn't UTF-8 text, so save the file as UTF-8"
      :bad_csv(kind) => "{kind.message()}"
      :bad_header => "expected a header such as name,2,0.5,0.125,pan"
      :bad_opening(cell) => "\"{cell}\" isn't an opening in millimeters, with up to 9 decimals"
      :bad_stack(error) => error.message
      :wrong_cell_count(found, expected) => "expected {expected} cells, but found {found}"
      :no_name => "the name is blank"
      :bad_kind(cell) => "\"{cell}\" isn't beach or riverbed"
      :bad_weight(cell) => "\"{cell}\" isn't a weight of 0 g or more, with up to 9 decimals"
      :bad_weights(error) => error.message
    }

    "line {@line}: {reason}"
  }
}

// What the header says about the rows below it.
pub data Layout { has_kind: Bool, stack: Stack }

pub fn parse(bytes: [u8]) -> Sheet {
  // No row is lost: apart from the header, there's one for each line that isn't blank.
  claim if succeeds {
    bytes.utf8() is some(text)
      and 1 + result.specimens.size == text.lines().count(line => not line.is_empty())
  }

  whole = decode(bytes)
  (lines, needs_repair) = (whole.lines(), has_space_by_quote(whole))
  var reader = line_reader(), header: Layout? = none, specimens = List<Specimen>()
  for i, line in lines {
    invariant Int(header is not none) + specimens.size
      == lines[..i].count(each => not each.is_empty())

    if line.is_empty() { continue }
    {
      // One search of the whole file saves searching and copying each line.
      if needs_repair {
        read_row(edit reader, strict_csv(line))
      } else {
        read_row(edit reader, line)
      }

      match header {
        none => header = parse_header(reader.row)
        some(layout) => specimens.push(parse_specimen(reader.row, layout))
      }
    } catch problem {
      fail Mistake { line: i + 1, problem }
    }
  }

  layout = header else fail Mistake { line: 1, problem: :bad_header }
  Sheet { stack: layout.stack, specimens }
}

fn line_reader() -> csv.LineReader {
  var reader = csv.line_reader(',')
  reader.max_row_bytes = system.no_limit

  // It would drop a byte-order mark from its first line, but `lines` has dropped the file's.
  _ = reader.add_line("")
  reader
}

// A row that would go on to the next line is refused, so that a stray quote can't swallow any.
fn read_row(edit reader: csv.LineReader, line: Str) {
  match reader.add_line(line) {
    :row => {}
    :need_input => fail Problem.bad_csv(:unclosed_quote)
    :invalid(kind) => fail Problem.bad_csv(kind)
  }
}

fn decode(bytes: [u8]) -> Str {
  if bytes.utf8() is some(text) { return text }
  at = bytes.find_invalid_utf8() else panic("the bytes aren't UTF-8")
  fail Mistake { line: bytes[..at].count(byte => byte == '\n') + 1, problem: :not_utf8 }
}

// Drops the spaces around quoted cells, which a reader would refuse.
fn strict_csv(text: Str) -> Text {
  // Repairing takes about as long as reading, and few files need it.
  if not has_space_by_quote(text) { return text }
  csv.repair(text, ',', csv.Leniency { trim_around_quotes: true })
}

fn has_space_by_quote(text: Str) -> Bool {
  text.has('"') and [" \"", "\" ", "\t\"", "\"\t"].any(pair => text.contains(pair))
}

// Reads a file's first line by itself. Returns none unless it's the whole header, with no mistake.
pub fn parse_layout(line: Str) -> Layout? {
  text = strict_csv(line)
  var reader = csv.reader(text, ',')
  (if reader.next() { some(parse_header(reader.row)) } else { none }) catch _ { none }
}

// An `unknown` line is left to `parse`. It's nearly always a mistake.
pub type Line = row(Specimen) | blank | unknown

// Reads a later line by itself, with its line ending.
pub fn parse_line(line: Str, layout: Layout) -> Line {
  // A new reader would drop this mark, which is part of the name anywhere but at the file's start.
  if line.starts_with("\u{feff}") { return :unknown }

  text = strict_csv(line)
  var reader = csv.reader(text, ',')
  (if reader.next() { Line.row(parse_specimen(reader.row, layout)) } else { :blank }) catch _ {
    :unknown
  }
}

fn parse_header(cells: [Text]) -> Layout {
  if cells.size < 2 or not is_word(cells[0], "name") or not is_word(cells[cells.size - 1], "pan") {
    fail Problem.bad_header
  }

  has_kind = is_word(cells[1], "kind")
  openings = cells[label_count(has_kind)..cells.size - 1].map(cell => {
    Millimeters.read(unicode.trim(cell)) else fail Problem.bad_opening(cell)
  })

  Layout { has_kind, stack: Stack(openings) catch e { fail Problem.bad_stack(e) } }
}

fn parse_specimen(cells: [Text], layout: Layout) -> Specimen {
  claim if succeeds {
    result.weights.fractions.size == layout.stack.sieves.size + 1
      and cells.size == label_count(layout.has_kind) + result.weights.fractions.size
      and every i, weight in result.weights.fractions {
        nanograms_in(cells[label_count(layout.has_kind) + i]) == weight
      }
  }

  labels = label_count(layout.has_kind)
  expected = labels + layout.stack.sieves.size + 1
  if cells.size != expected { fail Problem.wrong_cell_count(cells.size, expected) }

  name = unicode.trim(cells[0])
  if name.is_empty() { fail Problem.no_name }
  kind: Kind? = if layout.has_kind { parse_kind(cells[1]) } else { none }
  fractions = cells[labels..].map(cell => parse_weight(cell) else fail Problem.bad_weight(cell))
  Specimen { name, kind, weights: Weights(fractions) catch e { fail Problem.bad_weights(e) } }
}

// The number of columns before the first weight.
fn label_count(has_kind: Bool) -> Size {
  if has_kind { 2 } else { 1 }
}

fn is_word(cell: Str, word: Str) -> Bool { unicode.trim(cell).equals_no_case_ascii(word) }

fn parse_kind(cell: Str) -> Kind {
  Kind.all.first_where(kind => is_word(cell, kind.name)) else fail Problem.bad_kind(cell)
}

// A weight is never rounded, since doubling it could then change the proportions.
fn parse_weight(cell: Str) -> Nanograms? {
  claim (result is not none) == (nanograms_in(cell) is some(exact) and exact >= 0)
  claim if result is some(weight) { nanograms_in(cell) == weight }
  claim every weight: Nanograms {
    if unicode.trim(cell).bytes == fixed_point_text(weight, 9) { result == weight }
  }

  Nanograms.of((try Grams.read(unicode.trim(cell))).units)
}

// The number that's written in a cell, times a billion. std proves that `read` is exact.
spec fn nanograms_in(cell: Str) -> Int? { (try Grams.read(unicode.trim(cell))).units }

// Only the proportions of the numbers in a row count, however they're written.
pub proof fn scaling_a_row_changes_nothing(
  layout: Layout,
  light: [Text],
  heavy: [Text],
  factor: Int,
) {
  require factor > 0, heavy.size == light.size
  require every i in label_count(layout.has_kind)..light.size {
    nanograms_in(light[i]) is some(weight) and nanograms_in(heavy[i]) == factor * weight
  }

  claim if parse_specimen(light, layout) returns a and parse_specimen(heavy, layout) returns b {
    Curve(layout.stack, a.weights) == Curve(layout.stack, b.weights)
  }

  if parse_specimen(light, layout) returns a and parse_specimen(heavy, layout) returns b {
    curves.scaling_changes_nothing(layout.stack, a.weights, b.weights, factor)
  }
}

pub fn Sheet.curves(self) -> List<Curve> {
  claim result.size == @specimens.size
  claim every i, curve in result {
    curve.areas == curves.areas_of(@stack.widths(), @specimens[i].weights.fractions)
  }

  @specimens.map(specimen => Curve(@stack, specimen.weights))
}
