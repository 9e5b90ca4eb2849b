// The text that a student reads.
part proofs/reports

import printf
import unicode
import ./curves { Curve, Weights }
import ./pairing { Pairing }
import ./ranking { Match }
import ./sheets { Specimen }
import ./sieves { Sieve, Stack }

type PhiUnits = Decimal(6)
type Percent = Decimal(1)

// In characters.
pub const curve_width = 20
pub const gap_width = 10

// `header` comes before the first sample's report, and `is_spaced` puts a blank line between two.
pub table Format | header: Str                        | is_spaced: Bool {
  text           | ""                                 | true
  csv            | "sample,rank,phi,kind,reference\n" | false
}

// The lines that say which sieves are used, for two files whose stacks differ.
pub fn sieves_text(pairing: Pairing) -> Text {
  var used = List<Text>(), same = List<Text>(), estimated = List<Text>()
  var left_out = List<Text>(), addable = List<Text>()
  for own, sieve in pairing.samples.sieves {
    match pairing.places[own] {
      :shared(position) => {
        other = pairing.references.sieves[position]
        used.push(other.label())
        if other.opening != sieve.opening { same.push("{sieve.label()} = {other.label()}") }
      }
      :below(_) if pairing.may_estimate => {
        used.push(sieve.label())
        estimated.push(sieve.label())
      }
      :below(_) => {
        left_out.push(sieve.label())
        addable.push(sieve.label())
      }
      :outside => left_out.push(sieve.label())
    }
  }

  listing("Sieves used", used)
    + listing("Taken as the same", same)
    + listing("Estimated", estimated)
    + listing("Left out", left_out)
    + listing("--estimate would add", addable)
}

fn listing(heading: Str, items: [Text]) -> Text {
  if items.is_empty() { "" } else { "{heading}: {items.join(", ")}\n" }
}

// `look_up` gives a match's reference.
pub fn ranking_text(
  format: Format,
  sample: Specimen,
  matches: [Match],
  look_up: fn(Size) -> Specimen,
) -> Text {
  match format {
    :text => ranking_list(sample, matches, look_up)
    :csv => ranking_csv(sample, matches, look_up)
  }
}

// The sample's name, and then a line for each match.
fn ranking_list(sample: Specimen, matches: [Match], look_up: fn(Size) -> Specimen) -> Text {
  var rows = List<List<Text>>()
  for place, found in matches {
    reference = look_up(found.reference)
    kind = reference.kind?.name else ""
    rows.push(["", "{place + 1}.", "{phi_text(found.distance)} phi", kind, reference.name])
  }

  "{shown_sample(sample.name)}\n{unicode.format_table(rows, [:left, :right, :right])}"
}

// The same matches as `ranking_list`, as rows of a CSV table.
fn ranking_csv(sample: Specimen, matches: [Match], look_up: fn(Size) -> Specimen) -> Text {
  sample_name = shown_sample(sample.name)
  var text = ""
  for place, found in matches {
    reference = look_up(found.reference)
    (kind, name) = (reference.kind?.name else "", shown_reference(reference.name))
    text.add(csv_line([sample_name, "{place + 1}", phi_text(found.distance), kind, name]))
  }

  text
}

fn shown_sample(name: Str) -> Text { printf.replace_control_chars(name) }

// The list has a reference's name in a table, which drops the marks that `shown_sample` replaces.
fn shown_reference(name: Str) -> Text {
  var unmarked = ""
  for character in name.chars {
    if not is_direction_mark(character) { unmarked.push_char(character) }
  }

  printf.replace_control_chars(unmarked)
}

fn is_direction_mark(character: Char) -> Bool { character is '\u{200e}' | '\u{200f}' | '\u{61c}' }

fn csv_line(cells: [Text]) -> Text {
  claim if cells.size > 0 and every cell in cells { is_one_line(cell) } {
    reads_back(result, cells)
  }

  texts = cells.map(cell => csv_cell(cell))
  prove if cells.size > 0 and every cell in cells { is_one_line(cell) } {
    reads_back(texts.join(",") + "\n", cells)
  } by {
    reads_cells(cells, texts)
  }

  "{texts.join(",")}\n"
}

// A `csv.Writer` would also quote a name that starts with a byte-order mark.
fn csv_cell(text: Str) -> Text {
  claim result == written(text)

  if text.has(',') or text.has('"') { "\"{text.replace("\"", "\"\"")}\"" } else { text }
}

// Shows the sample's cumulative curve beside its best match's, and what each sieve adds to the
// distance between them. `estimated` says at which sieves the match's share is an estimate.
pub fn comparison_text(
  stack: Stack,
  estimated: [Bool],
  sample: Specimen,
  reference: Specimen,
) -> Text {
  (own_curve, other_curve) = (Curve(stack, sample.weights), Curve(stack, reference.weights))
  gaps = curves.gaps(own_curve, other_curve)
  widest = gaps.find_max_by(gap => gap.abs()) else panic("a stack has a sieve")
  (own, other) = (percent_coarser(sample.weights), percent_coarser(reference.weights))

  var rows: List<List<Text>> = [
    ["sieve", "sample", "match", "sample's curve", "adds", "    the sample is"],
    ["mm", "% over", "% over", "", "phi", "    finer | coarser"],
  ]
  for i, sieve in stack.sieves {
    rows.push([
      sieve.label(),
      own[i].text(),
      if estimated[i] { "~{other[i].text()}" } else { other[i].text() },
      curve_bar(own[i]),
      phi_text(gaps[i].abs()),
      gap_bar(gaps[i], gaps[widest].abs()),
    ])
  }

  kind = if reference.kind is some(known) { " ({known.name})" } else { "" }
  apart = phi_text(curves.distance(own_curve, other_curve))
  heading = "{sample.name} is closest to {reference.name}{kind}, at {apart} phi."
  chart = unicode.format_table(rows, [:right, :right, :right, :left, :right])
  "{printf.replace_control_chars(heading)}\n{verdict(stack.sieves[widest], gaps[widest])}\n\n{chart}"
}

fn verdict(sieve: Sieve, widest_gap: Int) -> Text {
  if widest_gap == 0 { return "Their curves are the same." }
  side = if widest_gap > 0 { "coarser" } else { "finer" }
  "The {sieve.label()} mm sieve adds most to that, and there the sample is {side}."
}

// The cumulative curve as it's usually given, with one more entry for the pan.
fn percent_coarser(weights: Weights) -> List<Percent> {
  var percents = List<Percent>(), coarser = 0
  for fraction in weights.fractions {
    coarser += fraction
    percents.push(Percent.units(scaled(coarser, weights.total, 1000)))
  }

  percents
}

fn curve_bar(percent: Percent) -> Text {
  "#".repeat(scaled(percent.units, 1000, curve_width)).pad_end(curve_width, '.')
}

// A bar to the left of the axis for a negative gap, and to its right for a positive one.
fn gap_bar(gap: Int, widest: Int) -> Text {
  length = if gap == 0 { 0 } else { scaled(gap.abs(), widest, gap_width) }
  (left, right) = if gap < 0 { (length, 0) } else { (0, length) }
  "{"<".repeat(left).pad_start(gap_width)}|{">".repeat(right)}"
}

// Returns `part` on a scale where `whole` is `full`, to the nearest whole number.
fn scaled(part: Int, whole: Int, full: Size) -> Size {
  part.mul_div(full, whole, :half_up) else panic("a part is no more than its whole")
}

fn phi_text(millionths: Int) -> Text { PhiUnits.units(millionths).text() }
