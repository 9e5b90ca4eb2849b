// The same text as `reports`, written from packed records with tables of ready-made pieces.
//
// The columns only have fixed widths if the names are printable ASCII and the distances are under
// 10 phi. Any other report is left to `reports`.
import ./areas { Run, Widths, run_size }
import ./floats
import ./packed { PackedSheet, Record }
import ./ranking { Match }
import ./reports { Format, curve_width, gap_width }
import ./sieves { Stack, one_phi }

const too_far = 10 * one_phi

// A word is the characters that fit in a u64, with the first in the lowest byte.
const word_size = 8

fn right_aligned(text: Str) -> u64 { text.pad_start(word_size).bytes.load_le64(0) }

const three_digits: List<u32> =
  List.filled_by(1000, n => u32(n.zero_pad(3).bytes.load_le64_padded()))

// The word for a distance such as 0.275000.
inline fn phi_word(millionths: Int) -> u64 {
  require 0 <= millionths < too_far

  thousandths = u32(millionths) / 1000
  u64('0' + thousandths / 1000)
    | (u64('.') << 8)
    | (u64(three_digits[thousandths % 1000]) << 16)
    | (u64(three_digits[u32(millionths) % 1000]) << 40)
}

// Adds the text of `reports.ranking_text`.
pub simd fn add_ranking(
  edit out: List<u8>,
  format: Format,
  sample: Record,
  matches: [Match],
  references: PackedSheet,
) {
  start = out.size
  is_added = match format {
    :text => add_usual_list(edit out, sample, matches, references)
    :csv => add_usual_csv(edit out, sample, matches, references)
  }

  if is_added { return }
  out.truncate(start)
  out.extend(
    reports.ranking_text(format, sample.specimen(), matches, at => references.record(at).specimen())
  )
}

// By a record's `kind_number`.
const kind_names: List<Text> = packed.kinds.map(kind => Text(kind?.name else ""))
const kind_words: List<u64> = kind_names.map(name => name.pad_end(word_size).bytes.load_le64(0))

const kind_notes: List<Text> =
  kind_names.map(name => if name.is_empty() { "" } else { " ({name})" })

// A list's line is "  PLACE.  DISTANCE phi  KIND  NAME". These count from the end of its place.
const distance_at = ".  ".size
const unit_at = distance_at + word_size + " ".size
const kind_at = unit_at + "phi  ".size

// The spaces before the place, and before the name.
const column_gap = 2

// It holds all that's before the name, even with a place of 17 digits.
const margin_room = 48

// May leave part of the text, if it returns false.
inline fn add_usual_list(
  edit out: List<u8>,
  sample: Record,
  matches: [Match],
  references: PackedSheet,
) -> Bool {
  out.extend(sample.printable_name() else return false)
  out.push('\n')

  var kind_width: Size = 0
  for found in matches {
    kind_width = max(kind_width, kind_names[references.record(found.reference).kind_number()].size)
  }

  place_end = column_gap + max(matches.size, 1).ilog10() + 1

  for i, found in matches {
    reference = references.record(found.reference)
    name = reference.printable_name() else return false
    if found.distance >= too_far { return false }

    // What's before the name starts as spaces.
    start = out.size
    out.extend([u8(' '); margin_room])
    edit line = out[start..]
    var place = i + 1, digit_at = place_end - 1
    while place > 0 {
      line[digit_at] = '0' + u8(place % 10)
      (place, digit_at) = (place / 10, digit_at - 1)
    }

    edit rest = line[place_end..][..kind_at + word_size]
    rest[0] = '.'
    rest.store_le64(distance_at, phi_word(found.distance))
    rest[unit_at..][.."phi".size].copy_from("phi")
    rest.store_le64(kind_at, kind_words[reference.kind_number()])
    out.truncate(start + place_end + kind_at + kind_width + column_gap)
    out.extend(name)
    out.push('\n')
  }

  true
}

// May leave part of the text, if it returns false.
inline fn add_usual_csv(
  edit out: List<u8>,
  sample: Record,
  matches: [Match],
  references: PackedSheet,
) -> Bool {
  sample_name = sample.printable_name() else return false
  for i, found in matches {
    reference = references.record(found.reference)
    name = reference.printable_name() else return false
    if found.distance >= too_far { return false }

    add_cell(edit out, sample_name)
    out.push(',')
    out.extend_number(i + 1, 10)
    out.push(',')
    out.put_le64(phi_word(found.distance))
    out.push(',')
    out.extend(kind_names[reference.kind_number()])
    out.push(',')
    add_cell(edit out, name)
    out.push('\n')
  }

  true
}

const quoted_bytes = ascii_set(",\"")

inline fn add_cell(edit out: List<u8>, name: [u8]) {
  if name.find_in(quoted_bytes) is none { return out.extend(name) }

  out.push('"')
  for byte in name {
    if byte == '"' { out.push('"') }
    out.push(byte)
  }

  out.push('"')
}

// A piece of a chart's line, with the spaces that separate it from its neighbors.
type Piece = [u8; piece_size]
const piece_size = 24

fn piece(text: Str) -> Piece {
  var bytes = [u8(0); piece_size]
  bytes[..text.size].copy_from(text)
  bytes
}

// By tenths of a percent.
const percent_words: List<u64> = List.filled_by(1001, n => right_aligned("{n / 10}.{n % 10}"))

const estimate_words: List<u64> = List.filled_by(1001, n => right_aligned("~{n / 10}.{n % 10}"))

// By the bar's length. A gap's runs from `-gap_width` to `gap_width`, and ends the line.
const curve_bars: List<Piece> =
  List.filled_by(curve_width + 1, n => piece("  {"#".repeat(n).pad_end(curve_width, '.')}  "))

const gap_bars: List<Piece> = List.filled_by(2 * gap_width + 1, n => {
  (left, right) = (max(gap_width - n, 0), max(n - gap_width, 0))
  piece("  {"<".repeat(left).pad_start(gap_width)}|{">".repeat(right)}\n")
})

// Where each column of a chart's line starts, counting from the end of its label.
const own_percent_at = 0
const other_percent_at = own_percent_at + word_size
const curve_bar_at = other_percent_at + word_size
const gap_at = curve_bar_at + piece_size
const gap_bar_at = gap_at + word_size

// A line takes all of this if its gap's bar reaches as far to the right as any can.
const line_room = gap_bar_at + piece_size

// What all the comparisons on one stack have in common. `labels` has each sieve's, and `margins`
// has them again, each padded to `label_width`. With `half_permilles` for widths, an area is a
// share in halves of a tenth of a percent.
pub type Chart {
  stack: Stack,
  estimated: List<Bool>,
  labels: List<Text>,
  label_width: Size,
  margins: List<Piece>,
  headings: Text,
  widths: Widths,
  half_permilles: Widths,
}

pub fn Chart.new(stack: Stack, estimated: [Bool]) -> Chart {
  labels = stack.sieves.map(sieve => sieve.label())
  width = max(labels.map(label => label.size).max() else 0, "sieve".size)
  Chart {
    stack,
    estimated,
    labels,
    label_width: width,
    margins: labels.map(label => piece(label.pad_start(width))),
    headings: """

      {"sieve".pad_start(width)}  sample   match  sample's curve            adds      the sample is
      {"mm".pad_start(width)}  % over  % over                             phi      finer | coarser

      """,
    widths: Widths(stack.widths()),
    half_permilles: Widths(stack.sieves.map(_ => 2000)),
  }
}

// The numbers behind one comparison, in lists that are used again for the next.
pub type Figures {
  own: List<Run>,
  other: List<Run>,
  gaps: List<i32>,
  bars: List<i32>,
  own_percents: List<i32>,
  other_percents: List<i32>,
}

pub fn Figures.new(chart: Chart) -> Figures {
  zeros = List.filled(run_size * chart.widths.runs.size, i32(0))
  Figures {
    own: chart.widths.runs,
    other: chart.widths.runs,
    gaps: zeros,
    bars: zeros,
    own_percents: zeros,
    other_percents: zeros,
  }
}

inline fn whole(number: F64) -> i32 { i32(number.to_int_clamped(i32.min_value(), i32.max_value())) }

// Rounds to the nearest whole number, given twice the amount, rounded down.
inline fn from_halves(halves: F64) -> i32 { whole(0.5 * halves + 0.5) }

// Returns the size of the widest gap.
inline fn Figures.fill(edit self, chart: Chart, sample: Record, reference: Record) -> u32 {
  areas.fill(edit @own, sample, chart.half_permilles)
  areas.fill(edit @other, reference, chart.half_permilles)
  for run, own in @own {
    for k in 0..run_size { @own_percents.chunk(run, run_size)[k] = from_halves(own[k]) }
    for k in 0..run_size {
      @other_percents.chunk(run, run_size)[k] = from_halves(@other[run][k])
    }
  }

  areas.fill(edit @own, sample, chart.widths)
  areas.fill(edit @other, reference, chart.widths)
  for run, own in @own {
    for k in 0..run_size {
      @gaps.chunk(run, run_size)[k] = whole(own[k] - @other[run][k])
    }
  }

  var widest = u32(0)
  for gap in @gaps { widest = max(widest, gap.abs()) }
  inverse = 1.0 / F64(max(widest, 1))
  for i, gap in @gaps {
    length = from_halves(floats.floor_of_ratio(F64(gap).abs() * F64(2 * gap_width), inverse))
    @bars[i] = if gap < 0 { -length } else { length }
  }

  widest
}

// Adds the text of `reports.comparison_text`. `distance` is between the two records.
pub simd fn Chart.add_comparison(
  self,
  edit out: List<u8>,
  sample: Record,
  reference: Record,
  distance: Int,
  edit figures: Figures,
) {
  (some(own_name), some(other_name), true) = (
    sample.printable_name(),
    reference.printable_name(),
    distance < too_far,
  ) else {
    out.extend(reports.comparison_text(@stack, @estimated, sample.specimen(), reference.specimen()))
    return
  }

  out.extend(own_name)
  out.extend(" is closest to ")
  out.extend(other_name)
  out.extend(kind_notes[reference.kind_number()])
  out.extend(", at ")
  out.put_le64(phi_word(distance))
  out.extend(" phi.\n")

  widest = figures.fill(self, sample, reference)
  if widest == 0 {
    out.extend("Their curves are the same.\n")
  } else {
    sieve = figures.gaps.find_where(gap => gap.abs() == widest) else panic("a gap is the widest")
    out.extend("The ")
    out.extend(@labels[sieve])
    out.extend(" mm sieve adds most to that, and there the sample is ")
    out.extend(if figures.gaps[sieve] > 0 { "coarser.\n" } else { "finer.\n" })
  }

  out.extend(@headings)
  var at = out.size
  out.grow_by(@margins.size * (@label_width + line_room), 0)
  for i, margin in @margins {
    out[at..at + piece_size].copy_from(margin)
    edit line = out[at + @label_width..][..line_room]
    (percent, other, bar) = (figures.own_percents[i], figures.other_percents[i], figures.bars[i])
    line.store_le64(own_percent_at, percent_words[percent])
    other_word = if @estimated[i] { estimate_words[other] } else { percent_words[other] }
    line.store_le64(other_percent_at, other_word)
    line[curve_bar_at..gap_at].copy_from(curve_bars[(percent * curve_width + 500) / 1000])
    line.store_le64(gap_at, phi_word(figures.gaps[i].abs()))
    line[gap_bar_at..].copy_from(gap_bars[gap_width + bar])
    at += @label_width + line_room - gap_width + max(bar, 0)
  }

  out.truncate(at)
}
