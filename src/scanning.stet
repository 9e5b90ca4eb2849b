// Packs the usual kind of row with vector instructions, straight from the file's bytes.
//
// That's a row with no quotes or spare spaces, whose weights all have the same number of decimals
// and at most seven characters. Every other line is handed back to the caller.
//
// It takes a few kilobytes at a time, in three passes. The first finds where each cell ends, the
// second converts every cell as if it were a weight, and the third checks and packs each row.
import masks
import unicode
import ./outlines { Outliner, total_lane }
import ./packed { Entry, Page }
import ./sheets { Layout }

// The text needs this many bytes before and after its lines, and it doesn't matter what they are.
pub const margin_before = 8
pub const margin_after = 128

// A batch ends at whichever of these it reaches first.
const batch_bytes = 8192
const batch_cells = 1536

// The most that one step of the first pass can add, and that a vector can read past the last cell.
const step = 64
const cell_room = batch_cells + 2 * step

// Below this, an F32 holds a row's total exactly.
const max_total = 1 << 24

// What a cell converts to if it isn't a weight in the batch's format. It's over `max_total`.
const not_a_weight: u64 = 0x0909_0909_0909_0909

// A line feed's offset from the start of the batch, and the number of the cell that it ends.
data LineEnd { at: u16, cell: u16 }

// A batch's cells. `words` has the eight bytes before each one's end. Its value is in `values`, and
// the low 16 bits of that are in `shorts`.
type Cells {
  words: [u64; cell_room] = [0; cell_room],
  values: [F32; cell_room] = [0.0; cell_room],
  shorts: [u8; 2 * cell_room] = [0; 2 * cell_room],
  line_ends: [LineEnd; cell_room] = [LineEnd { at: 0, cell: 0 }; cell_room],
}

// `records` has room for those of one batch.
pub type Scanner {
  has_kind: Bool,
  fractions: Size,
  outliner: Outliner,
  cells: Cells = Cells {},
  records: [u8; batch_bytes + 5 * cell_room] = [0; batch_bytes + 5 * cell_room],
}

pub fn Scanner.new(layout: Layout, outliner: Outliner) -> Scanner {
  Scanner { has_kind: layout.has_kind, fractions: outliner.widths.size + 1, outliner }
}

// Adds the lines in `text[margin_before..end]` to the page, in order. `add_other` has to add each
// one that isn't of the usual kind.
pub fn Scanner.add_lines<E>(
  edit self,
  edit page: Page,
  text: [u8],
  end: Size,
  add_other: fn(edit Page, [u8]) fails E,
) {
  require end + margin_after <= text.size

  var start: Size = margin_before
  while start < end {
    (cells, lines) = @cells.find(text[start - margin_before..], end - start)
    if lines == 0 {
      // This line is longer than a batch, or it's the last and has no line feed.
      next = min(start + text[start..end].find_or_end('\n') + 1, end)
      add_other(edit page, text[start..next])
      start = next
      continue
    }

    batch = text[start..]
    @cells.convert(cells, Format(decimals_at_end(batch[..@cells.line_ends[0].at])))
    var line: Size = 0
    while line < lines {
      line = @pack_rows(edit page, batch, line, lines)
      if line < lines {
        add_other(edit page, batch[@cells.line_start(line).at..@cells.line_start(line + 1).at])
        line += 1
      }
    }

    start += @cells.line_start(lines).at
  }
}

// The offset of a line's first byte, and the number of its first cell.
inline fn Cells.line_start(self, line: Size) -> LineEnd {
  if line == 0 { return LineEnd { at: 0, cell: 0 } }
  LineEnd { at: @line_ends[line - 1].at + 1, cell: @line_ends[line - 1].cell + 1 }
}

// Finds a batch in the `size` bytes after the margin, and returns how many cells and whole lines it
// has. A cell ends at a comma, or at any byte up to CR.
simd fn Cells.find(edit self, text: [u8], size: Size) -> (Size, Size) {
  require margin_before + size + margin_after <= text.size

  var cells: Size = 0, lines: Size = 0
  for at in 0..min(size, batch_bytes) by step {
    if cells >= batch_cells { break }

    window = text[at..at + margin_before + step]
    var ends = masks.bitmask_x64(k => {
      (window[margin_before + k] == ',') | (window[margin_before + k] <= '\r')
    })

    // A branch on whether there's a first line feed would often be mispredicted.
    var feeds = masks.bitmask_x64(k => window[margin_before + k] == '\n')
    loop {
      @line_ends[lines] = LineEnd {
        at: u16(at + masks.first_set_bit(feeds)),
        cell: u16(cells + (ends & ~feeds & (feeds -% 1)).count_ones()),
      }

      lines += Int(feeds != 0)
      feeds = masks.clear_first_set_bit(feeds)
      if feeds == 0 { break }
    }

    // So would one on the number of cells. The next step overwrites any words that are left over.
    count = ends.count_ones()
    edit words = @words[cells..cells + step]
    for k in 0..13 {
      words[k] = window.load_le64(masks.first_set_bit(ends))
      ends = masks.clear_first_set_bit(ends)
    }

    for k in 13..count {
      words[k] = window.load_le64(masks.first_set_bit(ends))
      ends = masks.clear_first_set_bit(ends)
    }

    cells += count
  }

  while lines > 0 and @line_ends[lines - 1].at >= size { lines -= 1 }
  (cells, lines)
}

type Decimals = Int where 0 <= it <= 5

// The number of decimals in a line's last cell. It's only a guess at the format of the others.
fn decimals_at_end(line: [u8]) -> Decimals {
  tail = line.trim_end().last_items(7)
  point = tail.find_last('.') else return 0
  if tail[point..].has(',') { 0 } else { Decimals.of(tail.size - point - 1) else 0 }
}

const each_byte: u64 = 0x0101_0101_0101_0101

// Masks for a word whose lowest byte is a cell's last.
// - `zeros` has '0' where there should be a digit, and '.' where there should be a point.
// - `headroom` is how far a byte, xored with that, may be raised without reaching 0x80.
// - `required` covers the bytes that a weight must have, and `after_point` those that stay where
//   they are when the point is taken out.
data Format { zeros: u64, headroom: u64, required: u64, after_point: u64 }

fn Format.new(decimals: Decimals) -> Format {
  point = if decimals == 0 { u64(0) } else { u64(1) << (8 * decimals) }
  Format {
    zeros: each_byte * '0' - point * ('0' - '.'),
    headroom: each_byte * (0x7f - 9) + point * 9,
    required: (u64(0x100) << (8 * decimals)) - 1,
    after_point: point -% 1,
  }
}

// Returns a cell's digits, one in each byte with the last lowest, or `not_a_weight`.
inline fn Format.digits(self, word: u64) -> u64 {
  bytes = word.swap_bytes()
  digits = bytes ^ @zeros
  misfits = ((digits +% @headroom) | digits) & (each_byte * 0x80)

  // The first byte that doesn't fit has to be the comma before the cell.
  with_comma = misfits ^ (misfits -% 1)
  cell = with_comma >> 8
  faults = ((bytes ^ (each_byte * ',')) & (with_comma ^ cell)) | (@required & ~cell)
  own = digits & cell
  if faults != 0 { not_a_weight } else { (own & @after_point) | ((own >> 8) & ~@after_point) }
}

// Converts the first `count` cells, 16 at a time.
simd fn Cells.convert(edit self, count: Size, format: Format) {
  require count <= batch_cells + step

  for at in 0..count by 16 {
    var digits = [u8(0); 128], twos = [i16(0); 64], fours = [i16(0); 32], values = [i32(0); 16]
    for k in 0..16 { digits.store_le64(8 * k, format.digits(@words[at + k])) }
    for k in 0..64 { twos[k] = i16(digits[2 * k]) + 10 * i16(digits[2 * k + 1]) }

    // Four digits always fit, and so do the eight that follow.
    var wide = [i32(0); 32]
    for k in 0..32 { wide[k] = i32(twos[2 * k]) + i32(twos[2 * k + 1]) * 100 }
    for k in 0..32 { fours[k] = i16.wrap(wide[k]) }
    for k in 0..16 {
      values[k] = i32(fours[2 * k]) + i32(fours[2 * k + 1]) * 10_000
    }

    for k in 0..16 { @values[at + k] = F32(values[k]) }
    for k in 0..16 { @shorts.store_le16(2 * (at + k), u16.wrap(values[k])) }
  }
}

// Adds the batch's lines from `first` on, and returns the number of the first that it can't, or
// `lines`.
simd fn Scanner.pack_rows(
  edit self,
  edit page: Page,
  batch: [u8],
  first: Size,
  lines: Size,
) -> Size {
  labels = 1 + Int(@has_kind)
  var line = first, start = @cells.line_start(first), size: Size = 0
  while line < lines {
    end = @cells.line_ends[line]
    row = batch[start.at..]
    has_cr = end.at > start.at and batch[end.at - 1] == '\r'
    if end.cell + 1 - start.cell != labels + @fractions + Int(has_cr) { break }

    name = plain_name(row) else break
    var kind = u8(0)
    if @has_kind { kind = kind_bits(row[name.size + 1..]) else break }

    edit record = @records[size..]
    (first_weight, fours) = (start.cell + labels, @outliner.factors.size)
    sums = @outliner.add_up(@cells.values[first_weight..][..4 * fours])
    add_up_light(@cells.shorts[2 * first_weight..][..8 * fours], edit record[1..][..8 * fours])
    total = sums[total_lane]
    var weight_size: u8 = 2
    if not (0.0 < total < 65_536.0) {
      if not (0.0 < total < F32(max_total)) { break }
      weight_size = 4
      add_up_heavy(@cells.values[first_weight..][..@fractions], edit record[1..])
    }

    record[0] = kind | weight_size
    name_at = 1 + @fractions * weight_size
    record[name_at..name_at + 32].copy_from(row[..32])
    if name.size > 32 { record[name_at..name_at + name.size].copy_from(name) }
    record[name_at + name.size] = packed.name_end

    page.entries.push(Entry {
      outline: outlines.from_sums(sums),
      page: page.number,
      at: u32(page.records.size + size),
    })

    size += name_at + name.size + 1
    (line, start) = (line + 1, LineEnd { at: end.at + 1, cell: end.cell + 1 })
  }

  page.records.extend(@records[..size])
  line
}

// Returns the row's first cell, if it's a name that needs no unquoting or trimming.
inline fn plain_name(row: [u8]) -> [u8]? {
  head = row[..33]
  stops = masks.bitmask_x32(k => (head[k] == ',') | (head[k] == '"') | (i8.wrap(head[k]) < 0x20))
  size = masks.first_set_bit(u64(stops) | (1 << 32))
  name = if head[size] == ',' { head[..size] } else { try long_or_foreign_name(row) }
  if name.is_empty() or name[0] == ' ' or name[name.size - 1] == ' ' { return none }
  name
}

const name_stops = ascii_set_where(c => c < ' ' or c == ',' or c == '"')

fn long_or_foreign_name(row: [u8]) -> [u8]? {
  size = try row.find_in(name_stops)
  name = try row[..size].utf8()
  if row[size] == ',' and unicode.trim(name).size == size { name.bytes } else { none }
}

const beach_word = "beach,".bytes.load_le64_padded()
const riverbed_word = "riverbed".bytes.load_le64_padded()

// Reads the cell at the start of `text` as a kind, with no branch on which it is.
inline fn kind_bits(text: [u8]) -> u8? {
  word = text.load_le64(0)
  is_beach = word & 0xffff_ffff_ffff == beach_word
  is_riverbed = (word == riverbed_word) & (text[8] == ',')
  bits =
    u8(is_beach) * packed.first_byte(:beach, 0) + u8(is_riverbed) * packed.first_byte(:riverbed, 0)
  if bits == 0 { none } else { bits }
}

// Writes the running totals of some u16s, which are only right if the whole total fits one. It
// takes four at a time.
inline fn add_up_light(shorts: [u8], edit out: [u8]) {
  require out.size == shorts.size

  var coarser = u64(0)
  for i in 0..shorts.size / 8 {
    // The product adds each of the four u16s to those above it.
    running = (shorts.load_le64(8 * i) +% coarser) *% 0x0001_0001_0001_0001
    out.store_le64(8 * i, running)
    coarser = running >> 48
  }
}

// Writes the running totals as u32s. An F32 holds each exactly, since they're below 2^24.
fn add_up_heavy(values: [F32], edit out: [u8]) {
  var coarser = 0
  for i, value in values {
    coarser += value.to_int() else panic("a weight is a whole number")
    out.store_le32(4 * i, u32(coarser))
  }
}
