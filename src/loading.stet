// Reads a sheet straight into its packed form, with a part of the file on each core.
//
// It only has to be right about the sheets that it accepts. It gives up on one that has a mistake,
// and the caller then leaves that file to `sheets.parse`.
import cores
import io
import ./outlines { Outliner }
import ./packed { PackedSheet, Page }
import ./scanning { Scanner, margin_after, margin_before }
import ./sheets { Layout }
import ./splitting { Splitter }

pub data GaveUp {}

// How a file is divided: into `parts`, each of which is read `buffer_size` bytes at a time.
pub data Plan { parts: Size where it >= 1, buffer_size: Size where it >= 1 = 64 * 1024 }

// A smaller part isn't worth waking a core for.
const smallest_part = 128 * 1024

// A record is less than eight times the size of its line, so a part's records fit in a page.
const largest_part = packed.page_size / 8

pub fn Plan.for_size(size: Size) -> Plan {
  worthwhile = size / smallest_part
  busy_cores = if worthwhile <= 1 { 1 } else { min(worthwhile, cores.count()) }
  Plan { parts: max(busy_cores, size.ceil_div(largest_part)) }
}

pub type Source = file(read io.File) | bytes([u8])

// Fills `buffer` with the bytes from `at` on.
fn Source.read(self, at: Size, edit buffer: [u8]) {
  match self {
    :file(file) => if file.read_at(at, edit buffer) != buffer.size { fail GaveUp {} }
    :bytes(bytes) => buffer.copy_from(bytes[at..at + buffer.size])
  }
}

// Returns the offset after the first line feed at or after `from`, or `size` if there's none.
fn Source.next_line(self, from: Size, size: Size) -> Size {
  var buffer = [u8(0); 512]
  for at in from..size by buffer.size {
    edit piece = buffer[..min(buffer.size, size - at)]
    @read(at, edit piece)
    if piece.find('\n') is some(found) { return at + found + 1 }
  }

  size
}

// `size` is the number of bytes in `source`.
pub fn load(source: Source, size: Size, plan: Plan) -> PackedSheet {
  // The search's proof starts from this.
  tested claim if succeeds { result.is_sound() }

  var header = List.filled(source.next_line(0, size), u8(0))
  source.read(0, edit header)
  layout = layout_in(header) else fail GaveUp {}

  var parts = List<Part>(), from = header.size
  for number in 0..plan.parts {
    to = source.next_line(max(from, size.ceil_div(plan.parts) * (number + 1)), size)
    parts.push(Part { number: u16(number), from, to })
    from = to
  }

  // A small file needs no threads.
  pages = if parts.size == 1 {
    parts.map(part => load_part(source, part, layout, plan.buffer_size))
  } else {
    cores.map(parts, part => load_part(source, part, layout, plan.buffer_size))
  }

  PackedSheet { stack: layout.stack, pages }
}

// `first_line` has its line ending, and any byte-order mark.
fn layout_in(first_line: [u8]) -> Layout? {
  lines = (try first_line.utf8()).lines()
  var splitter = Splitter()
  some(sheets.parse_layout(edit splitter, try lines.first())) catch _ { none }
}

// The whole lines in `from..to`, which become the page with this number.
data Part { number: u16, from: Size, to: Size }

fn load_part(source: Source, part: Part, layout: Layout, buffer_size: Size) -> Page {
  Part { number, from, to } = part
  outliner = Outliner(layout.stack)
  var scanner = Scanner(layout, outliner), splitter = Splitter(), page = Page { number }
  var room = min(buffer_size, to - from), buffer = List<u8>(), at = from
  while at < to {
    size = min(room, to - at)
    buffer.grow_to(margin_before + size + margin_after, 0)
    edit piece = buffer[margin_before..margin_before + size]
    source.read(at, edit piece)

    // The line that's cut off at the end of the piece is read again with the next.
    whole = if at + size == to { size } else { (piece.find_last('\n') else -1) + 1 }
    if whole == 0 { room *= 2 }
    scanner.add_lines(edit page, buffer, margin_before + whole, (edit same_page, line) => {
      add_line(edit same_page, edit splitter, line, layout, outliner)
    })

    if at == from and whole > 0 {
      reserve_rest(edit page.records, 1, (to - from) / whole)
      reserve_rest(edit page.entries, 16, (to - from) / whole)
    }

    at += whole
  }

  page.finished()
}

const huge_page = 2 << 20

// Makes room for `pieces` more like the list's first, and a little over, so that it seldom moves.
fn reserve_rest<T>(edit list: List<T>, item_size: Size, pieces: Size) {
  bytes = list.size * item_size * (pieces + pieces / 10)

  // The runtime maps a list of several huge pages by itself, which wastes less than sharing a
  // core's heap does. Room that's never used costs nothing.
  extra = if bytes > huge_page / 2 { 2 * huge_page } else { packed.padding }
  list.reserve_exact((bytes + extra) / item_size)
}

// Leaves a line that the scanner can't read to the plain parser.
fn add_line(
  edit page: Page,
  edit splitter: Splitter,
  line: [u8],
  layout: Layout,
  outliner: Outliner,
) {
  text = without_ending(line.utf8() else fail GaveUp {})
  if text.is_empty() { return }

  page.add(sheets.parse_row(edit splitter, text, layout) catch _ { fail GaveUp {} }, outliner)
}

// A line ends with LF or CR LF, as it does for `Str.lines`.
fn without_ending(line: Str) -> Str {
  if line.strip_suffix("\n") is some(rest) { rest.trim_suffix("\r") } else { line }
}
