// Splits a line into cells, for the plain parser and the quick loader alike. A row is one line, so
// a quote that's left open is refused, and can't swallow the lines below.
import csv
import system

// It keeps its cells' memory from one line to the next. `is_wary` says that it has met a line that
// isn't strict CSV, which changes only its speed.
pub type Splitter { reader: csv.LineReader, is_wary: Bool = false }

pub fn Splitter.new() -> Splitter {
  var reader = csv.line_reader(',')
  reader.max_row_bytes = system.no_limit

  // The reader drops a byte-order mark from its first line. That mark is part of a name anywhere
  // but at the start of a file, where `Str.lines` drops it.
  _ = reader.add_line("")
  Splitter { reader }
}

// `line` has no line ending, and isn't empty. After a failure, the splitter is of no more use.
pub fn Splitter.split(edit self, line: Str) {
  // Few files have spaces around a quoted cell, so no line is searched for them until one fails.
  if not @is_wary {
    if @reader.add_line(line) is :row { return }
    _ = @reader.end()
    @is_wary = true
  }

  outcome = if has_space_by_quote(line) {
    @reader.add_line(csv.repair(line, ',', csv.Leniency { trim_around_quotes: true }))
  } else {
    @reader.add_line(line)
  }

  match outcome {
    :row => {}
    :need_input => fail csv.ErrorKind.unclosed_quote
    :invalid(kind) => fail kind
  }
}

// Those of the last line that was split.
pub fn Splitter.cells(self) -> [Text] { @reader.row }

// Repairing a line takes longer than reading it, so it's worth asking.
fn has_space_by_quote(line: Str) -> Bool {
  line.has('"') and [" \"", "\" ", "\t\"", "\"\t"].any(pair => line.contains(pair))
}
