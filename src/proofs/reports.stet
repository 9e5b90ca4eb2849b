part of reports

// Where a strict CSV reader is in a line. It's `after_quote` once it has met a quote inside a
// quoted cell, which either ends the cell or is the first of a pair.
spec type Place = cell_start | in_bare_cell | in_quotes | after_quote | line_end | malformed

// The cells that it has finished, and what it has of the next.
spec data Reading { cells: List<List<u8>>, cell: List<u8>, place: Place }

// A line break is allowed only at the end, even inside quotes.
spec fn read_byte(so_far: Reading, byte: u8) -> Reading {
  Reading { cells, cell, place } = so_far
  if place is :line_end | :malformed or byte == '\r' {
    return Reading { cells, cell, place: :malformed }
  }

  match (place, byte) {
    (:in_quotes, '\n') | (:in_bare_cell, '"') => Reading { cells, cell, place: :malformed }
    (:in_quotes, '"') => Reading { cells, cell, place: :after_quote }
    (:in_quotes, _) | (:after_quote, '"') => Reading {
      cells,
      cell: cell + [byte],
      place: :in_quotes,
    }
    (_, ',') => Reading { cells: cells + [cell], cell: [], place: :cell_start }
    (_, '\n') => Reading { cells: cells + [cell], cell: [], place: :line_end }
    (:cell_start, '"') => Reading { cells, cell, place: :in_quotes }
    (:after_quote, _) => Reading { cells, cell, place: :malformed }
    else => Reading { cells, cell: cell + [byte], place: :in_bare_cell }
  }
}

spec fn read_on(so_far: Reading, text: [u8]) -> Reading {
  last = text.last() else return so_far
  read_byte(read_on(so_far, text[..text.size - 1]), last)
}

spec fn after_cells(cells: [List<u8>]) -> Reading {
  Reading { cells, cell: [], place: :cell_start }
}

// Whether `line` is one whole line of CSV, which has exactly these cells.
spec fn reads_back(line: [u8], cells: [List<u8>]) -> Bool {
  read_on(after_cells([]), line) == Reading { cells, cell: [], place: :line_end }
}

spec fn is_one_line(text: [u8]) -> Bool {
  every byte in text { byte != '\n' and byte != '\r' }
}

spec fn written(cell: [u8]) -> [u8] {
  if cell.has(',') or cell.has('"') { ['"'] + cell.replace("\"", "\"\"") + ['"'] } else { cell }
}

proof fn reads_in_turn(so_far: Reading, a: [u8], b: [u8]) {
  claim read_on(so_far, a + b) == read_on(read_on(so_far, a), b)

  if b.size > 0 { reads_in_turn(so_far, a, b[..b.size - 1]) }
}

proof fn reads_bare(cells: [List<u8>], text: [u8]) {
  require is_one_line(text), not text.has(','), not text.has('"')
  claim read_on(after_cells(cells), text) == Reading {
    cells,
    cell: text,
    place: if text.size == 0 { :cell_start } else { :in_bare_cell },
  }

  if text.size > 0 { reads_bare(cells, text[..text.size - 1]) }
}

proof fn reads_up_to_quote(so_far: Reading, text: [u8]) {
  require so_far.place is :in_quotes, is_one_line(text), not text.has('"')
  claim read_on(so_far, text) == Reading { ..so_far, cell: so_far.cell + text }

  if text.size > 0 { reads_up_to_quote(so_far, text[..text.size - 1]) }
}

proof fn reads_doubled(so_far: Reading, text: [u8]) {
  require so_far.place is :in_quotes, is_one_line(text)
  decreases text.size
  claim read_on(so_far, text.replace("\"", "\"\""))
    == Reading { ..so_far, cell: so_far.cell + text }

  if text.find_bytes("\"") is some(at) {
    (before, rest) = (text[..at], text[at + 1..])
    reads_up_to_quote(so_far, before)
    next = Reading { ..so_far, cell: so_far.cell + before + ['"'] }
    reads_in_turn(so_far, before + "\"\"", rest.replace("\"", "\"\""))
    reads_doubled(next, rest)
    prove text == before + ['"'] + rest
  } else {
    reads_up_to_quote(so_far, text)
  }
}

spec fn is_at_end_of(so_far: Reading, cells: [List<u8>], cell: [u8]) -> Bool {
  so_far.cells == cells
    and so_far.cell == cell
    and so_far.place is :cell_start | :in_bare_cell | :after_quote
}

proof fn reads_cell(cells: [List<u8>], cell: [u8]) {
  require is_one_line(cell)
  claim is_at_end_of(read_on(after_cells(cells), written(cell)), cells, cell)

  if cell.has(',') or cell.has('"') {
    reads_in_turn(after_cells(cells), ['"'], cell.replace("\"", "\"\""))
    reads_doubled(Reading { cells, cell: [], place: :in_quotes }, cell)
  } else {
    reads_bare(cells, cell)
  }
}

proof fn reads_cells(cells: [List<u8>], texts: [List<u8>]) {
  require cells.size > 0, texts.size == cells.size
  require every i, cell in cells { is_one_line(cell) and texts[i] == written(cell) }
  claim is_at_end_of(
    read_on(after_cells([]), texts.join(",")),
    cells[..cells.size - 1],
    cells[cells.size - 1],
  )

  last = cells.size - 1
  reads_cell(cells[..last], cells[last])
  if last > 0 {
    reads_cells(cells[..last], texts[..last])
    prove read_on(after_cells([]), texts[..last].join(",") + ",") == after_cells(cells[..last])
    reads_in_turn(after_cells([]), texts[..last].join(",") + ",", texts[last])
  }
}
