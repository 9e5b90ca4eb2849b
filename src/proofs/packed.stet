// Why a packed sheet is sound, and has the curves of the specimens that went into it.
part of packed

spec fn is_power_of_ten(number: Int) -> Bool {
  claim if result { number >= 1 }

  number == 1 or (number >= 10 and number % 10 == 0 and is_power_of_ten(number / 10))
}

// Whether a record's bytes start with the running totals of the first `count` fractions.
spec fn has_weights(bytes: [u8], size: Int, fractions: [Nanograms], unit: Int, count: Int) -> Bool {
  opaque
  (size == 2 or size == 4 or size == 8)
    and 0 <= count <= fractions.size
    and 1 + size * count <= bytes.size
    and bytes[0] & 0xf == size
    and every i in 0..count {
      weight_in(bytes, 1 + size * i, size) * unit == fractions[..i + 1].sum()
    }
}

proof fn weights_stay(
  bytes: [u8],
  more: [u8],
  size: Int,
  fractions: [Nanograms],
  unit: Int,
  count: Int,
) {
  require bytes.is_prefix_of(more), has_weights(bytes, size, fractions, unit, count)
  claim has_weights(more, size, fractions, unit, count)
}

// Whether all its weights are inside its page, so that what's added later can't change them.
spec fn Record.is_complete(self) -> Bool {
  if @bytes.size == 0 { return false }
  size = Int(@bytes[0] & 0xf)
  (size == 2 or size == 4 or size == 8) and 1 + size * (@sieves + 1) <= @bytes.size
}

spec fn Record.has_curve_of(self, widths: [Span], weights: Weights) -> Bool {
  @is_complete() and @has_shares() and @areas(widths) == curves.areas_of(widths, weights.fractions)
}

proof fn keeps_its_proportions(
  bytes: [u8],
  record: Record,
  size: Int,
  weights: Weights,
  unit: Int,
  widths: [Span],
) {
  require record.sieves == widths.size, weights.fractions.size == widths.size + 1, unit >= 1
  require bytes.is_prefix_of(record.bytes),
    has_weights(bytes, size, weights.fractions, unit, widths.size + 1)
  claim record.has_curve_of(widths, weights)

  (fractions, total) = (weights.fractions, record.weight(widths.size))
  weights_stay(bytes, record.bytes, size, fractions, unit, widths.size + 1)
  prove every i in 0..fractions.size { record.weight(i) * unit == fractions[..i + 1].sum() }

  prove every i in 0..widths.size { 0 <= record.weight(i) <= total }

  prove every i in 0..widths.size {
    record.areas(widths)[i] == curves.areas_of(widths, fractions)[i]
  } by {
    curves.factor_cancels(record.weight(i) * widths[i], total, unit)
  }
}

proof fn record_stays(record: Record, longer: Record, widths: [Span], weights: Weights) {
  require record.sieves == widths.size, longer.sieves == widths.size
  require record.bytes.is_prefix_of(longer.bytes), record.has_curve_of(widths, weights)
  claim longer.has_curve_of(widths, weights)

  prove every i in 0..widths.size + 1 { longer.weight(i) == record.weight(i) }
}

spec fn Page.record_at(self, at: u32, sieves: Size) -> Record {
  Record { bytes: if at <= @records.size { @records[at..] } else { [] }, sieves }
}

spec fn Page.has_grown_from(self, earlier: Page) -> Bool {
  @number == earlier.number and earlier.records.is_prefix_of(@records)
}

// Whether this entry leads to the curve of these weights, and has its outline.
spec fn Page.has(self, entry: Entry, widths: [Span], weights: Weights) -> Bool {
  opaque
  entry.page == @number
    and entry.at < @records.size
    and widths.size <= 1 << 48
    and @record_at(entry.at, widths.size).has_curve_of(widths, weights)
    and outlines.is_close(widths, entry.outline, curves.areas_of(widths, weights.fractions))
}

// Whether some finished pages and an open one have these specimens, in order.
spec fn are_packed(pages: [Page], open: Page, widths: [Span], specimens: [Specimen]) -> Bool {
  opaque
  entries = pages.flat_map(page => page.entries) + open.entries
  open.number == pages.size
    and entries.size == specimens.size
    and (every i in 1..entries.size { entries[i - 1].address() < entries[i].address() })
    and every i, entry in entries { is_packed(pages, open, entry, widths, specimens[i].weights) }
}

spec fn is_packed(
  pages: [Page],
  open: Page,
  entry: Entry,
  widths: [Span],
  weights: Weights,
) -> Bool {
  entry.at <= page_size
    and if entry.page < pages.size {
      pages[entry.page].has(entry, widths, weights)
    } else {
      open.has(entry, widths, weights)
    }
}

proof fn entry_stays(open: Page, grown: Page, entry: Entry, widths: [Span], weights: Weights) {
  require grown.has_grown_from(open), open.has(entry, widths, weights)
  claim grown.has(entry, widths, weights)
  claim entry.page == open.number and entry.at < open.records.size

  record_stays(
    open.record_at(entry.at, widths.size),
    grown.record_at(entry.at, widths.size),
    widths,
    weights,
  )
}

proof fn page_grows(pages: [Page], open: Page, grown: Page, widths: [Span], specimens: [Specimen]) {
  require are_packed(pages, open, widths, specimens), grown.has_grown_from(open)

  spec entries = pages.flat_map(page => page.entries) + open.entries
  claim entries.size == specimens.size
  claim every i, entry in entries {
    is_packed(pages, grown, entry, widths, specimens[i].weights)
      and (entry.page < open.number or (entry.page == open.number and entry.at < open.records.size))
  } by {
    if entry.page >= pages.size {
      entry_stays(open, grown, entry, widths, specimens[i].weights)
    }
  }

  claim if grown.entries == open.entries { are_packed(pages, grown, widths, specimens) }
}

proof fn page_is_turned(
  pages: [Page],
  open: Page,
  finished: Page,
  next: Page,
  widths: [Span],
  specimens: [Specimen],
) {
  require are_packed(pages, open, widths, specimens),
    finished.has_grown_from(open),
    finished.entries == open.entries
  require next.number == open.number + 1, next.entries.is_empty()
  claim are_packed(pages + [finished], next, widths, specimens)

  page_grows(pages, open, finished, widths, specimens)
}

proof fn one_more_is_packed(
  pages: [Page],
  open: Page,
  grown: Page,
  widths: [Span],
  specimens: [Specimen],
  specimen: Specimen,
) {
  require are_packed(pages, open, widths, specimens), grown.has_grown_from(open)
  require grown.entries.size == open.entries.size + 1, open.entries.is_prefix_of(grown.entries)

  spec added = grown.entries[open.entries.size]

  require added.at == open.records.size,
    added.at <= page_size,
    grown.has(added, widths, specimen.weights)

  claim are_packed(pages, grown, widths, specimens + [specimen])

  page_grows(pages, open, grown, widths, specimens)
}

spec fn PackedSheet.has_specimens(self, specimens: [Specimen]) -> Bool {
  entries = @entries()
  entries.size == specimens.size and every i, entry in entries {
    @areas_at(entry.address()) == curves.areas_of(@stack.widths(), specimens[i].weights.fractions)
  }
}

proof fn all_are_packed(sheet: PackedSheet, pages: [Page], last: Page, specimens: [Specimen]) {
  require sheet.pages == pages + [last], are_packed(pages, last, sheet.stack.widths(), specimens)
  claim sheet.is_sound() and sheet.has_specimens(specimens)

  (entries, widths) = (sheet.entries(), sheet.stack.widths())
  prove every i, entry in entries {
    sheet.is_right(entry)
      and sheet.areas_at(entry.address()) == curves.areas_of(widths, specimens[i].weights.fractions)
  } by {
    prove is_packed(pages, last, entry, widths, specimens[i].weights)
  }
}
