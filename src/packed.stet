// A sheet in little memory: about 60 bytes for a specimen on 20 sieves.
//
// Each specimen is one record, which has:
// - a byte with its kind in the high half, and in the low half the size of each weight: 2, 4 or 8
// - the weight that's coarser than each sieve, and then the total, in any one unit
// - its name, and then `name_end`
//
// A record doesn't say what its unit is, since only proportions count.
part proofs/packed

import masks
import parallel
import ./curves { Curve, Nanograms, Weights }
import ./outlines { Outline, Outliner }
import ./restacking { Restacking }
import ./sheets { Kind, Sheet, Specimen }
import ./sieves { Span, Stack }

// No UTF-8 text has this byte.
pub const name_end: u8 = 0xff

// A page ends with this many spare bytes, so that a vector can be read from anywhere in a record.
pub const padding = 64

// A sheet is split into pages well before a record's offset would outgrow a u32.
pub const page_size = 1 << 30

// A record's page and its offset there, as one number. They're in the order of the file.
pub type Address = Size

pub inline fn address(page: u16, at: u32) -> Address { (Int(page) << 32) + Int(at) }

// `at` is the offset of a record in its page.
pub data Entry { outline: Outline, page: u16, at: u32 }

pub const blank_entry = Entry { outline: [0; outlines.dimensions], page: 0, at: 0 }

pub inline fn Entry.address(self) -> Address { address(@page, @at) }

// Some consecutive specimens, with an entry for each.
pub data Page { number: u16, records: List<u8> = [], entries: List<Entry> = [] }

pub data PackedSheet { stack: Stack, pages: List<Page> }

pub fn PackedSheet.new(sheet: Sheet, full_size: Size = page_size) -> PackedSheet {
  claim result.stack == sheet.stack
  spec is_usable = sheet.stack.sieves.size <= outlines.max_proved_sieves and full_size <= page_size
  claim if is_usable { result.is_sound() }
  claim if is_usable and sheet.curves() returns all { result.has_curves(all) }

  outliner = Outliner(sheet.stack)
  var pages = List<Page>(), page = Page { number: 0 }
  for i, specimen in sheet.specimens {
    if page.records.size > full_size {
      spec earlier = pages
      spec open = page
      next = Page { number: page.number + 1 }
      pages.push(replace(edit page, next).finished())
      prove if is_usable {
        are_packed(pages, page, outliner.widths, sheet.specimens[..i])
      } by {
        page_is_turned(
          earlier,
          open,
          pages[earlier.size],
          page,
          outliner.widths,
          sheet.specimens[..i],
        )
      }
    }

    spec before = page
    page.add(specimen, outliner)
    prove if is_usable {
      are_packed(pages, page, outliner.widths, sheet.specimens[..i + 1])
    } by {
      one_more_is_packed(pages, before, page, outliner.widths, sheet.specimens[..i], specimen)
    }
  }

  spec earlier = pages
  spec open = page
  pages.push(page.finished())
  whole = PackedSheet { stack: sheet.stack, pages }
  prove if is_usable { whole.is_sound() and whole.has_specimens(sheet.specimens) } by {
    page_grows(earlier, open, whole.pages[earlier.size], outliner.widths, sheet.specimens)
    all_are_packed(whole, earlier, whole.pages[earlier.size], sheet.specimens)
  }

  whole
}

// By the number in the high half of a record's first byte.
pub const kinds: [Kind?; 3] = [none, :beach, :riverbed]

pub inline fn first_byte(kind: Kind?, weight_size: u8) -> u8 {
  claim if weight_size <= 0xf { result & 0xf == weight_size }

  match kind {
    none => weight_size
    some(:beach) => 0x10 | weight_size
    some(:riverbed) => 0x20 | weight_size
  }
}

pub fn Page.add(edit self, specimen: Specimen, outliner: Outliner) {
  spec is_usable = outliner.widths.size <= outlines.max_proved_sieves
  claim @has_grown_from(old self) and @records.size > old @records.size
  claim @entries.size == old @entries.size + 1 and (old @entries).is_prefix_of(@entries)
  claim @entries[old @entries.size].at == old @records.size
  claim if is_usable {
    @has(@entries[old @entries.size], outliner.widths, specimen.weights)
  }

  unit = largest_unit(specimen.weights)
  total = specimen.weights.total / unit
  size: u8 = if total <= u16.max_value() { 2 } else if total <= u32.max_value() { 4 } else { 8 }

  entry = Entry {
    outline: outliner.outline(specimen.weights.fractions),
    page: @number,
    at: u32(@records.size),
  }

  @entries.push(entry)
  @records.push(first_byte(specimen.kind, size))
  var coarser = 0
  for i, fraction in specimen.weights.fractions {
    invariant (old @records).is_prefix_of(@records) and @records.size == entry.at + 1 + size * i
    invariant coarser * unit == specimen.weights.fractions[..i].sum()
    invariant has_weights(@records[entry.at..], size, specimen.weights.fractions, unit, i)

    spec before = @records[entry.at..]
    coarser += fraction / unit
    put_weight(edit @records, coarser, size)
    prove before.is_prefix_of(@records[entry.at..])
    prove weight_in(@records[entry.at..], 1 + size * i, size) == coarser
  }

  spec weights = @records[entry.at..]
  @records.extend(specimen.name)
  @records.push(name_end)
  proof keeps_its_proportions(
    weights,
    @record_at(entry.at, outliner.widths.size),
    size,
    specimen.weights,
    unit,
    outliner.widths,
  )
}

inline fn put_weight(edit bytes: List<u8>, weight: Int, size: u8) {
  proved require size == 2 or size == 4 or size == 8
  claim (old bytes).is_prefix_of(bytes) and bytes.size == old bytes.size + size
  claim weight_in(bytes, old bytes.size, size) == weight

  match size {
    2 => bytes.put_le16(u16(weight))
    4 => bytes.put_le32(u32(weight))
    else => bytes.put_le64(u64(weight))
  }
}

// The largest power of ten that divides every fraction.
fn largest_unit(weights: Weights) -> Int {
  claim result >= 1 and every fraction in weights.fractions { fraction % result == 0 }

  var unit = 1_000_000_000_000_000_000
  for i, fraction in weights.fractions {
    while fraction % unit != 0 {
      invariant is_power_of_ten(unit)
        and every earlier in weights.fractions[..i] { earlier % unit == 0 }

      unit /= 10
    }
  }

  unit
}

pub fn Page.finished(take self) -> Page {
  claim result.has_grown_from(old self) and result.entries == old @entries

  @records.grow_by(padding, 0)
  self
}

// In the order of the file.
pub spec fn PackedSheet.entries(self) -> [Entry] { @pages.flat_map(page => page.entries) }

pub fn PackedSheet.count(self) -> Size {
  claim result == @entries().size

  @pages.sum(page => page.entries.size)
}

pub fn PackedSheet.addresses(self) -> List<Address> {
  claim result == @entries().map(entry => entry.address())

  var addresses = List<Address>()
  addresses.reserve(@count())
  for number, page in @pages {
    spec earlier = @pages[..number].flat_map(each => each.entries)

    for i, entry in page.entries {
      invariant addresses == (earlier + page.entries[..i]).map(each => each.address())

      addresses.push(entry.address())
    }
  }

  addresses
}

// Returns each page's entries, and keeps only the records.
pub fn PackedSheet.take_entries(edit self) -> List<List<Entry>> {
  claim result.flat_map(page => page) == (old self).entries()
  claim @stack == old @stack
  claim every at: Address { @record_at(at) == (old self).record_at(at) }

  var taken = List<List<Entry>>()
  for edit page in @pages { taken.push(page.entries.take()) }

  taken
}

pub fn PackedSheet.keep_named(edit self, name: Str) {
  claim @stack == old @stack
  claim if (old self).has_right_entries() { @has_right_entries() }

  sieves = @stack.sieves.size
  for edit page in @pages {
    page.entries.retain(entry => {
      Record { bytes: page.records[entry.at..], sieves }.name() == name.bytes
    })
  }

  prove every i, page in @pages {
    page.records == (old @pages)[i].records
      and every entry in page.entries { (old @pages)[i].entries.has(entry) }
  }

  prove every at: Address { @record_at(at) == (old self).record_at(at) }
  prove every entry in @entries() { (old self).entries().has(entry) }
}

// Packs its specimens again, on another stack.
pub fn PackedSheet.restacked(take self, restacking: Restacking) -> PackedSheet {
  if restacking.stack == @stack { return self }

  specimens = parallel.map(@addresses(), at => restacking.specimen(@record(at).specimen()))
  PackedSheet(Sheet { stack: restacking.stack, specimens })
}

// `bytes` runs from the record's start to the end of its page.
pub data Record { bytes: [u8], sieves: Size }

pub inline fn PackedSheet.record(self, address: Address) -> Record {
  claim result == @record_at(address)

  Record {
    bytes: @pages[address >> 32].records[address & 0xffff_ffff..],
    sieves: @stack.sieves.size,
  }
}

// The same for proofs, where it has no bytes if there's no such address.
pub spec fn PackedSheet.record_at(self, address: Address) -> Record {
  opaque

  claim result.sieves == @stack.sieves.size

  (page, at) = (address >> 32, address & 0xffff_ffff)
  is_inside = page < @pages.size and at <= @pages[page].records.size
  Record {
    bytes: if is_inside { @pages[page].records[at..] } else { [] },
    sieves: @stack.sieves.size,
  }
}

pub spec fn PackedSheet.areas_at(self, address: Address) -> [Int] {
  @record_at(address).areas(@stack.widths())
}

// Whether an entry leads to a record with a curve, and has the outline of that curve.
pub spec fn PackedSheet.is_right(self, entry: Entry) -> Bool {
  entry.at < u32.max_value()
    and @record_at(entry.address()).has_shares()
    and outlines.is_close(@stack.widths(), entry.outline, @areas_at(entry.address()))
}

// This is all that the search takes for granted about its samples.
pub spec fn PackedSheet.has_right_entries(self) -> Bool {
  every entry in @entries() { @is_right(entry) }
}

// Of its references, it also needs the addresses to be in the order of the file.
pub spec fn PackedSheet.is_sound(self) -> Bool {
  opaque
  entries = @entries()
  @has_right_entries()
    and every i in 1..entries.size { entries[i - 1].address() < entries[i].address() }
}

// Whether these are its specimens' curves, in order.
pub spec fn PackedSheet.has_curves(self, curves: [Curve]) -> Bool {
  entries = @entries()
  entries.size == curves.size
    and every i, entry in entries { @areas_at(entry.address()) == curves[i].areas }
}

// Starts to fetch the record from memory. Most records lie across two cache lines.
pub inline fn Record.prefetch(self) {
  @bytes.prefetch(0)
  @bytes.prefetch(2 * @sieves + 2)
}

pub inline fn Record.weight_size(self) -> Size { @bytes[0] & 0xf }

pub inline fn Record.kind_number(self) -> Size { @bytes[0] >> 4 }

pub inline fn Record.kind(self) -> Kind? { kinds[@kind_number()] }

// The weight that's coarser than a sieve. One past the last sieve, it's the total.
pub inline fn Record.coarser(self, sieve: Size) -> Int {
  claim result == @weight(sieve)

  match @weight_size() {
    2 => @bytes.load_le16(1 + 2 * sieve)
    4 => @bytes.load_le32(1 + 4 * sieve)
    else => Int(@bytes.load_le64(1 + 8 * sieve))
  }
}

// The same for proofs, where it's 0 outside the page.
pub spec fn Record.weight(self, sieve: Int) -> Int {
  opaque
  if @bytes.size == 0 or sieve < 0 { return 0 }
  match @bytes[0] & 0xf {
    2 => weight_in(@bytes, 1 + 2 * sieve, 2)
    4 => weight_in(@bytes, 1 + 4 * sieve, 4)
    else => weight_in(@bytes, 1 + 8 * sieve, 8)
  }
}

spec fn weight_in(bytes: [u8], at: Int, size: Int) -> Int {
  if at < 0 or at + size > bytes.size { return 0 }
  if size == 2 {
    Int(bytes.load_le16(at))
  } else if size == 4 {
    Int(bytes.load_le32(at))
  } else if size == 8 {
    Int(bytes.load_le64(at))
  } else {
    0
  }
}

// It has some sand, and no more than all of it is coarser than any sieve.
pub spec fn Record.has_shares(self) -> Bool {
  @weight(@sieves) > 0 and every i in 0..@sieves { 0 <= @weight(i) <= @weight(@sieves) }
}

// The areas of its curve, on sieves of these widths.
pub spec fn Record.areas(self, widths: [Span]) -> [Int] {
  opaque

  claim result.size == widths.size
  claim if @has_shares() and widths.size == @sieves {
    every i in 0..widths.size { result[i] == @weight(i) * widths[i] / @weight(@sieves) }
  }

  claim every i in 0..widths.size { 0 <= result[i] <= widths[i] }

  if not @has_shares() or widths.size != @sieves { return widths.map(_ => 0) }
  range_list(0, widths.size).map(i => @weight(i) * widths[i] / @weight(@sieves))
}

inline fn Record.after_weights(self) -> [u8] { @bytes[1 + @weight_size() * (@sieves + 1)..] }

pub fn Record.name(self) -> [u8] { @after_weights().cut(name_end).0 }

// Returns the name, if it's all printable ASCII.
pub inline fn Record.printable_name(self) -> [u8]? {
  rest = @after_weights()
  var size: Size = 0, others = u32(0)
  while others == 0 {
    window = rest[size..size + 32]
    others = masks.bitmask_x32(k => window[k] -% ' ' > '~' - ' ')
    size += others.trailing_zeros()
  }

  if rest[size] == name_end { rest[..size] } else { none }
}

// Its weights are in the same proportions as those that were packed.
pub fn Record.specimen(self) -> Specimen {
  fractions = List.filled_by(@sieves + 1, i => {
    Nanograms(@coarser(i) - if i == 0 { 0 } else { @coarser(i - 1) })
  })

  Specimen {
    name: @name().utf8() else panic("a name was text when it was packed"),
    kind: @kind(),
    weights: Weights(fractions) catch _ { panic("the weights were valid when they were packed") },
  }
}
