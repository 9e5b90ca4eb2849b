// A sheet in little memory: about 60 bytes for a specimen on 20 sieves.
//
// Each specimen is one record, which has:
// - a byte with its kind in the high half, and in the low half the size of each weight: 2, 4 or 8
// - the weight that's coarser than each sieve, and then the total, in any one unit
// - its name, and then `name_end`
//
// A record doesn't say what its unit is, since only proportions count.
import masks
import ./curves { Curve, Nanograms, Weights }
import ./outlines { Outline, Outliner }
import ./sheets { Kind, Sheet, Specimen }
import ./sieves { Span, Stack }

// No UTF-8 text has this byte.
pub const name_end: u8 = 0xff

// A page ends with this many spare bytes, so that a vector can be read from anywhere in a record.
pub const padding = 64

// A sheet is split into pages well before a record's offset would outgrow a u32.
pub const page_size = 1 << 30

// A record's page and its offset there, as one number. They're in the order of the file.
pub type Address = Size

pub inline fn address(page: u16, at: u32) -> Address { (Int(page) << 32) + Int(at) }

// `at` is the offset of a record in its page.
pub data Entry { outline: Outline, page: u16, at: u32 }

pub const blank_entry = Entry { outline: [0; outlines.dimensions], page: 0, at: 0 }

pub inline fn Entry.address(self) -> Address { address(@page, @at) }

// Some consecutive specimens, with an entry for each.
pub data Page { number: u16, records: List<u8> = [], entries: List<Entry> = [] }

pub data PackedSheet { stack: Stack, pages: List<Page> }

pub fn PackedSheet.new(sheet: Sheet, full_size: Size = page_size) -> PackedSheet {
  tested claim result.is_sound()

  outliner = Outliner(sheet.stack)
  var pages = List<Page>(), page = Page { number: 0 }
  for specimen in sheet.specimens {
    if page.records.size > full_size {
      next = Page { number: page.number + 1 }
      pages.push(replace(edit page, next).finished())
    }

    page.add(specimen, outliner)
  }

  pages.push(page.finished())
  PackedSheet { stack: sheet.stack, pages }
}

// By the number in the high half of a record's first byte.
pub const kinds: [Kind?; 3] = [none, :beach, :riverbed]

pub inline fn first_byte(kind: Kind?, weight_size: u8) -> u8 {
  match kind {
    none => weight_size
    some(:beach) => 0x10 | weight_size
    some(:riverbed) => 0x20 | weight_size
  }
}

pub fn Page.add(edit self, specimen: Specimen, outliner: Outliner) {
  unit = largest_unit(specimen.weights)
  total = specimen.weights.total / unit
  size: u8 = if total <= u16.max_value() { 2 } else if total <= u32.max_value() { 4 } else { 8 }

  @entries.push(Entry {
    outline: outliner.outline(specimen.weights.fractions),
    page: @number,
    at: u32(@records.size),
  })

  @records.push(first_byte(specimen.kind, size))
  var coarser = 0
  for fraction in specimen.weights.fractions {
    coarser += fraction / unit
    match size {
      2 => @records.put_le16(u16(coarser))
      4 => @records.put_le32(u32(coarser))
      else => @records.put_le64(u64(coarser))
    }
  }

  @records.extend(specimen.name)
  @records.push(name_end)
}

// The largest power of ten that divides every fraction.
fn largest_unit(weights: Weights) -> Int {
  var unit = 1_000_000_000_000_000_000
  for fraction in weights.fractions {
    while fraction % unit != 0 { unit /= 10 }
  }

  unit
}

pub fn Page.finished(take self) -> Page {
  @records.grow_by(padding, 0)
  self
}

// In the order of the file.
pub spec fn PackedSheet.entries(self) -> [Entry] { @pages.flat_map(page => page.entries) }

pub fn PackedSheet.count(self) -> Size {
  claim result == @entries().size

  @pages.sum(page => page.entries.size)
}

pub fn PackedSheet.addresses(self) -> List<Address> {
  claim result == @entries().map(entry => entry.address())

  var addresses = List<Address>()
  addresses.reserve(@count())
  for number, page in @pages {
    spec earlier = @pages[..number].flat_map(each => each.entries)

    invariant addresses == earlier.map(entry => entry.address())

    for i, entry in page.entries {
      invariant addresses == (earlier + page.entries[..i]).map(each => each.address())

      addresses.push(entry.address())
    }
  }

  addresses
}

// Returns each page's entries, and keeps only the records.
pub fn PackedSheet.take_entries(edit self) -> List<List<Entry>> {
  claim result.flat_map(page => page) == (old self).entries()
  claim @stack == old @stack
  claim every at: Address { @record_at(at) == (old self).record_at(at) }

  var taken = List<List<Entry>>()
  for i, edit page in @pages {
    invariant taken.flat_map(entries => entries) == (old @pages)[..i].flat_map(each => each.entries)

    taken.push(page.entries.take())
  }

  prove every i, page in @pages { page.records == (old @pages)[i].records }
  taken
}

pub fn PackedSheet.keep_named(edit self, name: Str) {
  sieves = @stack.sieves.size
  for edit page in @pages {
    page.entries.retain(entry => {
      Record { bytes: page.records[entry.at..], sieves }.name() == name.bytes
    })
  }
}

// `bytes` runs from the record's start to the end of its page.
pub data Record { bytes: [u8], sieves: Size }

pub inline fn PackedSheet.record(self, address: Address) -> Record {
  claim result == @record_at(address)

  Record {
    bytes: @pages[address >> 32].records[address & 0xffff_ffff..],
    sieves: @stack.sieves.size,
  }
}

// The same for proofs, where it has no bytes if there's no such address.
pub spec fn PackedSheet.record_at(self, address: Address) -> Record {
  opaque

  claim result.sieves == @stack.sieves.size

  (page, at) = (address >> 32, address & 0xffff_ffff)
  is_inside = page < @pages.size and at <= @pages[page].records.size
  Record {
    bytes: if is_inside { @pages[page].records[at..] } else { [] },
    sieves: @stack.sieves.size,
  }
}

pub spec fn PackedSheet.areas_at(self, address: Address) -> [Int] {
  @record_at(address).areas(@stack.widths())
}

// Whether an entry leads to a record with a curve, and has the outline of that curve.
pub spec fn PackedSheet.is_right(self, entry: Entry) -> Bool {
  entry.at < u32.max_value()
    and @record_at(entry.address()).has_shares()
    and outlines.is_close(@stack.widths(), entry.outline, @areas_at(entry.address()))
}

// This is all that the search takes for granted about a sheet.
pub spec fn PackedSheet.is_sound(self) -> Bool {
  opaque
  entries = @entries()
  (every entry in entries { @is_right(entry) })
    and every i in 1..entries.size { entries[i - 1].address() < entries[i].address() }
}

// Whether these are its specimens' curves, in order.
pub spec fn PackedSheet.has_curves(self, curves: [Curve]) -> Bool {
  entries = @entries()
  entries.size == curves.size
    and every i, entry in entries { @areas_at(entry.address()) == curves[i].areas }
}

// Starts to fetch the record from memory. Most records lie across two cache lines.
pub inline fn Record.prefetch(self) {
  @bytes.prefetch(0)
  @bytes.prefetch(2 * @sieves + 2)
}

pub inline fn Record.weight_size(self) -> Size { @bytes[0] & 0xf }

pub inline fn Record.kind_number(self) -> Size { @bytes[0] >> 4 }

pub inline fn Record.kind(self) -> Kind? { kinds[@kind_number()] }

// The weight that's coarser than a sieve. One past the last sieve, it's the total.
pub inline fn Record.coarser(self, sieve: Size) -> Int {
  claim result == @weight(sieve)

  match @weight_size() {
    2 => @bytes.load_le16(1 + 2 * sieve)
    4 => @bytes.load_le32(1 + 4 * sieve)
    else => Int(@bytes.load_le64(1 + 8 * sieve))
  }
}

// The same for proofs, where it's 0 outside the page.
pub spec fn Record.weight(self, sieve: Int) -> Int {
  opaque
  if @bytes.size == 0 or sieve < 0 { return 0 }
  match @bytes[0] & 0xf {
    2 => if 3 + 2 * sieve <= @bytes.size { Int(@bytes.load_le16(1 + 2 * sieve)) } else { 0 }
    4 => if 5 + 4 * sieve <= @bytes.size { Int(@bytes.load_le32(1 + 4 * sieve)) } else { 0 }
    else => if 9 + 8 * sieve <= @bytes.size { Int(@bytes.load_le64(1 + 8 * sieve)) } else { 0 }
  }
}

// It has some sand, and no more than all of it is coarser than any sieve.
pub spec fn Record.has_shares(self) -> Bool {
  @weight(@sieves) > 0 and every i in 0..@sieves { 0 <= @weight(i) <= @weight(@sieves) }
}

// The areas of its curve, on sieves of these widths.
pub spec fn Record.areas(self, widths: [Span]) -> [Int] {
  opaque

  claim result.size == widths.size
  claim if @has_shares() and widths.size == @sieves {
    every i in 0..widths.size { result[i] == @weight(i) * widths[i] / @weight(@sieves) }
  }

  claim every i in 0..widths.size { 0 <= result[i] <= widths[i] }

  if not @has_shares() or widths.size != @sieves { return widths.map(_ => 0) }
  range_list(0, widths.size).map(i => @weight(i) * widths[i] / @weight(@sieves))
}

inline fn Record.after_weights(self) -> [u8] { @bytes[1 + @weight_size() * (@sieves + 1)..] }

pub fn Record.name(self) -> [u8] { @after_weights().cut(name_end).0 }

// Returns the name, if it's all printable ASCII.
pub inline fn Record.printable_name(self) -> [u8]? {
  rest = @after_weights()
  var size: Size = 0, others = u32(0)
  while others == 0 {
    window = rest[size..size + 32]
    others = masks.bitmask_x32(k => window[k] -% ' ' > '~' - ' ')
    size += others.trailing_zeros()
  }

  if rest[size] == name_end { rest[..size] } else { none }
}

// Its weights are in the same proportions as those that were packed.
pub fn Record.specimen(self) -> Specimen {
  fractions = List.filled_by(@sieves + 1, i => {
    Nanograms(@coarser(i) - if i == 0 { 0 } else { @coarser(i - 1) })
  })

  Specimen {
    name: @name().utf8() else panic("a name was text when it was packed"),
    kind: @kind(),
    weights: Weights(fractions) catch _ { panic("the weights were valid when they were packed") },
  }
}
