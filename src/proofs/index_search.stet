// Why a search of the index may pass over a box.
part of index

spec fn Boxes.is_used(self, lane: Int) -> Bool {
  0 <= lane < lanes and @lows[0][lane] <= @highs[0][lane]
}

spec fn Boxes.is_box(self, lane: Int) -> Bool {
  0 <= lane < lanes and every d in 0..dimensions { @lows[d][lane] <= @highs[d][lane] }
}

spec fn Boxes.contains(self, lane: Int, outline: Outline) -> Bool {
  0 <= lane < lanes and every d in 0..dimensions { @lows[d][lane] <= outline[d] <= @highs[d][lane] }
}

spec fn Boxes.is_around(self, lane: Int, lows: Rows, highs: Rows) -> Bool {
  0 <= lane < lanes and every d in 0..dimensions {
    every k in 0..lanes {
      @lows[d][lane] <= lows[d][k] and highs[d][k] <= @highs[d][lane]
    }
  }
}

spec fn are_around(outer: [Boxes], inner: [Boxes]) -> Bool {
  outer.size == inner.size.ceil_div(lanes) and every i, boxes in inner {
    outer[i / lanes].is_around(i % lanes, boxes.lows, boxes.highs)
  }
}

spec fn Boxes.gap_in(self, lane: Int, outline: Outline, d: Int) -> Int {
  require 0 <= lane < lanes, 0 <= d < dimensions

  max(Int(@lows[d][lane]) - outline[d], 0) + max(Int(outline[d]) - @highs[d][lane], 0)
}

spec fn Boxes.gap_to(self, lane: Int, outline: Outline) -> Int {
  opaque

  claim 0 <= result <= 0xffff

  if lane < 0 or lane >= lanes { return 0xffff }
  min(
    @gap_in(lane, outline, 0)
      + @gap_in(lane, outline, 1)
      + @gap_in(lane, outline, 2)
      + @gap_in(lane, outline, 3)
      + @gap_in(lane, outline, 4),
    0xffff,
  )
}

// Each block has a box around its outlines, and there are no other boxes.
spec fn are_boxed(boxes: Boxes, blocks: [List<u16>]) -> Bool {
  opaque
  blocks.size <= lanes
    and (every k in blocks.size..lanes { not boxes.is_used(k) })
    and every k, block in blocks { boxes.is_box(k) and boxes.holds(k, block) }
}

spec fn Boxes.holds(self, lane: Int, block: [u16]) -> Bool {
  every k in 0..lanes {
    if entry_in(block, k) is some(entry) { @contains(lane, entry.outline) }
  }
}

spec fn are_bits_from(rest: u64, all: u64, from: Int) -> Bool {
  every k in 0..64 { has_bit(rest, k) == (k >= from and has_bit(all, k)) }
}

spec fn Shelf.is_in_ring(self, lane: Int, outline: Outline, ring: Ring) -> Bool {
  0 <= lane < @blocks.size and ring.inner <= @boxes.gap_to(lane, outline) <= ring.outer
}

// Which of its first `end` blocks have their boxes in the ring.
spec fn Shelf.found(self, outline: Outline, ring: Ring, end: Int) -> [Int] {
  if end <= 0 { return [] }
  earlier = @found(outline, ring, end - 1)
  if @is_in_ring(end - 1, outline, ring) { earlier + [@first_block + end - 1] } else { earlier }
}

spec fn Index.found_on(self, shelf: Int, outline: Outline, ring: Ring) -> [Int] {
  if 0 <= shelf < @shelves.size { @shelves[shelf].found(outline, ring, lanes) } else { [] }
}

spec fn Index.found_between(self, outline: Outline, ring: Ring, from: Int, to: Int) -> [Int] {
  decreases to - from

  if to <= from {
    []
  } else {
    @found_between(outline, ring, from, to - 1) + @found_on(to - 1, outline, ring)
  }
}

proof fn found_joins(index: Index, outline: Outline, ring: Ring, from: Int, middle: Int, to: Int) {
  require from <= middle <= to
  claim index.found_between(outline, ring, from, to)
    == index.found_between(outline, ring, from, middle)
      + index.found_between(outline, ring, middle, to)
  decreases to - middle

  if middle < to { found_joins(index, outline, ring, from, middle, to - 1) }
}

proof fn nothing_is_found(
  index: Index,
  outline: Outline,
  ring: Ring,
  first: Int,
  from: Int,
  to: Int,
) {
  require first <= from <= to
  require every shelf in from..to { index.found_on(shelf, outline, ring).size == 0 }
  claim index.found_between(outline, ring, first, to)
    == index.found_between(outline, ring, first, from)
  decreases to - from

  if from < to { nothing_is_found(index, outline, ring, first, from, to - 1) }
}

proof fn blocks_are_passed_over(shelf: Shelf, outline: Outline, ring: Ring, from: Int, to: Int) {
  require 0 <= from <= to
  require every lane in from..to { not shelf.is_in_ring(lane, outline, ring) }
  claim shelf.found(outline, ring, to) == shelf.found(outline, ring, from)
  decreases to - from

  if from < to { blocks_are_passed_over(shelf, outline, ring, from, to - 1) }
}

spec fn Boxes.is_near(self, lane: Int, outline: Outline, radius: Int) -> Bool {
  @is_box(lane) and @gap_to(lane, outline) <= radius
}

proof fn outer_box_is_nearer(outer: Boxes, lane: Int, inner: Boxes, outline: Outline, radius: Int) {
  require outer.is_around(lane, inner.lows, inner.highs), not outer.is_near(lane, outline, radius)
  claim every k in 0..lanes { not inner.is_near(k, outline, radius) }
}

proof fn shelf_is_passed_over(index: Index, outline: Outline, ring: Ring, number: Int) {
  require 0 <= number < index.shelves.size
  require not index.groups[number / lanes].is_near(number % lanes, outline, ring.outer)
  claim index.found_on(number, outline, ring).size == 0

  shelf = index.shelves[number]
  blocks_are_passed_over(shelf, outline, ring, 0, lanes)
}

proof fn shelves_are_passed_over(
  index: Index,
  outline: Outline,
  ring: Ring,
  group: Int,
  from: Int,
  to: Int,
) {
  require 0 <= group < index.groups.size, 0 <= from <= to <= lanes
  require every lane in from..to { not index.groups[group].is_near(lane, outline, ring.outer) }
  claim index.found_between(outline, ring, group * lanes, group * lanes + to)
    == index.found_between(outline, ring, group * lanes, group * lanes + from)

  prove every number in group * lanes + from..group * lanes + to {
    index.found_on(number, outline, ring).size == 0
  } by {
    if number < index.shelves.size { shelf_is_passed_over(index, outline, ring, number) }
  }

  nothing_is_found(index, outline, ring, group * lanes, group * lanes + from, group * lanes + to)
}

proof fn groups_are_passed_over(
  index: Index,
  outline: Outline,
  ring: Ring,
  top: Int,
  from: Int,
  to: Int,
) {
  require 0 <= top < index.top.size, 0 <= from <= to <= lanes
  require every lane in from..to { not index.top[top].is_near(lane, outline, ring.outer) }

  spec first = (top * lanes + from) * lanes
  spec end = (top * lanes + to) * lanes
  claim index.found_between(outline, ring, 0, end) == index.found_between(outline, ring, 0, first)

  prove every number in first..end { index.found_on(number, outline, ring).size == 0 } by {
    if number < index.shelves.size {
      group = number / lanes
      prove group / lanes == top and from <= group % lanes < to
      outer_box_is_nearer(index.top[top], group % lanes, index.groups[group], outline, ring.outer)
      shelf_is_passed_over(index, outline, ring, number)
    }
  }

  nothing_is_found(index, outline, ring, 0, first, end)
}

proof fn box_is_no_farther(
  boxes: Boxes,
  lane: Int,
  block: [u16],
  outline: Outline,
  entry: Entry,
  end: Int,
) {
  require boxes.holds(lane, block), times_in(block, entry, end) > 0
  claim boxes.gap_to(lane, outline) <= outlines.gap(outline, entry.outline)

  if entry_in(block, end - 1) != entry {
    box_is_no_farther(boxes, lane, block, outline, entry, end - 1)
  }
}

proof fn shelf_misses_nothing(
  index: Index,
  shelf: Shelf,
  outline: Outline,
  radius: u16,
  entry: Entry,
  end: Int,
) {
  require shelf.is_in(index.blocks, 0), end >= 0

  spec times = index.times(shelf.found(outline, Ring { inner: 0, outer: radius }, end), entry)
  spec all = times_among(shelf.blocks[..min(end, shelf.blocks.size)], entry)
  claim times <= all
  claim if outlines.gap(outline, entry.outline) <= radius { times == all }

  if end > 0 {
    shelf_misses_nothing(index, shelf, outline, radius, entry, end - 1)
    if end <= shelf.blocks.size {
      block = shelf.blocks[end - 1]
      prove index.numbers_of(shelf.first_block + end - 1) == block
      prove shelf.blocks[..end] == shelf.blocks[..end - 1] + [block]
      if times_in(block, entry, lanes) > 0 {
        box_is_no_farther(shelf.boxes, end - 1, block, outline, entry, lanes)
      }
    }
  }
}

proof fn shelves_miss_nothing(index: Index, outline: Outline, radius: u16, entry: Entry, end: Int) {
  require 0 <= end <= index.shelves.size

  spec times =
    index.times(index.found_between(outline, Ring { inner: 0, outer: radius }, 0, end), entry)
  spec all = index.shelves[..end].sum(shelf => times_among(shelf.blocks, entry))
  claim times <= all
  claim if outlines.gap(outline, entry.outline) <= radius { times == all }

  if end > 0 {
    shelves_miss_nothing(index, outline, radius, entry, end - 1)
    shelf_misses_nothing(index, index.shelves[end - 1], outline, radius, entry, lanes)
  }
}

proof fn shelf_adds_up(
  index: Index,
  shelf: Shelf,
  outline: Outline,
  disk: Ring,
  ring: Ring,
  entry: Entry,
  end: Int,
) {
  require disk.inner == 0, ring.inner == disk.outer + 1, disk.outer <= ring.outer
  claim index.times(shelf.found(outline, Ring { inner: 0, outer: ring.outer }, end), entry)
    == index.times(shelf.found(outline, disk, end), entry)
      + index.times(shelf.found(outline, ring, end), entry)

  if end > 0 {
    shelf_adds_up(index, shelf, outline, disk, ring, entry, end - 1)
  }
}

proof fn shelves_add_up(
  index: Index,
  outline: Outline,
  disk: Ring,
  ring: Ring,
  entry: Entry,
  end: Int,
) {
  require disk.inner == 0, ring.inner == disk.outer + 1, disk.outer <= ring.outer
  require 0 <= end <= index.shelves.size
  claim index.times(
    index.found_between(outline, Ring { inner: 0, outer: ring.outer }, 0, end),
    entry,
  )
    == index.times(index.found_between(outline, disk, 0, end), entry)
      + index.times(index.found_between(outline, ring, 0, end), entry)

  if end > 0 {
    shelves_add_up(index, outline, disk, ring, entry, end - 1)
    shelf_adds_up(index, index.shelves[end - 1], outline, disk, ring, entry, lanes)
  }
}
