import arrays
import random
import ./packed { Page }
import ./sieves { Stack }

// The index reads no records, so these pages have none.
test "every outline within the radius is in a cell that's visited, just once" (seed: Int) {
  var rng = random.new(seed)
  largest = 1 << rng.below(14)
  pages = List.filled_by(1 + rng.below(3), _ => Page {
    entries: List.filled_by(rng.below(50), at => Entry {
      outline: arrays.map([0; dimensions], _ => u16(rng.below(largest))),
      at: u32(at),
    }),
  })

  var sheet = PackedSheet { stack: Stack([1]), pages }
  index = Index(edit sheet, rng.below(8))
  (middle, radius) = (rng.below(largest), rng.below(3 * largest))
  var found = List<Address>()
  index.each_cell_within(in_every_lane([u16(middle); dimensions]), u16(radius), cell => {
    for i in 0..cell.count {
      found.push(index.blocks[cell.first_block + i / lanes].address(i % lanes))
    }
  })

  expect Set.of(found).size == found.size
  for number, page in pages {
    for entry in page.entries {
      if entry.outline.sum(area => (area - middle).abs()) <= radius {
        expect found.has(packed.address(u16(number), entry.at))
      }
    }
  }
}
