import random { Rng }
import ./packed { Page }

fn random_outline(edit rng: Rng, largest: Int) -> Outline {
  var outline = [u16(0); dimensions]
  for edit area in outline { area = u16(rng.below(largest)) }
  outline
}

// The index reads no records, so these pages have none.
fn random_pages(edit rng: Rng, sizes: [Int], largest: Int) -> List<Page> {
  List.filled_by(sizes.size, number => Page {
    number: u16(number),
    entries: List.filled_by(sizes[number], i => Entry {
      outline: random_outline(edit rng, largest),
      page: u16(number),
      at: u32(70_001 * i),
    }),
  })
}

// Two rings, one around the other, have to find each outline within `radius` once, with its gap.
fn expect_all_found(pages: List<Page>, depth: Depth, middle: u16, radius: u16) {
  var blocks = List<Size>()
  index = Index(pages.map(page => page.entries), depth)
  sample = in_every_lane([middle; dimensions])
  index.find_blocks(sample, Ring { inner: 0, outer: radius / 2 }, edit blocks)
  index.find_blocks(sample, Ring { inner: radius / 2 + 1, outer: radius }, edit blocks)

  var found = List<(Address, Int)>(), expected = List<(Address, Int)>()
  for block in blocks {
    for lane, gap in index.block(block).gaps(sample) {
      if gap <= radius and index.block(block).address(lane) is some(at) { found.push((at, gap)) }
    }
  }

  for entry in pages.flat_map(page => page.entries) {
    gap = entry.outline.sum(area => (Int(area) - middle).abs())
    if gap <= radius { expected.push((entry.address(), gap)) }
  }

  expect found.sorted() == expected
}

test "every outline within the radius is found, just once" (seed: Int) {
  var rng = random.new(seed)
  largest = 1 << rng.below(14)
  sizes = List.filled_by(1 + rng.below(3), _ => rng.below(50))
  pages = random_pages(edit rng, sizes, largest)
  expect_all_found(pages, rng.below(8), u16(rng.below(largest)), u16(rng.below(3 * largest)))
}

test "so it is with more than one batch, and with cells of several shelves" {
  var rng = random.new(1)
  expect_all_found(random_pages(edit rng, [batch_size + 1, 5], 1000), 2, 500, 600)
}

test "the last cell of the deepest partition can be asked for its nearest block" {
  var rng = random.new(1)
  index = Index([random_pages(edit rng, [1], 9)[0].entries], partition.max_depth)
  expect index.nearest_block(Cell.max_value(), in_every_lane([0; dimensions])) is none
}
