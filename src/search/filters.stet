// What a reference has to pass before it's measured. Its outline always has to be in the ring.
// Where that leaves too many, its whole curve has to be in reach too. The filter changes no answer.
part of search

// Whole curves are kept for each of the index's blocks.
type Filter = outlines_alone | whole_curves(List<CurveBlock>)

spec fn Filter.blocks(self) -> [CurveBlock] {
  match self {
    :outlines_alone => []
    :whole_curves(blocks) => blocks
  }
}

fn Library.use_whole_curves(edit self) {
  claim identical(self, Library { ..old self, filter: @filter })

  @filter = :whole_curves(parallel.filled_by(@index.block_count(), block => @curves_of(block)))
}

fn Library.curves_of(self, block: Size) -> CurveBlock {
  claim are_curves_of(@references, @index, block, result)

  var found = CurveBlock(@widths.numbers.size), curve = List<Area>()
  for lane in 0..lanes {
    invariant every k in 0..lane { is_curve_of(@references, @index, block, found, k) }

    if @index.block(block).address(lane) is some(reference) {
      curve_blocks.fill_curve(edit curve, @sheet.record(reference), @widths.numbers)
      found.put(lane, curve)
    }
  }

  found
}

// After this many blocks their candidates are measured, which may narrow the ring for the rest.
inline fn Filter.blocks_per_step(self) -> Size {
  match self {
    :outlines_alone => most_blocks_per_step
    // They let through all that beat the last place, so it pays to update that more often.
    :whole_curves(_) => 8
  }
}

// Puts as much of a sample's curve in `curve` as `Search.narrow` will need.
inline fn Filter.read_sample(self, edit curve: List<Area>, sample: Record, widths: Widths) {
  match self {
    :outlines_alone => {}
    :whole_curves(_) => curve_blocks.fill_curve(edit curve, sample, widths.numbers)
  }
}

// Drops the lanes that don't pass the library's filter. It moves the hits that have any left to the
// front, and returns how many do.
inline fn Search.narrow(self, edit hits: [Hit], library: Library) -> Size {
  match library.filter {
    :outlines_alone => hits.size
    :whole_curves(blocks) => @keep_near(edit hits, blocks, proof_only(library))
  }
}

// As `narrow`, for the lanes whose whole curves are farther off than the last place.
simd fn Search.keep_near(
  self,
  edit hits: [Hit],
  curves: [CurveBlock],
  library: ProofOnly<Library>,
) -> Size {
  proved require curves == library.filter.blocks()
  claim result <= hits.size and every hit in hits[..result] { hit.bits != 0 }
  claim @are_narrowed(library, hits[..result], old hits)

  var kept: Size = 0
  for i in 0..hits.size {
    invariant kept <= i and hits[i..] == (old hits)[i..]
    invariant @are_narrowed(library, hits[..kept], (old hits)[..i])

    spec earlier = hits[..kept]
    Hit { block, bits } = hits[i]
    near = curves[block].lanes_within(@curve, u32(@last_place.distance))
    hit = Hit { block, bits: bits & near }
    hits[kept] = hit
    kept += Int(hit.bits != 0)
    prove if @has_curve() { @are_narrowed(library, hits[..kept], (old hits)[..i + 1]) } by {
      one_more_is_narrowed(self, library, earlier, old hits, i, near)
    }
  }

  kept
}
