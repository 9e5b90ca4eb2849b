// How a search turns what its blocks have in the ring into candidates.
part of search

// No filter takes more in one step.
const most_blocks_per_step = 64

// A block's number, and a bit for some of its lanes.
data Hit { block: Size, bits: u32 }

// Makes candidates of what the next few blocks have in the ring, and starts to fetch their records.
// The processor can't predict which blocks and lanes those are, so neither stage branches on it.
simd fn Search.gather(edit self, library: Library) {
  claim identical(self, Search { ..old self, gathered: @gathered, candidates: @candidates })
  claim if (old self).is_on_track(library) { @is_on_track(library) }

  var hits = [Hit { block: 0, bits: 0 }; most_blocks_per_step]
  end = min(@gathered + library.filter.blocks_per_step(), @blocks.size)
  var count = @find_hits(end, edit hits, proof_only(library.index))
  spec found = hits[..count]
  count = @narrow(edit hits[..count], library)
  spec kept = hits[..count]
  library.add_candidates(edit hits[..count], edit @candidates)
  @gathered = end
  prove if (old self).is_on_track(library) { @is_on_track(library) } by {
    gathering_keeps_track(old self, self, library, found, kept)
  }
}

// Puts a hit in `hits` for each block in `gathered..end` that has something in the ring, and
// returns how many do.
inline fn Search.find_hits(
  self,
  end: Size,
  edit hits: [Hit; most_blocks_per_step],
  index: ProofOnly<Index>,
) -> Size {
  proved require end <= @blocks.size
  claim result <= most_blocks_per_step and every hit in hits[..result] { hit.bits != 0 }
  claim if are_gaps(index, @outline, @blocks, @gaps) and @gathered <= end {
    @are_hits(index, hits[..result], end)
  }

  var count: Size = 0
  for i in @gathered..end {
    invariant if are_gaps(index, @outline, @blocks, @gaps) and @gathered <= end {
      @are_hits(index, hits[..count], i)
    }

    spec earlier = hits[..count]
    hit = Hit { block: @blocks[i], bits: @ring.lanes_in(@gaps[i]) }
    hits[count] = hit
    count += Int(hit.bits != 0)
    prove if are_gaps(index, @outline, @blocks, @gaps) {
      @are_hits(index, hits[..count], i + 1)
    } by {
      one_more_hit(self, index, earlier, hit, i)
    }
  }

  count
}

// Adds a candidate for each lane of each hit, unless it's a spare one.
inline fn Library.add_candidates(self, edit hits: [Hit], edit candidates: List<Match>) {
  proved require every hit in hits { hit.bits != 0 }
  claim addresses_of(candidates)
    == addresses_of(old candidates) + entries_hit(@index, old hits).map(entry => entry.address())

  var at: Size = 0
  spec var taken: List<Entry> = []
  while at < hits.size {
    invariant at <= hits.size and every hit in hits[at..] { hit.bits != 0 }
    invariant addresses_of(candidates)
      == addresses_of(old candidates) + taken.map(entry => entry.address())
    invariant entries_hit(@index, old hits) == taken + entries_hit(@index, hits[at..])

    spec before = hits[at..]
    Hit { block, bits } = hits[at]
    lane = bits.trailing_zeros()
    rest = bits & (bits -% 1)
    hits[at].bits = rest
    at += Int(rest == 0)
    prove hits[at..]
      == if rest == 0 { before[1..] } else { [Hit { block, bits: rest }] + before[1..] }
    proof first_lane_is_taken(@index, before, lane, rest)
    spec taken += entry_as_list(@index, block, lane)
    if @index.block(block).address(lane) is some(reference) {
      @sheet.record(reference).prefetch()
      candidates.push(Match { reference, distance: 0 })
    }
  }
}
