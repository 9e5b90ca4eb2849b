// The fast ranking. It compares a sample with a block of 32 references at once, one in each vector
// lane, and skips the blocks that can't hold a match.
//
// A curve's total area measures its mean grain size, and two curves are never closer than their
// totals are. So the references are sorted by total, and a search works outward from the sample's
// until the totals alone are too far away.
import masks
import ./curves { Curve }
import ./ranking { Count, Match }

const lanes = 32

// One number for each of a block's references. It fills four AVX2 registers.
type Row = [i32; lanes]

// `members` has each lane's position among the references, and `rows` has a row of areas for each
// sieve. The last block may have fewer members than lanes, and its spare lanes hold zeros.
// The members' totals run from `lowest` to `highest`.
type Block { members: List<Size>, rows: List<Row>, lowest: Int, highest: Int }

// Returns a ranking for each sample.
pub fn rank_all(references: [Curve], samples: [Curve], count: Count) -> List<List<Match>> {
  require ranking.share_sieves(references, samples)
  tested claim same as ranking.rank_all

  blocks = pack(references)
  samples.map(sample => closest(blocks, sample, count))
}

fn pack(references: [Curve]) -> List<Block> {
  totals = references.map(curve => curve.areas.sum())
  var order = List.filled_by(references.size, i => Size(i))
  order.sort_by_int(reference => totals[reference])
  order.chunks(lanes).map(members => Block.new(references, totals, members))
}

fn Block.new(references: [Curve], totals: [Int], members: [Size]) -> Block {
  require 1 <= members.size <= lanes

  var rows = List.filled(references[members[0]].areas.size, [i32(0); lanes])
  for lane, member in members {
    for sieve, area in references[member].areas { rows[sieve][lane] = i32(area) }
  }

  Block { members, rows, lowest: totals[members[0]], highest: totals[members[members.size - 1]] }
}

// No member is closer than this to a sample with that total.
fn Block.least_distance(self, total: Int) -> Int { max(@lowest - total, total - @highest) }

fn closest(blocks: [Block], sample: Curve, count: Count) -> List<Match> {
  areas = sample.areas.map(area => i32(area))
  total = sample.areas.sum()
  var best = Best { count }

  // The blocks in low..high have been searched. Each pass adds the nearer neighbor of that range.
  var low = blocks.partition_point(block => block.highest < total), high = low
  while low > 0 or high < blocks.size {
    goes_down = high == blocks.size
      or (low > 0 and blocks[low - 1].least_distance(total) < blocks[high].least_distance(total))
    block = blocks[if goes_down { low - 1 } else { high }]
    if block.least_distance(total) > best.limit { break }
    block.offer_to(edit best, areas)
    if goes_down { low -= 1 } else { high += 1 }
  }

  best.into_ranking()
}

fn Block.offer_to(self, edit best: Best, sample: [i32]) {
  var distances = [i32(0); lanes]
  var near = u64(measure(@rows, sample, best.limit, edit distances))
  while near != 0 {
    lane = masks.first_set_bit(near)
    if lane >= @members.size { break }
    best.offer(Match { reference: @members[lane], distance: distances[lane] })
    near = masks.clear_first_set_bit(near)
  }
}

// Works out each lane's distance, and returns a bit for each lane that's within `limit`.
//
// A curve's areas add up to at most `max_span`, and an i32 holds twice that many times over. So
// nothing here wraps, and the wrapping operators only save a test in each lane.
simd fn measure(rows: [Row], sample: [i32], limit: i32, edit distances: Row) -> u32 {
  require rows.size == sample.size

  var sums = [i32(0); lanes]
  for sieve, area in sample {
    for lane in 0..lanes {
      other = rows[sieve][lane]
      sums[lane] = sums[lane] +% (max(area, other) -% min(area, other))
    }
  }

  distances = sums
  masks.bitmask_x32(lane => sums[lane] <= limit)
}

// The best `count` matches so far, with the worst of them on top of the heap. A reference that's
// farther than `limit` can't join them, but one at exactly that distance may win a tie.
type Best { count: Count, kept: Heap<Match> = Heap.of([], is_worse), limit: i32 = i32.max_value() }

fn is_worse(a: Match, b: Match) -> Bool { (a.distance, a.reference) > (b.distance, b.reference) }

fn Best.offer(edit self, found: Match) {
  if @kept.size < @count {
    @kept.push(found, is_worse)
  } else if is_worse(@worst(), found) {
    @kept.replace_first(found, is_worse)
  }

  if @kept.size == @count { @limit = i32(@worst().distance) }
}

fn Best.worst(self) -> Match {
  @kept.peek() else panic("it's only asked once the heap is full")
}

fn Best.into_ranking(take self) -> List<Match> {
  var matches = (take @kept).into_list()
  matches.sort_with((a, b) => is_worse(b, a))
  matches
}
