// A Huffman-shaped wavelet tree, whose bits are stored a segment of sixteen items at a time.
//
// Each fork has one bit for every item that passes through it, in order, which says the side that
// the item takes. Counting the ones before a position turns it into a position on either side. The
// whole sequence has one shape, but a segment keeps its own part of every fork's bits, end to end
// in one word. So counting in it reads that word, and takes two `count_ones` for each fork.
//
// A fork at which all of a segment's items take the same side needs no bits there. Which forks are
// left depends only on which symbols the segment has, so segments share a *plan* that lists them.
//
// A walk keeps the branches that it has reached in numbered *lanes*, starting with the root in lane
// 0. The plan's fork n leaves its side 0 in the lane that it was in, and puts its side 1 in lane
// n + 1. In the end each lane is a leaf. The items, stably sorted by lane, are in *leaf order*.
part layout, planting, proofs/counting, proofs/recipes, proofs/writing

import ./huffman { Link, Shape, Symbol }

pub const segment_size = 16

// Only the symbols below this are in plans, so the commonest should be numbered first.
pub const common_symbols = 64

const planned_leaves = 7
const word_bits = 48

pub type Position = Int where 0 <= it <= segment_size

// The low 16 bits number the segment's plan, and the others are its forks' bits. A segment that has
// too many bits or leaves, or an uncommon symbol, is *spilled*. It has plan 0, and the other bits
// say where it starts in `Tree.spills`.
pub type Segment = u64

type Common = u8 where it < common_symbols

// Eight times a lane's number, since a walk keeps each lane in one byte of a word.
type LaneShift = u8 where it < 64 and it % 8 == 0

// `shifts` has the lane that each fork splits. Forks that aren't needed find no ones, and so leave
// their lanes empty.
type Plan { symbols: [Common; planned_leaves], shifts: [LaneShift; planned_leaves - 1] }
  where shifts[0] == 0

// A spilled segment has one of these for each lane, with the bits of the fork that fills it from
// lane `source`. No fork fills lane 0, so its `source` is the segment's last lane.
type Spill { symbol: Symbol, bits: u16, source: Lane }

type Lane = u8 where it < segment_size

pub type Tree {
  plans: List<Plan>,
  spills: List<Spill>,
  // How many symbols there are.
  pub readonly alphabet: ProofOnly<Size>,
}
  claim @plans.size > 0
  claim every plan in @plans {
    every symbol in plan.symbols { symbol < @alphabet }
  }
  claim every spill in @spills { spill.symbol < @alphabet }

// What each symbol adds to a sum. There are at least `common_symbols`.
pub type Weights = List<u64> where it.size >= common_symbols

// The items of a segment that come before a position. For each lane, a byte of `sizes` has all of
// its items, and a byte of `counts` has those before the position. Neither is used if it's spilled.
pub type Prefix { segment: Segment, position: Position, sizes: u64, counts: u64 }

pub spec fn Tree.is_prefix(self, prefix: Prefix, segment: Segment, position: Int) -> Bool {
  opaque

  prefix.segment == segment
    and prefix.position == position
    and @has(segment)
    and (plan_number(segment) == 0
      or has_counts(prefix.sizes, @layout(segment), planned_leaves - 1, segment_size)
        and has_counts(prefix.counts, @layout(segment), planned_leaves - 1, position))
}

// Whether a word is a sum that has wrapped.
pub spec fn wraps_to(sum: Int, word: u64) -> Bool { (word - sum) % (1 << 64) == 0 }

internal inline fn Tree.prefix(self, segment: Segment, position: Position) -> Prefix {
  proved require @has(segment)
  claim never panics
  claim @is_prefix(result, segment, position)

  plan = @plans[plan_number(segment)]
  var bits = segment >> 16, sizes = u64(segment_size), counts = u64(position)
  spec layout = plan.layout(bits)
  for fork in 0..planned_leaves - 1 {
    invariant bits == layout.bits(fork)
    invariant has_counts(sizes, layout, fork, segment_size)
      and has_counts(counts, layout, fork, position)

    shift = if fork == 0 { 0 } else { Int(plan.shifts[fork]) }
    size = lane_at(sizes, shift)
    counts = split(counts, shift, fork, ones_below(bits, lane_at(counts, shift)))
    sizes = split(sizes, shift, fork, ones_below(bits, size))
    bits >>= size
  }

  Prefix { segment, position, sizes, counts }
}

inline fn plan_number(segment: Segment) -> Size { Int(segment & 0xffff) }

// A lane holds at most 16, so six bits of its byte are all of it.
inline fn lane_at(lanes: u64, shift: Int) -> Int {
  require 0 <= shift < 64
  claim if shift % 8 == 0 and byte_at(lanes, shift / 8) < 64 { result == byte_at(lanes, shift / 8) }

  Int((lanes >> shift) & 63)
}

// Moves the items that take a fork's side 1 out of the lane at `shift`, and into the fork's own.
inline fn split(lanes: u64, shift: Int, fork: Int, ones: u64) -> u64 {
  require 0 <= shift < 64, 0 <= fork < planned_leaves
  claim if shift % 8 == 0 and ones <= byte_at(lanes, shift / 8) and byte_at(lanes, fork + 1) == 0 {
    every lane in 0..8 {
      byte_at(result, lane)
        == if lane == fork + 1 {
          Int(ones)
        } else {
          byte_at(lanes, lane) - if 8 * lane == shift { Int(ones) } else { 0 }
        }
    }
  }

  filled = lanes | (ones <<% (8 * fork + 8))
  proof if ones <= 255 and byte_at(lanes, fork + 1) == 0 { fills_byte(lanes, fork + 1, ones) }
  proof if ones <= byte_at(filled, shift / 8) { takes_from_byte(filled, shift / 8, ones) }
  filled -% (ones <<% shift)
}

inline fn ones_below(bits: u64, count: Int) -> u64 {
  require 0 <= count < 64
  claim result == rank(bits, count)

  proof ones_below_is_rank(bits, count)
  u64((bits & ((u64(1) << count) - 1)).count_ones())
}

// The sum of the weights of a prefix's items. It wraps, so that weights can be packed counters.
internal inline fn Tree.sum(self, prefix: Prefix, weights: Weights) -> u64 {
  spec layout = @layout(prefix.segment)
  proved require @is_prefix(prefix, prefix.segment, prefix.position) and @alphabet <= weights.size
  claim never panics
  claim wraps_to(layout.sum(weights, 0xffff, prefix.position), result)

  if plan_number(prefix.segment) == 0 {
    return @spilled_sum(prefix.segment, prefix.position, weights, 0xffff)
  }

  plan = @plans[plan_number(prefix.segment)]
  var sum = u64(0)
  for lane in 0..planned_leaves {
    invariant wraps_to(layout.lanes_sum(lane, weights, 0xffff, prefix.position), sum)

    proof all_are_flagged(layout, lane, prefix.position)
    sum = add_times(sum, weights[plan.symbols[lane]], u64(lane_at(prefix.counts, 8 * lane)))
  }

  proof lanes_make_the_sum(layout, weights, 0xffff, prefix.position)
  sum
}

// The same sum, over just the items whose flag is set. The flags are in leaf order.
internal inline fn Tree.flagged_sum(self, prefix: Prefix, weights: Weights, flags: u16) -> u64 {
  spec layout = @layout(prefix.segment)
  proved require @is_prefix(prefix, prefix.segment, prefix.position) and @alphabet <= weights.size
  claim never panics
  claim wraps_to(layout.sum(weights, flags, prefix.position), result)

  if plan_number(prefix.segment) == 0 {
    return @spilled_sum(prefix.segment, prefix.position, weights, flags)
  }

  plan = @plans[plan_number(prefix.segment)]
  var sum = u64(0), later_flags = u64(flags)
  for lane in 0..planned_leaves {
    invariant wraps_to(layout.lanes_sum(lane, weights, flags, prefix.position), sum)

    invariant are_later_flags(later_flags, flags, layout, lane)

    proof flags_move_on(later_flags, flags, layout, lane, prefix.position)

    count = ones_below(later_flags, lane_at(prefix.counts, 8 * lane))
    sum = add_times(sum, weights[plan.symbols[lane]], count)
    later_flags >>= lane_at(prefix.sizes, 8 * lane)
  }

  proof lanes_make_the_sum(layout, weights, flags, prefix.position)
  sum
}

inline fn add_times(sum: u64, weight: u64, count: u64) -> u64 {
  claim wraps_to(sum + weight * count, result)

  sum +% weight *% count
}

simd fn Tree.spilled_sum(
  self,
  segment: Segment,
  position: Position,
  weights: Weights,
  flags: u16,
) -> u64 {
  spec layout = @layout(segment)
  proved require @has(segment) and plan_number(segment) == 0 and @alphabet <= weights.size
  claim never panics
  claim wraps_to(layout.sum(weights, flags, position), result)

  var sum = u64(0)
  @each_count(segment, position, flags, (lane, symbol, count) => {
    invariant wraps_to(layout.lanes_sum(lane, weights, flags, position), sum)

    sum = add_times(sum, weights[symbol], u64(count))
  })

  proof lanes_make_the_sum(layout, weights, flags, position)
  sum
}

// Visits the lanes in order, with each one's symbol and its flagged items before the position.
internal inline fn Tree.each_count(
  self,
  segment: Segment,
  position: Position,
  flags: u16,
  visit: fn(Int, Symbol, Size),
) {
  proved require @has(segment)

  spec layout = @layout(segment)
  var later_flags = u64(flags)
  @each_leaf(segment, position, (lane, symbol, size, count) => {
    invariant are_later_flags(later_flags, flags, layout, lane)

    proof flags_move_on(later_flags, flags, layout, lane, position)
    visit(lane, symbol, Int(ones_below(later_flags, count)))
    later_flags >>= size
  })
}

// Visits the lanes in order, with each one's symbol, its size and its count before the position.
inline fn Tree.each_leaf(
  self,
  segment: Segment,
  position: Position,
  visit: fn(Int, Symbol, Int, Int),
) {
  proved require @has(segment)

  if plan_number(segment) != 0 {
    prefix = @prefix(segment, position)
    for lane, symbol in @plans[plan_number(segment)].symbols {
      visit(lane, symbol, lane_at(prefix.sizes, 8 * lane), lane_at(prefix.counts, 8 * lane))
    }

    return
  }

  spills = @spills_of(segment)
  (sizes, counts) = count_spilled(spills, position)
  for lane, spill in spills { visit(lane, spill.symbol, sizes[lane], counts[lane]) }
}

fn Tree.spills_of(self, segment: Segment) -> [Spill] {
  proved require @has(segment) and plan_number(segment) == 0
  claim never panics
  claim every spill in result { spill.symbol < @alphabet }
  claim 0 < result.size <= segment_size
  claim if plan_number(segment) == 0 { @layout(segment) == spilled_layout(result) }

  first = Int(segment >> 16)
  @spills[first..first + @spills[first].source + 1]
}

// The size of each of a spilled segment's lanes, and its count before a position.
inline fn count_spilled(
  spills: [Spill],
  position: Position,
) -> ([u32; segment_size], [u32; segment_size]) {
  require 0 < spills.size <= segment_size
  spec layout = spilled_layout(spills)
  claim never panics
  claim are_counts(result.0, layout, spills.size - 1, segment_size)
  claim are_counts(result.1, layout, spills.size - 1, position)

  var sizes = [u32(0); segment_size], counts = [u32(0); segment_size]
  sizes[0] = segment_size
  counts[0] = u32(position)
  for lane in 1..spills.size {
    invariant are_counts(sizes, layout, lane - 1, segment_size)

    Spill { bits, source, .. } = spills[lane]
    sizes[lane] = u32(ones_below(bits, sizes[source]))
    counts[lane] = u32(ones_below(bits, counts[source]))
    sizes[source] -= sizes[lane]
    counts[source] -= counts[lane]
  }

  (sizes, counts)
}

// Returns the symbol of one of a segment's items, and its place in leaf order.
internal inline fn Tree.get(self, segment: Segment, index: Position) -> (Symbol, Int) {
  require index < segment_size
  spec layout = @layout(segment)
  proved require @has(segment)
  claim never panics
  claim result.0 == layout.item(index) and result.1 == layout.place(index)

  if plan_number(segment) == 0 { return @spilled_get(segment, index) }

  // The item is in the one lane whose count it raises.
  before = @prefix(segment, index)
  after = @prefix(segment, index + 1)
  spec lane = layout.lane(planned_leaves - 1, index)
  proof finds_the_lane(layout, before.counts, after.counts, index)
  shift = (after.counts - before.counts).trailing_zeros()
  proof finds_the_start(layout, before.sizes, lane)
  lane_starts = before.sizes *% 0x0101_0101_0101_0100
  symbol = @plans[plan_number(segment)].symbols[shift / 8]
  (symbol, lane_at(lane_starts, shift) + lane_at(before.counts, shift))
}

fn Tree.spilled_get(self, segment: Segment, index: Position) -> (Symbol, Int) {
  require index < segment_size
  proved require @has(segment) and plan_number(segment) == 0
  claim never panics
  spec layout = @layout(segment)
  claim result.0 == layout.item(index) and result.1 == layout.place(index)

  spills = @spills_of(segment)
  (sizes, before) = count_spilled(spills, index)
  (_, after) = count_spilled(spills, index + 1)
  var lane = 0, start = 0
  while lane < spills.size - 1 and after[lane] == before[lane] {
    invariant 0 <= lane <= layout.lane(spills.size - 1, index)
    invariant start == layout.start(spills.size - 1, lane)

    proof counts_one_lane(layout, spills.size - 1, lane, index)
    start += sizes[lane]
    lane += 1
  }

  proof counts_one_lane(layout, spills.size - 1, lane, index)
  (spills[lane].symbol, start + before[lane])
}

pub fn Tree.byte_size(self) -> Int { @plans.size * 13 + @spills.size * 8 }
