// A Huffman-shaped wavelet tree, whose bits are stored a segment of sixteen items at a time.
//
// Each fork has one bit for every item that passes through it, in order, which says the side that
// the item takes. Counting the ones before a position turns it into a position on either side. The
// whole sequence has one shape, but a segment keeps its own part of every fork's bits, end to end
// in one word. So counting in it reads that word, and takes two `count_ones` for each fork.
//
// A fork at which all of a segment's items take the same side needs no bits there. Which forks are
// left depends only on which symbols the segment has, so segments share a *plan* that lists them.
//
// A walk keeps the branches that it has reached in numbered *lanes*, starting with the root in lane
// 0. The plan's fork n leaves its side 0 in the lane that it was in, and puts its side 1 in lane
// n + 1. In the end each lane is a leaf. The items, stably sorted by lane, are in *leaf order*.
part planting

import ./huffman { Link, Shape, Symbol }

pub const segment_size = 16

// Only the symbols below this are in plans, so the commonest should be numbered first.
pub const common_symbols = 64

const planned_leaves = 7
const word_bits = 48

pub type Position = Int where 0 <= it <= segment_size

// The low 16 bits number the segment's plan, and the others are its forks' bits. A segment that has
// too many bits or leaves, or an uncommon symbol, is *spilled*. It has plan 0, and the other bits
// say where it starts in `Tree.spills`.
pub type Segment = u64

type Common = u8 where it < common_symbols

// Eight times a lane's number, since a walk keeps each lane in one byte of a word.
type LaneShift = u8 where it < 64

// `shifts` has the lane that each fork splits. Forks that aren't needed find no ones, and so leave
// their lanes empty.
type Plan { symbols: [Common; planned_leaves], shifts: [LaneShift; planned_leaves - 1] }

// A spilled segment has one of these for each lane, with the bits of the fork that fills it from
// lane `source`. No fork fills lane 0, so its `source` is the segment's last lane.
type Spill { symbol: Symbol, bits: u16, source: u8 }

pub type Tree { plans: List<Plan>, spills: List<Spill> }

// What each symbol adds to a sum. There are at least `common_symbols`.
pub type Weights = List<u64> where it.size >= common_symbols

// The items of a segment that come before a position. For each lane, a byte of `sizes` has all of
// its items, and a byte of `counts` has those before the position. Neither is used if it's spilled.
pub type Prefix { segment: Segment, position: Position, sizes: u64, counts: u64 }

pub inline fn Tree.prefix(self, segment: Segment, position: Position) -> Prefix {
  plan = @plans[plan_number(segment)]
  var bits = segment >> 16, sizes = u64(segment_size), counts = u64(position)
  for fork in 0..planned_leaves - 1 {
    shift = if fork == 0 { 0 } else { Int(plan.shifts[fork]) }
    size = lane_at(sizes, shift)
    counts = split(counts, shift, fork, ones_below(bits, lane_at(counts, shift)))
    sizes = split(sizes, shift, fork, ones_below(bits, size))
    bits >>= size
  }

  Prefix { segment, position, sizes, counts }
}

inline fn plan_number(segment: Segment) -> Size { Int(segment & 0xffff) }

// A lane holds at most 16, so six bits of its byte are all of it.
inline fn lane_at(lanes: u64, shift: Int) -> Int {
  require 0 <= shift < 64

  Int((lanes >> shift) & 63)
}

// Moves the items that take a fork's side 1 out of the lane at `shift`, and into the fork's own.
inline fn split(lanes: u64, shift: Int, fork: Int, ones: u64) -> u64 {
  require 0 <= shift < 64, 0 <= fork < planned_leaves

  (lanes | (ones <<% (8 * fork + 8))) -% (ones <<% shift)
}

inline fn ones_below(bits: u64, count: Int) -> u64 {
  require 0 <= count < 64

  u64((bits & ((u64(1) << count) - 1)).count_ones())
}

// The sum of the weights of a prefix's items. It wraps, so that weights can be packed counters.
pub inline fn Tree.sum(self, prefix: Prefix, weights: Weights) -> u64 {
  if plan_number(prefix.segment) == 0 {
    return @spilled_sum(prefix.segment, prefix.position, weights, 0xffff)
  }

  plan = @plans[plan_number(prefix.segment)]
  var sum = u64(0)
  for lane in 0..planned_leaves {
    sum +%= weights[plan.symbols[lane]] *% u64(lane_at(prefix.counts, 8 * lane))
  }

  sum
}

// The same sum, over just the items whose flag is set. The flags are in leaf order.
pub inline fn Tree.flagged_sum(self, prefix: Prefix, weights: Weights, flags: u16) -> u64 {
  if plan_number(prefix.segment) == 0 {
    return @spilled_sum(prefix.segment, prefix.position, weights, flags)
  }

  plan = @plans[plan_number(prefix.segment)]
  var sum = u64(0), later_flags = u64(flags)
  for lane in 0..planned_leaves {
    sum +%= weights[plan.symbols[lane]] *% ones_below(later_flags, lane_at(prefix.counts, 8 * lane))
    later_flags >>= lane_at(prefix.sizes, 8 * lane)
  }

  sum
}

simd fn Tree.spilled_sum(
  self,
  segment: Segment,
  position: Position,
  weights: Weights,
  flags: u16,
) -> u64 {
  var sum = u64(0)
  @each_count(segment, position, flags, (symbol, count) => {
    sum +%= weights[symbol] *% u64(count)
  })

  sum
}

// Says how many flagged items of each of a segment's symbols come before a position.
pub inline fn Tree.each_count(
  self,
  segment: Segment,
  position: Position,
  flags: u16,
  visit: fn(Symbol, Size),
) {
  var later_flags = u64(flags)
  @each_leaf(segment, position, (symbol, size, count) => {
    visit(symbol, Int(ones_below(later_flags, count)))
    later_flags >>= size
  })
}

// Visits the lanes in order, with each one's symbol, its size and its count before the position.
inline fn Tree.each_leaf(self, segment: Segment, position: Position, visit: fn(Symbol, Int, Int)) {
  if plan_number(segment) != 0 {
    prefix = @prefix(segment, position)
    for lane, symbol in @plans[plan_number(segment)].symbols {
      visit(symbol, lane_at(prefix.sizes, 8 * lane), lane_at(prefix.counts, 8 * lane))
    }

    return
  }

  spills = @spills_of(segment)
  var sizes = [u32(0); segment_size], counts = [u32(0); segment_size]
  sizes[0] = segment_size
  counts[0] = u32(position)
  for lane in 1..spills.size {
    Spill { bits, source, .. } = spills[lane]
    sizes[lane] = u32(ones_below(bits, sizes[source]))
    counts[lane] = u32(ones_below(bits, counts[source]))
    sizes[source] -= sizes[lane]
    counts[source] -= counts[lane]
  }

  for lane, spill in spills { visit(spill.symbol, sizes[lane], counts[lane]) }
}

fn Tree.spills_of(self, segment: Segment) -> [Spill] {
  first = Int(segment >> 16)
  @spills[first..first + @spills[first].source + 1]
}

// Returns the symbol of one of a segment's items, and its place in leaf order.
pub inline fn Tree.get(self, segment: Segment, index: Position) -> (Symbol, Int) {
  require index < segment_size

  if plan_number(segment) == 0 { return @spilled_get(segment, index) }

  // The item is in the one lane whose count it raises.
  before = @prefix(segment, index)
  shift = (@prefix(segment, index + 1).counts - before.counts).trailing_zeros()
  lane_starts = before.sizes *% 0x0101_0101_0101_0100
  symbol = @plans[plan_number(segment)].symbols[shift / 8]
  (symbol, lane_at(lane_starts, shift) + lane_at(before.counts, shift))
}

fn Tree.spilled_get(self, segment: Segment, index: Position) -> (Symbol, Int) {
  var earlier = 0, start = 0, found: (Symbol, Int) = (0, 0)
  @each_leaf(segment, index, (_, size, count) => {
    earlier |= ((1 << count) - 1) << start
    start += size
  })

  start = 0
  @each_leaf(segment, index + 1, (symbol, size, count) => {
    if count > 0 and ((earlier >> (start + count - 1)) & 1) == 0 {
      found = (symbol, start + count - 1)
    }

    start += size
  })

  found
}

pub fn Tree.byte_size(self) -> Int { @plans.size * 13 + @spills.size * 8 }
