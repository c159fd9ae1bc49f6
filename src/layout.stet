// What a segment's bits mean, for claims. This is a textbook wavelet tree, read a bit at a time.
part of segments

// Each lane's symbol, and the lane that each fork splits. A spilled segment's forks have their
// `own_bits`, and any other's are end to end in `word`.
pub spec data Layout {
  symbols: List<Symbol> = [],
  sources: List<u8> = [],
  own_bits: List<u16> = [],
  word: u64 = 0,
}

// Whether the tree has a segment's plan, or its spills.
pub spec fn Tree.has(self, segment: Segment) -> Bool {
  first = Int(segment >> 16)
  plan_number(segment) < @plans.size
    and (plan_number(segment) != 0
      or first < @spills.size and first + @spills[first].source < @spills.size)
}

// Whether this tree is an earlier one with more plans or spills.
pub spec fn Tree.extends(self, earlier: Tree) -> Bool {
  earlier.alphabet == @alphabet
    and earlier.plans.is_prefix_of(@plans)
    and earlier.spills.is_prefix_of(@spills)
}

pub spec fn Tree.layout(self, segment: Segment) -> Layout {
  opaque

  if not @has(segment) { return Layout {} }
  if plan_number(segment) != 0 { return @plans[plan_number(segment)].layout(segment >> 16) }
  first = Int(segment >> 16)
  spilled_layout(@spills[first..first + @spills[first].source + 1])
}

spec fn Plan.layout(self, word: u64) -> Layout {
  claim result.symbols == @symbols and result.own_bits == [] and result.word == word
  claim result.sources.size == planned_leaves - 1
  claim every fork in 0..planned_leaves - 1 { 8 * result.source(fork) == @shifts[fork] }

  Layout { symbols: @symbols, sources: @shifts.map(shift => shift / 8), word }
}

spec fn spilled_layout(spills: [Spill]) -> Layout {
  require spills.size > 0
  claim result.symbols.size == spills.size and result.sources.size == spills.size - 1
  claim every lane in 0..spills.size { result.symbol(lane) == spills[lane].symbol }
  claim every fork in 0..spills.size - 1 {
    result.source(fork) == spills[fork + 1].source and result.bits(fork) == spills[fork + 1].bits
  }

  Layout {
    symbols: spills.map(spill => spill.symbol),
    sources: spills[1..].map(spill => spill.source),
    own_bits: spills[1..].map(spill => spill.bits),
  }
}

spec fn Layout.symbol(self, lane: Int) -> Symbol { @symbols.get(lane) else 0 }

spec fn Layout.source(self, fork: Int) -> Int { @sources.get(fork) else 0 }

// How many of the bits before a position are ones.
pub spec fn rank(bits: u64, position: Int) -> Int {
  claim 0 <= result <= max(position, 0)

  if position <= 0 { 0 } else { rank(bits, position - 1) + Int(has_bit(bits, position - 1)) }
}

spec fn Layout.bits(self, fork: Int) -> u64 {
  decreases (max(fork, 0), 0)

  if @own_bits.get(fork) is some(bits) { return bits }
  if fork <= 0 { return @word }
  @bits(fork - 1) >> @count(fork - 1, @source(fork - 1), segment_size)
}

// How many of the items before a position are in a lane, once they've been through some forks.
spec fn Layout.count(self, forks: Int, lane: Int, position: Int) -> Int {
  require 0 <= position <= segment_size
  decreases (max(forks, 0), 1)
  claim 0 <= result <= position
  claim if lane > max(forks, 0) { result == 0 }

  if forks <= 0 {
    return if lane == 0 { position } else { 0 }
  }

  source = @source(forks - 1)
  moved = rank(@bits(forks - 1), @count(forks - 1, source, position))
  if lane == forks { return moved }
  @count(forks - 1, lane, position) - if lane == source { moved } else { 0 }
}

// The lane that an item is in, once it has been through some forks.
spec fn Layout.lane(self, forks: Int, index: Int) -> Int {
  require 0 <= index < segment_size
  claim 0 <= result <= max(forks, 0)

  if forks <= 0 { return 0 }
  lane = @lane(forks - 1, index)
  is_moved =
    lane == @source(forks - 1) and has_bit(@bits(forks - 1), @count(forks - 1, lane, index))
  if is_moved { forks } else { lane }
}

// How many items are in the lanes before this one.
spec fn Layout.start(self, forks: Int, lane: Int) -> Int {
  claim result >= 0

  if lane <= 0 {
    0
  } else {
    @start(forks, lane - 1) + @count(forks, lane - 1, segment_size)
  }
}

pub spec fn Layout.item(self, index: Int) -> Symbol {
  require 0 <= index < segment_size

  @symbol(@lane(@sources.size, index))
}

// Where an item comes in leaf order.
pub spec fn Layout.place(self, index: Int) -> Int {
  require 0 <= index < segment_size

  lane = @lane(@sources.size, index)
  @start(@sources.size, lane) + @count(@sources.size, lane, index)
}

// The sum of the weights of the flagged items before a position. The flags are in leaf order.
pub spec fn Layout.sum(self, weights: [Int], flags: u16, position: Int) -> Int {
  require 0 <= position <= segment_size

  if position == 0 { return 0 }
  index = position - 1
  weight = if has_bit(flags, @place(index)) { weights.get(@item(index)) else 0 } else { 0 }
  @sum(weights, flags, index) + weight
}

// Whether the segment has these symbols, and `sorted` has both rows of their flags in leaf order.
pub spec fn Layout.holds(self, symbols: [Symbol; segment_size], flags: u32, sorted: u32) -> Bool {
  every index in 0..segment_size {
    @item(index) == symbols[index] and has_flags(sorted, @place(index), flags, index)
  }
}

pub spec fn has_flags(sorted: u32, place: Int, flags: u32, index: Int) -> Bool {
  has_bit32(sorted, place) == has_bit32(flags, index)
    and has_bit32(sorted, 16 + place) == has_bit32(flags, 16 + index)
}

// Adding a segment doesn't change what an earlier one means.
pub proof fn layout_is_kept(earlier: Tree, tree: Tree, segment: Segment) {
  require tree.extends(earlier), earlier.has(segment)
  claim tree.has(segment) and tree.layout(segment) == earlier.layout(segment)
}
