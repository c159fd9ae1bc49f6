// Why a segment reads back as the symbols and the flags that it was written from.
part of segments

// The leaf of each of a segment's items.
type Leaves = List<Lane> where it.size == segment_size

spec fn Recipe.leaf(self, symbol: Symbol) -> Lane {
  claim if @has_before(@leaves, symbol) { result < @leaves and @symbols[result] == symbol }
  claim every lane in 0..result { @symbols[lane] != symbol }

  u8(@symbols.find(symbol) else 0)
}

spec fn Recipe.leaves_of(self, symbols: [Symbol; segment_size]) -> Leaves {
  opaque

  claim every k in 0..segment_size { result[k] == @leaf(symbols[k]) }

  symbols.map(symbol => @leaf(symbol))
}

// How many of the items from this one on pass through a fork.
spec fn passing(members: u16, leaves: Leaves, from: Int) -> Int {
  require 0 <= from <= segment_size
  decreases segment_size - from
  claim 0 <= result <= segment_size - from

  if from == segment_size {
    0
  } else {
    passing(members, leaves, from + 1) + Int(has_bit(members, leaves[from]))
  }
}

// Those items' bits in the fork.
spec fn fork_bits(members: u16, ones: u16, leaves: Leaves, from: Int) -> u16 {
  require 0 <= from <= segment_size
  decreases segment_size - from

  if from == segment_size { return 0 }
  later = fork_bits(members, ones, leaves, from + 1)
  (if has_bit(members, leaves[from]) { later +% later } else { later })
    +% u16(has_bit(ones, leaves[from]))
}

spec fn key_of(leaves: Leaves, index: Int) -> Int {
  require 0 <= index < segment_size

  16 * leaves[index] + index
}

// How many of the items from this one on have a smaller key.
spec fn smaller(leaves: Leaves, key: Int, from: Int) -> Int {
  require 0 <= from <= segment_size
  decreases segment_size - from
  claim 0 <= result <= segment_size - from

  if from == segment_size {
    0
  } else {
    smaller(leaves, key, from + 1) + Int(key_of(leaves, from) < key)
  }
}

spec fn Written.follows(self, recipe: Recipe, symbols: [Symbol; segment_size], flags: u32) -> Bool {
  leaves = recipe.leaves_of(symbols)
  every k in 0..segment_size {
    @bits[k] == fork_bits(recipe.members[k], recipe.ones[k], leaves, 0)
      and @sizes[k] == passing(recipe.members[k], leaves, 0)
      and has_flags(@flags, smaller(leaves, key_of(leaves, k), 0), flags, k)
  }
}

proof fn picks_a_bit(mask: u16, bit: u16, leaf: Lane) {
  require bit == 1 << leaf
  claim min(mask & bit, 1) == Int(has_bit(mask, leaf))
}

spec fn moved_flags(flags: u32, index: Int, place: Int) -> u32 {
  require 0 <= index < segment_size, 0 <= place < segment_size

  ((flags >> index) & 0x1_0001) <<% place
}

proof fn sets_one_place(sorted: u32, flags: u32, index: Int, place: Int) {
  require 0 <= index < segment_size, 0 <= place < segment_size, has_flags(sorted, place, 0, index)

  after = sorted | moved_flags(flags, index, place)
  claim has_flags(after, place, flags, index)
  claim every other in 0..segment_size { other == place or has_flags(after, other, sorted, other) }
}

proof fn places_differ(leaves: Leaves) {
  claim every k in 0..segment_size { smaller(leaves, key_of(leaves, k), 0) < segment_size }

  claim every k in 0..segment_size {
    every j in 0..k {
      smaller(leaves, key_of(leaves, j), 0) != smaller(leaves, key_of(leaves, k), 0)
    }
  }
}

// Leaf order is the order of the keys.
proof fn keys_give_places(layout: Layout, leaves: Leaves, lane: Int, position: Int) {
  forks = layout.sources.size

  require every index in 0..segment_size { layout.lane(forks, index) == leaves[index] }
  require 0 <= lane, 0 <= position <= segment_size
  decreases (lane, position)

  claim smaller(leaves, 16 * lane + position, 0)
    == layout.start(forks, lane) + layout.count(forks, lane, position)

  if position > 0 {
    keys_give_places(layout, leaves, lane, position - 1)
    counts_one_lane(layout, forks, lane, position - 1)
  } else if lane > 0 {
    keys_give_places(layout, leaves, lane - 1, segment_size)
  }
}

spec fn has_ones_within(members: u16, ones: u16, leaves: Leaves) -> Bool {
  every leaf in leaves {
    if has_bit(ones, leaf) { has_bit(members, leaf) }
  }
}

proof fn fork_bits_fit(members: u16, ones: u16, leaves: Leaves, from: Int) {
  require 0 <= from <= segment_size, has_ones_within(members, ones, leaves)
  decreases segment_size - from
  claim fork_bits(members, ones, leaves, from) < 1 << passing(members, leaves, from)

  if from < segment_size { fork_bits_fit(members, ones, leaves, from + 1) }
}

// A fork has each of its items' bits, in order.
proof fn fork_has_bit(members: u16, ones: u16, leaves: Leaves, from: Int, index: Int) {
  require 0 <= from <= index < segment_size, has_ones_within(members, ones, leaves)
  require has_bit(members, leaves[index])
  decreases index - from

  at = passing(members, leaves, from) - passing(members, leaves, index)
  claim 0 <= at <= index - from
  claim has_bit(fork_bits(members, ones, leaves, from), at) == has_bit(ones, leaves[index])

  if from < index { fork_has_bit(members, ones, leaves, from + 1, index) }
  if has_bit(members, leaves[from]) {
    shifts_up(fork_bits(members, ones, leaves, from + 1), has_bit(ones, leaves[from]), at)
  }
}

proof fn shifts_up(bits: u16, is_one: Bool, at: Int) {
  require 0 <= at < segment_size
  claim has_bit(bits +% bits +% u16(is_one), at)
    == if at == 0 { is_one } else { has_bit(bits, at - 1) }
}

// The bits of this fork and the later ones, end to end.
spec fn Written.joined(self, fork: Int) -> u64 {
  require 0 <= fork
  decreases planned_leaves - fork

  if fork >= planned_leaves - 1 { return 0 }
  (@joined(fork + 1) <<% min(Int(@sizes[fork]), 63)) | @bits[fork]
}

// Joining them has pushed no bit out of the word.
spec fn Written.are_joined_whole(self, from: Int) -> Bool {
  every fork in max(from, 0)..planned_leaves - 1 {
    @sizes[fork] < 64 and @joined(fork + 1) << Int(@sizes[fork]) <= u64.max_value()
  }
}

spec fn Written.is_packed_in(self, word: u64) -> Bool {
  word == @joined(0) and @are_joined_whole(0)
}

proof fn comes_apart(later: u64, bits: u16, size: Int) {
  require 0 <= size <= segment_size, bits < 1 << size, later << size <= u64.max_value()

  word = (later <<% size) | bits
  claim word >> size == later
  claim every at in 0..size { has_bit(word, at) == has_bit(bits, at) }
}

spec fn is_spill_of(spill: Spill, recipe: Recipe, written: Written, fork: Int) -> Bool {
  require 0 <= fork < segment_size - 1

  spill.symbol == recipe.symbols[fork + 1]
    and spill.bits == written.bits[fork]
    and spill.source == recipe.sources[fork]
}

// The layout has the recipe's lanes and the written bits, whether it's spilled or not.
spec fn Layout.is_made_from(self, recipe: Recipe, written: Written) -> Bool {
  forks = @sources.size
  recipe.leaves - 1 <= forks < segment_size
    and (every lane in 0..recipe.leaves { @symbol(lane) == recipe.symbols[lane] })
    and (every fork in 0..forks { @source(fork) == recipe.sources[fork] })
    and if @own_bits == [] and forks == planned_leaves - 1 {
      written.is_packed_in(@word)
    } else {
      forks == recipe.leaves - 1
        and @own_bits.size == forks
        and every fork in 0..forks { @bits(fork) == written.bits[fork] }
    }
}

// A lane's count is how many items have passed through the fork that splits it.
proof fn counts_members(
  layout: Layout,
  fork: Int,
  lane: Int,
  members: u16,
  leaves: Leaves,
  position: Int,
) {
  require 0 <= fork, 0 <= position <= segment_size
  require every index in 0..segment_size {
    has_bit(members, leaves[index]) == (layout.lane(fork, index) == lane)
  }

  decreases position
  claim layout.count(fork, lane, position)
    == passing(members, leaves, 0) - passing(members, leaves, position)

  if position > 0 {
    counts_members(layout, fork, lane, members, leaves, position - 1)
    counts_one_lane(layout, fork, lane, position - 1)
  }
}

spec fn Layout.has_lanes(self, forks: Int, recipe: Recipe, leaves: Leaves) -> Bool {
  require 0 <= forks

  every index in 0..segment_size {
    @lane(forks, index) == lane_of(recipe.sources, forks, leaves[index])
  }
}

proof fn lane_is_there(recipe: Recipe, forks: Int, leaf: Lane) {
  require 0 <= forks, recipe.is_tree()
  decreases segment_size - forks
  claim lane_of(recipe.sources, forks, leaf) <= forks

  if leaf > forks { lane_is_there(recipe, forks + 1, leaf) }
}

spec fn Recipe.suits(self, leaves: Leaves) -> Bool {
  @has_members() and every leaf in leaves { leaf < @leaves }
}

proof fn ones_are_members(recipe: Recipe, leaves: Leaves, fork: Int) {
  require recipe.suits(leaves), 0 <= fork < segment_size
  claim has_ones_within(recipe.members[fork], recipe.ones[fork], leaves)
}

// A fork that has the right bits sends each item to the right side.
proof fn fork_sends_items(layout: Layout, recipe: Recipe, leaves: Leaves, fork: Int) {
  require recipe.suits(leaves), 0 <= fork < recipe.leaves - 1
  require layout.source(fork) == recipe.sources[fork], layout.has_lanes(fork, recipe, leaves)

  (members, ones) = (recipe.members[fork], recipe.ones[fork])

  require every at in 0..passing(members, leaves, 0) {
    has_bit(layout.bits(fork), at) == has_bit(fork_bits(members, ones, leaves, 0), at)
  }

  claim layout.has_lanes(fork + 1, recipe, leaves)
  claim layout.count(fork, layout.source(fork), segment_size) == passing(members, leaves, 0)

  prove recipe.has_members_of(fork) and recipe.is_tree()
  ones_are_members(recipe, leaves, fork)
  counts_members(layout, fork, layout.source(fork), members, leaves, segment_size)
  prove every index in 0..segment_size {
    layout.lane(fork + 1, index) == lane_of(recipe.sources, fork + 1, leaves[index])
  } by {
    counts_members(layout, fork, layout.source(fork), members, leaves, index)
    if has_bit(members, leaves[index]) { fork_has_bit(members, ones, leaves, 0, index) }
  }
}

// The forks that a plan doesn't need have no bits.
proof fn spare_forks_are_empty(
  recipe: Recipe,
  symbols: [Symbol; segment_size],
  flags: u32,
  written: Written,
  fork: Int,
) {
  require recipe.has_members(), written.follows(recipe, symbols, flags), recipe.leaves - 1 <= fork
  decreases planned_leaves - fork
  claim written.joined(fork) == 0

  if fork < planned_leaves - 1 {
    spare_forks_are_empty(recipe, symbols, flags, written, fork + 1)
    prove recipe.has_members_of(fork)
    prove every count in 0..=segment_size {
      fork_bits(0, 0, recipe.leaves_of(symbols), segment_size - count) == 0
    }
  }
}

proof fn forks_send_items(
  layout: Layout,
  recipe: Recipe,
  symbols: [Symbol; segment_size],
  flags: u32,
  written: Written,
  forks: Int,
) {
  leaves = recipe.leaves_of(symbols)

  require recipe.suits(leaves), written.follows(recipe, symbols, flags)
  require layout.is_made_from(recipe, written), 0 <= forks <= layout.sources.size
  decreases forks

  is_packed = layout.own_bits == [] and layout.sources.size == planned_leaves - 1
  claim layout.has_lanes(forks, recipe, leaves)
  claim if is_packed { layout.bits(forks) == written.joined(forks) }

  if forks == 0 {
    prove every leaf in leaves { lane_of(recipe.sources, 0, leaf) == 0 } by {
      lane_is_there(recipe, 0, leaf)
    }

    return
  }

  fork = forks - 1
  forks_send_items(layout, recipe, symbols, flags, written, fork)
  if fork >= recipe.leaves - 1 {
    spare_forks_are_empty(recipe, symbols, flags, written, fork)
    return
  }

  if is_packed {
    ones_are_members(recipe, leaves, fork)
    fork_bits_fit(recipe.members[fork], recipe.ones[fork], leaves, 0)
    comes_apart(written.joined(forks), written.bits[fork], written.sizes[fork])
  }

  fork_sends_items(layout, recipe, leaves, fork)
}

proof fn reads_back(
  layout: Layout,
  recipe: Recipe,
  symbols: [Symbol; segment_size],
  flags: u32,
  written: Written,
) {
  require recipe.has_members(), recipe.has_all(symbols), written.follows(recipe, symbols, flags)
  require layout.is_made_from(recipe, written)
  claim layout.holds(symbols, flags, written.flags)

  leaves = recipe.leaves_of(symbols)
  forks_send_items(layout, recipe, symbols, flags, written, layout.sources.size)
  prove every index in 0..segment_size {
    layout.place(index) == smaller(leaves, key_of(leaves, index), 0)
  } by {
    keys_give_places(layout, leaves, leaves[index], index)
  }
}
