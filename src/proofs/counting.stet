// Why counting in a segment's forks gives what adding up its items one at a time would.
part of segments

pub proof fn ones_below_is_rank(bits: u64, count: Int) {
  require 0 <= count < 64
  claim (bits & ((u64(1) << count) - 1)).count_ones() == rank(bits, count)

  if count > 0 {
    ones_below_is_rank(bits, count - 1)
    prove (bits & ((u64(1) << count) - 1)).count_ones()
        == (bits & ((u64(1) << (count - 1)) - 1)).count_ones() + Int(has_bit(bits, count - 1)) by {
      cases count
    }
  }
}

proof fn rank_after_shift(bits: u64, shift: Int, count: Int) {
  require 0 <= shift, 0 <= count, shift + count < 64
  claim rank(bits >> shift, count) == rank(bits, shift + count) - rank(bits, shift)

  if count > 0 {
    rank_after_shift(bits, shift, count - 1)
    prove has_bit(bits >> shift, count - 1) == has_bit(bits, shift + count - 1) by bits
  }
}

proof fn rank_of_all(count: Int) {
  require 0 <= count <= segment_size
  claim rank(0xffff, count) == count
}

// An item raises the count of its own lane, and of no other.
proof fn counts_one_lane(layout: Layout, forks: Int, lane: Int, index: Int) {
  require 0 <= forks, 0 <= index < segment_size
  decreases forks
  claim layout.count(forks, lane, index + 1)
    == layout.count(forks, lane, index) + Int(layout.lane(forks, index) == lane)

  if forks > 0 {
    counts_one_lane(layout, forks - 1, lane, index)
    counts_one_lane(layout, forks - 1, layout.source(forks - 1), index)
  }
}

proof fn count_is_within_size(layout: Layout, forks: Int, lane: Int, position: Int) {
  require 0 <= forks, 0 <= position <= segment_size
  decreases segment_size - position
  claim layout.count(forks, lane, position) <= layout.count(forks, lane, segment_size)

  if position < segment_size {
    counts_one_lane(layout, forks, lane, position)
    count_is_within_size(layout, forks, lane, position + 1)
  }
}

proof fn fork_moves_starts(layout: Layout, fork: Int, lane: Int) {
  require 0 <= fork, 0 <= lane
  decreases lane
  claim layout.start(fork + 1, lane)
    == layout.start(fork, lane)
      + if layout.source(fork) < lane <= fork + 1 {
        -layout.count(fork + 1, fork + 1, segment_size)
      } else {
        0
      }

  if lane > 0 { fork_moves_starts(layout, fork, lane - 1) }
}

// No fork adds an item.
proof fn starts_fit(layout: Layout, forks: Int, lane: Int) {
  require 0 <= forks, 0 <= lane
  decreases (forks, lane)
  claim layout.start(forks, lane) <= segment_size

  if forks > 0 {
    starts_fit(layout, forks - 1, lane)
    fork_moves_starts(layout, forks - 1, lane)
  } else if lane > 1 {
    starts_fit(layout, 0, lane - 1)
  }
}

// A lane's counted items, in leaf order, are all within the segment.
proof fn lane_fits(layout: Layout, lane: Int, position: Int) {
  require 0 <= lane, 0 <= position <= segment_size

  forks = layout.sources.size
  claim layout.start(forks, lane) + layout.count(forks, lane, position)
    <= layout.start(forks, lane + 1)
    <= segment_size

  count_is_within_size(layout, forks, lane, position)
  starts_fit(layout, forks, lane + 1)
}

pub proof fn place_fits(layout: Layout, index: Int) {
  require 0 <= index < segment_size
  claim 0 <= layout.place(index) < segment_size

  lane = layout.lane(layout.sources.size, index)
  counts_one_lane(layout, layout.sources.size, lane, index)
  lane_fits(layout, lane, index + 1)
}

// How many flagged items of a lane come before a position.
pub spec fn Layout.flagged(self, lane: Int, flags: u16, position: Int) -> Int {
  require 0 <= position <= segment_size

  start = @start(@sources.size, lane)
  rank(flags, start + @count(@sources.size, lane, position)) - rank(flags, start)
}

// What the first few lanes add to a sum.
pub spec fn Layout.lanes_sum(self, lanes: Int, weights: [Int], flags: u16, position: Int) -> Int {
  require 0 <= position <= segment_size

  if lanes <= 0 { return 0 }
  weight = weights.get(@symbol(lanes - 1)) else 0
  @lanes_sum(lanes - 1, weights, flags, position) + weight * @flagged(lanes - 1, flags, position)
}

proof fn item_adds_to_its_lane(layout: Layout, lanes: Int, weights: [Int], flags: u16, index: Int) {
  require 0 <= lanes, 0 <= index < segment_size
  decreases lanes

  is_added = layout.lane(layout.sources.size, index) < lanes and has_bit(flags, layout.place(index))
  claim layout.lanes_sum(lanes, weights, flags, index + 1)
    == layout.lanes_sum(lanes, weights, flags, index)
      + if is_added { weights.get(layout.item(index)) else 0 } else { 0 }

  if lanes > 0 {
    item_adds_to_its_lane(layout, lanes - 1, weights, flags, index)
    counts_one_lane(layout, layout.sources.size, lanes - 1, index)
  }
}

pub proof fn lanes_make_the_sum(layout: Layout, weights: [Int], flags: u16, position: Int) {
  require 0 <= position <= segment_size
  decreases position
  claim layout.lanes_sum(layout.sources.size + 1, weights, flags, position)
    == layout.sum(weights, flags, position)

  if position > 0 {
    lanes_make_the_sum(layout, weights, flags, position - 1)
    item_adds_to_its_lane(layout, layout.sources.size + 1, weights, flags, position - 1)
  }
}

spec fn byte_at(word: u64, lane: Int) -> Int {
  require 0 <= lane < 8

  (word >> (8 * lane)) & 255
}

proof fn fills_byte(word: u64, own: Int, count: u64) {
  require 0 <= own < 8, count <= 255, byte_at(word, own) == 0
  claim every lane in 0..8 {
    byte_at(word | (count <<% (8 * own)), lane)
      == if lane == own { Int(count) } else { byte_at(word, lane) }
  }
}

proof fn takes_from_byte(word: u64, own: Int, count: u64) {
  require 0 <= own < 8, count <= byte_at(word, own)
  claim every lane in 0..8 {
    byte_at(word -% (count <<% (8 * own)), lane)
      == byte_at(word, lane) - if lane == own { Int(count) } else { 0 }
  } by {
    cases own
  }
}

// Each byte of a word has a lane's count.
spec fn has_counts(word: u64, layout: Layout, forks: Int, position: Int) -> Bool {
  require 0 <= position <= segment_size

  every lane in 0..8 { byte_at(word, lane) == layout.count(forks, lane, position) }
}

spec fn are_counts(counts: [u32; segment_size], layout: Layout, forks: Int, position: Int) -> Bool {
  require 0 <= position <= segment_size

  every lane in 0..segment_size { counts[lane] == layout.count(forks, lane, position) }
}

proof fn all_are_flagged(layout: Layout, lane: Int, position: Int) {
  require 0 <= lane, 0 <= position <= segment_size

  forks = layout.sources.size
  claim layout.flagged(lane, 0xffff, position) == layout.count(forks, lane, position)

  lane_fits(layout, lane, position)
  rank_of_all(layout.start(forks, lane))
}

// The flags of the items in this lane and the later ones.
spec fn are_later_flags(later: u64, flags: u16, layout: Layout, lane: Int) -> Bool {
  start = layout.start(layout.sources.size, lane)
  start <= segment_size and later == u64(flags) >> start
}

proof fn flags_move_on(later: u64, flags: u16, layout: Layout, lane: Int, position: Int) {
  require 0 <= lane, 0 <= position <= segment_size, are_later_flags(later, flags, layout, lane)

  forks = layout.sources.size
  claim rank(later, layout.count(forks, lane, position)) == layout.flagged(lane, flags, position)
  claim are_later_flags(later >> layout.count(forks, lane, segment_size), flags, layout, lane + 1)

  lane_fits(layout, lane, position)
  rank_after_shift(flags, layout.start(forks, lane), layout.count(forks, lane, position))
}

proof fn finds_the_lane(layout: Layout, before: u64, after: u64, index: Int) {
  forks = planned_leaves - 1

  require 0 <= index < segment_size
  require has_counts(before, layout, forks, index), has_counts(after, layout, forks, index + 1)

  claim after > before and u64(after - before).trailing_zeros() == 8 * layout.lane(forks, index)

  own = layout.lane(forks, index)
  prove every lane in 0..8 {
    byte_at(after, lane) == byte_at(before, lane) + Int(lane == own)
  } by {
    counts_one_lane(layout, forks, lane, index)
  }

  one_byte_rose(before, after, own)
}

proof fn one_byte_rose(before: u64, after: u64, own: Int) {
  require 0 <= own < 8
  require every lane in 0..8 {
    byte_at(after, lane) == byte_at(before, lane) + Int(lane == own)
  }

  claim after > before and u64(after - before).trailing_zeros() == 8 * own

  prove after == before + (1 << (8 * own))
}

// Multiplying adds up the bytes below each one.
proof fn finds_the_start(layout: Layout, sizes: u64, lane: Int) {
  forks = planned_leaves - 1

  require 0 <= lane <= forks, has_counts(sizes, layout, forks, segment_size)

  claim byte_at(sizes *% 0x0101_0101_0101_0100, lane) == layout.start(forks, lane) <= segment_size

  decreases lane

  starts_fit(layout, forks, lane)
  if lane > 0 {
    finds_the_start(layout, sizes, lane - 1)
    bytes_add_up(sizes, lane)
  }
}

proof fn bytes_add_up(sizes: u64, lane: Int) {
  require 0 < lane < 8, every each in 0..8 { byte_at(sizes, each) <= segment_size }

  starts = sizes *% 0x0101_0101_0101_0100
  claim byte_at(starts, lane) == byte_at(starts, lane - 1) + byte_at(sizes, lane - 1) by {
    cases lane
  }
}
