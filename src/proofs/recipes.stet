// What makes a recipe right for a segment. None of this depends on the tree having Huffman's shape.
part of segments

// Each fork splits a lane that's there already.
spec fn Recipe.is_tree(self) -> Bool {
  every fork in 0..segment_size { @sources[fork] <= fork }
}

spec fn Recipe.has_before(self, lanes: Int, symbol: Symbol) -> Bool {
  any lane in 0..min(lanes, segment_size) { @symbols[lane] == symbol }
}

spec fn Recipe.has_all(self, symbols: [Symbol]) -> Bool {
  every symbol in symbols { @has_before(@leaves, symbol) }
}

spec fn Recipe.has_set(self, present: u64) -> Bool {
  every symbol in 0..common_symbols {
    if has_bit(present, symbol) { @has_before(@leaves, u32(symbol)) }
  }
}

spec fn is_set_of(present: u64, symbols: [Symbol; segment_size], count: Int) -> Bool {
  require 0 <= count <= segment_size

  (every k in 0..count { has_bit(present, symbols[k] % common_symbols) })
    and every bit in 0..common_symbols {
      if has_bit(present, bit) {
        any k in 0..count { symbols[k] % common_symbols == bit }
      }
    }
}

spec fn Recipe.is_planned_as(self, plan: Plan) -> Bool {
  @has_members()
    and @leaves <= planned_leaves
    and (every lane in 0..planned_leaves { plan.symbols[lane] == @symbols[lane] })
    and every fork in 0..planned_leaves - 1 { plan.shifts[fork] == 8 * @sources[fork] }
}

// Equal symbols are next to each other.
spec fn is_grouped(symbols: [Symbol; segment_size]) -> Bool {
  every last in 0..segment_size {
    every at in 0..=last {
      every first in 0..=at {
        if symbols[first] == symbols[last] { symbols[at] == symbols[first] }
      }
    }
  }
}

spec fn is_in_subtree(subtrees: [Subtree; segment_size], from: Int, to: Int, at: Int) -> Bool {
  any lane in max(from, 0)..min(to, segment_size) { subtrees[lane].from <= at < subtrees[lane].to }
}

// The lane that a leaf's items are in, once they've been through some forks.
spec fn lane_of(sources: [Lane; segment_size], forks: Int, leaf: Int) -> Int {
  require 0 <= forks, 0 <= leaf < segment_size
  decreases segment_size - forks

  if leaf <= forks { return leaf }
  later = lane_of(sources, forks + 1, leaf)
  if later == forks + 1 { sources[forks] } else { later }
}

spec fn Recipe.has_no_members(self) -> Bool {
  every fork in 0..segment_size { @members[fork] == 0 and @ones[fork] == 0 }
}

spec fn Recipe.has_members_of(self, fork: Int) -> Bool {
  require 0 <= fork < segment_size

  if fork >= @leaves - 1 { return @members[fork] == 0 and @ones[fork] == 0 }
  every leaf in 0..@leaves {
    has_bit(@members[fork], leaf) == (lane_of(@sources, fork, leaf) == @sources[fork])
      and has_bit(@ones[fork], leaf) == (lane_of(@sources, fork + 1, leaf) == fork + 1)
  }
}

spec fn Recipe.has_members(self) -> Bool {
  opaque

  @is_tree() and every fork in 0..segment_size { @has_members_of(fork) }
}

// Each lane that's there after some forks has a bit for each leaf that's below it.
spec fn are_below(
  below: [u16; segment_size],
  sources: [Lane; segment_size],
  forks: Int,
  leaves: LeafCount,
) -> Bool {
  require 0 <= forks < segment_size

  every lane in 0..=forks {
    every leaf in 0..leaves {
      has_bit(below[lane], leaf) == (lane_of(sources, forks, leaf) == lane)
    }
  }
}
