// Writes the tree's bits, a segment at a time.
part of segments

// A plan of any size, with what it takes to write a segment. For each fork, `members` has a bit for
// each leaf's lane that's below it, and `ones` has those on its side 1.
type Recipe {
  leaves: LeafCount = 1,
  symbols: [Symbol; segment_size] = [0; segment_size],
  sources: [Lane; segment_size] = [0; segment_size],
  members: [u16; segment_size] = [0; segment_size],
  ones: [u16; segment_size] = [0; segment_size],
}
  claim @sources[0] == 0

type LeafCount = Int where 1 <= it <= segment_size

pub type TreeDraft {
  shape: Shape,
  // Reading the leaves from side 0 to side 1, where each symbol's is and each fork's side 1 starts.
  leaf_places: List<Size>,
  fork_splits: List<Size>,
  // The plan for each set of common symbols, which is given as a bit for each.
  plan_numbers: Map<u64, u16> = Map(),
  recipes: List<Recipe> = [Recipe {}],
  pub readonly tree: Tree,
}
  claim @tree.alphabet == @leaf_places.size and @tree.alphabet > 0
  claim @recipes.size == @tree.plans.size
  claim every number in 1..@recipes.size { @recipes[number].is_planned_as(@tree.plans[number]) }
  claim every present, number in @plan_numbers {
    0 < number < @recipes.size and @recipes[number].has_set(present)
  }

// `counts` says how often each symbol will occur.
internal fn TreeDraft.new(counts: [Size]) -> TreeDraft {
  proved require counts.size > 0
  claim result.tree.alphabet == counts.size

  shape = Shape.of(counts)
  var leaf_places = List.filled(counts.size, Size(0))
  var fork_starts = List.filled(shape.forks.size, Size(0))
  for fork, sides in reverse shape.forks {
    var place = fork_starts[fork]
    for branch in sides {
      match branch.link {
        :leaf(symbol) => leaf_places[symbol] = place
        :fork(below) => fork_starts[below] = place
      }

      place += branch.leaves
    }
  }

  fork_splits =
    List.filled_by(shape.forks.size, fork => Size(fork_starts[fork] + shape.forks[fork][0].leaves))
  tree = Tree { plans: [Recipe {}.plan()], spills: [], alphabet: proof_only(counts.size) }
  TreeDraft { shape, leaf_places, fork_splits, tree }
}

// Returns the segment for these symbols, and their flags in leaf order. `flags` holds two rows of
// them, in its low and its high 16 bits.
pub simd fn TreeDraft.add(
  edit self,
  symbols: [Symbol; segment_size],
  flags: u32,
) -> (Segment, u32) {
  claim @tree.extends(old @tree) and @tree.has(result.0)
  claim @tree.layout(result.0).holds(symbols, flags, result.1)

  number = @plan_for(symbols)
  if number != 0 {
    written = write(@recipes[number], planned_leaves, symbols, flags)
    if written.in_one_word() is some(bits) {
      segment = (bits << 16) | number
      prove plan_number(segment) == number and segment >> 16 == bits
      proof reads_back(@tree.layout(segment), @recipes[number], symbols, flags, written)
      return (segment, written.flags)
    }
  }

  @spill(symbols, flags)
}

simd fn TreeDraft.spill(edit self, symbols: [Symbol; segment_size], flags: u32) -> (Segment, u32) {
  claim @tree.extends(old @tree) and @tree.has(result.0)
  claim @tree.layout(result.0).holds(symbols, flags, result.1)

  recipe = @recipe_for(symbols)
  written = write(recipe, segment_size, symbols, flags)
  first = @tree.spills.size
  @tree.spills.push(Spill { symbol: recipe.symbols[0], bits: 0, source: u8(recipe.leaves - 1) })
  for fork in 0..recipe.leaves - 1 {
    invariant @tree.extends(old @tree) and @tree.spills.size == first + fork + 1
    invariant every done in 0..fork {
      is_spill_of(@tree.spills[first + done + 1], recipe, written, done)
    }

    symbol = recipe.symbols[fork + 1]
    @tree.spills.push(Spill { symbol, bits: written.bits[fork], source: recipe.sources[fork] })
  }

  segment = u64(first) << 16
  proof reads_back(@tree.layout(segment), recipe, symbols, flags, written)
  (segment, written.flags)
}

// The number of the plan for these symbols, or 0 if they can't have one.
inline fn TreeDraft.plan_for(edit self, symbols: [Symbol; segment_size]) -> u16 {
  claim if result != 0 { result < @recipes.size and @recipes[result].has_all(symbols) }
  claim @tree.extends(old @tree)

  var present = u64(0), combined: Symbol = 0
  for k in 0..segment_size {
    invariant every j in 0..k { symbols[j] <= combined }

    present |= u64(1) << Int(symbols[k] % common_symbols)
    combined |= symbols[k]
  }

  if combined >= common_symbols { return 0 }
  @plan_numbers.get(present) else @add_plan(symbols, present)
}

fn TreeDraft.add_plan(edit self, symbols: [Symbol; segment_size], present: u64) -> u16 {
  proved require is_set_of(present, symbols, segment_size)
  proved require every symbol in symbols { symbol < common_symbols }
  claim if result != 0 { result < @recipes.size and @recipes[result].has_all(symbols) }
  claim @tree.extends(old @tree)

  if present.count_ones() > planned_leaves { return 0 }
  number = u16.of(@recipes.size) else return 0
  recipe = @recipe_for(symbols)
  @tree.plans.push(recipe.plan())
  @recipes.push(recipe)
  @plan_numbers[present] = number
  number
}

fn Recipe.plan(self) -> Plan {
  require @leaves <= planned_leaves
  claim every lane in 0..planned_leaves { result.symbols[lane] == @symbols[lane] }
  claim every fork in 0..planned_leaves - 1 { result.shifts[fork] == 8 * @sources[fork] }

  var plan = Plan { symbols: [0; planned_leaves], shifts: [0; planned_leaves - 1] }
  for lane in 0..planned_leaves { plan.symbols[lane] = u8(@symbols[lane]) }
  for fork in 0..planned_leaves - 1 { plan.shifts[fork] = 8 * @sources[fork] }
  plan
}

// A branch of the whole tree, and the range of a segment's sorted symbols that's below it.
type Subtree { link: Link, from: Position, to: Position } where from < to

// Takes the symbols down the tree together, and keeps the forks at which they part.
fn TreeDraft.recipe_for(self, symbols: [Symbol; segment_size]) -> Recipe {
  claim result.has_members() and result.has_all(symbols)
  claim every symbol in result.symbols { symbol < @tree.alphabet }

  sorted = in_leaf_order(symbols, @leaf_places)
  var recipe = Recipe {}, lane = 0
  var subtrees = [Subtree { link: @shape.root, from: 0, to: segment_size }; segment_size]
  while lane < recipe.leaves {
    invariant 0 <= lane <= recipe.leaves and recipe.is_tree() and recipe.has_no_members()
    invariant every at in 0..segment_size {
      recipe.has_before(lane, sorted[at]) or is_in_subtree(subtrees, lane, recipe.leaves, at)
    }

    // Each fork comes after the forks below it, so there are fewer to look among at each step.
    var branch = copy subtrees[lane], below = @shape.forks[..]
    while sorted[branch.from] != sorted[branch.to - 1] {
      invariant every at in 0..segment_size {
        recipe.has_before(lane, sorted[at])
          or branch.from <= at < branch.to
          or is_in_subtree(subtrees, lane + 1, recipe.leaves, at)
      }

      decreases below.size

      :fork(fork) = branch.link else panic("different symbols have different leaves")
      [zero, one] = below[fork]
      below = below[..fork]
      var middle = branch.from
      while middle < branch.to and @leaf_places[sorted[middle]] < @fork_splits[fork] { middle += 1 }
      if branch.from < middle < branch.to {
        subtrees[recipe.leaves] = Subtree { link: one.link, from: middle, to: branch.to }
        recipe.sources[recipe.leaves - 1] = u8(lane)
        recipe.leaves += 1
        branch.to = middle
      }

      branch.link = if middle == branch.from { one.link } else { zero.link }
    }

    recipe.symbols[lane] = sorted[branch.from]
    lane += 1
  }

  recipe.find_members()
  recipe
}

inline fn in_leaf_order(symbols: [Symbol; segment_size], places: [Size]) -> [Symbol; segment_size] {
  require symbols.all(symbol => symbol < places.size)
  claim is_permutation(result, symbols) and is_grouped(result)

  // No two symbols share a place, but saying so here spares the proof from knowing the shape.
  var sorted = symbols
  sorted.sort_with((a, b) => places[a] < places[b] or places[a] == places[b] and a < b)

  sorted
}

// Undoes the forks, the last one first, to gather the leaves that are below each.
fn Recipe.find_members(edit self) {
  proved require @is_tree() and @has_no_members()
  claim @has_members() and @leaves == old @leaves and @symbols == old @symbols

  var below = [u16(0); segment_size]
  for lane in 0..segment_size { below[lane] = u16(1) << lane }
  for fork in reverse 0..@leaves - 1 {
    invariant are_below(below, @sources, fork, @leaves)

    @ones[fork] = below[fork + 1]
    below[@sources[fork]] |= @ones[fork]
    @members[fork] = below[@sources[fork]]
  }
}

// Each fork's bits and how many it has, and the flags in leaf order.
type Written { bits: [u16; segment_size], sizes: [u16; segment_size], flags: u32 }

inline fn write(
  recipe: Recipe,
  most_leaves: LeafCount,
  symbols: [Symbol; segment_size],
  flags: u32,
) -> Written {
  proved require recipe.has_all(symbols) and recipe.leaves <= most_leaves
  claim result.follows(recipe, symbols, flags)

  // Lanes that aren't needed have symbol 0, so an item's lane is the first with its symbol.
  var lanes = [u32(0); segment_size]
  for lane in reverse 0..most_leaves {
    invariant every k in 0..segment_size {
      if lane <= recipe.leaf(symbols[k]) { lanes[k] == recipe.leaf(symbols[k]) }
    }

    symbol = recipe.symbols[lane]
    for k in 0..segment_size {
      lanes[k] = if symbols[k] == symbol { u32(lane) } else { lanes[k] }
    }
  }

  spec item_leaves = recipe.leaves_of(symbols)

  // An item's place in leaf order is how many items have a smaller key.
  var leaves = [u16(0); segment_size]
  var keys = [u16(0); segment_size]
  var places = [u16(0); segment_size]
  for k in 0..segment_size { leaves[k] = u16.wrap(u32(1) << Int(lanes[k] & 15)) }
  for k in 0..segment_size { keys[k] = u16.wrap((lanes[k] <<% 4) | u32(k)) }
  prove every k in 0..segment_size {
    leaves[k] == 1 << item_leaves[k] and keys[k] == key_of(item_leaves, k)
  }

  // All the forks take each item at once, as one vector. The last item goes in first, and is
  // shifted up by the others.
  var bits = [u16(0); segment_size], sizes = [u16(0); segment_size]
  members = recipe.members
  ones = recipe.ones
  for item in reverse 0..segment_size {
    invariant every k in 0..segment_size {
      bits[k] == fork_bits(members[k], ones[k], item_leaves, item)
        and sizes[k] == passing(members[k], item_leaves, item)
        and places[k] == smaller(item_leaves, keys[k], item)
    }

    (leaf, key) = (leaves[item], keys[item])
    for k in 0..segment_size {
      invariant every j in 0..segment_size {
        bits[j] == fork_bits(members[j], ones[j], item_leaves, item + Int(j >= k))
          and sizes[j] == passing(members[j], item_leaves, item + Int(j >= k))
          and places[j] == smaller(item_leaves, keys[j], item + Int(j >= k))
      }

      proof picks_a_bit(members[k], leaf, item_leaves[item])
      proof picks_a_bit(ones[k], leaf, item_leaves[item])
      prove (key -% keys[k]) >> 15 == Int(key < keys[k])
      passes = min(members[k] & leaf, 1)
      bits[k] +%= bits[k] *% passes +% min(ones[k] & leaf, 1)
      sizes[k] +%= passes
      places[k] +%= (key -% keys[k]) >> 15
    }
  }

  proof places_differ(item_leaves)
  Written { bits, sizes, flags: moved_to(places, flags) }
}

// Moves each item's two flags to its place.
inline fn moved_to(places: [u16; segment_size], flags: u32) -> u32 {
  proved require every k in 0..segment_size {
    places[k] < segment_size and every earlier in 0..k { places[earlier] != places[k] }
  }

  claim every k in 0..segment_size { has_flags(result, places[k], flags, k) }

  var moved = [u32(0); segment_size], sorted_flags = u32(0)
  for k in 0..segment_size { moved[k] = places[k] }
  for k in 0..segment_size { moved[k] = ((flags >> k) & 0x1_0001) <<% Int(moved[k] & 15) }

  for k in 0..segment_size {
    invariant every j in 0..segment_size {
      has_flags(sorted_flags, places[j], if j < k { flags } else { 0 }, j)
    }

    proof sets_one_place(sorted_flags, flags, k, places[k])
    sorted_flags |= moved[k]
  }

  sorted_flags
}

inline fn Written.in_one_word(self) -> u64? {
  claim if result is some(word) { @is_packed_in(word) }

  var size = 0, word = u64(0)
  for fork in 0..planned_leaves - 1 { size += @sizes[fork] }
  if size > word_bits { return none }
  for fork in reverse 0..planned_leaves - 1 {
    invariant word == @joined(fork) and @are_joined_whole(fork)

    word = (word << Int(@sizes[fork])) | @bits[fork]
  }

  word
}
