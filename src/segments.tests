import random { Rng }

fn row_of(symbols: [Symbol]) -> [Symbol; segment_size] {
  var row: [Symbol; segment_size] = [0; segment_size]
  row.copy_from(symbols)
  row
}

fn draft_for(symbols: [Symbol], alphabet_size: Size) -> TreeDraft {
  var counts = List.filled(alphabet_size, Size(0))
  for symbol in symbols { counts[symbol] += 1 }
  TreeDraft.new(counts)
}

fn is_set(flags: u32, at: Int) -> Bool { ((flags >> at) & 1) == 1 }

fn expect_plain_answers(symbols: [Symbol], alphabet_size: Size, edit rng: Rng) {
  var draft = draft_for(symbols, alphabet_size)
  weights: Weights = List.filled_by(alphabet_size + common_symbols, _ => u64(rng.below(1 << 50)))
  for items in symbols.chunks(segment_size) {
    expect_segment(edit draft, items, u32(rng.below(1 << 32)), weights)
  }
}

fn expect_segment(edit draft: TreeDraft, items: [Symbol], flags: u32, weights: Weights) {
  (segment, sorted_flags) = draft.add(row_of(items), flags)
  tree = draft.tree
  var sum = u64(0), flagged_sum = u64(0), places = Set<Int>()
  for position in 0..=segment_size {
    prefix = tree.prefix(segment, position)
    expect tree.sum(prefix, weights) == sum
    expect tree.flagged_sum(prefix, weights, u16.wrap(sorted_flags)) == flagged_sum
    var counted = u64(0)
    tree.each_count(segment, position, u16.wrap(sorted_flags), (_, symbol, count) => {
      counted += weights[symbol] * u64(count)
    })

    expect counted == flagged_sum
    symbol = items.get(position) else break
    (found, place) = tree.get(segment, position)
    expect found == symbol and place < segment_size and not places.has(place)
    for row in [0, 16] {
      expect is_set(sorted_flags, row + place) == is_set(flags, row + position)
    }

    places.add(place)
    sum += weights[symbol]
    if is_set(flags, position) { flagged_sum += weights[symbol] }
  }
}

test "any prefix is counted as a plain loop counts it" (seed: u32) {
  var rng = random.new(seed)
  alphabet_size = 1 + rng.below([8, 40, 100][rng.below(3)])
  symbols = List.filled_by(
    16 * rng.below(90),
    _ => u32(rng.below(1 + rng.below(1 + rng.below(alphabet_size)))),
  )
  expect_plain_answers(symbols, alphabet_size, edit rng)
}

test "a segment of a single symbol takes no bits" {
  var rng = random.new(1), draft = TreeDraft.new([each(0, 90), 0, 16])
  expect_plain_answers(List.filled(32, u32(2)), 3, edit rng)
  expect (draft.add([2; 16], 0).0 >> 16) == 0
}

test "the deepest and the widest shapes are counted" {
  var rng = random.new(2), deep = List<Symbol>(), count = 1, next_count = 1
  for symbol in 0..20 {
    deep.grow_by(count, u32(symbol))
    (count, next_count) = (next_count, count + next_count)
  }

  deep.grow_to(deep.size.round_up(segment_size), 19)
  expect_plain_answers(deep, 20, edit rng)
  rng.shuffle(edit deep)
  expect_plain_answers(deep, 20, edit rng)
  expect_plain_answers(List.filled_by(5008, at => u32(at)), 5008, edit rng)
}

test "a segment with every symbol has as many bits as the Huffman code" {
  symbols = row_of([0, 0, 1, 0, 2, 0, 1, 3, 0, 0, 1, 0, 2, 0, 1, 3])
  var draft = draft_for(symbols, 4)
  written = write(draft.recipe_for(symbols), segment_size, symbols, 0)
  expect written.sizes.sum() == 8 * 1 + 4 * 2 + 2 * 3 + 2 * 3
}

test "segments are spilled once the plans' numbers have run out" {
  var draft = TreeDraft.new([9, 5, 2])
  draft.recipes.grow_to(65_535, Recipe {})
  draft.tree.plans.grow_to(65_535, Recipe {}.plan())
  weights: Weights = List.filled_by(common_symbols, symbol => u64(1) << (symbol % 8 * 6))
  for alphabet_size in [2, 3] {
    expect draft.tree.spills.is_empty()
    expect_segment(
      edit draft,
      List.filled_by(16, at => u32(at % alphabet_size)),
      0x1234_5678,
      weights,
    )
  }

  expect draft.tree.spills.size == 3
}

// How many bits a segment spends on each item of each of its symbols.
pub fn code_lengths(tree: Tree, segment: Segment) -> Map<Symbol, Int> {
  sources = if plan_number(segment) == 0 {
    tree.spills_of(segment)[1..].map(spill => Int(spill.source))
  } else {
    tree.plans[plan_number(segment)].shifts.map(shift => Int(shift) / 8)
  }

  var symbols = List<Symbol>(), depths: List<Int> = [0]
  tree.each_leaf(segment, 0, (_, symbol, size, _) => if size > 0 { symbols.push(symbol) })
  for source in sources[..symbols.size - 1] {
    depths[source] += 1
    depths.push(depths[source])
  }

  Map.of_pairs(List.filled_by(symbols.size, lane => (symbols[lane], depths[lane])))
}
