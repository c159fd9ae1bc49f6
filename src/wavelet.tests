import random

fn counts_in(tree: Tree, from: Size, to: Size, alphabet_size: Size) -> List<Int> {
  var counts = List.filled(alphabet_size, 0)
  tree.each_symbol(from, to, (symbol, first, end) => {
    expect counts[symbol] == 0 and first < end
    counts[symbol] = end - first
  })

  counts
}

fn expect_plain_answers(symbols: [Symbol], alphabet_size: Size, edit rng: random.Rng) {
  tree = Tree.of(symbols, alphabet_size)
  flags = symbols.map(_ => rng.chance(0.5))
  sorted_flags = tree.in_leaf_order(symbols, flags)
  var places = Set<Int>()
  for at, symbol in symbols {
    (found, place) = tree.get(at)
    expect found == symbol and place < symbols.size and not places.has(place)
    expect sorted_flags.is_one(place) == flags[at]
    places.add(place)
  }

  for round in 0..20 {
    to = if round == 0 { symbols.size } else { rng.below(symbols.size + 1) }
    from = if round == 0 { 0 } else { rng.below(to + 1) }
    var expected = List.filled(alphabet_size, 0)
    for symbol in symbols[from..to] { expected[symbol] += 1 }
    expect counts_in(tree, from, to, alphabet_size) == expected
  }
}

test "any range is counted as a plain loop counts it" (seed: u32) {
  var rng = random.new(seed)
  alphabet_size = 1 + rng.below(40)
  symbols = List.filled_by(rng.below(1500), _ => u32(rng.below(1 + rng.below(alphabet_size))))
  expect_plain_answers(symbols, alphabet_size, edit rng)
}

test "an empty sequence, or one of a single symbol, takes no bits" {
  var rng = random.new(1)
  symbols = List.filled(each(0, 700), u32(2))
  expect_plain_answers(symbols, 3, edit rng)
  expect Tree.of(symbols, 3).bits.size == 0
}

test "the deepest and the widest shapes are counted" {
  var rng = random.new(2), deep = List<Symbol>(), count = 1, next_count = 1
  for symbol in 0..20 {
    deep.grow_by(count, u32(symbol))
    (count, next_count) = (next_count, count + next_count)
  }

  rng.shuffle(edit deep)
  expect_plain_answers(deep, 20, edit rng)
  expect_plain_answers(List.filled_by(5000, at => u32(at)), 5000, edit rng)
}

test "the tree has as many bits as the Huffman code" {
  expect Tree.of([0, 0, 1, 0, 2, 0, 1, 3], 4).bits.size == 4 * 1 + 2 * 2 + 3 + 3
}
