fn depths(counts: [Size]) -> List<Int> {
  shape = Shape.of(counts)
  var found = List.filled(counts.size, 0), waiting: List<(Link, Int)> = [(shape.root, 0)]
  while waiting.pop() is some((link, depth)) {
    match link {
      :leaf(symbol) => found[symbol] = depth
      :fork(index) => for branch in shape.forks[index] { waiting.push((branch.link, depth + 1)) }
    }
  }

  found
}

expect depths([55, 25, 10, 0, 6, 4]) == [1, 2, 3, 0, 4, 4]
expect depths([0, 9]) == [0, 0]

type Counts = List<u8> where 1 <= it.size <= 40

test "a commoner symbol never takes more bits than a rarer one" (counts: Counts) {
  bits = depths(counts.map(count => Size(count)))
  for a, common in counts {
    for b, rare in counts {
      if common > rare > 0 { expect bits[a] <= bits[b] }
    }
  }
}

// The fewest bits that any tree takes, found by trying every way to split the symbols in two.
fn fewest_bits(counts: [Size]) -> Int {
  if counts.size == 1 { return 0 }
  var best = Int.max_value()
  for choice in 1..1 << (counts.size - 1) {
    var sides = [List<Size>(), List<Size>()]
    for at, count in counts { sides[(choice >> at) & 1].push(count) }
    best = min(best, fewest_bits(sides[0]) + fewest_bits(sides[1]))
  }

  best + counts.sum()
}

test "no other tree takes fewer bits" (drawn: [u8; 6]) {
  counts = drawn.map(count => Size(Int(count) + 1))
  var total = 0
  for symbol, depth in depths(counts) { total += depth * counts[symbol] }
  expect total == fewest_bits(counts)
}

test "side 0 never has more leaves than side 1" (counts: Counts) {
  shape = Shape.of(counts.map(count => Size(count)))
  expect shape.forks.all(sides => sides[0].leaves <= sides[1].leaves)
}
