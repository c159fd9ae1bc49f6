fn counts_of(drawn: [(Outcome, u8)]) -> Map<Outcome?, Size> {
  var counts = Map<Outcome?, Size>()
  counts[none] = 1
  for (outcome, count) in drawn { counts[outcome] = 1 + Int(count) }
  counts
}

// Writes the code and each of its leaves, and expects to read them back. Returns each leaf's bits.
fn round_trip(counts: Map<Outcome?, Size>) -> List<Int> {
  code = Code.of(counts)
  paths = code.paths()
  var writer = Writer.new()
  code.write(edit writer)
  for leaf, _ in counts { write_leaf(edit writer, paths, leaf) }

  bytes = writer.finish()
  var reader = Reader(bytes), sizes = List<Int>()
  expect Code.read(edit reader) == code
  for leaf, _ in counts {
    before = reader.position
    expect code.read_leaf(edit reader) == leaf
    sizes.push(reader.position - before)
  }

  sizes
}

test "outcomes read back, and a commoner one never takes more bits" (drawn: List<(Outcome, u8)>) {
  counts = counts_of(drawn)
  (sizes, times) = (round_trip(counts), counts.values())
  for a, common in times {
    for b, rare in times {
      if common > rare { expect sizes[a] <= sizes[b] }
    }
  }
}

test "a path can be longer than a word" {
  var counts = counts_of([]), count = 1, next = 2
  for runs in 0..70 {
    counts[Outcome { play: :wide(u8(runs)) }] = next
    (count, next) = (next, count + next)
  }

  expect round_trip(counts).max() == 70
}

test "a fork that's missing, or that leads to itself, is refused" {
  code = Code { root: :fork(each(0, 1)), forks: [[:fork(0), :fork(0)]] }
  var reader = Reader("any bytes")
  expect code.read_leaf(edit reader) fails :damaged
}

expect unpacked(12) is none and unpacked(15 << 12) is none
