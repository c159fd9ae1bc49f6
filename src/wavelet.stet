// A Huffman-shaped wavelet tree: a sequence of symbols, stored in about as many bits as its Huffman
// code, that can say how often each symbol occurs in any range without reading the range.
//
// Each fork has one bit for every item that passes through it, in order, which says the side that
// the item takes. Counting the ones before a position turns it into a position on either side.
//
// Reading the leaves from side 0 to side 1 gives the sequence stably sorted by symbol, which is
// called leaf order here. A position that reaches a leaf is a place in leaf order.
import ./bits { Bits, Draft }
import ./huffman { Link, Shape, Symbol }

// Adding `shift` to the count of this side's bits before a position, over all of the tree's bits,
// gives the position in the branch below.
type Edge { link: Link, shift: Int }

// The forks' bits are end to end in `bits`, starting with the root's.
pub type Tree {
  bits: Bits,
  forks: List<[Edge; 2]>,
  root: Link,
  leaf_places: List<Size>,
  pub readonly size: Size,
}

// Where each part of a tree starts: a leaf in leaf order, and a fork there and in the tree's bits.
type Layout { leaf_places: List<Size>, fork_places: List<Size>, fork_bits: List<Size>, bits: Size }

fn Layout.of(shape: Shape, alphabet_size: Size) -> Layout {
  var layout = Layout {
    leaf_places: List.filled(alphabet_size, Size(0)),
    fork_places: List.filled(shape.forks.size, Size(0)),
    fork_bits: List.filled(shape.forks.size, Size(0)),
    bits: 0,
  }

  for fork, sides in reverse shape.forks {
    layout.fork_bits[fork] = layout.bits
    var place = layout.fork_places[fork]
    for branch in sides {
      match branch.link {
        :leaf(symbol) => layout.leaf_places[symbol] = place
        :fork(below) => layout.fork_places[below] = place
      }

      place += branch.weight
      layout.bits += branch.weight
    }
  }

  layout
}

// The position that a branch's first item has.
fn Layout.start(self, link: Link) -> Size {
  match link {
    :leaf(symbol) => @leaf_places[symbol]
    :fork(fork) => @fork_bits[fork]
  }
}

// Every symbol has to be less than `alphabet_size`.
pub fn Tree.of(symbols: [Symbol], alphabet_size: Size) -> Tree {
  var counts = List.filled(alphabet_size, Size(0))
  for symbol in symbols { counts[symbol] += 1 }
  shape = Shape.of(counts)
  layout = Layout.of(shape, alphabet_size)
  bits = write_forks(symbols, shape, layout)

  forks = List.filled_by(shape.forks.size, fork => {
    [zero, one] = shape.forks[fork]
    ones = bits.ones_before(layout.fork_bits[fork])
    zeros = layout.fork_bits[fork] - ones
    [
      Edge { link: zero.link, shift: layout.start(zero.link) - zeros },
      Edge { link: one.link, shift: layout.start(one.link) - ones },
    ]
  })

  Tree { bits, forks, root: shape.root, leaf_places: layout.leaf_places, size: symbols.size }
}

// Sorts a copy of the symbols into leaf order a fork at a time, and records the side that each
// took.
fn write_forks(symbols: [Symbol], shape: Shape, layout: Layout) -> Bits {
  var draft = Draft.zeros(layout.bits), row = copy symbols
  var ones = List.filled(symbols.size, u32(0))
  for fork, [zero, one] in reverse shape.forks {
    start = layout.fork_places[fork]
    split = start + zero.weight
    first_bit = layout.fork_bits[fork]
    var one_count = 0
    for at in 0..zero.weight + one.weight {
      symbol = row[start + at]
      is_one = layout.leaf_places[symbol] >= split
      draft.mark(first_bit + at, is_one)

      // The side can't be predicted, so the symbol is written to both, and only one is kept.
      row[start + at - one_count] = symbol
      ones[one_count] = symbol
      one_count += Int(is_one)
    }

    row[split..split + one.weight].copy_from(ones[..one.weight])
  }

  draft.finish()
}

// Puts a flag for each of the tree's items into leaf order. `symbols` is what the tree was made of.
pub fn Tree.in_leaf_order(self, symbols: [Symbol], flags: [Bool]) -> Bits {
  require symbols.size == @size, flags.size == @size

  var draft = Draft.zeros(@size), next_places = copy @leaf_places
  for at, symbol in symbols {
    draft.mark(next_places[symbol], flags[at])
    next_places[symbol] += 1
  }

  draft.finish()
}

// Returns the symbol at a position, and its place in leaf order.
pub fn Tree.get(self, at: Size) -> (Symbol, Size) {
  require at < @size

  var link = @root, position = at
  loop {
    match link {
      :leaf(symbol) => return (symbol, position)
      :fork(fork) => {
        is_one = @bits.is_one(position)
        ones = @bits.ones_before(position)
        edge = @forks[fork][Int(is_one)]
        position = edge.shift + if is_one { ones } else { position - ones }
        link = edge.link
      }
    }
  }
}

type Pending { link: Link, from: Size, to: Size }

// Calls `visit` once for each symbol that occurs in from..to, with the range that those occurrences
// have in leaf order. The size of that range is how often it occurs.
pub inline fn Tree.each_symbol(self, from: Size, to: Size, visit: fn(Symbol, Size, Size)) {
  require from <= to <= @size

  if from == to { return }

  // Side 1 waits while side 0 is walked. Side 0 has at most half of the leaves, so with 32-bit
  // symbols no more than 32 can be waiting, however deep the tree is.
  var next = Pending { link: @root, from, to }
  var waiting = [next; 32], waiting_count = 0
  loop {
    match next.link {
      :leaf(symbol) => {
        visit(symbol, next.from, next.to)
        if waiting_count == 0 { return }
        waiting_count -= 1
        next = waiting[waiting_count]
      }
      :fork(fork) => {
        [zero, one] = @forks[fork]
        ones_from = @bits.ones_before(next.from)
        ones_to = @bits.ones_before(next.to)
        side_one = Pending { link: one.link, from: one.shift + ones_from, to: one.shift + ones_to }
        if ones_to - ones_from == next.to - next.from {
          next = side_one
          continue
        }

        waiting[waiting_count] = side_one
        waiting_count += Int(ones_to > ones_from)
        next = Pending {
          link: zero.link,
          from: zero.shift + next.from - ones_from,
          to: zero.shift + next.to - ones_to,
        }
      }
    }
  }
}

pub fn Tree.byte_size(self) -> Int { @bits.byte_size() + @forks.size * 32 + @leaf_places.size * 8 }
