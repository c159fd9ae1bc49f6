// Chooses the shape of a tree in which the symbols of a sequence take the fewest bits in all.
part proofs/huffman

pub type Symbol = u32

// A fork is named by its position in the list of forks.
pub type Link = leaf(Symbol) | fork(u32)

// `weight` is how often the branch's symbols occur, and `leaves` is how many different ones it has.
pub data Branch { link: Link, weight: Size, leaves: Size }

// A fork's side 0 never has more leaves than its side 1.
pub type Shape { pub readonly root: Link, pub readonly forks: List<[Branch; 2]> }
  claim are_ordered(@forks)

// Each fork comes after the forks below it, so a walk down the tree ends.
pub spec fn are_ordered(forks: [[Branch; 2]]) -> Bool {
  every fork, sides in forks { max(sides[0].link.level(), sides[1].link.level()) <= fork }
}

pub spec fn Link.level(self) -> Int {
  if self is :fork(fork) { fork + 1 } else { 0 }
}

// Whether a path of at most this many forks leads from the root to a link. For a leaf, that's
// whether its symbol has a code of at most this many bits.
pub spec fn Shape.is_within(self, link: Link, bits: Int) -> Bool {
  decreases bits

  bits >= 0
    and (link == @root
      or bits > 0 and any fork in 0..min(@forks.size, 1 << 32) {
        has_side(@forks[fork], link) and @is_within(:fork(u32(fork)), bits - 1)
      })
}

spec fn has_side(sides: [Branch; 2], link: Link) -> Bool {
  sides[0].link == link or sides[1].link == link
}

// Rule 7. A code is never longer than that of a rarer symbol.
pub proof fn commoner_is_never_longer(counts: [Size], common: Symbol, rare: Symbol, bits: Int) {
  require common < counts.size, rare < counts.size, counts[common] > counts[rare] > 0
  claim if Shape.of(counts) returns shape and shape.is_within(:leaf(rare), bits) {
    shape.is_within(:leaf(common), bits)
  }

  if Shape.of(counts) returns shape {
    heavier_is_higher(counts, shape, :leaf(common), :leaf(rare), bits)
  }
}

// `counts` says how often each symbol occurs. One that never does gets no leaf, unless none does,
// when the tree is a leaf for symbol 0.
pub fn Shape.of(counts: [Size]) -> Shape {
  claim is_huffman(counts, result)

  var waiting = Heap<Branch>(), forks = List<[Branch; 2]>()
  for symbol, weight in counts {
    invariant is_heap(waiting.items(), is_rarer)
    invariant every branch in waiting.items() { is_weighed(counts, forks, branch) }
    invariant every earlier in 0..symbol {
      counts[earlier] == 0
        or (earlier < 1 << 32 and is_waiting(waiting.items(), :leaf(u32(earlier))))
    }

    if weight > 0 {
      waiting.push(Branch { link: :leaf(u32(symbol)), weight, leaves: 1 }, is_rarer)
    }
  }

  while waiting.pop(is_rarer) is some(a) {
    invariant is_heap(waiting.items(), is_rarer)
    invariant is_joined_in_order(counts, forks) and are_ordered(forks)
    invariant every branch in waiting.items() { is_weighed(counts, forks, branch) }
    invariant every branch in waiting.items() { outweighs_sides(branch.weight, forks) }
    invariant every link: Link {
      if weight_of(counts, forks, link) > 0 {
        is_waiting(waiting.items(), link) or has_parent(forks, link)
      }
    }

    b = waiting.pop(is_rarer) else return Shape { root: a.link, forks }
    link = Link.fork(u32(forks.size))
    forks.push(if a.leaves <= b.leaves { [a, b] } else { [b, a] })
    waiting.push(
      Branch { link, weight: a.weight + b.weight, leaves: a.leaves + b.leaves },
      is_rarer,
    )
  }

  Shape { root: :leaf(0), forks }
}

fn is_rarer(a: Branch, b: Branch) -> Bool { a.weight < b.weight }
