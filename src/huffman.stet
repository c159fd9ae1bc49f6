// Chooses the shape of a tree in which the symbols of a sequence take the fewest bits in all.

pub type Symbol = u32

// A fork is named by its position in the list of forks.
pub type Link = leaf(Symbol) | fork(u32)

// `weight` is how often the branch's symbols occur, and `leaves` is how many different ones it has.
pub data Branch { link: Link, weight: Size, leaves: Size }

// A fork comes after the forks below it. Its side 0 never has more leaves than its side 1.
pub data Shape { root: Link, forks: List<[Branch; 2]> }

// `counts` says how often each symbol occurs. One that never does gets no leaf, unless none does,
// when the tree is a leaf for symbol 0.
pub fn Shape.of(counts: [Size]) -> Shape {
  var waiting = Heap<Branch>(), forks = List<[Branch; 2]>()
  for symbol, weight in counts {
    if weight > 0 {
      waiting.push(Branch { link: :leaf(u32(symbol)), weight, leaves: 1 }, is_rarer)
    }
  }

  while waiting.pop(is_rarer) is some(a) {
    b = waiting.pop(is_rarer) else return Shape { root: a.link, forks }
    link = Link.fork(u32(forks.size))
    forks.push(if a.leaves <= b.leaves { [a, b] } else { [b, a] })
    waiting.push(
      Branch { link, weight: a.weight + b.weight, leaves: a.leaves + b.leaves },
      is_rarer,
    )
  }

  Shape { root: :leaf(0), forks }
}

fn is_rarer(a: Branch, b: Branch) -> Bool { a.weight < b.weight }
