// Why a commoner symbol never has a longer code.
part of huffman

spec fn weight_of(counts: [Size], forks: [[Branch; 2]], link: Link) -> Int {
  match link {
    :leaf(symbol) => if symbol < counts.size { counts[symbol] } else { 0 }
    :fork(fork) => if fork < forks.size { forks[fork][0].weight + forks[fork][1].weight } else { 0 }
  }
}

spec fn is_weighed(counts: [Size], forks: [[Branch; 2]], branch: Branch) -> Bool {
  branch.weight > 0 and branch.weight == weight_of(counts, forks, branch.link)
}

spec fn is_waiting(waiting: [Branch], link: Link) -> Bool {
  any branch in waiting { branch.link == link }
}

spec fn has_parent(forks: [[Branch; 2]], link: Link) -> Bool {
  any fork in 0..forks.size { has_side(forks[fork], link) }
}

spec fn outweighs_sides(weight: Int, forks: [[Branch; 2]]) -> Bool {
  every fork in 0..forks.size { heavier_side(forks[fork]) <= weight }
}

spec fn lighter_side(sides: [Branch; 2]) -> Int { min(sides[0].weight, sides[1].weight) }

spec fn heavier_side(sides: [Branch; 2]) -> Int { max(sides[0].weight, sides[1].weight) }

// Each fork joined the two lightest branches that were left.
spec fn is_joined_in_order(counts: [Size], forks: [[Branch; 2]]) -> Bool {
  forks.size <= 1 << 32
    and (every fork in 0..forks.size {
      is_weighed(counts, forks, forks[fork][0]) and is_weighed(counts, forks, forks[fork][1])
    })
    and (every later in 0..forks.size {
      every fork in 0..later { heavier_side(forks[fork]) <= lighter_side(forks[later]) }
    })
}

spec fn is_huffman(counts: [Size], shape: Shape) -> Bool {
  is_joined_in_order(counts, shape.forks)
    and outweighs_sides(weight_of(counts, shape.forks, shape.root), shape.forks)
    and every link: Link {
      if weight_of(counts, shape.forks, link) > 0 {
        link == shape.root or has_parent(shape.forks, link)
      }
    }
}

// The heavier of two branches has the heavier parent, unless they share one.
proof fn heavier_is_higher(counts: [Size], shape: Shape, heavy: Link, light: Link, bits: Int) {
  require is_huffman(counts, shape)
  require weight_of(counts, shape.forks, heavy) > weight_of(counts, shape.forks, light) > 0
  decreases bits
  claim if shape.is_within(light, bits) { shape.is_within(heavy, bits) }

  if bits > 0 and shape.forks.find_where(sides => has_side(sides, heavy)) is some(parent) {
    prove every fork in 0..shape.forks.size {
      if has_side(shape.forks[fork], light) and shape.is_within(:fork(u32(fork)), bits - 1) {
        shape.is_within(:fork(u32(parent)), bits - 1)
      }
    } by {
      if fork != parent {
        heavier_is_higher(counts, shape, :fork(u32(parent)), :fork(u32(fork)), bits - 1)
      }
    }
  }
}
