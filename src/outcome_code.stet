// The Huffman code that a saved archive's outcomes are written in.
//
// The tree itself is saved, and not the counts that it came from, so that opening doesn't depend on
// how ties are broken. That's its root, then a 1 and the two sides of each fork, and then a 0.
//
//   1, a number   a fork, by its position
//   0 0           the end of an innings
//   0 1, 24 bits  an outcome: 4 for its kind of play, 8 for its runs, 4 for its wicket and 8 for
//                 its penalty
import ./bit_stream { Reader, Writer, field_bits, number_bits }
import ./envelope { Unreadable }
import ./huffman { Link, Shape }
import ./outcome { Outcome, Play, Runs, Wicket }

// The leaf with no outcome ends an innings. With it in the tree, at most one outcome takes a single
// bit, so more dot balls save room even in an archive that has only one other outcome.
pub type Node = leaf(Outcome?) | fork(u32)

pub data Code { root: Node, forks: List<[Node; 2]> }

// The sides to take from the root to reach each node. A leaf is written as its path.
pub type Paths = Map<Node, List<Bool>>

// `counts` says how often each leaf will be written, and can't be empty.
pub fn Code.of(counts: Map<Outcome?, Size>) -> Code {
  leaves = counts.keys()
  shape = Shape.of(counts.values())
  Code {
    root: node_of(shape.root, leaves),
    forks: shape.forks.map(sides => [
      node_of(sides[0].link, leaves),
      node_of(sides[1].link, leaves),
    ]),
  }
}

fn node_of(link: Link, leaves: [Outcome?]) -> Node {
  match link {
    :leaf(symbol) => :leaf(leaves[symbol])
    :fork(fork) => :fork(fork)
  }
}

// Where a path from the root leads, if it doesn't leave the tree.
pub spec fn Code.follow(self, path: [Bool]) -> Node? {
  side = path.last() else return @root
  if @follow(path[..path.size - 1]) is some(:fork(fork)) and fork < @forks.size {
    @forks[fork][Int(side)]
  } else {
    none
  }
}

pub spec fn Code.has_paths(self, paths: Paths) -> Bool {
  every node, path in paths { @follow(path) == node }
}

pub fn Code.paths(self) -> Paths {
  claim @has_paths(result)

  var paths = Paths()
  paths[@root] = []
  for fork, sides in reverse @forks {
    above = copy (paths.get(:fork(u32(fork))) else panic("a fork comes before the one above it"))
    paths[sides[0]] = above + [false]
    paths[sides[1]] = above + [true]
  }

  paths
}

pub spec fn path_to(paths: Paths, leaf: Outcome?) -> [Bool] { paths.get(:leaf(leaf)) else [] }

pub fn write_leaf(edit writer: Writer, paths: Paths, leaf: Outcome?) {
  claim paths.has(:leaf(leaf)) and writer.bits == old writer.bits + path_to(paths, leaf)

  path = paths.get(:leaf(leaf)) else panic("every outcome was counted")
  for side in path { writer.put(side) }
}

// Each step takes a bit, so this ends even if the forks that were read make a ring.
pub fn Code.read_leaf(self, edit reader: Reader) -> Outcome? fails Unreadable {
  claim never panics
  claim reader.bytes == old reader.bytes and reader.position >= old reader.position
  claim every path: List<Bool> {
    if @follow(path) is some(:leaf(leaf)) and (old reader).is_at(path) {
      succeeds and result == leaf and reader.position == old reader.position + path.size
    }
  }

  spec start = reader.position
  var node = @root
  loop {
    decreases reader.bits_left()
    invariant every path: List<Bool> {
      if @follow(path) is some(:leaf(_)) and (old reader).is_at(path) {
        reader.position - start <= path.size and @follow(path[..reader.position - start]) == node
      }
    }

    spec taken = reader.position - start
    prove every path: List<Bool> {
      if @follow(path) is not none and taken < path.size { @follow(path[..taken + 1]) is not none }
    } by {
      stays_in_tree(self, path, taken + 1)
    }

    match node {
      :leaf(leaf) => return leaf
      :fork(fork) => node = (@forks.get(fork) else fail :damaged)[Int(reader.bit())]
    }
  }
}

proof fn stays_in_tree(code: Code, path: [Bool], steps: Int) {
  require code.follow(path) is not none, 0 <= steps <= path.size
  decreases path.size
  claim code.follow(path[..steps]) is not none

  if steps < path.size { stays_in_tree(code, path[..path.size - 1], steps) }
}

pub spec fn Code.bits(self) -> [Bool] { node_bits(@root) + fork_bits(@forks) }

spec fn fork_bits(forks: [[Node; 2]]) -> [Bool] {
  sides = forks.first() else return [false]
  [true] + node_bits(sides[0]) + node_bits(sides[1]) + fork_bits(forks[1..])
}

pub fn Code.write(self, edit writer: Writer) {
  claim writer.bits == old writer.bits + @bits()

  write_node(edit writer, @root)
  for at, sides in @forks {
    invariant writer.bits + fork_bits(@forks[at..]) == old writer.bits + @bits()

    writer.put(true)
    write_node(edit writer, sides[0])
    write_node(edit writer, sides[1])
  }

  writer.put(false)
}

pub fn Code.read(edit reader: Reader) -> Code fails Unreadable {
  claim never panics
  claim reader.bytes == old reader.bytes
  claim every code: Code {
    if (old reader).is_at(code.bits()) {
      succeeds and result == code and reader.position == old reader.position + code.bits().size
    }
  }

  root = read_node(edit reader)
  var forks = List<[Node; 2]>()
  loop {
    decreases reader.bits_left()
    invariant reader.bytes == old reader.bytes
    invariant every code: Code {
      if (old reader).is_at(code.bits()) {
        code.root == root
          and forks.is_prefix_of(code.forks)
          and reader.is_at(fork_bits(code.forks[forks.size..]))
          and reader.position + fork_bits(code.forks[forks.size..]).size
            == old reader.position + code.bits().size
      }
    }

    if not reader.bit() { return Code { root, forks } }
    forks.push([read_node(edit reader), read_node(edit reader)])
  }
}

spec fn node_bits(node: Node) -> [Bool] {
  match node {
    :fork(fork) => [true] + number_bits(fork)
    :leaf(none) => [false, false]
    :leaf(some(outcome)) => [false, true] + field_bits(packed(outcome), outcome_width)
  }
}

fn write_node(edit writer: Writer, node: Node) {
  claim writer.bits == old writer.bits + node_bits(node)

  writer.put(node is :fork(_))
  match node {
    :fork(fork) => writer.put_number(fork)
    :leaf(leaf) => {
      writer.put(leaf is not none)
      if leaf is some(outcome) { writer.put_field(packed(outcome), outcome_width) }
    }
  }
}

fn read_node(edit reader: Reader) -> Node fails Unreadable {
  claim never panics
  claim reader.bytes == old reader.bytes and reader.position >= old reader.position
  claim every node: Node {
    if (old reader).is_at(node_bits(node)) {
      succeeds and result == node and reader.position == old reader.position + node_bits(node).size
    }
  }

  if reader.bit() { return :fork(reader.number()) }
  if not reader.bit() { return :leaf(none) }
  :leaf(unpacked(reader.field(outcome_width)) else fail :damaged)
}

// Every outcome takes the same room in the tree, so a commoner one takes no more there either.
const outcome_width = 24

// A play's kind and a wicket are saved as their positions in these lists, so neither list can be
// reordered without a new version of the format.
fn plays(runs: u8) -> [Play; 12] {
  [
    :fair(:off_bat(runs)),
    :fair(:four),
    :fair(:six),
    :fair(:byes(runs)),
    :fair(:leg_byes(runs)),
    :no_ball(:off_bat(runs)),
    :no_ball(:four),
    :no_ball(:six),
    :no_ball(:byes(runs)),
    :no_ball(:leg_byes(runs)),
    :wide(runs),
    :dead_ball,
  ]
}

const wickets: [Wicket?; 15] = [
  none,
  :bowled,
  :caught,
  :lbw,
  :stumped,
  :hit_wicket,
  :hit_ball_twice,
  :run_out(:striker),
  :run_out(:non_striker),
  :obstructing(:striker),
  :obstructing(:non_striker),
  :retired_out(:striker),
  :retired_out(:non_striker),
  :timed_out(:striker),
  :timed_out(:non_striker),
]

fn packed(outcome: Outcome) -> u32 {
  claim never panics
  claim result < 1 << outcome_width and unpacked(result) == outcome

  runs: u8 = match outcome.play {
    :fair(scored) | :no_ball(scored) => if scored is :off_bat(n) | :byes(n) | :leg_byes(n) {
      n
    } else {
      0
    }
    :wide(n) => n
    :dead_ball => 0
  }

  kind = plays(runs).find(outcome.play) else panic("every play is listed")
  wicket = wickets.find(outcome.wicket) else panic("every wicket is listed")
  u32(kind + (Int(runs) << 4) + (wicket << 12) + (Int(outcome.penalty) << 16))
}

fn unpacked(bits: u32) -> Outcome? {
  Outcome {
    play: try plays(u8.wrap(bits >> 4)).get(bits % 16),
    wicket: try wickets.get((bits >> 12) % 16),
    penalty: u8.wrap(bits >> 16),
  }
}
