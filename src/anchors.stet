// Exact totals for the blocks whose figures have passed 255, and so can't be read from counters.
part of blocks

// Every ledger's counters, by role and place.
type Running = [[Counters; 2]; 3]

const nothing: Running = [[0; 2]; 3]

// The totals at the start of some block. Later blocks share it until a figure would pass it by more
// than 255. Most innings never get that far from zero, and have no anchors.
//
// `is_heavy` is for a block that may gain more than 255 by itself, and has to be counted unpacked.
type Anchor {
  figures: [Int; columns] = [0; columns],
  packed: Running = nothing,
  is_heavy: Bool = false,
}

// A bit for each of 64 blocks: whether it has an anchor, and whether it's that anchor's first.
type AnchorMarks { anchored: u64, first: u64, anchors_before: Size }

type Anchors { marks: List<AnchorMarks> = [], anchors: List<Anchor> = [] }

// Call this for each block in order.
inline fn Anchors.note(edit self, index: Size, is_anchored: Bool) {
  if index % 64 == 0 {
    @marks.push(AnchorMarks { anchored: 0, first: 0, anchors_before: @anchors.size })
  }

  @marks[index / 64].anchored |= u64(is_anchored) << (index % 64)
}

// Gives the block that was noted last a new anchor.
fn Anchors.start(edit self, index: Size, anchor: Anchor) {
  @marks[index / 64].first |= u64(1) << (index % 64)
  @anchors.push(anchor)
}

inline fn Anchors.has(self, index: Size) -> Bool {
  ((@marks[index / 64].anchored >> (index % 64)) & 1) == 1
}

// The position of an anchored block's anchor.
fn Anchors.find(self, index: Size) -> Size {
  marks = @marks[index / 64]
  marks.anchors_before + (marks.first <<% (63 - index % 64)).count_ones() - 1
}

fn Anchors.of(self, index: Size) -> read Anchor { @anchors[@find(index)] }

fn Anchors.byte_size(self) -> Int { @marks.size * 24 + @anchors.size * 280 }

// Whether it's certain that no figure gains more than 255 between two moments of an innings.
pub inline fn Blocks.gains_fit(self, from: Size, to: Size) -> Bool {
  (first, last) = (from / block_size, to / block_size)
  if not @anchors.has(last) { return true }
  @anchors.has(first)
    and @anchors.find(first) == @anchors.find(last)
    and not @anchors.of(last).is_heavy
}

// A ledger's figures `within` deliveries into an anchored block, given its counters there.
simd fn Blocks.anchored_row(
  self,
  index: Size,
  within: Size,
  ledger: Ledger,
  packed: Counters,
) -> Row {
  anchor = @anchors.of(index)
  gain = if anchor.is_heavy {
    @exact_gain(index, within, ledger)
  } else {
    unpack(packed -% anchor.packed[Int(ledger.role)][ledger.place], ledger.role)
  }

  row_by(k => if k < ledger.role.width { anchor.figures[ledger.column() + k] + gain[k] } else { 0 })
}

// What the first `within` deliveries of a block add to a ledger, counted without packing.
fn Blocks.exact_gain(self, index: Size, within: Size, ledger: Ledger) -> Row {
  require within <= block_size
  claim result == gained(@balls, ledger, block_size * index, block_size * index + within)

  first_half = @exact_count(index, 0, 0, ledger)
  if within < segment_size {
    return minus(first_half, @exact_count(index, 0, within, ledger))
  }

  plus(first_half, @exact_count(index, 1, within, ledger))
}

// What the deliveries between `within` and the block's middle add.
fn Blocks.exact_count(self, index: Size, half: Half, within: Size, ledger: Ledger) -> Row {
  require is_in_half(within, half)
  claim every k in 0..8 {
    result[k] == figure_gain(@balls, ledger, k, index, half, within)
  }

  var sum = zeros
  details = @details[index]
  (segment, position) = (@blocks[index].halves[half], from_middle(within))
  turns = details.turns_of(half, ledger)
  spec layout = @tree.layout(segment)
  @tree.each_count(segment, position, turns, (lane, symbol, count) => {
    invariant every k in 0..8 {
      sum[k] == layout.lanes_sum(lane, column_of(@outcomes, ledger.role, k), turns, position)
    }

    sum = plus_times(sum, row_of(@outcomes[symbol], ledger.role), count)
  })

  prove every k in 0..8 {
    sum[k] == layout.sum(column_of(@outcomes, ledger.role, k), turns, position)
  } by {
    segments.lanes_make_the_sum(layout, column_of(@outcomes, ledger.role, k), turns, position)
  }

  proof half_is_counted(self, index, half, within, ledger)
  sum[maidens_index] += details.maidens_in(to_middle(within), ledger)
  sum
}

inline fn plus_times(sum: Row, each: Row, count: Size) -> Row {
  claim every k in 0..8 { result[k] == sum[k] + each[k] * count }

  row_by(k => sum[k] + each[k] * count)
}

// The totals at the end of a block, given its counters there.
fn Blocks.anchor_after(self, index: Size, packed: Running) -> Anchor {
  var anchor = Anchor { packed }
  each_ledger(ledger => {
    row = @row_from(index, block_size, ledger, packed[Int(ledger.role)][ledger.place])
    for k in 0..ledger.role.width { anchor.figures[ledger.column() + k] = row[k] }
  })

  anchor
}
