// Exact totals for the blocks whose figures have passed 255, and so can't be read from counters.
part of blocks

// Every ledger's counters, by role and place.
type Running = [[Counters; 2]; 3]

const nothing: Running = [[0; 2]; 3]

inline fn counters_of(running: Running, ledger: Ledger) -> Counters {
  running[Int(ledger.role)][ledger.place]
}

inline fn running_by(each: pure fn(Ledger) -> Counters) -> Running {
  var running = nothing
  each_ledger(ledger => running[Int(ledger.role)][ledger.place] = each(ledger))
  running
}

inline fn added(a: Running, b: Running) -> Running {
  claim every ledger: Ledger {
    counters_of(result, ledger) == counters_of(a, ledger) +% counters_of(b, ledger)
  }

  running_by(ledger => counters_of(a, ledger) +% counters_of(b, ledger))
}

inline fn sums_fit(a: Running, b: Running) -> Bool {
  claim if result {
    every ledger: Ledger {
      counters.sum_fits(counters_of(a, ledger), counters_of(b, ledger))
    }
  }

  var all_fit = true
  each_ledger(
    ledger => all_fit &= counters.sum_fits(counters_of(a, ledger), counters_of(b, ledger))
  )
  all_fit
}

// The totals at the start of some block. Later blocks share it until a figure would pass it by more
// than 255. Most innings never get that far from zero, and have no anchors.
//
// `is_heavy` is for a block that may gain more than 255 by itself, and has to be counted unpacked.
type Anchor {
  figures: [Int; columns] = [0; columns],
  packed: Running = nothing,
  is_heavy: Bool = false,
  moment: ProofOnly<Size>,
}

// A bit for each of 64 blocks: whether it has an anchor, and whether it's that anchor's first.
type AnchorBits { anchored: u64, first: u64, anchors_before: Size }

type Anchors {
  bits: List<AnchorBits> = [],
  anchors: List<Anchor> = [],
  // How many blocks have been noted.
  noted: ProofOnly<Size> = proof_only(0),
}
  claim @bits.size == (@noted + 63) / 64
  claim if @bits.last() is some(last) { last.ends_with((@noted - 1) % 64, @anchors.size) }
  claim every index in 0..@noted { @bits[index / 64].position(index % 64) < @anchors.size }

inline fn AnchorBits.has(self, bit: Bit) -> Bool { ((@anchored >> bit) & 1) == 1 }

type Bit = Int where 0 <= it < 64

// The position of the last anchor to start at this block or an earlier one.
inline fn AnchorBits.latest(self, bit: Bit) -> Int {
  claim result == @position(bit)

  @anchors_before + (@first <<% (63 - bit)).count_ones() - 1
}

// A block's anchor, if it has one.
spec fn Anchors.anchor(self, index: Int) -> Anchor? {
  if not 0 <= index < @noted or not @bits[index / 64].has(index % 64) { return none }
  @anchors.get(@bits[index / 64].position(index % 64))
}

spec fn Anchors.is_anchored(self, index: Int) -> Bool {
  0 <= index < @noted and @bits[index / 64].has(index % 64)
}

spec fn Anchors.agrees_before(self, index: Int, earlier: Anchors) -> Bool {
  every before in 0..index {
    @anchor(before) == earlier.anchor(before)
      and @is_anchored(before) == earlier.is_anchored(before)
  }
}

// Call this for each block in order.
inline fn Anchors.note(edit self, index: Size, is_anchored: Bool) {
  proved require index == @noted
  claim @noted == index + 1 and @anchors == old @anchors and @agrees_before(index, old self)
  claim @is_anchored(index) == is_anchored
    and @anchor(index) == if is_anchored { @anchors.last() } else { none }
  claim not has_bit(@bits[index / 64].first, index % 64)

  if index % 64 == 0 {
    @bits.push(AnchorBits { anchored: 0, first: 0, anchors_before: @anchors.size })
  }

  spec before = @bits[index / 64]
  @bits[index / 64].anchored |= u64(is_anchored) << (index % 64)
  @noted = proof_only(index + 1)
  proof notes_block(before, @bits[index / 64], index % 64, @anchors.size, is_anchored)
}

// Gives the block that was noted last a new anchor.
fn Anchors.start(edit self, index: Size, anchor: Anchor) {
  proved require index == @noted - 1 and @is_anchored(index)
  proved require not has_bit(@bits[index / 64].first, index % 64)
  claim @noted == old @noted and @agrees_before(index, old self)
  claim @is_anchored(index) and @anchor(index) == anchor and @anchors.last() == anchor

  spec before = @bits[index / 64]
  @bits[index / 64].first |= u64(1) << (index % 64)
  proof starts_anchor(before, @bits[index / 64], index % 64, @anchors.size)
  @anchors.push(anchor)
}

inline fn Anchors.has(self, index: Size) -> Bool {
  proved require index < @noted
  claim never panics
  claim if index < @noted { result == @is_anchored(index) }

  @bits[index / 64].has(index % 64)
}

// The position of an anchored block's anchor.
fn Anchors.find(self, index: Size) -> Size {
  proved require @anchor(index) is not none
  claim never panics
  claim if @is_anchored(index) { @anchor(index) == @anchors.get(result) }

  @bits[index / 64].latest(index % 64)
}

fn Anchors.of(self, index: Size) -> read Anchor {
  proved require @anchor(index) is not none
  claim never panics

  @anchors[@find(index)]
}

fn Anchors.byte_size(self) -> Int { @bits.size * 24 + @anchors.size * 280 }

// Whether it's certain that no figure gains more than 255 between two moments of an innings.
internal inline fn Blocks.gains_fit(self, from: Size, to: Size) -> Bool {
  proved require @origin(from) is not none and @origin(to) is not none
  claim never panics
  claim if result and @origin(to) is some(origin) and @origin(from) == origin and from <= to {
    every ledger: Ledger { is_small(gained(@balls, ledger, from, to), ledger.role) }
  }

  (first, last) = (from / block_size, to / block_size)
  proof if @origin(to) is some(origin) and @origin(from) == origin and from <= to {
    share_an_anchor(@anchors.anchor(first), @anchors.anchor(last), @balls, origin, from, to)
  }

  if not @anchors.has(last) { return true }
  @anchors.has(first)
    and @anchors.find(first) == @anchors.find(last)
    and not @anchors.of(last).is_heavy
}

// A ledger's figures `within` deliveries into an anchored block, given its counters there.
simd fn Blocks.anchored_row(
  self,
  index: Size,
  within: Size,
  ledger: Ledger,
  packed: Counters,
) -> Row {
  require within <= block_size
  proved require index < @origins.size and @anchors.is_anchored(index)
  claim never panics
  claim if @anchors.anchor(index) is some(anchor) {
    gain = if anchor.is_heavy {
      gained(@balls, ledger, block_size * index, block_size * index + within)
    } else {
      anchor.since(packed, ledger)
    }

    every k in 0..8 {
      result[k] == anchor.figure(ledger, k) + if k < ledger.role.width { gain[k] } else { 0 }
    }
  }

  proof unfold can_unpack(@anchors.anchor(index), @balls, @origins[index], index)
  anchor = @anchors.of(index)
  gain = if anchor.is_heavy {
    @exact_gain(index, within, ledger)
  } else {
    anchor.since(packed, ledger)
  }

  row_by(k => if k < ledger.role.width { anchor.figures[ledger.column() + k] + gain[k] } else { 0 })
}

// What a ledger has gained since the anchor, given its counters.
inline fn Anchor.since(self, packed: Counters, ledger: Ledger) -> Row {
  unpack(packed -% counters_of(@packed, ledger), ledger.role)
}

// What the first `within` deliveries of a block add to a ledger, counted without packing.
fn Blocks.exact_gain(self, index: Size, within: Size, ledger: Ledger) -> Row {
  require within <= block_size
  proved require index < @blocks.size
  claim never panics
  claim result == gained(@balls, ledger, block_size * index, block_size * index + within)

  first_half = @exact_count(index, 0, 0, ledger)
  if within < segment_size {
    return minus(first_half, @exact_count(index, 0, within, ledger))
  }

  plus(first_half, @exact_count(index, 1, within, ledger))
}

// What the deliveries between `within` and the block's middle add.
fn Blocks.exact_count(self, index: Size, half: Half, within: Size, ledger: Ledger) -> Row {
  require is_in_half(within, half)
  proved require index < @blocks.size
  claim never panics
  claim every k in 0..8 { 0 <= result[k] <= 1 << 20 }
  claim every k in 0..8 {
    result[k] == figure_gain(@balls, ledger, k, index, half, within)
  }

  var sum = zeros
  details = @details[index]
  (segment, position) = (@blocks[index].halves[half], from_middle(within))
  turns = details.turns_of(half, ledger)
  spec layout = @tree.layout(segment)
  @tree.each_count(segment, position, turns, (lane, symbol, count) => {
    invariant every k in 0..8 { 0 <= sum[k] <= 256 * segment_size * lane }
    invariant every k in 0..8 {
      sum[k] == layout.lanes_sum(lane, column_of(@outcomes, ledger.role, k), turns, position)
    }

    sum = plus_times(sum, row_of(@outcomes[symbol], ledger.role), count)
  })

  prove every k in 0..8 {
    sum[k] == layout.sum(column_of(@outcomes, ledger.role, k), turns, position)
  } by {
    segments.lanes_make_the_sum(layout, column_of(@outcomes, ledger.role, k), turns, position)
  }

  proof half_is_counted(self, index, half, within, ledger)
  sum[maidens_index] += details.maidens_in(to_middle(within), ledger)
  sum
}

inline fn plus_times(sum: Row, each: Row, count: Size) -> Row {
  proved require count <= segment_size
  proved require every k in 0..8 { 0 <= sum[k] <= 1 << 20 }
  proved require every k in 0..8 { 0 <= each[k] <= 256 }
  claim never panics
  claim every k in 0..8 { 0 <= result[k] - sum[k] <= 256 * segment_size }
  claim every k in 0..8 { result[k] == sum[k] + each[k] * count }

  row_by(k => sum[k] + each[k] * count)
}

// The totals at the end of a block, given its counters there.
fn Blocks.anchor_after(self, index: Size, packed: Running) -> Anchor {
  spec end = block_size * (index + 1)
  proved require index < @origins.size and are_packed(packed, @balls, @origins[index], end)
  claim result.moment == end and result.is_exact(@balls, @origins[index])

  var anchor = Anchor { packed, moment: proof_only(end) }
  each_ledger(ledger => {
    anchor.set(ledger, @row_from(index, block_size, ledger, counters_of(packed, ledger)))
  })

  anchor
}

inline fn Anchor.set(edit self, ledger: Ledger, row: Row) {
  claim @packed == old @packed and @moment == old @moment
  claim every each: Ledger {
    every k in 0..each.role.width {
      @figure(each, k) == if each == ledger { row[k] } else { (old self).figure(each, k) }
    }
  }

  start = ledger.column()
  for k in 0..ledger.role.width { @figures[start + k] = row[k] }
}
