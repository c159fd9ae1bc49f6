// The deliveries, in blocks of 32. Each innings starts a new block, and its last one is filled out
// with blanks.
//
// A block is 64 bytes, and has all that's needed to give the figures at any of its moments: two
// segments of the tree, the marks, and the running totals at its middle. Counting goes outward from
// there, so the first segment is stored backward, and what's counted in it is subtracted.
part filling, legal_balls

import hint

import ./counters {
  Counters, Ledger, Place, Role, Row, columns, each_ledger, maidens_index, minus, pack, plus,
  row_by, team, unpack, zeros,
}
import ./huffman { Symbol }
import ./outcome { Outcome }
import ./search
import ./segments { Position, Prefix, Segment, Tree, Weights, common_symbols, segment_size }
import ./tally { Worth }

pub const block_size = 2 * segment_size

// Every ledger's counters, each at its column.
type Totals = [u8; columns]

type Half = Int where 0 <= it <= 1

type Block {
  halves: [Segment; 2],
  // Which place's turn each delivery of a half was, in leaf order. The low 16 bits are for the
  // batters, and the high 16 for the bowlers.
  turns: [u32; 2],
  // Two bits for each delivery. `maidens` marks the last ball of a maiden over, and there `marks`
  // has its bowler's place. Anywhere else, `marks` says that it was illegal.
  marks: u32,
  maidens: u32,
  anchor: u32,
  totals: Totals,
}

// The exact totals at the start of some block, which let counters stand for figures above 255. A
// block shares an earlier one's anchor until a figure would pass it by more than that. Anchor 0 is
// all zeros, and is the only one that most innings need.
//
// `is_heavy` is for a block that may gain more than 255 by itself, and has to be counted unpacked.
type Anchor {
  figures: [Int; columns] = [0; columns],
  totals: Totals = [0; columns],
  is_heavy: Bool = false,
}

// The tree's symbols are positions in `outcomes`. `weights` has each one's counters for each role.
pub type Blocks {
  blocks: List<Block>,
  // Starts with 0, and then has the moment after each innings' first blank.
  limits: List<Size>,
  tree: Tree,
  weights: [Weights; 3],
  anchors: List<Anchor>,
  outcomes: List<Outcome>,
}

pub fn Blocks.innings_count(self) -> Int { @limits.size - 1 }

// The moment at which an innings starts, and how many deliveries it has.
pub inline fn Blocks.span(self, innings: Size) -> (Size, Size) {
  start = (@limits[innings] + block_size - 1) & -block_size
  (start, @limits[innings + 1] - 1 - start)
}

// A moment, with the deliveries between it and the middle of its block counted.
pub type Spot { block: read Block, within: Size, half: Half, prefix: Prefix }
  where within < block_size

// `moment` counts the deliveries and blanks of all the earlier innings too.
pub inline fn Blocks.spot(self, moment: Size) -> Spot {
  block = @blocks[moment / block_size]
  within = moment % block_size
  half = within / segment_size
  Spot { block, within, half, prefix: @tree.prefix(block.halves[half], from_middle(within)) }
}

inline fn from_middle(within: Size) -> Position {
  require within <= block_size

  max(within - segment_size, segment_size - within)
}

pub inline fn Blocks.counters_at(self, spot: Spot, ledger: Ledger) -> Counters {
  between = ((u32(1) << spot.within) - 1) ^ 0xffff
  gain = @gain(spot.block, spot.half, spot.prefix, between, ledger)
  counters_in(spot.block.totals, ledger) +% gain *% u64.wrap(2 * spot.half - 1)
}

inline fn counters_in(totals: Totals, ledger: Ledger) -> Counters {
  totals.load_le64(ledger.column())
}

// What a prefix of one half adds to a ledger. `covered` has a bit for each of its deliveries.
inline fn Blocks.gain(
  self,
  block: Block,
  half: Half,
  prefix: Prefix,
  covered: u32,
  ledger: Ledger,
) -> Counters {
  weights = @weights[Int(ledger.role)]
  if ledger.role is :team { return @tree.sum(prefix, weights) }
  maidens = u64(block.maidens_in(covered, ledger)) <<% (8 * maidens_index)
  @tree.flagged_sum(prefix, weights, block.turns_of(half, ledger)) +% maidens
}

// The deliveries of one half that count toward a ledger, in leaf order.
inline fn Block.turns_of(self, half: Half, ledger: Ledger) -> u16 {
  turns = @turns[half] ^ flip_for(ledger.place)
  match ledger.role {
    :team => 0xffff
    :batting => u16.wrap(turns)
    :bowling => u16(turns >> 16)
  }
}

inline fn Block.maidens_in(self, covered: u32, ledger: Ledger) -> Int {
  if ledger.role is not :bowling { return 0 }
  (covered & @maidens & (@marks ^ flip_for(ledger.place))).count_ones()
}

// Turns bits that name a place into bits that are set for this one.
inline fn flip_for(place: Place) -> u32 { u32.wrap(place - 1) }

// A ledger's exact figures, however large they are.
pub inline fn Blocks.row_at(self, spot: Spot, ledger: Ledger) -> Row {
  @row_from(@counters_at(spot, ledger), spot, ledger)
}

// The same, given the ledger's counters at that spot.
pub inline fn Blocks.row_from(self, packed: Counters, spot: Spot, ledger: Ledger) -> Row {
  if spot.block.anchor == 0 { return unpack(packed, ledger.role) }
  @anchored_row(spot.block, spot.within, ledger, packed)
}

fn Blocks.anchored_row(self, block: Block, within: Size, ledger: Ledger, packed: Counters) -> Row {
  hint.no_inline()
  anchor = @anchors[block.anchor]
  gain = if anchor.is_heavy {
    @exact_gain(block, within, ledger)
  } else {
    unpack(packed -% counters_in(anchor.totals, ledger), ledger.role)
  }

  plus(anchor.row(ledger), gain)
}

inline fn Anchor.row(self, ledger: Ledger) -> Row {
  row_by(k => if k < ledger.role.width { @figures[ledger.column() + k] } else { 0 })
}

// What the first `within` deliveries of a block add to a ledger, counted without packing.
fn Blocks.exact_gain(self, block: Block, within: Size, ledger: Ledger) -> Row {
  half: Half = Int(within > segment_size)
  to_middle = @exact_count(block, 0, segment_size, ledger)
  outward = @exact_count(block, half, from_middle(within), ledger)
  var gain = if half == 0 { minus(to_middle, outward) } else { plus(to_middle, outward) }
  gain[maidens_index] += block.maidens_in(u32((1 << within) - 1), ledger)
  gain
}

fn Blocks.exact_count(self, block: Block, half: Half, position: Position, ledger: Ledger) -> Row {
  var total = zeros
  @tree.each_count(block.halves[half], position, block.turns_of(half, ledger), (symbol, count) => {
    each = counters.row_of(Worth.of(@outcomes[symbol]), ledger.role)
    total = plus(total, row_by(k => each[k] * count))
  })

  total
}

// One delivery, and its players' places.
pub data Entry { outcome: Outcome, striker: Place, bowler: Place }

// The delivery that comes just after a moment.
pub inline fn Blocks.entry(self, moment: Size) -> Entry {
  block = @blocks[moment / block_size]
  within = moment % block_size
  half = within / segment_size
  (symbol, place) = @tree.get(block.halves[half], from_middle(within) + half - 1)
  turns = block.turns[half] >> place
  Entry { outcome: @outcomes[symbol], striker: Int(turns & 1), bowler: Int((turns >> 16) & 1) }
}

pub fn Blocks.byte_size(self) -> Int {
  alphabet = @weights[0].size * 24 + @outcomes.size * 8
  @blocks.size * 64 + @limits.size * 8 + @tree.byte_size() + @anchors.size * 256 + alphabet
}
