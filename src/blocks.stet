// The deliveries, in blocks of 32. Each innings starts a new block, and its last one is filled out
// with blanks.
//
// A block has all that's needed to give the figures at any of its moments: two segments of the
// tree, the bits for its illegal deliveries and its maidens, and the running totals at its middle.
// Counting goes outward from there, so the first segment is stored backward, and what's counted in
// it is subtracted.
part anchors
part filling
part legal_balls
part proofs/anchor_bits
part proofs/gains
part proofs/pages
part proofs/storing
part proofs/totals

import ./counters {
  Counters, Figure, Ledger, Measure, Place, Role, Row, agrees, columns, each_ledger, is_small,
  maidens_index, minus, number_of, pack, plus, row_by, team, unpack, zeros,
}
import ./huffman { Symbol }
import ./outcome { Delivery, Outcome }
import ./replay { TeamFigure, runs_in, worth }
import ./search
import ./segments {
  Layout, Position, Prefix, Segment, Tree, Weights, common_symbols, rank, segment_size, wraps_to,
}
import ./tally { Worth }
import ./totals { Ball, are_blanks, gained, has_deliveries, packed_total, stands_for, total }

pub const block_size = 2 * segment_size

type Half = Int where 0 <= it <= 1

// A random question mostly waits for memory. So what a score needs is kept apart from a block's
// details, where more of it stays in the cache.
type Block { halves: [Segment; 2], team: Counters }

type Details {
  // Which place's turn each delivery of a half was, in leaf order. The low 16 bits are for the
  // batters, and the high 16 for the bowlers.
  turns: [u32; 2],
  // Two bits for each delivery. `maidens` is set for the last ball of a maiden over, and there the
  // other bit is its bowler's place. Anywhere else, the other bit is set for an illegal delivery.
  illegal_or_place: u32,
  maidens: u32,
  // The counters of the players' four ledgers, each at its column.
  totals: [u8; 20],
}

// The tree's symbols are positions in `outcomes`. `weights` has each one's counters for each role.
pub type Blocks {
  blocks: List<Block>,
  details: List<Details>,
  // Starts with 0, and then has the moment after each innings' first blank.
  pub readonly limits: List<Size>,
  tree: Tree,
  weights: [Weights; 3],
  anchors: Anchors,
  outcomes: List<Outcome>,
  // What the blocks stand for: the ball that comes just after each moment.
  pub readonly balls: ProofOnly<List<Ball>>,
  // For each block that has its totals, the moment at which its innings starts.
  origins: ProofOnly<List<Size>> = proof_only([]),
} where details.size == blocks.size
  claim @balls.size == block_size * @blocks.size
  claim are_limits(@limits, @balls.size) and @tree.alphabet == @outcomes.size
  claim every index, block in @blocks {
    is_stored(block, @details[index], index, @tree, @outcomes, @balls)
  }
  claim every role: Role { are_weights(@weights[Int(role)], @outcomes, role) }
  claim @origins.size <= min(@blocks.size, @anchors.noted)
  claim every index, origin in @origins {
    (@anchors.anchor(index) is not none) == @anchors.is_anchored(index)
      and has_middles(@blocks[index].team, @details[index].totals, @balls, origin, index)
      and can_unpack(@anchors.anchor(index), @balls, origin, index)
  }

// Whether an innings starts at `start`, and goes on at least as far as `end`.
pub spec fn Blocks.spans(self, start: Int, end: Int) -> Bool {
  0 <= start <= end
    and start % block_size == 0
    and every moment in start..=end { @origin(moment) == start }
}

pub spec fn Blocks.has_totals(self, innings: Int) -> Bool {
  innings < @limits.size
    and every done in 0..innings { @spans(start_after(@limits[done]), @limits[done + 1] - 1) }
}

// Where the innings that a moment is in starts.
pub spec fn Blocks.origin(self, moment: Int) -> Int? {
  if moment < 0 { none } else { @origins.get(moment / block_size) }
}

pub fn Blocks.innings_count(self) -> Int { @limits.size - 1 }

// The moment at which an innings starts, and how many deliveries it has.
internal inline fn Blocks.span(self, innings: Size) -> (Size, Size) {
  proved require innings < @limits.size - 1
  claim never panics
  claim innings < @limits.size - 1 and result.0 == start_after(@limits[innings])
  claim result.0 + result.1 + 1 == @limits[innings + 1]

  start = (@limits[innings] + block_size - 1) & -block_size
  (start, @limits[innings + 1] - 1 - start)
}

// A moment, with the deliveries between it and the middle of its block counted.
pub type Spot { index: Size, within: Size, half: Half, prefix: Prefix } where within < block_size

pub spec fn Spot.moment(self) -> Int { block_size * @index + @within }

pub spec fn Blocks.is_spot(self, spot: Spot) -> Bool {
  spot.half == spot.within / segment_size
    and @is_prefix(spot.prefix, spot.index, spot.half, spot.within)
}

// `moment` counts the deliveries and blanks of all the earlier innings too.
internal inline fn Blocks.spot(self, moment: Size) -> Spot {
  proved require moment < @balls.size
  claim never panics
  claim @is_spot(result) and result.moment() == moment

  index = moment / block_size
  within = moment % block_size
  half = within / segment_size
  Spot {
    index,
    within,
    half,
    prefix: @tree.prefix(@blocks[index].halves[half], from_middle(within)),
  }
}

// The middle is in both halves.
inline fn is_in_half(within: Int, half: Half) -> Bool {
  segment_size * half <= within <= segment_size * (half + 1)
}

inline fn from_middle(within: Size) -> Position {
  require within <= block_size

  max(within - segment_size, segment_size - within)
}

// A bit for each delivery between a moment of a block and its middle.
inline fn to_middle(within: Size) -> u32 {
  require within <= block_size

  u32.wrap((1 << within) - 1) ^ 0xffff
}

// Starts loading what a player's figures at a moment will need.
pub inline fn Blocks.prefetch(self, moment: Size) {
  @blocks.prefetch(moment / block_size)
  @details.prefetch(moment / block_size)
}

// Starts loading what a search of the scores at from..=to will read first.
pub inline fn Blocks.prefetch_scores(self, from: Size, to: Size) {
  for third in 0..3 {
    @blocks.prefetch((from + (to - from) * third / 3) / block_size)
  }
}

// Starts loading the first few blocks of from..=to, with their details.
pub inline fn Blocks.prefetch_range(self, from: Size, to: Size) {
  for step in 0..8 { @prefetch(min(from + step * block_size, to)) }
}

// A ledger's counters at a spot: those at the middle, less or plus the deliveries in between.
internal inline fn Blocks.counters_at(self, spot: Spot, ledger: Ledger) -> Counters {
  proved require @is_spot(spot)
  claim never panics
  claim if @origin(spot.moment()) is some(origin) {
    stands_for(result, @balls, ledger, origin, spot.moment())
  }

  gain = @gain(spot.index, spot.half, spot.prefix, spot.within, ledger)
  @at_middle(spot.index, ledger) +% signed(gain, spot.half)
}

// What's counted in the first half is subtracted.
inline fn signed(gain: Counters, half: Half) -> Counters {
  claim wraps_to(if half == 0 { -Int(gain) } else { Int(gain) }, result)

  gain *% u64.wrap(2 * half - 1)
}

inline fn Blocks.at_middle(self, index: Size, ledger: Ledger) -> Counters {
  proved require index < @blocks.size
  claim never panics
  claim if @origins.get(index) is some(origin) {
    stands_for(result, @balls, ledger, origin, block_size * index + segment_size)
  }

  match ledger.role {
    :team => @blocks[index].team
    :batting => @details[index].totals.load_le32(ledger.column())
    :bowling => @details[index].totals.load_le64(ledger.column())
  }
}

// What a prefix of one half adds to a ledger. It reaches from the middle to `within`.
inline fn Blocks.gain(
  self,
  index: Size,
  half: Half,
  prefix: Prefix,
  within: Size,
  ledger: Ledger,
) -> Counters {
  proved require @is_prefix(prefix, index, half, within)
  claim never panics
  claim wraps_to(packed_gain(@balls, ledger, index, half, within), result)

  proof half_is_packed(self, index, half, within, ledger)
  weights = @weights[Int(ledger.role)]
  if ledger.role is :team { return @tree.sum(prefix, weights) }
  details = @details[index]
  maidens = u64(details.maidens_in(to_middle(within), ledger)) <<% (8 * maidens_index)
  @tree.flagged_sum(prefix, weights, details.turns_of(half, ledger)) +% maidens
}

// The deliveries of one half that count toward a ledger, in leaf order.
inline fn Details.turns_of(self, half: Half, ledger: Ledger) -> u16 {
  turns = @turns[half] ^ flip_for(ledger.place)
  match ledger.role {
    :team => 0xffff
    :batting => u16.wrap(turns)
    :bowling => u16(turns >> 16)
  }
}

inline fn Details.maidens_in(self, covered: u32, ledger: Ledger) -> Int {
  if ledger.role is not :bowling { return 0 }
  (covered & @maidens_of(ledger.place)).count_ones()
}

inline fn Details.maidens_of(self, place: Place) -> u32 {
  @maidens & (@illegal_or_place ^ flip_for(place))
}

// Turns bits that name a place into bits that are set for this one.
inline fn flip_for(place: Place) -> u32 { u32.wrap(place - 1) }

// A ledger's exact figures, however large they are.
internal inline fn Blocks.row_at(self, spot: Spot, ledger: Ledger) -> Row {
  proved require @origin(spot.moment()) is not none
  proved require @is_spot(spot)
  claim never panics
  claim if @origin(spot.moment()) is some(origin) {
    result == gained(@balls, ledger, origin, spot.moment())
  }

  @row_from(spot.index, spot.within, ledger, @counters_at(spot, ledger))
}

inline fn Blocks.row_from(
  self,
  index: Size,
  within: Size,
  ledger: Ledger,
  packed: Counters,
) -> Row {
  require within <= block_size
  spec moment = block_size * index + within
  proved require index < @origins.size
  claim never panics
  claim if @origins.get(index) is some(origin)
      and stands_for(packed, @balls, ledger, origin, moment) {
    result == gained(@balls, ledger, origin, moment)
  }

  proof if @origins.get(index) is some(origin)
      and stands_for(packed, @balls, ledger, origin, moment) {
    unpacks_in_block(@anchors.anchor(index), @balls, origin, index, within, ledger, packed)
  }

  if not @anchors.has(index) { return unpack(packed, ledger.role) }

  // Copying it keeps the usual row, above, out of memory.
  row = @anchored_row(index, within, ledger, packed)
  row_by(k => row[k])
}

// A ledger's measure at a moment.
pub spec fn Blocks.measured(self, ledger: Ledger, measure: Measure, moment: Int) -> Int {
  measure.amount(gained(@balls, ledger, @origin(moment) else moment, moment))
}

// The first moment after `from` at which a ledger's measure is `target` or more.
internal inline fn Blocks.first_reaching(
  self,
  ledger: Ledger,
  from: Size,
  to: Size,
  target: Int,
  measure: Measure,
) -> Size {
  proved require from < to
    and @origin(from) is some(origin)
    and origin <= from
    and @spans(origin, to)
  proved require @measured(ledger, measure, from) < target <= @measured(ledger, measure, to)
  claim never panics
  claim from < result <= to
  claim @measured(ledger, measure, result - 1) < target <= @measured(ledger, measure, result)

  // The totals at the blocks' middles narrow it to 32 deliveries, with no counting.
  before = (from + segment_size) / block_size - 1
  after = (to + segment_size - 1) / block_size
  index = search.first_reaching(
    before,
    after,
    target,
    block => @measure_at_middle(block, ledger, measure),
  )
  middle = index * block_size + segment_size
  (low, high) = (max(middle - block_size, from), min(middle, to))

  prove low < high and @origin(low) is not none and @origin(high) is not none

  // The second search's range holds the target, as the first one's did.
  prove @measured(ledger, measure, low) < target <= @measured(ledger, measure, high)
  search.first_reaching(low, high, target, moment => @measure_at(moment, ledger, measure))
}

inline fn Blocks.measure_at_middle(self, index: Size, ledger: Ledger, measure: Measure) -> Int {
  spec middle = block_size * index + segment_size
  proved require @origin(middle) is not none
  claim never panics
  claim result == @measured(ledger, measure, middle) and 0 <= result <= 1 << 62

  proof row_is_bounded(self, ledger, middle)
  measure.of(@row_from(index, segment_size, ledger, @at_middle(index, ledger)))
}

internal inline fn Blocks.measure_at(self, moment: Size, ledger: Ledger, measure: Measure) -> Int {
  proved require @origin(moment) is not none
  claim never panics
  claim result == @measured(ledger, measure, moment) and 0 <= result <= 1 << 62

  proof row_is_bounded(self, ledger, moment)
  measure.of(@row_at(@spot(moment), ledger))
}

// One delivery, and its players' places.
pub data Entry { outcome: Outcome, striker: Place, bowler: Place }

// The delivery that comes just after a moment.
internal inline fn Blocks.entry(self, moment: Size) -> Entry {
  spec ball = @balls[moment]
  proved require moment < @balls.size
  claim never panics
  claim moment < @balls.size and result.outcome == ball.delivery.outcome
  claim result.striker == ball.striker and result.bowler == ball.bowler

  index = moment / block_size
  within = moment % block_size
  half = within / segment_size
  (symbol, place) = @tree.get(@blocks[index].halves[half], from_middle(within) + half - 1)
  spec at = from_middle(within) + half - 1
  proof reads_item(self, index, half, at)
  turns = @details[index].turns[half] >> place
  Entry { outcome: @outcomes[symbol], striker: Int(turns & 1), bowler: Int((turns >> 16) & 1) }
}

pub fn Blocks.byte_size(self) -> Int {
  alphabet = @weights[0].size * 24 + @outcomes.size * 8
  @blocks.size * 60 + @limits.size * 8 + @tree.byte_size() + @anchors.byte_size() + alphabet
}
