// Gathers deliveries, and makes blocks of them once the tree's shape can be chosen.
part of blocks

// The symbol that fills out an innings' last block. It's worth nothing.
const blank: Symbol = 0

// In a page, this stands for the next of `BlocksDraft.large_symbols`.
const escape = 255

// A block as it's recorded. Each mask has a bit for each delivery, in the order they were bowled.
pub data Page {
  symbols: [u8; block_size] = [0; block_size],
  striker_places: u32 = 0,
  bowler_places: u32 = 0,
  legal: u32 = 0,
  maidens: u32 = 0,
}

pub type BlocksDraft {
  pub readonly outcomes: List<Outcome> = [Outcome { play: :dead_ball }],
  pages: List<Page> = [],
  large_symbols: List<Symbol> = [],
  pub readonly limits: List<Size> = [0],
  // What the pages stand for. `symbols` runs on into the page that's being written.
  pub readonly balls: ProofOnly<List<Ball>> = proof_only([]),
  symbols: ProofOnly<List<Symbol>> = proof_only([]),
}
  claim @outcomes.first() == Outcome { play: :dead_ball }
  claim block_size * @pages.size == @balls.size <= @symbols.size
  claim every symbol in @symbols { symbol < @outcomes.size }
  claim @large_symbols == @symbols.filter(symbol => symbol >= escape)
  claim every moment, ball in @balls {
    @outcomes[@symbols[moment]] == ball.delivery.outcome
      and @pages[moment / block_size].has(moment % block_size, @symbols[moment], ball)
  }
  claim are_limits(@limits, @balls.size)

pub fn BlocksDraft.new() -> BlocksDraft {
  claim result.is_between_innings() and result.limits == [0]

  BlocksDraft {}
}

pub fn BlocksDraft.new_symbol(edit self, outcome: Outcome) -> Symbol {
  claim @only_adds_outcomes_to(old self) and @outcomes.get(result) == outcome

  @outcomes.push(outcome)
  u32(@outcomes.size - 1)
}

// Returns what a page holds for the next delivery's symbol.
internal inline fn BlocksDraft.byte_for(edit self, symbol: Symbol) -> u8 {
  proved require symbol < @outcomes.size
  claim result == min(symbol, escape) and @pending() == (old self).pending() + [symbol]
  claim @outcomes == old @outcomes and @balls == old @balls and @limits == old @limits

  @symbols = proof_only(@symbols + [symbol])
  if symbol < escape { return u8(symbol) }
  @large_symbols.push(symbol)
  escape
}

internal fn BlocksDraft.add(edit self, page: Page, deliveries: ProofOnly<List<Delivery>>) {
  proved require @awaits(page.symbols, deliveries) and has_legal(page.legal, deliveries)
  proved require (page.maidens & ~page.legal) == 0
  claim @balls == old @balls + page.balls(deliveries)
  claim @pending() == [] and @outcomes == old @outcomes and @limits == old @limits

  spec symbols = padded(@pending())

  @pages.push(page)
  @symbols = proof_only(@symbols + symbols[deliveries.size..])
  @balls = proof_only(@balls + page.balls(deliveries))
}

// An innings has to end with at least one blank, so that its last moment is in a block.
internal fn BlocksDraft.end_innings(edit self, deliveries: Size) {
  spec start = start_after(old @limits[old @limits.size - 1])
  proved require @pending() == []
    and @balls.size == start + block_size * (deliveries / block_size + 1)
  claim @limits == old @limits + [start + deliveries + 1] and @is_between_innings()
  claim @outcomes == old @outcomes and @balls == old @balls

  @limits.push((@pages.size - 1) * block_size + deliveries % block_size + 1)
}

pub simd fn BlocksDraft.finish(self) -> Blocks {
  claim result.balls == @balls and result.limits == @limits and result.has_totals(@limits.size - 1)

  // The tree wants the commonest symbols numbered first, so each of the draft's symbols has another
  // number there, which `tree_symbols` gives.
  counts = @symbol_counts()
  order = counts.sorted_indexes((a, b) => a > b)
  tree_symbols = inverse_of(order)
  outcomes = order.map(symbol => @outcomes[symbol])
  prove every symbol, outcome in @outcomes { outcomes.get(tree_symbols[symbol]) == outcome }

  var tree = segments.TreeDraft.new(order.map(symbol => counts[symbol]))
  var blocks = List<Block>(), details = List<Details>(), escapes = 0
  blocks.reserve_exact(@pages.size)
  details.reserve_exact(@pages.size)
  for index, page in @pages {
    invariant blocks.size == index and details.size == index and tree.tree.alphabet == outcomes.size

    halves = @halves_of(index, tree_symbols, edit escapes)
    spec earlier = tree.tree
    (block, detail) = plant(edit tree, page, halves)
    prove every done, kept in blocks {
      is_stored(kept, details[done], done, tree.tree, outcomes, @balls)
    } by {
      stays_stored(kept, details[done], done, earlier, tree.tree, outcomes, @balls)
    }

    proof is_planted(self, index, tree_symbols, outcomes, halves, block, detail, tree.tree)
    blocks.push(block)
    details.push(detail)
  }

  weights = [
    weights_for(outcomes, :bowling),
    weights_for(outcomes, :batting),
    weights_for(outcomes, :team),
  ]
  var built = Blocks {
    blocks,
    details,
    limits: @limits,
    tree: tree.tree,
    weights,
    anchors: Anchors {},
    outcomes,
    balls: @balls,
  }

  built.add_totals()
  built
}

// Where each number is, in a list that has them all.
fn inverse_of(order: [Int]) -> List<Symbol> {
  claim result.size == order.size
  claim every symbol in order { order.get(result[symbol]) == symbol }

  var ranks = List.filled(order.size, blank)
  for position, symbol in order { ranks[symbol] = u32(position) }

  ranks
}

// A page's symbols, as the tree numbers them, going outward from its middle.
inline fn BlocksDraft.halves_of(
  self,
  index: Size,
  tree_symbols: [Symbol],
  edit escapes: Int,
) -> [[Symbol; segment_size]; 2] {
  require index < @pages.size
  proved require escapes == escapes_before(@symbols, block_size * index)
  claim escapes == escapes_before(@symbols, block_size * (index + 1))
  claim @has_halves(index, tree_symbols, result)

  page = @pages[index]
  spec start = block_size * index
  var halves = [[blank; segment_size]; 2]
  for k in 0..segment_size {
    invariant escapes == escapes_before(@symbols, start + k)
    invariant every at in segment_size - k..segment_size {
      tree_symbols.get(@symbols[moment_of(index, 0, at)]) == halves[0][at]
    }

    proof finds_symbol(self, index, k)
    halves[0][segment_size - 1 - k] = tree_symbols[@symbol_for(page.symbols[k], edit escapes)]
  }

  spec first = halves[0]
  for k in 0..segment_size {
    invariant escapes == escapes_before(@symbols, start + segment_size + k) and halves[0] == first
    invariant every at in 0..k {
      tree_symbols.get(@symbols[moment_of(index, 1, at)]) == halves[1][at]
    }

    proof finds_symbol(self, index, segment_size + k)
    halves[1][k] = tree_symbols[@symbol_for(page.symbols[segment_size + k], edit escapes)]
  }

  halves
}

inline fn BlocksDraft.symbol_for(self, byte: u8, edit escapes: Int) -> Symbol {
  if byte != escape { return byte }
  escapes += 1
  @large_symbols[escapes - 1]
}

fn BlocksDraft.symbol_counts(self) -> List<Size> {
  claim result.size == @outcomes.size

  // With one table, each dot ball would wait for the last one to be counted.
  var tables = [[0; 256]; 4]
  for page in @pages {
    for k in 0..block_size { tables[k % 4][page.symbols[k]] += 1 }
  }

  var counts = List.filled(@outcomes.size, Size(0))
  for symbol in 0..min(counts.size, escape) { counts[symbol] = tables.sum(table => table[symbol]) }
  for symbol in @large_symbols { counts[symbol] += 1 }
  counts
}

// The batters' places and the bowlers' in one half. The first half's are reversed, as its symbols
// are.
inline fn Page.turns(self, half: Half) -> u32 {
  claim every at in 0..segment_size {
    has_bit32(result, at) == has_bit32(@striker_places, moment_of(0, half, at))
      and has_bit32(result, 16 + at) == has_bit32(@bowler_places, moment_of(0, half, at))
  }

  if half == 0 {
    return ((@striker_places <<% 16) | (@bowler_places & 0xffff)).reverse_bits()
  }

  (@striker_places >> 16) | (@bowler_places & 0xffff_0000)
}

// Makes a block, all but its totals.
inline fn plant(
  edit tree: segments.TreeDraft,
  page: Page,
  halves: [[Symbol; segment_size]; 2],
) -> (Block, Details) {
  claim tree.tree.extends(old tree.tree)
    and is_made_from(result.0, result.1, tree.tree, page, halves)

  (first, first_turns) = tree.add(halves[0], page.turns(0))
  spec earlier = tree.tree
  (second, second_turns) = tree.add(halves[1], page.turns(1))
  proof segments.layout_is_kept(earlier, tree.tree, first)
  details = Details {
    turns: [first_turns, second_turns],
    illegal_or_place: ~page.legal | (page.maidens & page.bowler_places),
    maidens: page.maidens,
    totals: [0; 20],
  }

  (Block { halves: [first, second], team: 0 }, details)
}

inline fn weights_by(outcomes: [Outcome], weight: fn(Outcome) -> u64) -> Weights {
  var weights = outcomes.map(weight)
  weights.grow_to(common_symbols, 0)
  weights
}

fn weights_for(outcomes: [Outcome], role: Role) -> Weights {
  claim are_weights(result, outcomes, role)

  weights_by(outcomes, outcome => pack(row_of(outcome, role)))
}

fn row_of(outcome: Outcome, role: Role) -> Row {
  claim result == worth(outcome, role)

  counters.row_of(Worth.of(outcome), role)
}

fn ceilings_for(outcomes: [Outcome]) -> Weights {
  claim are_ceilings(result, outcomes)

  weights_by(outcomes, ceiling_of)
}

// No figure gains more than this from an outcome.
fn ceiling_of(outcome: Outcome) -> u64 {
  claim result == ceiling(outcome)

  u64(max(Worth.of(outcome).score.runs(), 1))
}

simd fn Blocks.add_totals(edit self) {
  proved require @origins == [] and @anchors.noted == 0
  claim @balls == old @balls and @limits == old @limits and @has_totals(@limits.size - 1)

  ceilings = ceilings_for(@outcomes)
  for innings in 0..@innings_count() {
    (start, deliveries) = @span(innings)
    @add_innings_totals(start / block_size, (start + deliveries) / block_size + 1, ceilings)
  }
}

inline fn Blocks.add_innings_totals(edit self, first: Size, end: Size, ceilings: Weights) {
  spec origin = block_size * first
  proved require @origins.size == @anchors.noted == first
    and first <= end <= @blocks.size
    and are_ceilings(ceilings, @outcomes)
  claim @balls == old @balls and @limits == old @limits and @outcomes == old @outcomes
  claim @origins.size == @anchors.noted == end and (old @origins).is_prefix_of(@origins)
  claim every index in first..end { @origins[index] == origin }

  var running = nothing, since_anchor = nothing, is_anchored = false, was_heavy = false
  spec var since = origin
  for index in first..end {
    invariant origin <= since <= block_size * index
    invariant was_heavy or are_small(@balls, since, block_size * index)
    invariant if is_anchored {
      @anchors.anchors.last() is some(last)
        and last.moment == since
        and last.is_heavy == was_heavy
        and last.is_exact(@balls, origin)
    } else {
      since == origin and not was_heavy
    }

    spec start = block_size * index
    (by_middle, by_end, is_heavy) = @gains_in(index, ceilings)
    still_fits = not (is_heavy | was_heavy) and sums_fit(since_anchor, by_end)
    is_anchored |= not still_fits
    was_heavy = is_heavy
    proof if still_fits {
      stays_small(since_anchor, by_end, @balls, since, start, start + block_size)
    }

    if still_fits {
      @anchors.note(index, is_anchored)
    } else {
      @start_anchor(index, first, running, is_heavy)
      since_anchor = nothing
      spec since = start
    }

    proof adds_up(running, by_middle, @balls, origin, start, start + segment_size)
    proof adds_up(running, by_end, @balls, origin, start, start + block_size)
    proof adds_up(since_anchor, by_end, @balls, since, start, start + block_size)
    @set_middles(index, added(running, by_middle), proof_only(origin))
    running = added(running, by_end)
    since_anchor = added(since_anchor, by_end)
  }
}

// Gives a block a new anchor, with its innings' totals so far.
fn Blocks.start_anchor(edit self, index: Size, first: Size, running: Running, is_heavy: Bool) {
  spec origin = block_size * first
  proved require @origins.size == @anchors.noted == index and index >= first
  proved require (index == first or @origins[index - 1] == origin)
    and are_packed(running, @balls, origin, block_size * index)
  claim @balls == old @balls and @limits == old @limits and @outcomes == old @outcomes
  claim @origins == old @origins and @anchors.noted == index + 1 and @anchors.is_anchored(index)
  claim @anchors.anchor(index) is some(anchor)
    and @anchors.anchors.last() == anchor
    and anchor.moment == block_size * index
    and anchor.is_heavy == is_heavy
    and anchor.is_exact(@balls, origin)

  proof starts_empty(@balls, origin)
  anchor = if index == first {
    Anchor { moment: proof_only(origin) }
  } else {
    @anchor_after(index - 1, running)
  }

  @anchors.note(index, true)
  @anchors.start(index, Anchor { ..anchor, is_heavy })
}

// Stores a block's totals, which is the last thing that it needs.
inline fn Blocks.set_middles(edit self, index: Size, middles: Running, origin: ProofOnly<Size>) {
  proved require @origins.size == index and @anchors.noted == index + 1
  proved require (@anchors.anchor(index) is not none) == @anchors.is_anchored(index)
  proved require can_unpack(@anchors.anchor(index), @balls, origin, index)
  proved require are_packed(middles, @balls, origin, block_size * index + segment_size)
  claim @balls == old @balls and @limits == old @limits and @outcomes == old @outcomes
  claim @origins == old @origins + [origin] and @anchors == old @anchors

  @blocks[index].team = counters_of(middles, team)
  store_players(middles, edit @details[index].totals)
  @origins = proof_only(@origins + [origin])
}

// A bowling ledger writes past its width, so they have to be stored in the order of their columns.
inline fn store_players(running: Running, edit bytes: [u8; 20]) {
  claim every ledger: Ledger {
    agrees(
      middle_in(counters_of(running, team), bytes, ledger),
      counters_of(running, ledger),
      ledger.role,
    )
  } by {
    cases ledger.role, ledger.place
  }

  each_ledger(ledger => match ledger.role {
    :team => {}
    :batting => bytes.store_le32(ledger.column(), u32.wrap(counters_of(running, ledger)))
    :bowling => bytes.store_le64(ledger.column(), counters_of(running, ledger))
  })
}

// What a block has gained by its middle and by its end, and whether it's heavy.
inline fn Blocks.gains_in(self, index: Size, ceilings: Weights) -> (Running, Running, Bool) {
  spec start = block_size * index
  proved require index < @blocks.size and are_ceilings(ceilings, @outcomes)
  claim are_packed(result.0, @balls, start, start + segment_size)
  claim are_packed(result.1, @balls, start, start + block_size)
  claim result.2 or are_small(@balls, start, start + block_size)

  first = @tree.prefix(@blocks[index].halves[0], segment_size)
  second = @tree.prefix(@blocks[index].halves[1], segment_size)
  by_middle = @gains(index, 0, first)
  after_middle = @gains(index, 1, second)
  (most_first, most_second) = (@tree.sum(first, ceilings), @tree.sum(second, ceilings))
  proof light_block_is_small(self, index, ceilings, most_first, most_second)
  (by_middle, added(by_middle, after_middle), most_first + most_second > 255)
}

// What the whole of one half adds to each ledger.
inline fn Blocks.gains(self, index: Size, half: Half, whole: Prefix) -> Running {
  spec start = block_size * index + segment_size * half
  proved require @is_prefix(whole, index, half, block_size * half)
  claim are_packed(result, @balls, start, start + segment_size)

  running_by(ledger => @gain(index, half, whole, block_size * half, ledger))
}
