// Why counting in one half of a block gives what its balls add to a ledger.
part of blocks

spec fn are_weights(weights: [u64], outcomes: [Outcome], role: Role) -> Bool {
  opaque

  outcomes.size <= weights.size and every symbol, outcome in outcomes {
    wraps_to(number_of(worth(outcome, role)), weights[symbol])
  }
}

// One figure of each outcome's worth.
spec fn column_of(outcomes: [Outcome], role: Role, k: Figure) -> [Int] {
  opaque

  claim result.size == outcomes.size
  claim every symbol, outcome in outcomes { result[symbol] == worth(outcome, role)[k] }

  outcomes.map(outcome => worth(outcome, role)[k])
}

spec fn ceiling(outcome: Outcome) -> Int { max(runs_in(worth(outcome, :team)), 1) }

spec fn distance(within: Int) -> Int { max(within - segment_size, segment_size - within) }

// Whether a prefix covers the deliveries between `within` and the middle of a block.
spec fn Blocks.is_prefix(self, prefix: Prefix, index: Size, half: Half, within: Size) -> Bool {
  index < @blocks.size
    and is_in_half(within, half)
    and @tree.is_prefix(prefix, @blocks[index].halves[half], distance(within))
}

// What those deliveries add to a ledger, and then to one of its figures.
spec fn packed_gain(balls: [Ball], ledger: Ledger, index: Int, half: Half, within: Int) -> Int {
  start = block_size * index
  since_middle =
    packed_total(balls, ledger, start + within) - packed_total(balls, ledger, start + segment_size)
  if half == 0 { -since_middle } else { since_middle }
}

spec fn figure_gain(
  balls: [Ball],
  ledger: Ledger,
  k: Figure,
  index: Int,
  half: Half,
  within: Int,
) -> Int {
  start = block_size * index
  since_middle =
    total(balls, ledger, k, start + within) - total(balls, ledger, k, start + segment_size)
  if half == 0 { -since_middle } else { since_middle }
}

// One delivery nearer to the middle.
spec fn inward(within: Int) -> Int {
  if within < segment_size { within + 1 } else { within - 1 }
}

proof fn covers_one_more(mask: u32, within: Size) {
  require within <= block_size, within != segment_size
  claim (to_middle(within) & mask).count_ones()
      == (to_middle(inward(within)) & mask).count_ones()
        + Int(has_bit32(mask, min(within, inward(within)))) by {
    cases within
  }
}

proof fn turn_is_flagged(details: Details, half: Half, ledger: Ledger, place: Int) {
  require 0 <= place < segment_size

  bit = if ledger.role is :bowling { 16 + place } else { place }
  claim has_bit(details.turns_of(half, ledger), place)
    == (ledger.role is :team or has_bit32(details.turns[half], bit) == (ledger.place == 1))
}

// What going one delivery further from the middle, to `within`, takes in.
proof fn takes_in_ball(blocks: Blocks, index: Size, half: Half, within: Size, ledger: Ledger) {
  require index < blocks.blocks.size, is_in_half(within, half), within != segment_size

  layout = blocks.tree.layout(blocks.blocks[index].halves[half])
  details = blocks.details[index]
  at = distance(within) - 1
  ball = blocks.balls[block_size * index + min(within, inward(within))]
  claim blocks.outcomes.get(layout.item(at)) == ball.delivery.outcome
  claim has_bit(details.turns_of(half, ledger), layout.place(at)) == ball.is_for(ledger)
  claim details.maidens_in(to_middle(within), ledger)
    == details.maidens_in(to_middle(inward(within)), ledger)
      + Int(ball.ends_maiden and ledger.role is :bowling and ball.is_for(ledger))

  reads_item(blocks, index, half, at)
  turn_is_flagged(details, half, ledger, layout.place(at))
  own = details.maidens_of(ledger.place)
  covers_one_more(own, within)
  prove every bit in 0..block_size {
    has_bit32(own, bit)
      == (has_bit32(details.maidens, bit)
        and has_bit32(details.illegal_or_place, bit) == (ledger.place == 1))
  }
}

proof fn half_is_packed(blocks: Blocks, index: Size, half: Half, within: Size, ledger: Ledger) {
  require index < blocks.blocks.size, is_in_half(within, half)
  decreases distance(within)

  layout = blocks.tree.layout(blocks.blocks[index].halves[half])
  details = blocks.details[index]
  sum = layout.sum(
    blocks.weights[Int(ledger.role)],
    details.turns_of(half, ledger),
    distance(within),
  )
  maidens = details.maidens_in(to_middle(within), ledger) << (8 * maidens_index)
  claim (sum + maidens - packed_gain(blocks.balls, ledger, index, half, within)) % (1 << 64) == 0

  if within != segment_size {
    half_is_packed(blocks, index, half, inward(within), ledger)
    takes_in_ball(blocks, index, half, within, ledger)
    totals.ball_is_packed(blocks.balls, ledger, block_size * index + min(within, inward(within)))
    symbol = layout.item(distance(within) - 1)
    prove symbol < blocks.weights[Int(ledger.role)].size
      and wraps_to(
        number_of(worth(blocks.outcomes[symbol], ledger.role)),
        blocks.weights[Int(ledger.role)][symbol],
      )
  }
}

proof fn half_is_counted(blocks: Blocks, index: Size, half: Half, within: Size, ledger: Ledger) {
  require index < blocks.blocks.size, is_in_half(within, half)
  decreases distance(within)

  layout = blocks.tree.layout(blocks.blocks[index].halves[half])
  turns = blocks.details[index].turns_of(half, ledger)
  maidens = blocks.details[index].maidens_in(to_middle(within), ledger)
  claim every k in 0..8 {
    figure_gain(blocks.balls, ledger, k, index, half, within)
      == layout.sum(column_of(blocks.outcomes, ledger.role, k), turns, distance(within))
        + if k == maidens_index { maidens } else { 0 }
  }

  if within != segment_size {
    half_is_counted(blocks, index, half, inward(within), ledger)
    takes_in_ball(blocks, index, half, within, ledger)
  }
}
