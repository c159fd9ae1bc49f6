// Why a block's totals, with its anchor, give exact figures.
part of blocks

// Whether these are every ledger's counters for what it gained between two moments.
spec fn are_packed(running: Running, balls: [Ball], from: Int, to: Int) -> Bool {
  every ledger: Ledger {
    wraps_to(
      packed_total(balls, ledger, to) - packed_total(balls, ledger, from),
      counters_of(running, ledger),
    )
  }
}

// Whether no figure gained more than 255 between two moments.
spec fn are_small(balls: [Ball], from: Int, to: Int) -> Bool {
  opaque

  every ledger: Ledger { is_small(gained(balls, ledger, from, to), ledger.role) }
}

spec fn middle_in(team_counters: Counters, bytes: [u8; 20], ledger: Ledger) -> Counters {
  match ledger.role {
    :team => team_counters
    :batting => bytes.load_le32(ledger.column())
    :bowling => bytes.load_le64(ledger.column())
  }
}

spec fn has_middles(
  team_counters: Counters,
  bytes: [u8; 20],
  balls: [Ball],
  origin: Int,
  index: Int,
) -> Bool {
  opaque

  every ledger: Ledger {
    stands_for(
      middle_in(team_counters, bytes, ledger),
      balls,
      ledger,
      origin,
      block_size * index + segment_size,
    )
  }
}

spec fn Anchor.figure(self, ledger: Ledger, k: Figure) -> Int {
  if k < ledger.role.width { @figures[ledger.column() + k] } else { 0 }
}

spec fn Anchor.is_exact(self, balls: [Ball], origin: Int) -> Bool {
  are_packed(@packed, balls, origin, @moment) and every ledger: Ledger {
    every k in 0..ledger.role.width {
      @figure(ledger, k) == gained(balls, ledger, origin, @moment)[k]
    }
  }
}

// Whether a block's figures stay within 255 of its anchor's, or of zero if it has none. A heavy
// block's needn't, since its anchor is at its start.
spec fn can_unpack(anchor: Anchor?, balls: [Ball], origin: Int, index: Int) -> Bool {
  opaque

  (start, end) = (block_size * index, block_size * (index + 1))
  own = anchor else return origin <= start and are_small(balls, origin, end)
  own.is_exact(balls, origin)
    and origin <= own.moment <= start
    and if own.is_heavy { own.moment == start } else { are_small(balls, own.moment, end) }
}

proof fn unpacks_in_block(
  anchor: Anchor?,
  balls: [Ball],
  origin: Int,
  index: Size,
  within: Size,
  ledger: Ledger,
  packed: Counters,
) {
  (start, moment) = (block_size * index, block_size * index + within)

  require within <= block_size, can_unpack(anchor, balls, origin, index)
  require stands_for(packed, balls, ledger, origin, moment)

  claim if anchor is none {
    unpack(packed, ledger.role) == gained(balls, ledger, origin, moment)
  }

  claim if anchor is some(own) {
    gain = if own.is_heavy {
      gained(balls, ledger, start, moment)
    } else {
      own.since(packed, ledger)
    }

    every k in 0..8 {
      gained(balls, ledger, origin, moment)[k]
        == own.figure(ledger, k) + if k < ledger.role.width { gain[k] } else { 0 }
    }
  }

  totals.never_falls(balls, ledger, origin, moment)
  if anchor is some(own) {
    if not own.is_heavy {
      since = packed -% counters_of(own.packed, ledger)
      totals.unpacks_within(
        since,
        balls,
        ledger,
        own.moment,
        moment,
        own.moment,
        start + block_size,
      )
    }
  } else {
    totals.unpacks_within(packed, balls, ledger, origin, moment, origin, start + block_size)
  }
}

proof fn starts_empty(balls: [Ball], moment: Int) {
  claim are_packed(nothing, balls, moment, moment) and are_small(balls, moment, moment)
}

proof fn adds_up(first: Running, second: Running, balls: [Ball], from: Int, between: Int, to: Int) {
  require are_packed(first, balls, from, between), are_packed(second, balls, between, to)
  claim are_packed(added(first, second), balls, from, to)
}

proof fn stays_small(
  first: Running,
  second: Running,
  balls: [Ball],
  from: Int,
  between: Int,
  to: Int,
) {
  require are_packed(first, balls, from, between), are_packed(second, balls, between, to)
  require are_small(balls, from, between), are_small(balls, between, to), sums_fit(first, second)
  claim are_small(balls, from, to)

  prove every ledger: Ledger { is_small(gained(balls, ledger, from, to), ledger.role) } by {
    (a, b) = (counters_of(first, ledger), counters_of(second, ledger))
    (earlier, later) = (gained(balls, ledger, from, between), gained(balls, ledger, between, to))
    totals.gain_is_packed(balls, ledger, from, between)
    counters.unpacks_exactly(a, earlier, :team)
    counters.unpacks_exactly(b, later, :team)
    prove counters.sum_fits(a, b)
    prove every k in 0..8 { unpack(a, :team)[k] + unpack(b, :team)[k] <= 255 }
  }
}

spec fn are_ceilings(weights: [u64], outcomes: [Outcome]) -> Bool {
  opaque

  outcomes.size <= weights.size
    and every symbol, outcome in outcomes { weights[symbol] == ceiling(outcome) }
}

proof fn ceiling_is_most(ball: Ball, role: Role) {
  claim 1 <= ceiling(ball.delivery.outcome) <= 511
  claim every k in 0..8 { ball.adds(role, k) <= ceiling(ball.delivery.outcome) }
}

proof fn half_is_bounded(
  blocks: Blocks,
  index: Size,
  half: Half,
  within: Size,
  ledger: Ledger,
  ceilings: Weights,
) {
  require index < blocks.blocks.size,
    is_in_half(within, half),
    are_ceilings(ceilings, blocks.outcomes)
  decreases distance(within)

  most =
    blocks.tree.layout(blocks.blocks[index].halves[half]).sum(ceilings, 0xffff, distance(within))
  claim 0 <= most <= 511 * distance(within)
  claim every k in 0..8 {
    figure_gain(blocks.balls, ledger, k, index, half, within) <= most
  }

  if within != segment_size {
    half_is_bounded(blocks, index, half, inward(within), ledger, ceilings)
    takes_in_ball(blocks, index, half, within, team)
    ceiling_is_most(blocks.balls[block_size * index + min(within, inward(within))], ledger.role)
  }
}

proof fn light_block_is_small(
  blocks: Blocks,
  index: Size,
  ceilings: Weights,
  first: u64,
  second: u64,
) {
  require index < blocks.blocks.size, are_ceilings(ceilings, blocks.outcomes)

  halves = blocks.blocks[index].halves

  require wraps_to(blocks.tree.layout(halves[0]).sum(ceilings, 0xffff, segment_size), first)
  require wraps_to(blocks.tree.layout(halves[1]).sum(ceilings, 0xffff, segment_size), second)

  (start, end) = (block_size * index, block_size * (index + 1))
  claim first + second > 255 or are_small(blocks.balls, start, end)

  prove every ledger: Ledger {
    first + second > 255 or is_small(gained(blocks.balls, ledger, start, end), ledger.role)
  } by {
    half_is_bounded(blocks, index, 0, 0, ledger, ceilings)
    half_is_bounded(blocks, index, 1, block_size, ledger, ceilings)
    totals.never_falls(blocks.balls, ledger, start, end)
  }
}

proof fn share_an_anchor(
  first: Anchor?,
  last: Anchor?,
  balls: [Ball],
  origin: Int,
  from: Size,
  to: Size,
) {
  require from <= to,
    can_unpack(first, balls, origin, from / block_size),
    can_unpack(last, balls, origin, to / block_size)

  is_shared = if last is some(anchor) { first == anchor and not anchor.is_heavy } else { true }
  claim every ledger: Ledger {
    not is_shared or is_small(gained(balls, ledger, from, to), ledger.role)
  } by {
    if is_shared {
      (start, end) = (
        if last is some(anchor) { Int(anchor.moment) } else { origin },
        block_size * (to / block_size + 1),
      )
      totals.never_falls(balls, ledger, start, from)
      totals.never_falls(balls, ledger, to, end)
    }
  }
}

pub proof fn row_is_bounded(blocks: Blocks, ledger: Ledger, moment: Int) {
  require blocks.origin(moment) is not none

  row = gained(blocks.balls, ledger, blocks.origin(moment) else 0, moment)
  claim runs_in(row) <= 1 << 62 and every figure in row { 0 <= figure <= 1 << 62 }

  index = moment / block_size
  totals.gain_is_bounded(blocks.balls, ledger, blocks.origins[index], moment)
}
