// What a draft's pages stand for.
part of blocks

// Where the next innings starts, given the last one's limit.
pub spec fn start_after(limit: Int) -> Int { (limit + block_size - 1) / block_size * block_size }

spec fn are_limits(limits: [Size], moments: Int) -> Bool {
  limits.first() == 0
    and (every limit in limits { limit <= moments })
    and every innings in 1..limits.size { start_after(limits[innings - 1]) < limits[innings] }
}

// Whether one of the innings has just these deliveries.
pub spec fn has_innings(
  balls: [Ball],
  limits: [Size],
  innings: Int,
  deliveries: [Delivery],
) -> Bool {
  0 <= innings < limits.size - 1
    and limits[innings + 1] == start_after(limits[innings]) + deliveries.size + 1
    and has_deliveries(balls, start_after(limits[innings]), deliveries)
    and are_blanks(balls, limits[innings + 1] - 1, start_after(limits[innings + 1]))
}

// One innings' balls, without its blanks.
pub spec fn balls_of(balls: [Ball], limits: [Size], innings: Int) -> [Ball] {
  if not 0 <= innings < limits.size - 1 { return [] }
  (start, end) = (start_after(limits[innings]), limits[innings + 1] - 1)
  if start <= end <= balls.size { balls[start..end] } else { [] }
}

// The symbols of the page that's being written.
pub spec fn BlocksDraft.pending(self) -> [Symbol] { @symbols[@balls.size..] }

pub spec fn BlocksDraft.is_between_innings(self) -> Bool {
  @pending() == [] and @balls.size == start_after(@limits[@limits.size - 1])
}

pub spec fn BlocksDraft.only_adds_outcomes_to(self, earlier: BlocksDraft) -> Bool {
  earlier.outcomes.is_prefix_of(@outcomes)
    and @pending() == earlier.pending()
    and @balls == earlier.balls
    and @limits == earlier.limits
}

// Whether the pending symbols are those of these deliveries, and these are a page's bytes for them.
pub spec fn BlocksDraft.awaits(self, bytes: [u8; block_size], deliveries: [Delivery]) -> Bool {
  pending = @pending()
  pending.size == deliveries.size <= block_size
    and (every within, symbol in pending {
      @outcomes.get(symbol) == deliveries[within].outcome and bytes[within] == min(symbol, escape)
    })
    and every within in pending.size..block_size { bytes[within] == blank }
}

pub spec fn has_legal(legal: u32, deliveries: [Delivery]) -> Bool {
  every within in 0..block_size {
    has_bit32(legal, within)
      == (within < deliveries.size and deliveries[within].outcome.play is :fair(_))
  }
}

spec fn padded(symbols: [Symbol]) -> [Symbol] {
  opaque

  claim result.size == block_size
  claim every within in 0..block_size { result[within] == (symbols.get(within) else blank) }

  range_list(0, block_size).map(within => symbols.get(within) else blank)
}

spec fn Page.ball(self, within: Int, deliveries: [Delivery]) -> Ball {
  filler = Delivery { striker: 0, non_striker: 0, bowler: 0, outcome: Outcome { play: :dead_ball } }
  Ball {
    delivery: deliveries.get(within) else filler,
    striker: Int(has_bit32(@striker_places, within)),
    bowler: Int(has_bit32(@bowler_places, within)),
    ends_maiden: has_bit32(@maidens, within),
  }
}

pub spec fn Page.balls(self, deliveries: [Delivery]) -> [Ball] {
  opaque

  claim result.size == block_size
  claim every within in 0..block_size { result[within] == @ball(within, deliveries) }

  range_list(0, block_size).map(within => @ball(within, deliveries))
}

spec fn Page.has(self, within: Int, symbol: Symbol, ball: Ball) -> Bool {
  is_legal = ball.delivery.outcome.play is :fair(_)
  @symbols.get(within) == u8(min(symbol, escape))
    and has_bit32(@striker_places, within) == (ball.striker == 1)
    and has_bit32(@bowler_places, within) == (ball.bowler == 1)
    and has_bit32(@legal, within) == is_legal
    and has_bit32(@maidens, within) == ball.ends_maiden
    and (is_legal or not ball.ends_maiden)
}
