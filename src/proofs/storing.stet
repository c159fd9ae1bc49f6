// Why the blocks hold the balls that their pages did.
part of blocks

// The moment just before one of a half's items.
spec fn moment_of(index: Int, half: Half, at: Int) -> Int {
  block_size * index + if half == 0 { segment_size - 1 - at } else { segment_size + at }
}

spec fn has_ball(layout: Layout, turns: u32, at: Int, outcomes: [Outcome], ball: Ball) -> Bool {
  require 0 <= at < segment_size

  outcomes.get(layout.item(at)) == ball.delivery.outcome
    and has_bit32(turns, layout.place(at)) == (ball.striker == 1)
    and has_bit32(turns, 16 + layout.place(at)) == (ball.bowler == 1)
}

spec fn has_half(
  layout: Layout,
  turns: u32,
  index: Int,
  half: Half,
  outcomes: [Outcome],
  balls: [Ball],
) -> Bool {
  opaque

  0 <= index < balls.size / block_size and every at in 0..segment_size {
    has_ball(layout, turns, at, outcomes, balls[moment_of(index, half, at)])
  }
}

spec fn has_ball_bits(illegal_or_place: u32, maidens: u32, within: Int, ball: Ball) -> Bool {
  is_legal = ball.delivery.outcome.play is :fair(_)
  has_bit32(maidens, within) == ball.ends_maiden
    and if ball.ends_maiden {
      is_legal and has_bit32(illegal_or_place, within) == (ball.bowler == 1)
    } else {
      has_bit32(illegal_or_place, within) != is_legal
    }
}

spec fn has_block_bits(illegal_or_place: u32, maidens: u32, index: Int, balls: [Ball]) -> Bool {
  opaque

  0 <= index < balls.size / block_size and every within in 0..block_size {
    has_ball_bits(illegal_or_place, maidens, within, balls[block_size * index + within])
  }
}

// Whether a block has its balls. This says nothing of its totals.
spec fn is_stored(
  block: Block,
  details: Details,
  index: Int,
  tree: Tree,
  outcomes: [Outcome],
  balls: [Ball],
) -> Bool {
  tree.has(block.halves[0])
    and tree.has(block.halves[1])
    and has_half(tree.layout(block.halves[0]), details.turns[0], index, 0, outcomes, balls)
    and has_half(tree.layout(block.halves[1]), details.turns[1], index, 1, outcomes, balls)
    and has_block_bits(details.illegal_or_place, details.maidens, index, balls)
}

proof fn stays_stored(
  block: Block,
  details: Details,
  index: Int,
  earlier: Tree,
  tree: Tree,
  outcomes: [Outcome],
  balls: [Ball],
) {
  require tree.extends(earlier), is_stored(block, details, index, earlier, outcomes, balls)
  claim is_stored(block, details, index, tree, outcomes, balls)
}

proof fn reads_item(blocks: Blocks, index: Int, half: Half, at: Int) {
  require 0 <= index < blocks.blocks.size, 0 <= at < segment_size

  layout = blocks.tree.layout(blocks.blocks[index].halves[half])
  details = blocks.details[index]
  ball = blocks.balls[moment_of(index, half, at)]
  claim has_ball(layout, details.turns[half], at, blocks.outcomes, ball)
  claim has_ball_bits(details.illegal_or_place, details.maidens, moment_of(0, half, at), ball)
  claim 0 <= layout.place(at) < segment_size

  segments.place_fits(layout, at)
}

spec fn escapes_before(symbols: [Symbol], moment: Int) -> Int {
  require 0 <= moment <= symbols.size

  symbols[..moment].count(symbol => symbol >= escape)
}

proof fn finds_large(symbols: [Symbol], moment: Int) {
  require 0 <= moment < symbols.size, symbols[moment] >= escape
  claim symbols.filter(symbol => symbol >= escape).get(escapes_before(symbols, moment))
    == symbols[moment]
}

proof fn finds_symbol(draft: BlocksDraft, index: Int, within: Int) {
  require 0 <= index < draft.pages.size, 0 <= within < block_size

  moment = block_size * index + within
  symbol = draft.symbols[moment]
  escapes = escapes_before(draft.symbols, moment)
  claim draft.pages[index].symbols[within] == min(symbol, escape)
  claim escapes_before(draft.symbols, moment + 1) == escapes + Int(symbol >= escape)
  claim if symbol >= escape { draft.large_symbols.get(escapes) == symbol }

  if symbol >= escape { finds_large(draft.symbols, moment) }
}

spec fn BlocksDraft.has_halves(
  self,
  index: Int,
  tree_symbols: [Symbol],
  halves: [[Symbol; segment_size]; 2],
) -> Bool {
  0 <= index < @pages.size and every half in 0..2 {
    every at in 0..segment_size {
      tree_symbols.get(@symbols[moment_of(index, half, at)]) == halves[half][at]
    }
  }
}

spec fn is_made_from(
  block: Block,
  details: Details,
  tree: Tree,
  page: Page,
  halves: [[Symbol; segment_size]; 2],
) -> Bool {
  details.illegal_or_place == (~page.legal | (page.maidens & page.bowler_places))
    and details.maidens == page.maidens
    and every half in 0..2 {
      tree.has(block.halves[half])
        and tree.layout(block.halves[half])
          .holds(halves[half], page.turns(half), details.turns[half])
    }
}

proof fn is_planted(
  draft: BlocksDraft,
  index: Int,
  tree_symbols: [Symbol],
  outcomes: [Outcome],
  halves: [[Symbol; segment_size]; 2],
  block: Block,
  details: Details,
  tree: Tree,
) {
  require draft.has_halves(index, tree_symbols, halves), tree_symbols.size == draft.outcomes.size
  require every symbol, outcome in draft.outcomes { outcomes.get(tree_symbols[symbol]) == outcome }
  require is_made_from(block, details, tree, draft.pages[index], halves)
  claim is_stored(block, details, index, tree, outcomes, draft.balls)

  page = draft.pages[index]
  prove every half in 0..2 {
    every at in 0..segment_size {
      has_ball(
        tree.layout(block.halves[half]),
        details.turns[half],
        at,
        outcomes,
        draft.balls[moment_of(index, half, at)],
      )
    }
  } by {
    moment = moment_of(index, half, at)
    prove page.has(moment_of(0, half, at), draft.symbols[moment], draft.balls[moment])
  }
}
