// Why taking a whole spell at once finds the maidens that going a ball at a time would.
part of maidens

// The over once the first few deliveries of a page have been taken, one at a time.
spec fn Over.after(self, legal: u32, costly: u32, count: Int) -> Over {
  require 0 <= count <= 32

  if count == 0 { return self }
  over = @after(legal, costly, count - 1)
  legal_balls = over.legal_balls + Int(has_bit32(legal, count - 1))
  if legal_balls == 6 { return Over {} }
  Over { legal_balls, has_cost: over.has_cost or has_bit32(costly, count - 1) }
}

// Whether one of those deliveries is the sixth legal ball of an over that cost nothing.
spec fn Over.is_maiden_at(self, legal: u32, costly: u32, k: Int) -> Bool {
  require 0 <= k < 32

  over = @after(legal, costly, k)
  has_bit32(legal, k) and not has_bit32(costly, k) and over.legal_balls == 5 and not over.has_cost
}

// Whether `rest` is a mask without its first few deliveries.
spec fn is_rest(rest: u32, mask: u32, done: Int) -> Bool {
  every k in 0..32 { has_bit32(rest, k) == (k >= done and has_bit32(mask, k)) }
}

proof fn counts_all(mask: u32) { claim rank(mask, 32) == mask.count_ones() }

proof fn splits_count(rest: u32, mask: u32, done: Int, count: Int) {
  require is_rest(rest, mask, done), 0 <= done <= 32, 0 <= count <= 32
  decreases count
  claim rank(mask, count) == rank(mask, min(done, count)) + rank(rest, count)

  if count > 0 { splits_count(rest, mask, done, count - 1) }
}

// Until its sixth legal ball, an over only counts its balls and notes any cost.
proof fn stays_in_over(
  first: Over,
  legal: u32,
  costly: u32,
  balls: u32,
  costs: u32,
  done: Int,
  count: Int,
) {
  require 0 <= done <= count <= 32, is_rest(balls, legal, done), is_rest(costs, costly, done)

  (over, later) = (first.after(legal, costly, done), first.after(legal, costly, count))

  require over.legal_balls + rank(balls, count) <= 5
  decreases count

  claim later.legal_balls == over.legal_balls + rank(balls, count)
  claim later.has_cost == (over.has_cost or costs.trailing_zeros() < count)
  claim every k in done..count { not first.is_maiden_at(legal, costly, k) }

  if count > done {
    stays_in_over(first, legal, costly, balls, costs, done, count - 1)
  } else {
    splits_count(balls, legal, done, done)
  }
}

// `later` has the legal balls from the over's sixth on.
proof fn finishes_over(
  first: Over,
  legal: u32,
  costly: u32,
  balls: u32,
  costs: u32,
  done: Int,
  later: u32,
) {
  require 0 <= done <= 32, is_rest(balls, legal, done), is_rest(costs, costly, done)

  (over, sixth) = (first.after(legal, costly, done), later.trailing_zeros())

  require later != 0, is_rest(later, balls, sixth)
  require over.legal_balls + balls.count_ones() - later.count_ones() == 5

  claim done <= sixth < 32 and first.after(legal, costly, sixth + 1) == Over {}
  claim every k in done..sixth { not first.is_maiden_at(legal, costly, k) }
  claim first.is_maiden_at(legal, costly, sixth)
    == (not over.has_cost and costs.trailing_zeros() > sixth)

  bits.clears_lowest(later)
  if costs != 0 { bits.clears_lowest(costs) }
  counts_all(balls)
  counts_all(later)
  splits_count(later, balls, sixth, 32)
  stays_in_over(first, legal, costly, balls, costs, done, sixth)
}

// Whether an over agrees with the rule's.
spec fn Over.stands_for(self, over: OverSoFar) -> Bool {
  @legal_balls == over.legal_balls and @has_cost == over.is_spoiled
}

// Whether this has each bowler's over, for a next ball by the bowler who's on.
spec fn Maidens.is_ready(self, innings: [Delivery], bowled: Int) -> Bool {
  0 <= bowled <= innings.size
    and @over.legal_balls <= @legal_balls
    and (every _, start in @starts { 0 <= start <= @legal_balls })
    and every player: Player {
      over = over_before(innings, bowled, player, player == @bowler)
      if player == @bowler {
        @over.stands_for(over)
      } else {
        over.legal_balls == (@legal_balls - (@starts.get(player) else 0)) % 6
      }
    }
}

// The same, and a change of bowler would start a new over if `was_legal`, or else go on with a
// spoiled one.
pub spec fn Maidens.is_after(self, innings: [Delivery], bowled: Int) -> Bool {
  opaque

  @is_ready(innings, bowled) and (@was_legal or @over.has_cost) and every player: Player {
    legal_balls = over_before(innings, bowled, player, player == @bowler).legal_balls
    over_before(innings, bowled, player, player != @bowler)
      == if @was_legal { OverSoFar {} } else { OverSoFar { legal_balls, is_spoiled: true } }
  }
}

// Whether these are the masks of a page that starts at this offset in an innings.
pub spec fn are_masks(legal: u32, costly: u32, innings: [Delivery], start: Int) -> Bool {
  every k in 0..32 {
    if innings.get(start + k) is some(delivery) {
      has_bit32(legal, k) == (delivery.outcome.play is :fair(_))
        and has_bit32(costly, k) == costs_runs(delivery.outcome)
    } else {
      not has_bit32(legal, k) and not has_bit32(costly, k)
    }
  }
}

// Whether a spell has all of a page's balls at from..to, and one bowler bowled them. The last of
// those deliveries isn't dead.
spec fn is_spell(
  spell: u32,
  balls: u32,
  bowler: Int,
  innings: [Delivery],
  start: Int,
  from: Int,
  to: Int,
) -> Bool {
  0 <= start
    and 0 <= from < to <= 32
    and start + to <= innings.size
    and has_bit32(spell, to - 1)
    and every k in 0..32 {
      has_bit32(spell, k) == (from <= k < to and has_bit32(balls, k))
        and if has_bit32(spell, k) { innings[start + k].bowler == bowler }
    }
}

proof fn skips_dead_balls(innings: [Delivery], from: Int, to: Int) {
  require 0 <= from <= to <= innings.size
  require every offset in from..to { innings[offset].outcome.play is :dead_ball }
  decreases to
  claim every player: Player {
    every is_theirs: Bool {
      over_before(innings, to, player, is_theirs) == over_before(innings, from, player, is_theirs)
    }
  }

  if from < to { skips_dead_balls(innings, from, to - 1) }
}

// Through a spell, its bowler's over goes as `Over.after` says, and everyone else's goes by sixes.
proof fn bowls_spell(
  before: Maidens,
  spell: u32,
  legal: u32,
  costly: u32,
  innings: [Delivery],
  start: Int,
  from: Int,
  to: Int,
  count: Int,
  player: Player,
) {
  require are_masks(legal, costly, innings, start),
    is_spell(spell, legal | costly, before.bowler, innings, start, from, to)
  require before.is_ready(innings, start + from), 0 <= count <= 32
  decreases count

  over = over_before(innings, start + min(max(count, from), to), player, player == before.bowler)
  claim if player == before.bowler {
    before.over.after(spell & legal, spell & costly, count).stands_for(over)
  } else {
    over.legal_balls
      == (before.legal_balls + rank(spell & legal, count) - (before.starts.get(player) else 0)) % 6
  }

  if count > 0 {
    bowls_spell(before, spell, legal, costly, innings, start, from, to, count - 1, player)
  }
}

// `after` is what `follow_spell` makes of `before`.
proof fn ends_spell(
  before: Maidens,
  after: Maidens,
  spell: u32,
  legal: u32,
  costly: u32,
  innings: [Delivery],
  start: Int,
  from: Int,
  to: Int,
) {
  require are_masks(legal, costly, innings, start),
    is_spell(spell, legal | costly, before.bowler, innings, start, from, to)
  require before.is_ready(innings, start + from),
    after.bowler == before.bowler,
    identical(after.starts, before.starts)
  require after.over == before.over.after(spell & legal, spell & costly, 32)
  require after.legal_balls == before.legal_balls + (spell & legal).count_ones()
  require after.was_legal == has_bit32(legal, to - 1)

  claim after.is_after(innings, start + to)
  claim every k in 0..32 {
    before.over.is_maiden_at(spell & legal, spell & costly, k)
      == (from <= k < to and ends_maiden(innings, start + k))
  } by {
    bowls_spell(
      before,
      spell,
      legal,
      costly,
      innings,
      start,
      from,
      to,
      k,
      innings[start + to - 1].bowler,
    )
  }

  counts_all(spell & legal)
  counts_legal_balls(before.over, spell & legal, spell & costly, 32)
  bowls_spell(
    before,
    spell,
    legal,
    costly,
    innings,
    start,
    from,
    to,
    32,
    innings[start + to - 1].bowler,
  )
  prove every player: Player {
    player == after.bowler
      or over_before(innings, start + to, player, false).legal_balls
        == (after.legal_balls - (after.starts.get(player) else 0)) % 6
  } by {
    bowls_spell(before, spell, legal, costly, innings, start, from, to, 32, player)
  }
}

proof fn counts_legal_balls(over: Over, legal: u32, costly: u32, count: Int) {
  require 0 <= count <= 32
  decreases count
  claim over.after(legal, costly, count).legal_balls <= over.legal_balls + rank(legal, count)

  if count > 0 { counts_legal_balls(over, legal, costly, count - 1) }
}

// Whether `changes` has at least each of a page's deliveries, after the first, whose bowler didn't
// bowl the one before.
pub spec fn has_changes(changes: u32, innings: [Delivery], start: Int) -> Bool {
  start >= 0 and every k in 1..min(32, innings.size - start) {
    has_bit32(changes, k) or innings[start + k].bowler == innings[start + k - 1].bowler
  }
}

proof fn stays_on(changes: u32, innings: [Delivery], start: Int, from: Int, to: Int) {
  require has_changes(changes, innings, start), 0 <= from < to <= min(32, innings.size - start)
  require every k in from + 1..to { not has_bit32(changes, k) }
  decreases to
  claim every k in from..to { innings[start + k].bowler == innings[start + from].bowler }

  if from + 1 < to { stays_on(changes, innings, start, from, to - 1) }
}

proof fn finds_spell(
  spell: u32,
  balls: u32,
  legal: u32,
  costly: u32,
  changes: u32,
  innings: [Delivery],
  start: Int,
  done: Int,
) {
  require are_masks(legal, costly, innings, start), has_changes(changes, innings, start)
  require 0 <= done, balls != 0, is_rest(balls, legal | costly, done)
  require spell == balls & before_first(changes & ~through_first(balls))

  (first, to) = (balls.trailing_zeros(), spell.bit_width())
  claim start + first < innings.size
    and is_spell(spell, legal | costly, innings[start + first].bowler, innings, start, done, to)
  claim is_rest(balls & ~spell, legal | costly, to)

  bits.finds_highest(spell)
  stays_on(changes, innings, start, first, to)
}
