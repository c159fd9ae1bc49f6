// Finds an innings' maidens, a page at a time.
//
// The deliveries don't say where the umpire called over. So here an over ends after its sixth legal
// ball, and also where a legal ball is followed by another bowler's. Dead balls are left aside,
// whoever they name. `Over` has the first half of that rule, and `change_bowler` has the second.
//
// Going a ball at a time would slow adding down, so this takes a whole spell at once. Each mask has
// a bit for each of the page's deliveries, with the first one lowest. It's proved to find just the
// maidens that `ends_maiden` does, in replay.stet, which has the rule a ball at a time.
part proofs/maidens

import ./bits
import ./outcome { Delivery, Player, nobody }
import ./replay { OverSoFar, costs_runs, ends_maiden, over_before }
import ./segments { rank }
import ./tally { balls_per_over }

pub type Maidens {
  over: Over = Over {},
  // Who bowled the last ball, and whether it was legal.
  bowler: Int = nobody,
  was_legal: Bool = true,
  // How many legal balls the innings has had.
  legal_balls: Int = 0,
  // For one bowler's maidens, all the others count as one (rule 10), so while that bowler is off,
  // the overs simply come every six legal balls. For each who has come off, this has how many the
  // innings had when the first of those overs began. Only the remainder by six matters, so it stays
  // empty while the overs are the scoreboard's.
  starts: Map<Int, Int> = Map(),
}

pub fn Maidens.new() -> Maidens {
  claim every innings: List<Delivery> { result.is_after(innings, 0) }

  Maidens {}
}

// Takes the page that starts at this offset in an innings, as masks of its legal deliveries, those
// that cost the bowler runs, and those that name another bowler than the one before. Returns each
// maiden's sixth ball.
internal inline fn Maidens.follow(
  edit self,
  innings: [Delivery],
  start: Size,
  legal: u32,
  costly: u32,
  changes: u32,
) -> u32 {
  spec end = min(start + 32, innings.size)
  proved require @is_after(innings, start)
  proved require are_masks(legal, costly, innings, start) and has_changes(changes, innings, start)
  claim (result & ~legal) == 0 and @is_after(innings, end)
  claim every k in 0..end - start { has_bit32(result, k) == ends_maiden(innings, start + k) }

  // A wide or a no-ball always costs a run, so this leaves out just the dead balls.
  var balls = legal | costly, ends = u32(0)
  spec var done = 0
  while balls != 0 {
    decreases balls
    invariant 0 <= done <= end - start
      and is_rest(balls, legal | costly, done)
      and @is_after(innings, start + done)
    invariant every k in 0..32 {
      has_bit32(ends, k) == (k < done and ends_maiden(innings, start + k))
    }

    // A spell runs from the next ball up to the change after it.
    spell = balls & before_first(changes & ~through_first(balls))
    proof finds_spell(spell, balls, legal, costly, changes, innings, start, done)
    bowler = innings[start + balls.trailing_zeros()].bowler
    if bowler != @bowler { @change_bowler(bowler) }

    spec before = self
    ends |= @follow_spell(spell, spell & legal, spell & costly)
    proof ends_spell(before, self, spell, legal, costly, innings, start, done, spell.bit_width())
    balls &= ~spell
    spec done = spell.bit_width()
  }

  proof skips_dead_balls(innings, start + done, end)
  ends
}

// After a legal ball the next bowler starts a new over. After a wide or a no-ball they finish the
// spoiled one, as it stands when it's counted for them.
inline fn Maidens.change_bowler(edit self, next: Player) {
  claim @bowler == next
  claim every innings: List<Delivery> {
    every bowled: Int {
      if (old self).is_after(innings, bowled) and next != old @bowler { @is_ready(innings, bowled) }
    }
  }

  if @was_legal { @over = Over {} }
  start = @legal_balls - @over.legal_balls
  if @starts.size > 0 or start % balls_per_over != 0 { @starts[@bowler] = start }
  @bowler = next
  if not @was_legal { @over.legal_balls = @balls_in_over_for(next) }
}

// How many legal balls the over has had, as it's counted for a bowler who isn't on.
inline fn Maidens.balls_in_over_for(self, bowler: Player) -> Int {
  (@legal_balls - (@starts.get(bowler) else 0)) % balls_per_over
}

// Takes some balls by the bowler who's on, with those of them that are legal and those that cost
// runs. Returns each maiden's sixth ball.
inline fn Maidens.follow_spell(edit self, spell: u32, legal: u32, costly: u32) -> u32 {
  claim (result & ~legal) == 0
  claim if spell != 0 and (legal & ~spell) == 0 {
    @was_legal == has_bit32(legal, spell.bit_width() - 1)
  }

  ends = @over.follow(legal, costly)
  @legal_balls += legal.count_ones()
  @was_legal = legal > (spell & ~legal)  // Of two masks that share no bit, the greater ends later.
  ends
}

// The over that's being bowled.
type Over { legal_balls: BallCount = 0, has_cost: Bool = false }

type BallCount = Int where 0 <= it < balls_per_over

// Takes one bowler's legal deliveries, and those that cost them runs. Returns the sixth ball of
// each over that cost nothing.
inline fn Over.follow(edit self, legal: u32, costly: u32) -> u32 {
  spec first = old self
  claim (result & ~legal) == 0
  claim self == first.after(legal, costly, 32)
  claim every k in 0..32 { has_bit32(result, k) == first.is_maiden_at(legal, costly, k) }

  // Each pass finishes one over, and takes its deliveries out of `balls` and `costs`.
  var balls = legal, costs = costly, ends = u32(0)
  total = @legal_balls + legal.count_ones()
  spec var done = 0
  for finished in 0..total / balls_per_over {
    invariant 0 <= done <= 32 and is_rest(balls, legal, done) and is_rest(costs, costly, done)
    invariant self == first.after(legal, costly, done)
    invariant @legal_balls + balls.count_ones() == total - balls_per_over * finished
    invariant every k in 0..32 {
      has_bit32(ends, k) == (k < done and first.is_maiden_at(legal, costly, k))
    }

    later = from_sixth(balls, @legal_balls)
    proof finishes_over(first, legal, costly, balls, costs, done, later)
    in_over = through_first(later)
    if not @has_cost and (costs & in_over) == 0 { ends |= later & in_over }
    balls = later & ~in_over
    costs &= ~in_over
    self = Over {}
    spec done = later.trailing_zeros() + 1
  }

  proof counts_all(balls)
  proof stays_in_over(first, legal, costly, balls, costs, done, 32)
  @legal_balls = total % balls_per_over
  @has_cost |= costs != 0
  ends
}

// Leaves out the balls that come before the over's sixth, given how many it has had already.
inline fn from_sixth(balls: u32, bowled: BallCount) -> u32 {
  require bowled + balls.count_ones() >= balls_per_over
  claim result != 0 and is_rest(result, balls, result.trailing_zeros())
  claim bowled + balls.count_ones() - result.count_ones() == 5

  var later = balls
  for ball in 1..balls_per_over { later &= later -% u32(ball > bowled) }
  later
}

// The deliveries that come before a mask's first, or all of them if it's empty.
inline fn before_first(mask: u32) -> u32 {
  claim every k in 0..32 { has_bit32(result, k) == (k < mask.trailing_zeros()) }

  ~mask & (mask -% 1)
}

// The same, with that first one too.
inline fn through_first(mask: u32) -> u32 {
  claim every k in 0..32 { has_bit32(result, k) == (k <= mask.trailing_zeros()) }

  mask ^ (mask -% 1)
}
