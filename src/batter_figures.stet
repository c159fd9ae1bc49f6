// A batter's figures over many innings.
import ./average { Average, is_ratio }
import ./figures { Figures, are_figures }
import ./innings { BatterLine, Card, Innings, Milestone, Target }
import ./outcome { Delivery, Player }
import ./replay { batting_figure, has_batted, was_dismissed }
import ./scorebook { are_alike }

pub data BatterFigures {
  player: Player,
  innings: Size,
  not_outs: Size,
  runs: Size,
  balls: Size,
  fours: Size,
  sixes: Size,
  fifties: Size,
  hundreds: Size,
  ducks: Size,
  highest: HighestScore,
} where not_outs <= innings

// `innings` is the number of the innings in which it was made.
pub data HighestScore { runs: Int, is_not_out: Bool, innings: Int }

// Runs for each dismissal, or none if they were never out.
pub fn BatterFigures.average(self) -> Average? {
  claim is_ratio(result, @runs, @innings - @not_outs)

  Average.of(@runs, @innings - @not_outs)
}

// The order of the batting table. Averages are compared by multiplying out their divisors.
pub spec fn BatterFigures.is_above(self, other: BatterFigures) -> Bool {
  (outs, other_outs) = (@innings - @not_outs, other.innings - other.not_outs)
  lead = @runs * other_outs - other.runs * outs
  if (outs == 0) != (other_outs == 0) { return other_outs == 0 }
  lead > 0
    or (lead == 0 and (@runs > other.runs or (@runs == other.runs and @player < other.player)))
}

fn BatterFigures.ranks_above(self, other: BatterFigures) -> Bool {
  claim never panics
  claim result == @is_above(other)

  match (@average(), other.average()) {
    (some(own), some(theirs)) if own != theirs => theirs.is_below(own)
    (some(_), none) => true
    (none, some(_)) => false
    else => if @runs != other.runs { @runs > other.runs } else { @player < other.player }
  }
}

internal fn sort(edit rows: List<BatterFigures>) {
  claim is_permutation(rows, old rows)
  claim every i in 0..rows.size {
    every j in 0..i { not rows[i].is_above(rows[j]) }
  }

  // Sorting needs an order that has a place for every row between any two others.
  prove every a in rows {
    every b in rows {
      every c in rows { not a.is_above(c) or a.is_above(b) or b.is_above(c) }
    }
  }

  rows.sort_with((a, b) => a.ranks_above(b))
}

pub BatterFigures is Figures {
  Line = BatterLine

  fn player_of(line: BatterLine) -> Player { line.player }

  fn lines_on(take card: Card) -> List<BatterLine> { card.batters }

  fn line_after(innings: Innings, player: Player, bowled: Size) -> BatterLine? {
    innings.batter_after(player, bowled)
  }

  fn of(number: Size, line: BatterLine) -> BatterFigures {
    runs = line.figures.runs
    is_out = line.standing is :out(_)
    BatterFigures {
      player: line.player,
      innings: 1,
      not_outs: Int(not is_out),
      runs,
      balls: line.figures.balls,
      fours: line.figures.fours,
      sixes: line.figures.sixes,
      fifties: Int(50 <= runs < 100),
      hundreds: Int(runs >= 100),
      ducks: Int(is_out and runs == 0),
      highest: HighestScore { runs, is_not_out: not is_out, innings: number },
    }
  }

  fn plus(self, later: BatterFigures) -> BatterFigures {
    BatterFigures {
      player: @player,
      innings: @innings + later.innings,
      not_outs: @not_outs + later.not_outs,
      runs: @runs + later.runs,
      balls: @balls + later.balls,
      fours: @fours + later.fours,
      sixes: @sixes + later.sixes,
      fifties: @fifties + later.fifties,
      hundreds: @hundreds + later.hundreds,
      ducks: @ducks + later.ducks,
      highest: if later.highest.beats(@highest) { later.highest } else { @highest },
    }
  }

  fn progress(self) -> Int { @runs }

  fn milestone(player: Player, runs: Target) -> Milestone { :batter_runs(player, runs) }

  spec fn whose(self) -> Player { @player }

  spec fn is_on(card: [Delivery], player: Player) -> Bool { has_batted(card, player) }

  spec fn is_right(line: BatterLine, card: [Delivery]) -> Bool { line.is_after(card) }

  spec fn progress_on(card: [Delivery], player: Player) -> Int { runs_on(card, player) }

  spec fn are_for(self, player: Player, cards: [List<Delivery>], first: Int) -> Bool {
    @player == player
      and @are_totals_of(cards.filter(card => has_batted(card, player)))
      and @highest.is_highest(player, cards, first)
  }
}

spec fn runs_on(card: [Delivery], player: Player) -> Int { batting_figure(card, player, :runs) }

// Whether a player belongs in the batting table for these cards.
pub spec fn qualifies(player: Player, cards: [List<Delivery>], fewest_innings: Int) -> Bool {
  own = cards.filter(card => has_batted(card, player))
  own.size > 0 and own.size >= fewest_innings
}

spec fn BatterFigures.are_totals_of(self, own: [List<Delivery>]) -> Bool {
  @innings == own.size
    and @not_outs == own.count(card => not was_dismissed(card, @player))
    and @runs == own.sum(card => runs_on(card, @player))
    and @balls == own.sum(card => batting_figure(card, @player, :balls))
    and @fours == own.sum(card => batting_figure(card, @player, :fours))
    and @sixes == own.sum(card => batting_figure(card, @player, :sixes))
    and @fifties == own.count(card => 50 <= runs_on(card, @player) <= 99)
    and @hundreds == own.count(card => runs_on(card, @player) >= 100)
    and @ducks == own.count(card => was_dismissed(card, @player) and runs_on(card, @player) == 0)
}

// Whether this is a player's score on one of the cards, and they have no higher one, or an equal
// one that's earlier. A not out counts as half a run more.
spec fn HighestScore.is_highest(self, player: Player, cards: [List<Delivery>], first: Int) -> Bool {
  own = cards.get(@innings - first) else return false
  has_batted(own, player)
    and @runs == runs_on(own, player)
    and @is_not_out == not was_dismissed(own, player)
    and every at, card in cards {
      halves = 2 * runs_on(card, player) + Int(not was_dismissed(card, player))
      if has_batted(card, player) {
        halves + Int(first + at < @innings) <= 2 * @runs + Int(@is_not_out)
      }
    }
}

fn HighestScore.beats(self, other: HighestScore) -> Bool {
  if @runs != other.runs { @runs > other.runs } else { @is_not_out and not other.is_not_out }
}

// Cards that are alike for a player give them the same figures.
internal proof fn follow_cards(
  before: BatterFigures?,
  after: BatterFigures?,
  was: [List<Delivery>],
  now: [List<Delivery>],
  player: Player,
  first: Int,
) {
  require now.size == was.size, every at, card in was { are_alike(card, now[at], player) }
  require are_figures(before, player, was, first), are_figures(after, player, now, first)
  claim before == after

  have_same_totals(was, now, player)
  prove (before is none) == (after is none)
}

proof fn have_same_totals(was: [List<Delivery>], now: [List<Delivery>], player: Player) {
  require now.size == was.size, every at, card in was { are_alike(card, now[at], player) }
  decreases was.size

  a = was.filter(card => has_batted(card, player))
  b = now.filter(card => has_batted(card, player))
  claim a.size == b.size
  claim a.sum(card => runs_on(card, player)) == b.sum(card => runs_on(card, player))
  claim a.sum(card => batting_figure(card, player, :balls))
    == b.sum(card => batting_figure(card, player, :balls))
  claim a.sum(card => batting_figure(card, player, :fours))
    == b.sum(card => batting_figure(card, player, :fours))
  claim a.sum(card => batting_figure(card, player, :sixes))
    == b.sum(card => batting_figure(card, player, :sixes))
  claim a.count(card => not was_dismissed(card, player))
    == b.count(card => not was_dismissed(card, player))
  claim a.count(card => 50 <= runs_on(card, player) <= 99)
    == b.count(card => 50 <= runs_on(card, player) <= 99)
  claim a.count(card => runs_on(card, player) >= 100)
    == b.count(card => runs_on(card, player) >= 100)
  claim a.count(card => was_dismissed(card, player) and runs_on(card, player) == 0)
    == b.count(card => was_dismissed(card, player) and runs_on(card, player) == 0)

  if was.size > 0 {
    have_same_totals(was[..was.size - 1], now[..now.size - 1], player)
  }
}
