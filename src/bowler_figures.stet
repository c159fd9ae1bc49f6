// A bowler's figures over many innings.
import ./average { Average, is_ratio }
import ./figures { Figures, are_figures }
import ./innings { BowlerLine, Card, Innings, Milestone, Target }
import ./outcome { Delivery, Player }
import ./replay { bowling_figure, has_bowled, is_bowling_of }
import ./scorebook { are_alike }
import ./tally { Overs, balls_per_over }

// `five_fors` is the innings in which they took five wickets or more.
pub data BowlerFigures {
  player: Player,
  innings: Size,
  legal_balls: Size,
  maidens: Size,
  runs: Size,
  wickets: Size,
  wides: Size,
  no_balls: Size,
  five_fors: Size,
  best: BestBowling,
}

// `innings` is the number of the innings in which they were taken.
pub data BestBowling { wickets: Int, runs: Int, innings: Int }

pub fn BowlerFigures.overs(self) -> Overs {
  claim 6 * result.completed + result.balls == @legal_balls and result.balls < 6

  Overs.of(@legal_balls)
}

// Runs for each wicket, or none if they took none.
pub fn BowlerFigures.average(self) -> Average? {
  claim is_ratio(result, @runs, @wickets)

  Average.of(@runs, @wickets)
}

// Runs for each six legal balls, or none if they bowled none.
pub fn BowlerFigures.economy(self) -> Average? {
  claim is_ratio(result, 6 * @runs, @legal_balls)

  Average.of(@runs * balls_per_over, @legal_balls)
}

// The order of the bowling table. Averages are compared by multiplying out their divisors.
pub spec fn BowlerFigures.is_above(self, other: BowlerFigures) -> Bool {
  lead = other.runs * @wickets - @runs * other.wickets
  if (@wickets == 0) != (other.wickets == 0) { return other.wickets == 0 }
  lead > 0
    or (lead == 0
      and (@wickets > other.wickets or (@wickets == other.wickets and @player < other.player)))
}

fn BowlerFigures.ranks_above(self, other: BowlerFigures) -> Bool {
  claim never panics
  claim result == @is_above(other)

  match (@average(), other.average()) {
    (some(own), some(theirs)) if own != theirs => own.is_below(theirs)
    (some(_), none) => true
    (none, some(_)) => false
    else => if @wickets != other.wickets {
      @wickets > other.wickets
    } else {
      @player < other.player
    }
  }
}

internal fn sort(edit rows: List<BowlerFigures>) {
  claim is_permutation(rows, old rows)
  claim every i in 0..rows.size {
    every j in 0..i { not rows[i].is_above(rows[j]) }
  }

  rows.sort_with((a, b) => a.ranks_above(b))
}

pub BowlerFigures is Figures {
  Line = BowlerLine

  fn player_of(line: BowlerLine) -> Player { line.player }

  fn lines_on(take card: Card) -> List<BowlerLine> { card.bowlers }

  fn line_after(innings: Innings, player: Player, bowled: Size) -> BowlerLine? {
    innings.bowler_after(player, bowled)
  }

  fn of(number: Size, line: BowlerLine) -> BowlerFigures {
    (runs, wickets) = (line.figures.runs, line.figures.wickets)
    BowlerFigures {
      player: line.player,
      innings: 1,
      legal_balls: line.figures.legal_balls,
      maidens: line.maidens,
      runs,
      wickets,
      wides: line.figures.wides,
      no_balls: line.figures.no_balls,
      five_fors: Int(wickets >= 5),
      best: BestBowling { wickets, runs, innings: number },
    }
  }

  fn plus(self, later: BowlerFigures) -> BowlerFigures {
    BowlerFigures {
      player: @player,
      innings: @innings + later.innings,
      legal_balls: @legal_balls + later.legal_balls,
      maidens: @maidens + later.maidens,
      runs: @runs + later.runs,
      wickets: @wickets + later.wickets,
      wides: @wides + later.wides,
      no_balls: @no_balls + later.no_balls,
      five_fors: @five_fors + later.five_fors,
      best: if later.best.beats(@best) { later.best } else { @best },
    }
  }

  fn progress(self) -> Int { @wickets }

  fn milestone(player: Player, wickets: Target) -> Milestone { :bowler_wickets(player, wickets) }

  spec fn whose(self) -> Player { @player }

  spec fn is_on(card: [Delivery], player: Player) -> Bool { has_bowled(card, player) }

  spec fn is_right(line: BowlerLine, card: [Delivery]) -> Bool {
    is_bowling_of(line.figures, card, line.player)
  }

  spec fn progress_on(card: [Delivery], player: Player) -> Int { wickets_on(card, player) }

  spec fn are_for(self, player: Player, cards: [List<Delivery>], first: Int) -> Bool {
    @player == player
      and @are_totals_of(cards.filter(card => has_bowled(card, player)))
      and @best.is_best(player, cards, first)
  }
}

spec fn runs_on(card: [Delivery], player: Player) -> Int { bowling_figure(card, player, :runs) }

spec fn wickets_on(card: [Delivery], player: Player) -> Int {
  bowling_figure(card, player, :wickets)
}

// Whether a player belongs in the bowling table for these cards.
pub spec fn qualifies(player: Player, cards: [List<Delivery>], fewest_wickets: Int) -> Bool {
  own = cards.filter(card => has_bowled(card, player))
  own.size > 0 and own.sum(card => wickets_on(card, player)) >= fewest_wickets
}

// This leaves out the maidens, as the claims on a card do.
spec fn BowlerFigures.are_totals_of(self, own: [List<Delivery>]) -> Bool {
  @innings == own.size
    and @legal_balls == own.sum(card => bowling_figure(card, @player, :legal_balls))
    and @runs == own.sum(card => runs_on(card, @player))
    and @wickets == own.sum(card => wickets_on(card, @player))
    and @wides == own.sum(card => bowling_figure(card, @player, :wides))
    and @no_balls == own.sum(card => bowling_figure(card, @player, :no_balls))
    and @five_fors == own.count(card => wickets_on(card, @player) >= 5)
}

// Whether these are a player's figures on one of the cards, and they have no better ones, or equal
// ones that are earlier.
spec fn BestBowling.is_best(self, player: Player, cards: [List<Delivery>], first: Int) -> Bool {
  own = cards.get(@innings - first) else return false
  has_bowled(own, player)
    and @wickets == wickets_on(own, player)
    and @runs == runs_on(own, player)
    and every at, card in cards {
      (wickets, runs) = (wickets_on(card, player), runs_on(card, player))
      if has_bowled(card, player) {
        wickets < @wickets or (wickets == @wickets and runs >= @runs + Int(first + at < @innings))
      }
    }
}

fn BestBowling.beats(self, other: BestBowling) -> Bool {
  if @wickets != other.wickets { @wickets > other.wickets } else { @runs < other.runs }
}

// Cards that are alike for a player give them the same figures, apart from maidens.
internal proof fn follow_cards(
  before: BowlerFigures?,
  after: BowlerFigures?,
  was: [List<Delivery>],
  now: [List<Delivery>],
  player: Player,
  first: Int,
) {
  require now.size == was.size, every at, card in was { are_alike(card, now[at], player) }
  require are_figures(before, player, was, first), are_figures(after, player, now, first)
  claim (before is none) == (after is none)
  claim if before is some(a) and after is some(b) { a == BowlerFigures { ..b, maidens: a.maidens } }

  have_same_totals(was, now, player)
}

proof fn have_same_totals(was: [List<Delivery>], now: [List<Delivery>], player: Player) {
  require now.size == was.size, every at, card in was { are_alike(card, now[at], player) }
  decreases was.size

  a = was.filter(card => has_bowled(card, player))
  b = now.filter(card => has_bowled(card, player))
  claim a.size == b.size
  claim a.sum(card => runs_on(card, player)) == b.sum(card => runs_on(card, player))
  claim a.sum(card => wickets_on(card, player)) == b.sum(card => wickets_on(card, player))
  claim a.sum(card => bowling_figure(card, player, :legal_balls))
    == b.sum(card => bowling_figure(card, player, :legal_balls))
  claim a.sum(card => bowling_figure(card, player, :wides))
    == b.sum(card => bowling_figure(card, player, :wides))
  claim a.sum(card => bowling_figure(card, player, :no_balls))
    == b.sum(card => bowling_figure(card, player, :no_balls))
  claim a.count(card => wickets_on(card, player) >= 5)
    == b.count(card => wickets_on(card, player) >= 5)

  if was.size > 0 {
    have_same_totals(was[..was.size - 1], now[..now.size - 1], player)
  }
}
