// A bowler's figures over many innings.
import ./average { Average }
import ./figures { Figures }
import ./innings { BowlerLine, Card, Innings }
import ./outcome { Player }
import ./tally { Overs, balls_per_over }

// `five_fors` is the innings in which they took five wickets or more.
pub data BowlerFigures {
  player: Player,
  innings: Int,
  legal_balls: Int,
  maidens: Int,
  runs: Int,
  wickets: Int,
  wides: Int,
  no_balls: Int,
  five_fors: Int,
  best: BestBowling,
}

// `innings` is the number of the innings in which they were taken.
pub data BestBowling { wickets: Int, runs: Int, innings: Int }

pub fn BowlerFigures.overs(self) -> Overs { Overs.of(@legal_balls) }

// Runs for each wicket, or none if they took none.
pub fn BowlerFigures.average(self) -> Average? { Average.of(@runs, @wickets) }

// Runs for each six legal balls, or none if they bowled none.
pub fn BowlerFigures.economy(self) -> Average? { Average.of(@runs * balls_per_over, @legal_balls) }

// The order of the bowling table.
internal fn BowlerFigures.ranks_above(self, other: BowlerFigures) -> Bool {
  match (@average(), other.average()) {
    (some(own), some(theirs)) if own != theirs => own.is_below(theirs)
    (some(_), none) => true
    (none, some(_)) => false
    else => if @wickets != other.wickets {
      @wickets > other.wickets
    } else {
      @player < other.player
    }
  }
}

pub BowlerFigures is Figures {
  Line = BowlerLine

  fn player_of(line: BowlerLine) -> Player { line.player }

  fn lines_on(take card: Card) -> List<BowlerLine> { card.bowlers }

  fn line_after(innings: Innings, player: Player, bowled: Size) -> BowlerLine? {
    innings.bowler_after(player, bowled)
  }

  fn of(number: Size, line: BowlerLine) -> BowlerFigures {
    (runs, wickets) = (line.figures.runs, line.figures.wickets)
    BowlerFigures {
      player: line.player,
      innings: 1,
      legal_balls: line.figures.legal_balls,
      maidens: line.maidens,
      runs,
      wickets,
      wides: line.figures.wides,
      no_balls: line.figures.no_balls,
      five_fors: Int(wickets >= 5),
      best: BestBowling { wickets, runs, innings: number },
    }
  }

  fn plus(self, later: BowlerFigures) -> BowlerFigures {
    BowlerFigures {
      player: @player,
      innings: @innings + later.innings,
      legal_balls: @legal_balls + later.legal_balls,
      maidens: @maidens + later.maidens,
      runs: @runs + later.runs,
      wickets: @wickets + later.wickets,
      wides: @wides + later.wides,
      no_balls: @no_balls + later.no_balls,
      five_fors: @five_fors + later.five_fors,
      best: if later.best.beats(@best) { later.best } else { @best },
    }
  }

  fn progress(self) -> Int { @wickets }
}

fn BestBowling.beats(self, other: BestBowling) -> Bool {
  if @wickets != other.wickets { @wickets > other.wickets } else { @runs < other.runs }
}
