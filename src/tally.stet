// The rules of scoring: what one outcome adds to the team's score, the striker's figures and the
// bowler's. A tally of many deliveries is the sum of their outcomes' worths.
import ./outcome { Outcome, Runs }

pub const balls_per_over = 6

// What a scoreboard shows as 12.3, which is twelve overs and three legal balls. A caller may
// write an over's last ball as 12.6, which is the same moment as 13.0. The package returns 13.0.
pub data Overs { completed: Size, balls: Size = 0 } where balls <= balls_per_over

Overs is Shown {
  fn text(self) -> Text { "{@completed}.{@balls}" }
}

pub fn Overs.of(legal_balls: Size) -> Overs {
  claim result.completed * 6 + result.balls == legal_balls and result.balls < 6

  Overs { completed: legal_balls / balls_per_over, balls: legal_balls % balls_per_over }
}

// These count runs, and not deliveries.
pub data Extras {
  wides: Int = 0,
  no_balls: Int = 0,
  byes: Int = 0,
  leg_byes: Int = 0,
  penalties: Int = 0,
}

pub fn Extras.total(self) -> Int { @wides + @no_balls + @byes + @leg_byes + @penalties }

pub data Score {
  off_bat: Int = 0,
  extras: Extras = Extras {},
  wickets: Int = 0,
  legal_balls: Int = 0,
}

// The team's total.
pub fn Score.runs(self) -> Int { @off_bat + @extras.total() }

pub fn Score.overs(self) -> Overs {
  claim 6 * result.completed + result.balls == @legal_balls and result.balls < 6

  Overs.of(@legal_balls)
}

Score is Shown {
  fn text(self) -> Text { "{@runs()}/{@wickets} ({@overs()})" }
}

// `balls` is the balls faced, which include no-balls and leave out wides.
pub data Batting { runs: Int = 0, balls: Int = 0, fours: Int = 0, sixes: Int = 0 }

// `runs` is the runs conceded. `wides` and `no_balls` count deliveries.
pub data Bowling {
  legal_balls: Int = 0,
  runs: Int = 0,
  wickets: Int = 0,
  wides: Int = 0,
  no_balls: Int = 0,
}

pub fn Bowling.overs(self) -> Overs {
  claim 6 * result.completed + result.balls == @legal_balls and result.balls < 6

  Overs.of(@legal_balls)
}

// What one delivery adds to each tally.
pub data Worth { score: Score, batting: Batting, bowling: Bowling }

pub fn Worth.of(outcome: Outcome) -> Worth {
  // Every run goes either to the striker or to the extras.
  claim result.batting.runs + result.score.extras.total() == result.score.runs()

  // Only a fair ball advances the over, for the team and for the bowler.
  claim result.score.legal_balls == if outcome.play is :fair(_) { 1 } else { 0 }
  claim result.bowling.legal_balls == result.score.legal_balls

  // The total gets all that was scored, and one more for a wide or a no-ball.
  claim result.score.runs()
    == outcome.penalty + match outcome.play {
      :fair(runs) => scored(runs)
      :no_ball(runs) => 1 + scored(runs)
      :wide(runs) => 1 + runs
      :dead_ball => 0
    }

  // Nobody loses runs, and no bowler is charged more than the team got.
  claim 0 <= result.batting.runs <= result.bowling.runs <= result.score.runs()
  claim 0 <= result.bowling.wickets <= result.score.wickets <= 1

  var extras = Extras { penalties: outcome.penalty }, batting = Batting {}, bowling = Bowling {}
  match outcome.play {
    :fair(runs) => credit(runs, edit batting, edit extras)
    :no_ball(runs) => {
      credit(runs, edit batting, edit extras)
      extras.no_balls = 1
      bowling.no_balls = 1
    }
    :wide(runs) => {
      extras.wides = 1 + Int(runs)
      bowling.wides = 1
    }
    :dead_ball => {}
  }

  legal_balls = Int(outcome.is_legal())
  bowling.legal_balls = legal_balls
  bowling.runs = batting.runs + extras.wides + extras.no_balls
  bowling.wickets = Int(outcome.wicket is some(wicket) and wicket.is_bowlers())
  wickets = Int(outcome.wicket is not none)
  Worth { score: Score { off_bat: batting.runs, extras, wickets, legal_balls }, batting, bowling }
}

// Shares out the runs from a ball that the striker faced.
fn credit(runs: Runs, edit batting: Batting, edit extras: Extras) {
  match runs {
    :off_bat(count) => batting.runs = count
    :four => batting = Batting { runs: 4, fours: 1 }
    :six => batting = Batting { runs: 6, sixes: 1 }
    :byes(count) => extras.byes = count
    :leg_byes(count) => extras.leg_byes = count
  }

  batting.balls = 1
}

spec fn scored(runs: Runs) -> Int {
  match runs {
    :off_bat(count) | :byes(count) | :leg_byes(count) => count
    :four => 4
    :six => 6
  }
}

internal inline fn Score.add(edit self, other: Score) {
  claim @runs() == (old self).runs() + other.runs()
  claim @legal_balls == old @legal_balls + other.legal_balls

  @off_bat += other.off_bat
  @extras.wides += other.extras.wides
  @extras.no_balls += other.extras.no_balls
  @extras.byes += other.extras.byes
  @extras.leg_byes += other.extras.leg_byes
  @extras.penalties += other.extras.penalties
  @wickets += other.wickets
  @legal_balls += other.legal_balls
}

internal inline fn Batting.add(edit self, other: Batting) {
  @runs += other.runs
  @balls += other.balls
  @fours += other.fours
  @sixes += other.sixes
}
