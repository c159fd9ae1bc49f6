// What replaying an innings gives, in terms of its deliveries alone. The claims that a user relies
// on compare the package's answers with these, and none of it is ever run.
//
// It knows nothing of how an archive is stored. totals.stet describes that, for the proofs' sake.
import ./counters { Figure, Role }
import ./outcome { Delivery, Outcome, Player, Wicket }
import ./tally { Batting, Bowling, Score }

// The team's first six figures count runs, and a bowler's `wides` and `no_balls` count deliveries.
pub type TeamFigure =
  | off_bat
  | wides
  | no_balls
  | byes
  | leg_byes
  | penalties
  | wickets
  | legal_balls

pub type BattingFigure = runs | balls | fours | sixes
pub type BowlingFigure = legal_balls | runs | wickets | wides | no_balls

// What an outcome adds to one of the team's figures.
spec fn TeamFigure.worth(self, outcome: Outcome) -> Int {
  play = outcome.play
  match self {
    :off_bat => match play {
      :fair(:off_bat(runs)) | :no_ball(:off_bat(runs)) => runs
      :fair(:four) | :no_ball(:four) => 4
      :fair(:six) | :no_ball(:six) => 6
      else => 0
    }
    :wides => if play is :wide(runs) { 1 + Int(runs) } else { 0 }
    :no_balls => Int(play is :no_ball(_))
    :byes => if play is :fair(:byes(runs)) | :no_ball(:byes(runs)) { Int(runs) } else { 0 }
    :leg_byes => if play is :fair(:leg_byes(runs)) | :no_ball(:leg_byes(runs)) {
      Int(runs)
    } else {
      0
    }
    :penalties => outcome.penalty
    :wickets => Int(outcome.wicket is not none)
    :legal_balls => Int(play is :fair(_))
  }
}

// What it adds to one of the striker's.
spec fn BattingFigure.worth(self, outcome: Outcome) -> Int {
  match self {
    :runs => TeamFigure.off_bat.worth(outcome)
    :balls => Int(outcome.play is :fair(_) | :no_ball(_))
    :fours => Int(outcome.play is :fair(:four) | :no_ball(:four))
    :sixes => Int(outcome.play is :fair(:six) | :no_ball(:six))
  }
}

// What it adds to one of the bowler's. Maidens don't come from any one outcome.
spec fn BowlingFigure.worth(self, outcome: Outcome) -> Int {
  match self {
    :legal_balls => Int(outcome.play is :fair(_))
    :runs => TeamFigure.off_bat.worth(outcome)
      + TeamFigure.wides.worth(outcome)
      + TeamFigure.no_balls.worth(outcome)
    :wickets => Int(outcome.wicket is some(:bowled | :caught | :lbw | :stumped | :hit_wicket))
    :wides => Int(outcome.play is :wide(_))
    :no_balls => Int(outcome.play is :no_ball(_))
  }
}

// The same as a row, with a role's figures in the order of their type, and then zeros.
pub spec fn worth(outcome: Outcome, role: Role) -> [Int] {
  opaque

  claim result.size == 8
  claim every k in 0..8 { 0 <= result[k] <= 256 and (k < role.width or result[k] == 0) }

  match role {
    :team => TeamFigure.all.map(figure => figure.worth(outcome))
    :batting => BattingFigure.all.map(figure => figure.worth(outcome)) + [0, 0, 0, 0]
    :bowling => BowlingFigure.all.map(figure => figure.worth(outcome)) + [0, 0, 0]
  }
}

// The runs in one of the team's rows.
pub spec fn runs_in(row: [Int]) -> Int {
  require row.size == 8

  row[Int(TeamFigure.off_bat)]
    + row[Int(TeamFigure.wides)]
    + row[Int(TeamFigure.no_balls)]
    + row[Int(TeamFigure.byes)]
    + row[Int(TeamFigure.leg_byes)]
    + row[Int(TeamFigure.penalties)]
}

pub spec fn team_figure(deliveries: [Delivery], figure: TeamFigure) -> Int {
  team_figure_at(deliveries, Int(figure))
}

pub spec fn batting_figure(deliveries: [Delivery], player: Player, figure: BattingFigure) -> Int {
  player_figure_at(deliveries, :batting, player, Int(figure))
}

pub spec fn bowling_figure(deliveries: [Delivery], player: Player, figure: BowlingFigure) -> Int {
  player_figure_at(deliveries, :bowling, player, Int(figure))
}

// These two go by a position in a row, so that one lemma can cover every figure.
pub spec fn team_figure_at(deliveries: [Delivery], k: Figure) -> Int {
  deliveries.sum(delivery => worth(delivery.outcome, :team)[k])
}

pub spec fn player_figure_at(deliveries: [Delivery], role: Role, player: Player, k: Figure) -> Int {
  deliveries.sum(delivery => {
    is_own = player == if role is :batting { delivery.striker } else { delivery.bowler }
    if is_own { worth(delivery.outcome, role)[k] } else { 0 }
  })
}

pub spec fn is_score_of(score: Score, deliveries: [Delivery]) -> Bool {
  score.off_bat == team_figure(deliveries, :off_bat)
    and score.extras.wides == team_figure(deliveries, :wides)
    and score.extras.no_balls == team_figure(deliveries, :no_balls)
    and score.extras.byes == team_figure(deliveries, :byes)
    and score.extras.leg_byes == team_figure(deliveries, :leg_byes)
    and score.extras.penalties == team_figure(deliveries, :penalties)
    and score.wickets == wickets(deliveries)
    and score.legal_balls == legal_balls(deliveries)
}

// The team's total.
pub spec fn runs(deliveries: [Delivery]) -> Int {
  deliveries.sum(delivery => runs_in(worth(delivery.outcome, :team)))
}

pub spec fn wickets(deliveries: [Delivery]) -> Int {
  deliveries.count(delivery => delivery.outcome.wicket is not none)
}

// The runs of the partnership for a wicket, which are those scored with one wicket fewer down.
pub spec fn stand_runs(deliveries: [Delivery], for_wicket: Int) -> Int {
  last = deliveries.last() else return 0
  before = deliveries[..deliveries.size - 1]
  stand_runs(before, for_wicket) + if wickets(before) == for_wicket - 1 { runs([last]) } else { 0 }
}

pub spec fn legal_balls(deliveries: [Delivery]) -> Int {
  deliveries.count(delivery => delivery.outcome.play is :fair(_))
}

pub spec fn is_batting_of(batting: Batting, deliveries: [Delivery], player: Player) -> Bool {
  batting.runs == batting_figure(deliveries, player, :runs)
    and batting.balls == batting_figure(deliveries, player, :balls)
    and batting.fours == batting_figure(deliveries, player, :fours)
    and batting.sixes == batting_figure(deliveries, player, :sixes)
}

pub spec fn is_bowling_of(bowling: Bowling, deliveries: [Delivery], player: Player) -> Bool {
  bowling.legal_balls == bowling_figure(deliveries, player, :legal_balls)
    and bowling.runs == bowling_figure(deliveries, player, :runs)
    and bowling.wickets == bowling_figure(deliveries, player, :wickets)
    and bowling.wides == bowling_figure(deliveries, player, :wides)
    and bowling.no_balls == bowling_figure(deliveries, player, :no_balls)
}

pub spec fn is_at_crease(delivery: Delivery, player: Player) -> Bool {
  delivery.striker == player or delivery.non_striker == player
}

pub spec fn has_batted(deliveries: [Delivery], player: Player) -> Bool {
  any delivery in deliveries { is_at_crease(delivery, player) }
}

// Whether a player lost their wicket off the last delivery that they were at the crease for.
pub spec fn was_dismissed(deliveries: [Delivery], player: Player) -> Bool {
  last = deliveries.find_last_where(delivery => is_at_crease(delivery, player)) else return false
  wicket_of(deliveries[last], player) is not none
}

// Whether a player bowled any of these deliveries. Nobody bowls a dead ball, whoever it names.
pub spec fn has_bowled(deliveries: [Delivery], player: Player) -> Bool {
  any delivery in deliveries {
    delivery.bowler == player and delivery.outcome.play is not :dead_ball
  }
}

pub spec fn costs_runs(outcome: Outcome) -> Bool { BowlingFigure.runs.worth(outcome) > 0 }

// Whether a delivery is the sixth legal ball of a maiden.
pub spec fn ends_maiden(deliveries: [Delivery], offset: Int) -> Bool {
  require 0 <= offset < deliveries.size

  Delivery { bowler, outcome, .. } = deliveries[offset]
  over = over_before(deliveries, offset, bowler, true)
  outcome.play is :fair(_)
    and not costs_runs(outcome)
    and over.legal_balls == 5
    and not over.is_spoiled
}

// An over is spoiled for a bowler once it has cost a run, or anyone else has bowled in it.
pub spec data OverSoFar { legal_balls: Int = 0, is_spoiled: Bool = false }

// The over that a ball at this offset would belong to, as it's counted for one bowler's maidens.
// All the other bowlers count as one, so it only matters whether the ball is theirs.
pub spec fn over_before(
  deliveries: [Delivery],
  offset: Int,
  bowler: Player,
  is_theirs: Bool,
) -> OverSoFar {
  claim 0 <= result.legal_balls <= 5

  last = deliveries.get(offset - 1) else return OverSoFar {}
  if last.outcome.play is :dead_ball {
    return over_before(deliveries, offset - 1, bowler, is_theirs)
  }

  // An over ends after its sixth legal ball, and when a legal ball is followed by another bowler's.
  (is_legal, was_theirs) = (last.outcome.play is :fair(_), last.bowler == bowler)
  over = over_before(deliveries, offset - 1, bowler, was_theirs)
  if is_legal and (over.legal_balls == 5 or is_theirs != was_theirs) { return OverSoFar {} }
  OverSoFar {
    legal_balls: over.legal_balls + Int(is_legal),
    is_spoiled: over.is_spoiled or costs_runs(last.outcome) or not was_theirs,
  }
}

// Whether this delivery dismisses this player.
pub spec fn dismisses(delivery: Delivery, player: Player) -> Bool {
  match delivery.outcome.wicket {
    none => false
    some(:run_out(:non_striker) | :obstructing(:non_striker)) => player == delivery.non_striker
    some(:retired_out(:non_striker) | :timed_out(:non_striker)) => player == delivery.non_striker
    else => player == delivery.striker
  }
}

// The wicket that a player lost off a delivery, if they lost theirs.
pub spec fn wicket_of(delivery: Delivery, player: Player) -> Wicket? {
  if dismisses(delivery, player) { delivery.outcome.wicket } else { none }
}

pub proof fn figures_show_who_bowled(deliveries: [Delivery], player: Player) {
  decreases deliveries.size
  claim every k in 0..8 { player_figure_at(deliveries, :bowling, player, k) >= 0 }
  claim has_bowled(deliveries, player)
    == (bowling_figure(deliveries, player, :legal_balls) > 0
      or bowling_figure(deliveries, player, :wides) > 0
      or bowling_figure(deliveries, player, :no_balls) > 0)

  if deliveries.size > 0 {
    figures_show_who_bowled(deliveries[..deliveries.size - 1], player)
  }
}

pub proof fn figures_only_grow(deliveries: [Delivery], role: Role, player: Player, k: Figure) {
  claim every bowled in 0..=deliveries.size {
    0
      <= player_figure_at(deliveries[..bowled], role, player, k)
      <= player_figure_at(deliveries, role, player, k)
  }
}

pub proof fn runs_add_up(deliveries: [Delivery]) {
  claim runs(deliveries)
    == team_figure(deliveries, :off_bat)
      + team_figure(deliveries, :wides)
      + team_figure(deliveries, :no_balls)
      + team_figure(deliveries, :byes)
      + team_figure(deliveries, :leg_byes)
      + team_figure(deliveries, :penalties)
}
