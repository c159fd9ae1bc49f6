// What replaying an innings gives, in terms of its deliveries alone. The claims that a user relies
// on compare the package's answers with these, and none of it is ever run.
//
// It knows nothing of how an archive is stored. totals.stet describes that, for the proofs' sake.
import ./counters { Figure, Role }
import ./outcome { Delivery, Outcome, Player, Wicket }
import ./tally { Batting, Bowling, Score }

pub spec fn off_bat(outcome: outcome.Outcome) -> Int {
  match outcome.play {
    :fair(:off_bat(runs)) | :no_ball(:off_bat(runs)) => runs
    :fair(:four) | :no_ball(:four) => 4
    :fair(:six) | :no_ball(:six) => 6
    else => 0
  }
}

// What an outcome adds to each of a role's figures, apart from maidens.
pub spec fn worth(outcome: outcome.Outcome, role: Role) -> [Int] {
  opaque

  claim result.size == 8
  claim every k in 0..8 { 0 <= result[k] <= 256 and (k < role.width or result[k] == 0) }

  play = outcome.play
  (legal, no_balls) = (Int(play is :fair(_)), Int(play is :no_ball(_)))
  wides = if play is :wide(runs) { 1 + Int(runs) } else { 0 }
  match role {
    :team => {
      byes = if play is :fair(:byes(runs)) | :no_ball(:byes(runs)) { Int(runs) } else { 0 }
      leg_byes = if play is :fair(:leg_byes(runs)) | :no_ball(:leg_byes(runs)) {
        Int(runs)
      } else {
        0
      }

      wickets = Int(outcome.wicket is not none)
      [off_bat(outcome), wides, no_balls, byes, leg_byes, Int(outcome.penalty), wickets, legal]
    }
    :batting => {
      fours = Int(play is :fair(:four) | :no_ball(:four))
      sixes = Int(play is :fair(:six) | :no_ball(:six))
      [off_bat(outcome), legal + no_balls, fours, sixes, 0, 0, 0, 0]
    }
    :bowling => {
      wickets = Int(outcome.wicket is some(:bowled | :caught | :lbw | :stumped | :hit_wicket))
      [
        legal,
        off_bat(outcome) + wides + no_balls,
        wickets,
        Int(play is :wide(_)),
        no_balls,
        0,
        0,
        0,
      ]
    }
  }
}

// The runs in one of the team's rows.
pub spec fn runs_in(row: [Int]) -> Int {
  require row.size == 8

  row[0] + row[1] + row[2] + row[3] + row[4] + row[5]
}

pub spec fn team_figure(deliveries: [Delivery], k: Figure) -> Int {
  deliveries.sum(delivery => worth(delivery.outcome, :team)[k])
}

pub spec fn is_score_of(score: Score, deliveries: [Delivery]) -> Bool {
  score.off_bat == team_figure(deliveries, 0)
    and score.extras.wides == team_figure(deliveries, 1)
    and score.extras.no_balls == team_figure(deliveries, 2)
    and score.extras.byes == team_figure(deliveries, 3)
    and score.extras.leg_byes == team_figure(deliveries, 4)
    and score.extras.penalties == team_figure(deliveries, 5)
    and score.wickets == wickets(deliveries)
    and score.legal_balls == legal_balls(deliveries)
}

// The team's total.
pub spec fn runs(deliveries: [Delivery]) -> Int {
  deliveries.sum(delivery => runs_in(worth(delivery.outcome, :team)))
}

pub spec fn wickets(deliveries: [Delivery]) -> Int {
  deliveries.count(delivery => delivery.outcome.wicket is not none)
}

// The runs of the partnership for a wicket, which are those scored with one wicket fewer down.
pub spec fn stand_runs(deliveries: [Delivery], for_wicket: Int) -> Int {
  last = deliveries.last() else return 0
  before = deliveries[..deliveries.size - 1]
  stand_runs(before, for_wicket) + if wickets(before) == for_wicket - 1 { runs([last]) } else { 0 }
}

pub spec fn legal_balls(deliveries: [Delivery]) -> Int {
  deliveries.count(delivery => delivery.outcome.play is :fair(_))
}

pub spec fn player_figure(deliveries: [Delivery], role: Role, player: Player, k: Figure) -> Int {
  deliveries.sum(delivery => {
    is_own = player == if role is :batting { delivery.striker } else { delivery.bowler }
    if is_own { worth(delivery.outcome, role)[k] } else { 0 }
  })
}

pub spec fn is_batting_of(batting: Batting, deliveries: [Delivery], player: Player) -> Bool {
  batting.runs == player_figure(deliveries, :batting, player, 0)
    and batting.balls == player_figure(deliveries, :batting, player, 1)
    and batting.fours == player_figure(deliveries, :batting, player, 2)
    and batting.sixes == player_figure(deliveries, :batting, player, 3)
}

pub spec fn is_bowling_of(bowling: Bowling, deliveries: [Delivery], player: Player) -> Bool {
  bowling.legal_balls == player_figure(deliveries, :bowling, player, 0)
    and bowling.runs == player_figure(deliveries, :bowling, player, 1)
    and bowling.wickets == player_figure(deliveries, :bowling, player, 2)
    and bowling.wides == player_figure(deliveries, :bowling, player, 3)
    and bowling.no_balls == player_figure(deliveries, :bowling, player, 4)
}

pub spec fn is_at_crease(delivery: Delivery, player: Player) -> Bool {
  delivery.striker == player or delivery.non_striker == player
}

pub spec fn has_batted(deliveries: [Delivery], player: Player) -> Bool {
  any delivery in deliveries { is_at_crease(delivery, player) }
}

// Whether a player lost their wicket off the last delivery that they were at the crease for.
pub spec fn was_dismissed(deliveries: [Delivery], player: Player) -> Bool {
  last = deliveries.find_last_where(delivery => is_at_crease(delivery, player)) else return false
  wicket_of(deliveries[last], player) is not none
}

// Whether a player bowled any of these deliveries. Nobody bowls a dead ball, whoever it names.
pub spec fn has_bowled(deliveries: [Delivery], player: Player) -> Bool {
  any delivery in deliveries {
    delivery.bowler == player and delivery.outcome.play is not :dead_ball
  }
}

// Whether this delivery dismisses this player.
pub spec fn dismisses(delivery: Delivery, player: Player) -> Bool {
  match delivery.outcome.wicket {
    none => false
    some(:run_out(:non_striker) | :obstructing(:non_striker)) => player == delivery.non_striker
    some(:retired_out(:non_striker) | :timed_out(:non_striker)) => player == delivery.non_striker
    else => player == delivery.striker
  }
}

// The wicket that a player lost off a delivery, if they lost theirs.
pub spec fn wicket_of(delivery: Delivery, player: Player) -> Wicket? {
  if dismisses(delivery, player) { delivery.outcome.wicket } else { none }
}

pub proof fn figures_show_who_bowled(deliveries: [Delivery], player: Player) {
  decreases deliveries.size
  claim every k in 0..8 { player_figure(deliveries, :bowling, player, k) >= 0 }
  claim has_bowled(deliveries, player)
    == (player_figure(deliveries, :bowling, player, 0) > 0
      or player_figure(deliveries, :bowling, player, 3) > 0
      or player_figure(deliveries, :bowling, player, 4) > 0)

  if deliveries.size > 0 {
    figures_show_who_bowled(deliveries[..deliveries.size - 1], player)
  }
}

pub proof fn figures_only_grow(deliveries: [Delivery], role: Role, player: Player, k: Figure) {
  claim every bowled in 0..=deliveries.size {
    0
      <= player_figure(deliveries[..bowled], role, player, k)
      <= player_figure(deliveries, role, player, k)
  }
}

pub proof fn runs_add_up(deliveries: [Delivery]) {
  claim runs(deliveries)
    == team_figure(deliveries, 0)
      + team_figure(deliveries, 1)
      + team_figure(deliveries, 2)
      + team_figure(deliveries, 3)
      + team_figure(deliveries, 4)
      + team_figure(deliveries, 5)
}
