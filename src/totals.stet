// What an archive's running totals stand for. This is only a step in the proofs, and is never run.
//
// Where replay.stet has one innings' deliveries, this has the balls as they're stored: every
// innings end to end, with blanks between them, and with their players' places. The blocks are
// proved to give these totals, and the last two lemmas here show that they're the replay's figures.
import ./counters {
  Figure, Ledger, Place, Role, agrees, is_small, unpack, unpacks_exactly, Counters, maidens_index,
  number_of, row_of, team,
}
import ./outcome { Delivery, Outcome, Player }
import ./replay {
  legal_balls, player_figure_at, runs_in, team_figure, team_figure_at, wickets, worth,
}
import ./tally { Worth }

// A delivery or a blank, with its players' places.
pub data Ball { delivery: Delivery, striker: Place, bowler: Place, ends_maiden: Bool }

pub spec fn has_deliveries(balls: [Ball], start: Int, deliveries: [Delivery]) -> Bool {
  0 <= start <= balls.size - deliveries.size
    and every offset, delivery in deliveries { balls[start + offset].delivery == delivery }
}

pub spec fn are_blanks(balls: [Ball], from: Int, to: Int) -> Bool {
  every moment in from..to {
    balls.get(moment) is some(ball) and ball.delivery.outcome.play is :dead_ball
  }
}

pub proof fn worth_is_right(outcome: Outcome, role: Role) {
  claim row_of(Worth.of(outcome), role) == worth(outcome, role)
  claim Worth.of(outcome).score.runs() == runs_in(worth(outcome, :team))
}

// Whether a ball counts toward a ledger.
pub spec fn Ball.is_for(self, ledger: Ledger) -> Bool {
  match ledger.role {
    :team => true
    :batting => @striker == ledger.place
    :bowling => @bowler == ledger.place
  }
}

// The batter who faced a ball or the bowler who bowled it, and then that player's place.
pub spec fn Ball.player(self, role: Role) -> Player {
  if role is :batting { @delivery.striker } else { @delivery.bowler }
}

pub spec fn Ball.place(self, role: Role) -> Place {
  if role is :batting { @striker } else { @bowler }
}

// What a ball adds to one of a role's figures.
pub spec fn Ball.adds(self, role: Role, k: Figure) -> Int {
  worth(@delivery.outcome, role)[k] + Int(@ends_maiden and role is :bowling and k == maidens_index)
}

// What all the balls before a moment add to one of a ledger's figures.
pub spec fn total(balls: [Ball], ledger: Ledger, k: Figure, moment: Int) -> Int {
  claim 0 <= result <= 257 * max(moment, 0)

  if moment <= 0 { return 0 }
  added = if balls.get(moment - 1) is some(ball) and ball.is_for(ledger) {
    ball.adds(ledger.role, k)
  } else {
    0
  }

  total(balls, ledger, k, moment - 1) + added
}

// What the balls between two moments add to a ledger.
pub spec fn gained(balls: [Ball], ledger: Ledger, from: Int, to: Int) -> [Int] {
  opaque

  claim result.size == 8
  claim every k in 0..8 {
    result[k] == total(balls, ledger, k, to) - total(balls, ledger, k, from)
  }

  range_list(0, 8).map(k => total(balls, ledger, k, to) - total(balls, ledger, k, from))
}

// A ledger's totals at a moment, as the number that counters would be if they never wrapped.
pub spec fn packed_total(balls: [Ball], ledger: Ledger, moment: Int) -> Int {
  opaque

  number_of(gained(balls, ledger, 0, moment))
}

pub proof fn gain_is_packed(balls: [Ball], ledger: Ledger, from: Int, to: Int) {
  claim number_of(gained(balls, ledger, from, to))
    == packed_total(balls, ledger, to) - packed_total(balls, ledger, from)
}

pub proof fn ball_is_packed(balls: [Ball], ledger: Ledger, moment: Int) {
  require 0 <= moment < balls.size

  ball = balls[moment]
  maidens = Int(ball.ends_maiden and ledger.role is :bowling) << (8 * maidens_index)
  claim packed_total(balls, ledger, moment + 1) - packed_total(balls, ledger, moment)
    == if ball.is_for(ledger) {
      number_of(worth(ball.delivery.outcome, ledger.role)) + maidens
    } else {
      0
    }

  prove every k in 0..8 {
    gained(balls, ledger, moment, moment + 1)[k]
      == if ball.is_for(ledger) { ball.adds(ledger.role, k) } else { 0 }
  }
}

pub proof fn never_falls(balls: [Ball], ledger: Ledger, from: Int, to: Int) {
  require from <= to
  decreases to - from
  claim every k in 0..8 { total(balls, ledger, k, from) <= total(balls, ledger, k, to) }
  claim every k in ledger.role.width..8 {
    total(balls, ledger, k, from) == total(balls, ledger, k, to)
  }

  if from < to { never_falls(balls, ledger, from, to - 1) }
}

// Whether counters stand for what a ledger gained between two moments, however large that is.
pub spec fn stands_for(
  counters: Counters,
  balls: [Ball],
  ledger: Ledger,
  from: Int,
  to: Int,
) -> Bool {
  agrees(counters, packed_total(balls, ledger, to) - packed_total(balls, ledger, from), ledger.role)
}

// Counters are exact for any part of a time in which no figure gains more than 255.
pub proof fn unpacks_within(
  counters: Counters,
  balls: [Ball],
  ledger: Ledger,
  from: Int,
  to: Int,
  start: Int,
  end: Int,
) {
  require start <= from <= to <= end, is_small(gained(balls, ledger, start, end), ledger.role)
  require stands_for(counters, balls, ledger, from, to)
  claim unpack(counters, ledger.role) == gained(balls, ledger, from, to)

  never_falls(balls, ledger, start, from)
  never_falls(balls, ledger, to, end)
  unpacks_exactly(counters, gained(balls, ledger, from, to), ledger.role)
}

// What the first few of an innings' balls add to one of a player's figures.
pub spec fn played(balls: [Ball], role: Role, player: Player, k: Figure, bowled: Int) -> Int {
  claim result >= 0 and (k < role.width or result == 0)

  if bowled <= 0 { return 0 }
  added = if balls.get(bowled - 1) is some(ball) and ball.player(role) == player {
    ball.adds(role, k)
  } else {
    0
  }

  played(balls, role, player, k, bowled - 1) + added
}

pub proof fn player_never_falls(balls: [Ball], role: Role, player: Player, from: Int, to: Int) {
  require from <= to
  decreases to - from
  claim every k in 0..8 {
    played(balls, role, player, k, from) <= played(balls, role, player, k, to)
  }

  if from < to { player_never_falls(balls, role, player, from, to - 1) }
}

pub proof fn total_in_part(balls: [Ball], start: Int, end: Int, ledger: Ledger, bowled: Int) {
  require 0 <= start, 0 <= bowled, start + bowled <= end <= balls.size
  decreases bowled
  claim every k in 0..8 {
    total(balls[start..end], ledger, k, bowled)
      == total(balls, ledger, k, start + bowled) - total(balls, ledger, k, start)
  }

  if bowled > 0 { total_in_part(balls, start, end, ledger, bowled - 1) }
}

// No ball adds more than 511 to a row, so adding up its figures can't overflow.
pub proof fn gain_is_bounded(balls: [Ball], ledger: Ledger, from: Int, to: Int) {
  require from <= to
  decreases to - from
  claim every figure in gained(balls, ledger, from, to) { figure >= 0 }
  claim runs_in(gained(balls, ledger, from, to)) <= 511 * (to - from)

  if from < to {
    gain_is_bounded(balls, ledger, from, to - 1)
    if balls.get(to - 1) is some(ball) {
      prove runs_in(worth(ball.delivery.outcome, ledger.role)) + Int(ledger.role is :bowling) <= 511
    }
  }
}

pub proof fn replays_team(balls: [Ball], start: Int, deliveries: [Delivery], bowled: Int) {
  require has_deliveries(balls, start, deliveries), 0 <= bowled <= deliveries.size
  decreases bowled
  claim every k in 0..8 {
    total(balls, team, k, start + bowled) - total(balls, team, k, start)
      == team_figure_at(deliveries[..bowled], k)
  }

  claim team_figure(deliveries[..bowled], :legal_balls) == legal_balls(deliveries[..bowled])
  claim team_figure(deliveries[..bowled], :wickets) == wickets(deliveries[..bowled])

  if bowled > 0 { replays_team(balls, start, deliveries, bowled - 1) }
}

pub proof fn replays_player(
  balls: [Ball],
  deliveries: [Delivery],
  role: Role,
  player: Player,
  bowled: Int,
) {
  require has_deliveries(balls, 0, deliveries), 0 <= bowled <= deliveries.size
  decreases bowled
  claim every k in 0..maidens_index {
    played(balls, role, player, k, bowled)
      == player_figure_at(deliveries[..bowled], role, player, k)
  }

  if bowled > 0 { replays_player(balls, deliveries, role, player, bowled - 1) }
}
