// Asks made-up archives every question at every ball, and compares the answers with a replay's.
import random
import scorecard {
  Batter, Delivery, Innings, Milestone, Outcome, Overs, Play, Player, Refused, Runs, Scorebook,
  Target, Wicket,
}

import ./replay
import /sample/seasons

// Builds an archive of a few innings, from empty to long and from ordinary to very odd.
fn for_each_innings(seed: u32, check: fn(Innings, [Delivery])) {
  var rng = random.new(seed), book = Scorebook.new(), recorded = List<List<Delivery>>()
  for number in 0..1 + rng.below(5) {
    style = seasons.Style {
      overs: [0, 1, 4, 12, 30][rng.below(5)],
      wickets: 1 + rng.below(12),
      oddity: [0.0, 0.05, 0.3, 1.0][rng.below(4)],
    }

    deliveries = seasons.innings(edit rng, style)
    expect (book.add_innings(deliveries) catch e { panic("refused: {e}") }) == number
    recorded.push(deliveries)
  }

  archive = book.archive()
  for number, deliveries in recorded {
    innings = archive.innings(number) else panic("innings {number} is missing")
    expect innings.deliveries == deliveries.size
    check(innings, deliveries)
  }
}

test "the score at every ball is the replay's" (seed: u32) {
  for_each_innings(seed, (innings, deliveries) => {
    for bowled in 0..=deliveries.size {
      expect innings.score_after(bowled) == replay.score(deliveries[..bowled])
    }
  })
}

test "an over is six legal balls, however many deliveries it takes" (seed: u32) {
  for_each_innings(seed, (innings, deliveries) => {
    var board = Overs { completed: 0 }
    expect innings.overs_after(0) == board and innings.delivery_at(board) == 0
    for offset, delivery in deliveries {
      if delivery.outcome.play is :fair(_) {
        board = one_ball_after(board)
        expect innings.delivery_at(board) == offset + 1
      }

      expect innings.overs_after(offset + 1) == board
    }

    expect innings.delivery_at(one_ball_after(board)) is none
  })
}

test "commentary's name for any legal ball finds it, and no answer shows six balls" (seed: u32) {
  for_each_innings(seed, (innings, deliveries) => {
    var legal_balls = 0
    for offset, delivery in deliveries {
      if delivery.outcome.play is not :fair(_) { continue }
      expect innings.delivery_at(commentary(legal_balls)) == offset + 1
      legal_balls += 1

      card = innings.card_after(offset + 1) else panic("no card after {offset + 1}")
      expect innings.overs_after(offset + 1)?.balls == legal_balls % 6
      expect card.score.overs().balls == legal_balls % 6
      expect card.bowlers.all(line => line.figures.overs().balls < 6)
    }

    expect innings.delivery_at(commentary(legal_balls)) is none
  })
}

// What commentary calls the ball that comes after this many legal ones, from 0.1 to 0.6 and on.
fn commentary(before: Size) -> Overs { Overs { completed: before / 6, balls: before % 6 + 1 } }

fn one_ball_after(board: Overs) -> Overs {
  if board.balls == 5 { return Overs { completed: board.completed + 1 } }
  Overs { ..board, balls: board.balls + 1 }
}

test "each batter's line at every ball is the replay's" (seed: u32) {
  for_each_innings(seed, (innings, deliveries) => {
    everyone = replay.batters(deliveries).map(line => line.player)
    for bowled in 0..=deliveries.size {
      lines = replay.batters(deliveries[..bowled])
      for player in everyone {
        expected = lines.first_where(line => line.player == player)
        expect innings.batter_after(player, bowled) == expected
      }
    }
  })
}

test "each bowler's line at every ball is the replay's" (seed: u32) {
  for_each_innings(seed, (innings, deliveries) => {
    everyone = Set.of(deliveries.map(delivery => delivery.bowler))
    for bowled in 0..=deliveries.size {
      lines = replay.bowlers(deliveries[..bowled])
      for player in everyone {
        expected = lines.first_where(line => line.player == player)
        expect innings.bowler_after(player, bowled) == expected
      }
    }
  })
}

test "every delivery reads back as it was recorded" (seed: u32) {
  for_each_innings(seed, (innings, deliveries) => {
    for offset, delivery in deliveries { expect innings.delivery(offset + 1) == delivery }
    expect innings.delivery(0) is none and innings.delivery(deliveries.size + 1) is none
  })
}

fn expect_card(innings: Innings, so_far: [Delivery]) {
  card = innings.card_after(so_far.size) else panic("no card after {so_far.size}")
  expect card.score == replay.score(so_far)
  expect card.batters == replay.batters(so_far)
  expect card.bowlers == replay.bowlers(so_far)

  // A scorer's own checks, which don't depend on the replay.
  extras = card.score.extras
  expect card.batters.sum(line => line.figures.runs) + extras.total() == card.score.runs()
  expect card.bowlers.sum(line => line.figures.runs)
      + extras.byes
      + extras.leg_byes
      + extras.penalties
    == card.score.runs()
  expect card.bowlers.sum(line => line.figures.legal_balls) == card.score.legal_balls
  expect card.batters.count(line => line.standing is :out(_)) == card.score.wickets
  expect card.batters.count(line => line.standing is :not_out) <= 2
}

test "the card at every ball is the replay's, and adds up" (seed: u32) {
  for_each_innings(seed, (innings, deliveries) => {
    for bowled in 0..=deliveries.size { expect_card(innings, deliveries[..bowled]) }
  })
}

test "the partnerships at every ball are the replay's, and share out every run" (seed: u32) {
  for_each_innings(seed, (innings, deliveries) => {
    for bowled in 0..=deliveries.size {
      partnerships = innings.partnerships_after(bowled) else panic("none after {bowled}")
      expect partnerships == replay.partnerships(deliveries[..bowled])
      expect partnerships.sum(each => each.score.runs()) == innings.score_after(bowled)?.runs()
    }
  })
}

// `totals` has a total after each delivery. This tries every target up to one that's out of reach.
fn expect_milestones(innings: Innings, totals: [Int], milestone: fn(Target) -> Milestone) {
  for target in 1..=(totals.last() else 0) + 1 {
    expected = totals.find_where(total => total >= target).map(offset => offset + 1)
    expect innings.delivery_reaching(milestone(target)) == expected
  }
}

test "every team and partnership milestone goes to the first delivery to reach it" (seed: u32) {
  for_each_innings(seed, (innings, deliveries) => {
    scores = List.filled_by(deliveries.size, offset => replay.score(deliveries[..offset + 1]))
    expect_milestones(innings, scores.map(score => score.runs()), runs => :team_runs(runs))
    expect_milestones(innings, scores.map(score => score.wickets), count => :team_wickets(count))

    stands =
      List.filled_by(deliveries.size, offset => replay.partnerships(deliveries[..offset + 1]))
    for index in 0..(stands.last()?.size else 0) + 2 {
      totals = stands.map(so_far => so_far.get(index)?.score.runs() else 0)
      expect_milestones(innings, totals, runs => :partnership_runs(index + 1, runs))
    }
  })
}

test "every player's milestone goes to the first delivery to reach it" (seed: u32) {
  for_each_innings(seed, (innings, deliveries) => {
    batters = List.filled_by(deliveries.size, offset => replay.batters(deliveries[..offset + 1]))
    for index, line in replay.batters(deliveries) {
      totals = batters.map(so_far => so_far.get(index)?.figures.runs else 0)
      expect_milestones(innings, totals, runs => :batter_runs(line.player, runs))
    }

    bowlers = List.filled_by(deliveries.size, offset => replay.bowlers(deliveries[..offset + 1]))
    for player in Set.of(deliveries.map(delivery => delivery.bowler)) {
      totals = bowlers.map(
        so_far => so_far.first_where(line => line.player == player)?.figures.wickets else 0
      )
      expect_milestones(innings, totals, count => :bowler_wickets(player, count))
    }
  })
}

// Players come and go here at any ball, in ways that no umpire would allow.
type FewPlayers = u8 where it < 4

test "any deliveries that are accepted read back and add up" (
  drawn: List<(FewPlayers, FewPlayers, FewPlayers, Outcome)>,
) {
  var deliveries = List<Delivery>()
  for (a, b, c, outcome) in drawn {
    // The numbers are the largest that a player can have.
    player = u32.max_value()
    deliveries.push(Delivery {
      striker: player - a,
      non_striker: player - b,
      bowler: player - c,
      outcome,
    })

    _ = Scorebook.new().add_innings(deliveries) catch _ { _ = deliveries.pop() }
  }

  var book = Scorebook.new()
  number = book.add_innings(deliveries)
  archive = book.archive()
  innings = try archive.innings(number)
  for offset, delivery in deliveries { expect innings.delivery(offset + 1) == delivery }
  expect_card(innings, deliveries)
  expect innings.partnerships_after(deliveries.size) == replay.partnerships(deliveries)
}

test "whoever the dead balls name, every card lists the bowlers by their first balls" (seed: u32) {
  var rng = random.new(seed), book = Scorebook.new()
  (players, dead_share) = ([2, 3, 6, 40][rng.below(4)], [0.1, 0.5, 0.9][rng.below(3)])
  recorded = List.filled_by(3, _ => List.filled_by(rng.below(80), _ => {
    live = [Play.fair(:off_bat(0)), :wide(0), :no_ball(:byes(1))][rng.below(3)]
    outcome = Outcome { play: if rng.chance(dead_share) { :dead_ball } else { live } }
    Delivery { striker: 1, non_striker: 2, bowler: u32(rng.below(players)), outcome }
  }))

  for deliveries in recorded { _ = book.add_innings(deliveries) }
  archive = book.archive()
  for number, deliveries in recorded {
    innings = try archive.innings(number)
    var order = List<Player>()
    for offset, delivery in deliveries {
      if delivery.outcome.play is not :dead_ball { order.push_unique(delivery.bowler) }
      expect (try innings.card_after(offset + 1)).bowlers.map(line => line.player) == order
      expect_card(innings, deliveries[..offset + 1])
    }
  }
}

test "an innings is refused at the first delivery that a plain check faults" (seed: u32) {
  var rng = random.new(seed)
  var deliveries = seasons.innings(edit rng, seasons.Style { overs: 12, oddity: 0.1 })
  for _ in 0..rng.below(3) {
    at = rng.below(deliveries.size)
    other = deliveries[if rng.chance(0.5) { max(at - 1, 0) } else { rng.below(deliveries.size) }]
    match rng.below(4) {
      0 => deliveries[at] = other
      1 => deliveries[at].striker = other.non_striker
      2 => deliveries[at].non_striker = other.striker
      else => deliveries[at].outcome.wicket = :bowled
    }
  }

  var refusal: Refused? = none
  _ = Scorebook.new().add_innings(deliveries) catch e { refusal = e }
  expect refusal == replay.refusal(deliveries)
}

test "any wicket off any play is refused just when a plain check faults it" (
  runs: u8,
  penalty: u8,
) {
  count = each(0, 4, 6, runs)
  scored = each(Runs.off_bat(count), :four, :six, :byes(count), :leg_byes(count))
  var wickets: List<Wicket> = [:bowled, :caught, :lbw, :stumped, :hit_wicket, :hit_ball_twice]
  for batter in Batter.all {
    wickets.extend([
      :run_out(batter),
      :obstructing(batter),
      :retired_out(batter),
      :timed_out(batter),
    ])
  }

  dot = Delivery { striker: 1, non_striker: 2, bowler: 11 }
  for play in [Play.fair(scored), :no_ball(scored), :wide(count), :dead_ball] {
    for wicket in wickets {
      deliveries = [dot, Delivery { ..dot, outcome: Outcome { play, wicket, penalty } }]
      var refusal: Refused? = none
      _ = Scorebook.new().add_innings(deliveries) catch e { refusal = e }
      expect refusal == replay.refusal(deliveries)
    }
  }
}
