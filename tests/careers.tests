// Worked examples of spans, tables and career milestones.
import scorecard {
  Archive, Average, BatterFigures, BestBowling, BowlerFigures, Delivery, HighestScore, Player,
  Reached, Scorebook,
}

import ./helpers { archive_of, ball }

fn four_innings() -> Archive {
  archive_of([
    [ball(:fair(:four)), ball(:wide(0)), ball(:fair(:six)), ball(wicket: :caught)],
    [],
    [
      ball(:no_ball(:four)),
      ball(:fair(:leg_byes(2))),
      ball(:fair(:six)),
      ball(striker: 3),
      ball(striker: 3),
    ],
    [ball(:dead_ball, :run_out(:non_striker), bowler: 12), ball(wicket: :bowled, non_striker: 3)],
  ])
}

fn printed(average: Average?) -> Text { average.map(known => "{known}") else "none" }

test "a batter's figures over the whole archive" {
  archive = four_innings()
  careers = archive.careers()
  all = careers.whole_archive()
  one = try all.batter(1)
  expect printed(one.average()) == "10.00"
  expect one == BatterFigures {
    player: 1,
    innings: 3,
    not_outs: 1,
    runs: 20,
    balls: 7,
    fours: 2,
    sixes: 2,
    fifties: 0,
    hundreds: 0,
    ducks: 1,
    highest: HighestScore { runs: 10, is_not_out: true, innings: 2 },
  }

  two = try all.batter(2)
  expect (two.innings, two.not_outs, two.balls, two.ducks) == (3, 2, 0, 1)
  expect two.highest == HighestScore { runs: 0, is_not_out: true, innings: 0 }
  expect printed(two.average()) == "0.00"

  three = try all.batter(3)
  expect (three.innings, three.not_outs, three.ducks) == (2, 2, 0) and three.average() is none
  expect all.batter(11) is none
}

test "a bowler's figures over the whole archive" {
  archive = four_innings()
  careers = archive.careers()
  bowler = try careers.whole_archive().bowler(11)
  expect bowler == BowlerFigures {
    player: 11,
    innings: 3,
    legal_balls: 8,
    maidens: 0,
    runs: 22,
    wickets: 2,
    wides: 1,
    no_balls: 1,
    five_fors: 0,
    best: BestBowling { wickets: 1, runs: 0, innings: 3 },
  }

  expect "{bowler.overs()} {printed(bowler.average())} {printed(bowler.economy())}"
    == "1.2 11.00 16.50"
  expect careers.whole_archive().bowler(12) is none
}

test "a span's last innings counts as its card stands" {
  archive = four_innings()
  careers = archive.careers()
  before = try (try careers.span(0, 2, 0)).batter(1)
  expect (before.innings, before.runs) == (1, 10)

  after = try (try careers.span(0, 2, 1)).batter(1)
  expect (after.innings, after.not_outs, after.runs) == (2, 1, 14)
  expect after.highest == HighestScore { runs: 10, is_not_out: false, innings: 0 }
  expect printed(after.average()) == "14.00"

  later = try (try careers.whole_innings(2, 3)).batter(1)
  expect (later.innings, later.runs) == (2, 10)

  empty = try careers.whole_innings(1, 1)
  expect empty.batter(1) is none and empty.bowler(11) is none
  expect empty.batting_table(0) == [] and empty.bowling_table(0) == []
}

test "a span that runs backward, or names what isn't there, has no answer" {
  archive = four_innings()
  careers = archive.careers()
  expect careers.whole_innings(3, 2) is none and careers.span(3, 2, 5) is none
  expect careers.span(0, 2, 6) is none and careers.span(0, 2, 5) is not none

  missing = each(Int.min_value(), -1, 4, Int.max_value())
  expect careers.whole_innings(0, missing) is none and careers.whole_innings(missing, 3) is none
  expect careers.span(0, missing, 0) is none and careers.span(missing, 3, 0) is none
  expect careers.span(0, 3, missing) is none
}

test "an archive with no innings has no figures" {
  archive = archive_of([])
  careers = archive.careers()
  expect careers.whole_archive().batter(1) is none and careers.whole_archive().bowler(11) is none
  expect careers.whole_archive().batting_table(0) == []
  expect careers.whole_innings(0, 0) is none and careers.span(0, 0, 0) is none
}

test "a fifty stops being one when it becomes a hundred" {
  six = ball(:fair(:six))
  archive = archive_of([List.filled(17, six) + [ball(wicket: :bowled)], List.filled(9, six)])
  careers = archive.careers()
  at_fifty = try (try careers.span(0, 0, 9)).batter(1)
  expect (at_fifty.fifties, at_fifty.hundreds) == (1, 0)

  at_hundred = try (try careers.span(0, 0, 17)).batter(1)
  expect (at_hundred.fifties, at_hundred.hundreds) == (0, 1) and at_hundred.average() is none
  expect at_hundred.highest == HighestScore { runs: 102, is_not_out: true, innings: 0 }

  all = try careers.whole_archive().batter(1)
  expect (all.fifties, all.hundreds) == (1, 1) and printed(all.average()) == "156.00"
  expect all.highest == HighestScore { runs: 102, is_not_out: false, innings: 0 }
}

test "the best figures so far can be spoiled by the rest of their innings" {
  five = [Player(1), 3, 4, 5, 6].map(striker => ball(wicket: :bowled, striker: striker))
  archive = archive_of([[ball(:fair(:four))] + five, five + [ball(:fair(:six), striker: 7)]])
  careers = archive.careers()
  expect (try careers.span(0, 1, 5)).bowler(11)?.best
    == BestBowling { wickets: 5, runs: 0, innings: 1 }

  all = try careers.whole_archive().bowler(11)
  expect all.best == BestBowling { wickets: 5, runs: 4, innings: 0 } and all.five_fors == 2
  expect "{all.overs()} {printed(all.average())} {printed(all.economy())}" == "2.0 1.00 5.00"
}

// The striker makes their whole score off the first ball, and is bowled by the second.
fn score_and_go(striker: Player, runs: u8, bowler: Player) -> List<Delivery> {
  [
    ball(:fair(:off_bat(runs)), striker: striker, bowler: bowler),
    ball(wicket: :bowled, striker: striker, bowler: bowler),
  ]
}

test "the tables go by average, and list those who qualify" {
  archive = archive_of([
    score_and_go(1, 20, 11),
    score_and_go(1, 0, 11),
    score_and_go(1, 0, 11),
    score_and_go(4, 7, 12),
    score_and_go(5, 7, 12),
    score_and_go(5, 7, 12),
  ])

  careers = archive.careers()
  all = careers.whole_archive()
  expect all.batting_table(0).map(row => "{row.player} {printed(row.average())}")
    == ["5 7.00", "4 7.00", "1 6.66", "2 none"]
  expect all.batting_table(2).map(row => row.player) == [5, 1, 2]
  expect all.bowling_table(3).map(row => "{row.player} {printed(row.average())}")
    == ["11 6.66", "12 7.00"]
  expect all.bowling_table(4) == []
  expect all.batting_table(Int.min_value()) == all.batting_table(0)
}

test "averages that print alike aren't tied" {
  // The leaders have fewer runs or wickets, and the higher numbers, so a tie would reverse them.
  archive = archive_of(
    List.filled_by(101, at => score_and_go(4, u8(Int(at == 0)), if at < 100 { 11 } else { 12 }))
      + List.filled_by(203, at => score_and_go(3, u8(Int(at < 2)), 11))
  )

  careers = archive.careers()
  all = careers.whole_archive()
  expect all.batting_table(0).map(row => "{row.player} {printed(row.average())}")
    == ["4 0.00", "3 0.00", "2 none"]
  expect all.bowling_table(0).map(row => "{row.player} {printed(row.average())}")
    == ["12 0.00", "11 0.00"]
}

test "a career milestone goes to the delivery that reaches or passes it" {
  archive = four_innings()
  careers = archive.careers()
  expect careers.delivery_reaching(:batter_runs(1, 10), 0) == Reached { innings: 0, delivery: 3 }
  expect careers.delivery_reaching(:batter_runs(1, 11), 0) == Reached { innings: 2, delivery: 1 }
  expect careers.delivery_reaching(:batter_runs(1, 20), 0) == Reached { innings: 2, delivery: 3 }
  expect careers.delivery_reaching(:batter_runs(1, each(21, Int.max_value())), 0) is none
  expect careers.delivery_reaching(:batter_runs(1, 5), 1) == Reached { innings: 2, delivery: 3 }
  expect careers.delivery_reaching(:bowler_wickets(11, 2), 0) == Reached { innings: 3, delivery: 2 }
}

test "there's no milestone for a player who didn't play, or from an innings that isn't there" {
  archive = four_innings()
  careers = archive.careers()
  expect careers.delivery_reaching(:batter_runs(11, 1), 0) is none
  expect careers.delivery_reaching(:bowler_wickets(12, 1), 0) is none

  missing = each(Int.min_value(), -1, 4, Int.max_value())
  expect careers.delivery_reaching(:batter_runs(1, 1), missing) is none
}

test "careers go on in an archive that was saved and added to, and not in the old one" {
  before = four_innings()
  var book = Scorebook.open(before.save())
  _ = book.add_innings([ball(:fair(:off_bat(1)))])
  after = book.archive()
  expect after.careers().delivery_reaching(:batter_runs(1, 21), 0)
    == Reached { innings: 4, delivery: 1 }
  expect before.careers().whole_archive().batter(1)?.runs == 20
}
