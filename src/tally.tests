test "a no-ball hit for six is seven to the team, six to the batter and no ball of the over" {
  expect Worth.of(Outcome { play: :no_ball(:six) }) == Worth {
    score: Score { off_bat: 6, extras: Extras { no_balls: 1 } },
    batting: Batting { runs: 6, balls: 1, sixes: 1 },
    bowling: Bowling { runs: 7, no_balls: 1 },
  }
}

test "a wide to the boundary is five against the bowler, and isn't a ball faced" {
  expect Worth.of(Outcome { play: :wide(4) }) == Worth {
    score: Score { extras: Extras { wides: 5 } },
    batting: Batting {},
    bowling: Bowling { runs: 5, wides: 1 },
  }
}

test "byes, leg byes and penalties aren't charged to the bowler" {
  expect Worth.of(Outcome { play: :fair(:leg_byes(2)), penalty: 5 }).bowling.runs == 0
  expect Worth.of(Outcome { play: :no_ball(:byes(4)) }).bowling.runs == 1
}

test "a run out is the team's wicket and not the bowler's" {
  worth = Worth.of(Outcome { play: :fair(:off_bat(1)), wicket: :run_out(:non_striker) })
  expect worth.score.wickets == 1 and worth.bowling.wickets == 0 and worth.batting.runs == 1
}

test "a score is shown as runs, wickets and overs" {
  var score = Score {}
  for _ in 0..13 { score.add(Worth.of(Outcome { play: :fair(:four) }).score) }
  for _ in 0..2 {
    score.add(Worth.of(Outcome { play: :wide(0), wicket: :stumped }).score)
  }

  expect "{score}" == "54/2 (2.1)"
}
