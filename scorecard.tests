import ./tests/helpers { archive_of, ball }

// Unless a delivery says otherwise, Kit bowls to Ann, and Bo is at the other end.
const ann: Player = 1
const bo: Player = 2
const cy: Player = 3
const kit: Player = 11
const lee: Player = 12

test "wides and no-balls add their runs without advancing the over" {
  stored = archive_of([
    [ball(:wide(0)), ball(:fair(:four)), ball(:no_ball(:off_bat(2))), ball(wicket: :bowled)],
  ])

  played = try stored.innings(0)
  expect "{try played.score_after(0)}" == "0/0 (0.0)"
  expect "{try played.score_after(1)}" == "1/0 (0.0)"
  expect "{try played.score_after(2)}" == "5/0 (0.1)"
  expect "{try played.score_after(3)}" == "8/0 (0.1)"
  expect "{try played.score_after(4)}" == "8/1 (0.2)"
  expect played.delivery_at(Overs { completed: 0, balls: 1 }) == 2
  expect played.delivery_at(Overs { completed: 0, balls: 2 }) == 4
}

test "an innings or a moment that isn't there has no answer" {
  stored = archive_of([[ball()]])
  expect stored.innings(each(-1, 1, Int.max_value())) is none
  expect Scorebook.new().archive().innings(0) is none

  played = try stored.innings(0)
  bowled = each(Int.min_value(), -1, 2, Int.max_value())
  expect played.score_after(bowled) is none
  expect played.overs_after(bowled) is none
  expect played.partnerships_after(bowled) is none
  expect played.card_after(bowled) is none
  expect played.bowler_after(kit, bowled) is none
  expect played.batter_after(ann, bowled) is none
  expect played.delivery_at(Overs { completed: 1 << 56, balls: each(5, 6) }) is none
}

test "a refused innings leaves nothing behind, and the book goes on" {
  var book = Scorebook.new()
  expect book.add_innings([ball(), ball(:wide(0), :bowled)]) fails Refused {
    delivery: 2,
    fault: :impossible_wicket,
  }

  expect book.archive().delivery_count() == 0
  expect book.add_innings([ball()]) == 0
  expect book.archive().delivery_count() == 1
}

test "a batter can't be at both ends, or go on once they're out" {
  var book = Scorebook.new()
  expect book.add_innings([ball(non_striker: ann)]) fails Refused {
    delivery: 1,
    fault: :batting_at_both_ends,
  }

  run_out = ball(wicket: :run_out(:non_striker))
  again = each(ball(), ball(striker: bo, non_striker: cy))
  expect book.add_innings([run_out, again]) fails Refused { delivery: 2, fault: :already_out(bo) }
  expect book.add_innings([run_out, ball(non_striker: cy), again]) fails Refused {
    delivery: 3,
    fault: :already_out(bo),
  }

  // A new innings starts afresh.
  expect book.add_innings([run_out]) == 0 and book.add_innings([again]) == 1
}

test "a batter who retires hurt comes back to their own score" {
  stored = archive_of([
    [
      ball(:fair(:six)),
      ball(:fair(:off_bat(1)), :run_out(:non_striker), striker: cy),
      ball(:fair(:four), non_striker: cy),
    ],
  ])

  played = try stored.innings(0)
  expect played.batter_after(cy, 1) is none
  expect played.batter_after(ann, 2)?.standing == :retired
  expect played.batter_after(ann, 3)
    == BatterLine { player: ann, figures: Batting { runs: 10, balls: 2, fours: 1, sixes: 1 } }
  expect played.batter_after(bo, 3) == BatterLine {
    player: bo,
    standing: :out(Dismissal { wicket: :run_out(:non_striker), delivery: 2 }),
  }
}

// Kit's maidens, after an over that starts with this delivery and goes on with their dot balls.
fn maidens_after(first: Delivery) -> Int? {
  dots = List.filled(if first.outcome.is_legal() { 5 } else { 6 }, ball())
  deliveries: List<Delivery> = [first] + dots
  stored = archive_of([deliveries])
  (try stored.innings(0)).bowler_after(kit, deliveries.size)?.maidens
}

test maidens_after {
  ball()                      => 1
  ball(:fair(:leg_byes(4)))   => 1
  ball(:fair(:off_bat(2)))    => 0
  ball(:wide(0))              => 0
  ball(:no_ball(:off_bat(0))) => 0
  ball(bowler: lee)           => 0
  ball(:dead_ball, :retired_out(:non_striker), non_striker: cy, bowler: lee) => 1
}

test "a partnership outlasts a retirement, and keeps the runs from the ball that ends it" {
  stored = archive_of([
    [
      ball(:fair(:six)),
      ball(:wide(0), striker: cy),
      ball(:fair(:off_bat(1)), :run_out(:non_striker), striker: cy),
      ball(:fair(:four), non_striker: cy),
    ],
  ])

  played = try stored.innings(0)
  [opening, second] = (try played.partnerships_after(4)) else panic("there should be two")
  expect "{opening.score}" == "8/1 (0.2)" and opening.last_delivery == 3
  expect opening.shares.map(share => (share.player, share.figures.runs))
    == [(ann, 6), (bo, 0), (cy, 1)]
  expect "{second.score}" == "4/0 (0.1)" and second.for_wicket == 2
  expect played.partnerships_after(3) == [opening]
}

test "a milestone goes to the delivery that reaches or passes it, and not to the dots after" {
  stored = archive_of([
    [
      ball(),
      ball(:fair(:six)),
      ball(),
      ball(:wide(0)),
      ball(:no_ball(:off_bat(1))),
      ball(:fair(:off_bat(1)), :run_out(:striker), striker: bo, non_striker: ann),
      ball(:fair(:four), non_striker: cy),
      ball(wicket: :caught, non_striker: cy),
    ],
  ])

  played = try stored.innings(0)
  for runs in 1..=6 { expect played.delivery_reaching(:team_runs(runs)) == 2 }
  expect played.delivery_reaching(:team_runs(7)) == 4
  expect played.delivery_reaching(:team_runs(15)) is none
  expect played.delivery_reaching(:team_runs(Int.max_value())) is none
  expect played.delivery_reaching(:batter_runs(ann, 7)) == 5
  expect played.delivery_reaching(:batter_runs(ann, 8)) == 7
  expect played.delivery_reaching(:batter_runs(cy, 1)) is none
  expect played.delivery_reaching(:team_wickets(1)) == 6
  expect played.delivery_reaching(:bowler_wickets(kit, 1)) == 8
  expect played.delivery_reaching(:bowler_wickets(lee, 1)) is none
  expect played.delivery_reaching(:partnership_runs(1, 10)) == 6
  expect played.delivery_reaching(:partnership_runs(1, 11)) is none
  expect played.delivery_reaching(:partnership_runs(2, 1)) == 7
  expect played.delivery_reaching(:partnership_runs(each(3, 4, Int.max_value()), 1)) is none
}

test "a refusal says which delivery, and why" {
  expect "{Refused { delivery: 7, fault: :already_out(bo) }}"
    == "delivery 7: player 2 is already out"
  expect "{Refused { delivery: 1, fault: :batting_at_both_ends }}"
    == "delivery 1: the striker is also the non-striker"
  expect "{Refused { delivery: 1, fault: :impossible_wicket }}"
    == "delivery 1: the Laws don't allow that wicket off that ball"
}

test "an archive stays as it was when the book takes another innings" {
  var book = Scorebook.new()
  _ = book.add_innings([ball(:fair(:four))])
  earlier = book.archive()
  _ = book.add_innings(List.filled(3, ball(:wide(0), striker: cy, bowler: lee)))
  later = book.archive()
  expect earlier.innings_count() == 1 and later.innings_count() == 2
  expect earlier.delivery_count() == 1 and later.delivery_count() == 4
  expect (try earlier.innings(0)).card_after(1) == (try later.innings(0)).card_after(1)
  expect (try later.innings(1)).score_after(3)?.runs() == 3
}

test "player 0 can't be at both ends of the first ball either" {
  expect Scorebook.new().add_innings([ball(striker: 0, non_striker: 0, bowler: 0)]) fails Refused {
    delivery: 1,
    fault: :batting_at_both_ends,
  }
}

test "a bowler who bowls from both ends has one line" {
  stored = archive_of([List.filled(20, ball())])
  expect (try stored.innings(0)).card_after(15)?.bowlers
    == [BowlerLine { player: kit, figures: Bowling { legal_balls: 15 }, maidens: 2 }]
}

// Overs are followed 32 deliveries at a time, so the dead balls put this one across two or three
// lots.
test "one run or one ball by another bowler spoils a maiden, wherever the over falls" {
  (before, between) = (each(0, 26, 27, 28, 29, 30, 31, 32), each(0, 40))
  dead = ball(:dead_ball)
  for spoiler in [ball(), ball(:fair(:off_bat(1))), ball(bowler: lee)] {
    for at in 0..6 {
      var over = List.filled(6, ball())
      over[at] = spoiler
      deliveries = List.filled(before, dead) + over[..3] + List.filled(between, dead) + over[3..]
      stored = archive_of([deliveries])
      card = try (try stored.innings(0)).card_after(deliveries.size)
      expect card.bowlers.sum(line => line.maidens) == Int(spoiler == ball())
    }
  }
}

test "a dead ball doesn't make a bowler of the player that it names" {
  penalty = Delivery { ..ball(bowler: lee), outcome: Outcome { play: :dead_ball, penalty: 5 } }
  stored = archive_of([[penalty, ball(), ball(:wide(0), bowler: lee)]])
  played = try stored.innings(0)
  expect played.card_after(1)?.bowlers.size == 0
  expect (try played.card_after(2)).bowlers.map(line => line.player) == [kit]
  expect played.bowler_after(lee, 2) is none
  expect played.bowler_after(lee, 3)?.figures == Bowling { runs: 1, wides: 1 }
  expect played.delivery(1) == penalty
}

test "an over's last ball can be asked for as 0.6, which is the same moment as 1.0" {
  (dot, wide) = (ball(), ball(:wide(0)))
  stored = archive_of([[dot, wide, dot, dot, dot, dot, dot, wide, dot]])
  played = try stored.innings(0)
  for (completed, balls, number) in [(0, 6, some(7)), (1, 0, 7), (1, 1, 9), (1, 6, none)] {
    expect played.delivery_at(Overs { completed, balls }) == number
  }

  expect "{try played.overs_after(each(7, 8))}" == "1.0"
}

test "a dead ball before play doesn't make the player that it names the opening bowler" {
  penalty = Delivery { ..ball(bowler: 13), outcome: Outcome { play: :dead_ball, penalty: 5 } }
  overs = List.filled(6, ball(bowler: 11)) + List.filled(6, ball(bowler: 12))
  stored = archive_of([[penalty] + overs + [ball(:wide(0), bowler: 13)]])
  played = try stored.innings(0)
  card = try played.card_after(played.deliveries)
  expect "{card.score}" == "6/0 (2.0)"
  expect card.bowlers == [
    BowlerLine { player: 11, figures: Bowling { legal_balls: 6 }, maidens: 1 },
    BowlerLine { player: 12, figures: Bowling { legal_balls: 6 }, maidens: 1 },
    BowlerLine { player: 13, figures: Bowling { runs: 1, wides: 1 } },
  ]
  expect played.delivery(1) == penalty
}

// How an innings of one delivery ends.
fn score_off(play: Play, wicket: Wicket) -> Text {
  stored = archive_of([[ball(play, wicket)]])
  score = stored.innings(0)?.score_after(1) else panic("it has one delivery")
  "{score}"
}

test score_off {
  :fair(:off_bat(4)), :run_out(:non_striker) => "4/1 (0.1)"
  :fair(:byes(4)), :run_out(:non_striker)    => "4/1 (0.1)"
  :fair(:six), :retired_out(:striker)        => "6/1 (0.1)"
  :dead_ball, :timed_out(:striker)           => "0/1 (0.0)"
}

test "nobody is run out or obstructs off a boundary, or is timed out off a ball" {
  slip = each(
    ball(:fair(:four), :run_out(:non_striker)),
    ball(:no_ball(:six), :obstructing(:striker)),
    ball(wicket: :timed_out(:striker)),
    ball(:wide(0), :timed_out(:non_striker)),
    ball(:fair(:six), :timed_out(:striker)),
  )

  var book = Scorebook.new()
  expect book.add_innings([ball(), slip]) fails Refused { delivery: 2, fault: :impossible_wicket }

  expect book.archive().innings_count() == 0 and book.archive().delivery_count() == 0
  expect book.add_innings([ball()]) == 0
}
