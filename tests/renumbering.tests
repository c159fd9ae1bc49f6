// Worked examples of changing a player's number, and of the changes that have to be refused.
import scorecard {
  Archive, BatterLine, Batting, BowlerLine, Bowling, Card, Delivery, Dismissal, HighestScore,
  Outcome, Player, Reached, Refused, RefusedChange, Scorebook,
}

import ./helpers { ball, book_of, innings_and_runs, read_back }

fn three_innings() -> Scorebook {
  book_of([
    [ball(:fair(:four)), ball(:fair(:six)), ball(wicket: :bowled)],
    [ball(:fair(:six), striker: 7), ball(:wide(0), striker: 7), ball(:fair(:four), striker: 7)],
    [ball(striker: 3, non_striker: 7)],
  ])
}

fn last_card(archive: Archive, number: Int) -> Card {
  innings = archive.innings(number) else panic("innings {number} is missing")
  innings.card_after(innings.deliveries) else panic("the card is missing")
}

test "a career that was split in two becomes one" {
  var book = three_innings()
  expect book.change_number(7, 1) == 4

  archive = book.archive()
  careers = archive.careers()
  all = careers.whole_archive()
  one = try all.batter(1)
  expect (one.innings, one.not_outs, one.runs) == (3, 2, 20)
  expect one.highest == HighestScore { runs: 10, is_not_out: true, innings: 1 }
  expect "{try one.average()}" == "20.00"
  expect all.batter(7) is none and all.bowler(7) is none
  expect all.batting_table(0).map(row => row.player) == [1, 2, 3]
  expect (try archive.innings(1)).delivery(2) == ball(:wide(0))
  expect "{last_card(archive, 1).score}" == "11/0 (0.2)"
}

test "only an archive that's made after a change has it" {
  var book = three_innings()
  earlier = book.archive()
  _ = book.change_number(7, 1)
  later = book.archive()
  expect later.careers().delivery_reaching(:batter_runs(1, 15), 0)
    == Reached { innings: 1, delivery: 1 }
  expect earlier.careers().delivery_reaching(:batter_runs(1, 15), 0) is none
  expect innings_and_runs(earlier, 7) == (2, 10)
}

test "changing a number to itself, or one that isn't in the book, changes nothing" {
  var book = three_innings()
  saved = book.archive().save()

  // The blanks that fill an innings' last block name nobody, not even player 0.
  (wrong, right): (Player, Player) = each((7, 7), (99, 1), (0, 1))
  expect book.change_number(wrong, right) == 0
  expect book.archive().save() == saved
}

test "an empty book has no number to change" {
  var book = Scorebook.new()
  expect book.change_number(7, 1) == 0
  expect book.add_innings([]) == 0
}

test "the right number needn't be in the book yet" {
  var book = three_innings()
  expect book.change_number(7, 50) == 4

  archive = book.archive()
  careers = archive.careers()
  fifty = try careers.whole_archive().batter(50)
  expect (fifty.innings, fifty.runs) == (2, 10) and fifty.average() is none
}

test "an over that the two numbers shared becomes a maiden" {
  var book = book_of([List.filled(3, ball()) + List.filled(3, ball(bowler: 12))])
  expect last_card(book.archive(), 0).bowlers.map(line => line.maidens) == [0, 0]
  expect book.change_number(12, 11) == 3

  bowlers = last_card(book.archive(), 0).bowlers
  expect bowlers == [BowlerLine { player: 11, figures: Bowling { legal_balls: 6 }, maidens: 1 }]
  expect "{bowlers[0].figures.overs()}" == "1.0"
}

test "a dead ball is changed too, and a delivery that has the number twice counts once" {
  penalty = Delivery { ..ball(bowler: 5), outcome: Outcome { play: :dead_ball, penalty: 5 } }
  var book = book_of([[penalty, ball(:fair(:off_bat(1)), striker: 5, bowler: 5)]])
  expect book.change_number(5, 6) == 2

  archive = book.archive()
  innings = try archive.innings(0)
  expect innings.delivery(1) == Delivery { ..penalty, bowler: 6 }
  expect innings.delivery(2) == ball(:fair(:off_bat(1)), striker: 6, bowler: 6)
  expect "{try innings.score_after(2)}" == "6/0 (0.1)"
}

test "an opened book can be changed, and the old number given to someone else" {
  var book = Scorebook.open(three_innings().archive().save())
  expect book.change_number(7, 1) == 4
  expect book.add_innings([ball(:fair(:six), striker: 7)]) == 3
  expect innings_and_runs(book.archive(), 1) == (3, 20)
  expect innings_and_runs(book.archive(), 7) == (1, 6)
}

test "a batter who retired under one number and came back under the other has one line" {
  var book = book_of([
    [
      ball(:fair(:four)),
      ball(striker: 3),
      ball(:fair(:six), striker: 7),
      ball(wicket: :lbw, striker: 7),
    ],
  ])
  expect book.change_number(7, 1) == 2

  batters = last_card(book.archive(), 0).batters
  expect batters.map(line => line.player) == [1, 2, 3]
  expect batters[0] == BatterLine {
    player: 1,
    figures: Batting { runs: 10, balls: 3, fours: 1, sixes: 1 },
    standing: :out(Dismissal { wicket: :lbw, delivery: 4 }),
  }
}

test "changing a number back doesn't undo the change, since it takes both players' deliveries" {
  var book = book_of([[ball(wicket: :bowled, bowler: 7)]])
  expect book.change_number(7, 1) == 1

  joined = book.archive()
  careers = joined.careers()
  expect careers.whole_archive().batter(1)?.ducks == 1
  expect careers.whole_archive().bowler(1)?.wickets == 1

  expect book.change_number(1, 7) == 1
  expect read_back(book.archive()) == [[ball(wicket: :bowled, striker: 7, bowler: 7)]]
  expect innings_and_runs(book.archive(), 1) is none
}

test "a change that would leave an innings that can't be opened is refused, and changes nothing" {
  (spoiled, refused) = each(
    (
      [ball(striker: 3), ball(striker: 7, non_striker: 1)],
      Refused { delivery: 2, fault: :batting_at_both_ends },
    ),
    ([ball(wicket: :bowled), ball(striker: 7)], Refused { delivery: 2, fault: :already_out(1) }),
    (
      [ball(wicket: :bowled, striker: 7), ball(:dead_ball, striker: 3, non_striker: 1)],
      Refused { delivery: 2, fault: :already_out(1) },
    ),
  )

  // The first innings could have been changed, and the last would be refused too.
  var book = book_of([[ball(:fair(:six), striker: 7)], spoiled, [ball(non_striker: 7)]])
  saved = book.archive().save()
  expect book.change_number(7, 1) fails RefusedChange { innings: 1, refused }
  expect book.archive().save() == saved
  expect book.add_innings([ball(striker: 7)]) == 3
}

test "a refused change says which innings, which delivery, and why" {
  expect "{RefusedChange { innings: 4, refused: Refused { delivery: 7, fault: :already_out(1) } }}"
    == "innings 4, delivery 7: player 1 is already out"
}
