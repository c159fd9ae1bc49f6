// Changes numbers in made-up books, and compares them with deliveries that were corrected by hand.
import random
import scorecard { Archive, Delivery, Player, RefusedChange, Scorebook }

import ./helpers { crowded_innings, crowded_numbers, expect_holds }
import ./replay

fn corrected(deliveries: [Delivery], wrong: Player, right: Player) -> List<Delivery> {
  deliveries.map(each => {
    numbers = [each.striker, each.non_striker, each.bowler]
    fixed = numbers.map(number => if number == wrong { right } else { number })
    Delivery { striker: fixed[0], non_striker: fixed[1], bowler: fixed[2], outcome: each.outcome }
  })
}

fn first_refusal(recorded: [List<Delivery>]) -> RefusedChange? {
  for innings, deliveries in recorded {
    if replay.refusal(deliveries) is some(refused) { return RefusedChange { innings, refused } }
  }

  none
}

test "a book that's added to, changed and reopened is the one that's kept by hand" (seed: u32) {
  var rng = random.new(seed), book = Scorebook.new(), recorded = List<List<Delivery>>()
  for _ in 0..5 {
    deliveries = crowded_innings(edit rng)
    expect book.add_innings(deliveries) == recorded.size
    recorded.push(deliveries)

    for _ in 0..3 {
      (wrong, right) = (Player(rng.below(crowded_numbers)), Player(rng.below(crowded_numbers)))
      wanted = recorded.map(each => corrected(each, wrong, right))
      if first_refusal(wanted) is some(refusal) {
        expect book.change_number(wrong, right) fails RefusedChange {
          innings: refusal.innings,
          refused: refusal.refused,
        }
      } else {
        naming = recorded.sum(each => each.count(ball => {
          [ball.striker, ball.non_striker, ball.bowler].has(wrong)
        }))

        expect book.change_number(wrong, right) == if wrong == right { 0 } else { naming }
        recorded = wanted
      }

      expect_holds(book.archive(), recorded)
    }

    if rng.chance(0.5) { book = Scorebook.open(book.archive().save()) }
  }
}

// Rule 10, maidens included. This compares two archives, and doesn't depend on the replay.
test "a change moves no score, and no figures but those of the two numbers" (seed: u32) {
  var rng = random.new(seed), book = Scorebook.new()
  for _ in 0..4 { _ = book.add_innings(crowded_innings(edit rng)) }
  before = book.archive()
  for _ in 0..6 {
    (wrong, right) = (Player(rng.below(crowded_numbers)), Player(rng.below(crowded_numbers)))
    var changed = Scorebook.open(before.save())
    _ = changed.change_number(wrong, right) catch _ { continue }
    expect_same_apart_from([wrong, right], before, changed.archive())
  }
}

fn expect_same_apart_from(two: [Player], before: Archive, after: Archive) {
  (old_careers, new_careers) = (before.careers(), after.careers())
  for number in 0..before.innings_count() {
    was = before.innings(number) else panic("innings {number} is missing")
    now = after.innings(number) else panic("innings {number} was lost")
    for bowled in 0..=was.deliveries {
      expect now.score_after(bowled) == was.score_after(bowled)
      old_span = old_careers.span(0, number, bowled) else panic("no span")
      new_span = new_careers.span(0, number, bowled) else panic("a span was lost")
      for other in 0..Player(crowded_numbers) {
        if two.has(other) { continue }
        expect now.batter_after(other, bowled) == was.batter_after(other, bowled)
        expect now.bowler_after(other, bowled) == was.bowler_after(other, bowled)
        expect new_span.batter(other) == old_span.batter(other)
        expect new_span.bowler(other) == old_span.bowler(other)
      }
    }
  }
}
