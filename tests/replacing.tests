// Worked examples of replacing an innings.
import scorecard {
  Delivery, HighestScore, Reached, Refused, RefusedChange, RefusedReplacement, Scorebook,
}

import ./helpers { archive_of, ball, book_of, innings_and_runs }

const dot = ball()
const six = ball(:fair(:six))
const bowled = ball(wicket: :bowled)

fn sixes(count: Size) -> List<Delivery> { List.filled(count, six) }

test "an innings that's finished later counts once, in the archives that are made after it" {
  var book = book_of([sixes(9), sixes(8)])
  earlier = book.archive()
  book.replace_innings(0, sixes(10))
  later = book.archive()

  (old_careers, careers) = (earlier.careers(), later.careers())
  one = try careers.whole_archive().batter(1)
  expect (one.innings, one.runs, one.fifties) == (2, 108, 1)
  expect careers.delivery_reaching(:batter_runs(1, 100), 0) == Reached { innings: 1, delivery: 7 }
  expect old_careers.whole_archive().batter(1)?.runs == 102
  expect old_careers.delivery_reaching(:batter_runs(1, 100), 0)
    == Reached { innings: 1, delivery: 8 }
  expect later.save() == archive_of([sixes(10), sixes(8)]).save()
  expect book.add_innings([dot]) == 2
}

test "an empty innings strikes out a duplicate, in a book that was opened" {
  var book = Scorebook.open(archive_of([sixes(10), sixes(10)]).save())
  book.replace_innings(0, [])

  archive = book.archive()
  expect (archive.innings_count(), archive.delivery_count()) == (2, 10)
  careers = archive.careers()
  one = try careers.whole_archive().batter(1)
  expect (one.innings, one.runs) == (1, 60)
  expect one.highest == HighestScore { runs: 60, is_not_out: true, innings: 1 }
  expect careers.delivery_reaching(:batter_runs(1, 100), 0) is none
}

test "an innings that was struck out can be put back" {
  var book = book_of([sixes(10), sixes(8)])
  saved = book.archive().save()
  book.replace_innings(0, [])
  expect innings_and_runs(book.archive(), 1) == (1, 48)
  expect book.archive().careers().delivery_reaching(:batter_runs(1, 100), 0) is none

  book.replace_innings(0, sixes(10))
  expect innings_and_runs(book.archive(), 1) == (2, 108)
  expect book.archive().save() == saved
}

test "swapping two innings moves a career milestone and the highest score, but loses no runs" {
  var book = book_of([sixes(8), sixes(10)])
  earlier = book.archive()
  book.replace_innings(0, sixes(10))
  book.replace_innings(1, sixes(8))
  later = book.archive()

  (old_careers, careers) = (earlier.careers(), later.careers())
  expect old_careers.delivery_reaching(:batter_runs(1, 100), 0)
    == Reached { innings: 1, delivery: 9 }
  expect old_careers.whole_archive().batter(1)?.highest
    == HighestScore { runs: 60, is_not_out: true, innings: 1 }

  expect careers.delivery_reaching(:batter_runs(1, 100), 0) == Reached { innings: 1, delivery: 7 }
  expect careers.whole_archive().batter(1)?.highest
    == HighestScore { runs: 60, is_not_out: true, innings: 0 }
  expect innings_and_runs(later, 1) == (2, 108)
}

test "an earlier change of number doesn't reach a replacement" {
  var book = book_of([[ball(:fair(:six), striker: 7)], [six]])
  expect book.change_number(7, 1) == 1
  book.replace_innings(1, [ball(:fair(:four), striker: 7)])
  expect innings_and_runs(book.archive(), 1) == (1, 6)
  expect innings_and_runs(book.archive(), 7) == (1, 4)
}

test "an innings that isn't there can't be replaced, whatever the deliveries are" {
  var book = book_of([sixes(9), sixes(8)])
  saved = book.archive().save()
  number = each(2, -1, Int.max_value(), Int.min_value())
  deliveries: List<Delivery> = each([], [six], [bowled, dot])
  expect book.replace_innings(number, deliveries) fails :no_such_innings(number)
  expect book.archive().save() == saved
  expect Scorebook.new().replace_innings(0, deliveries) fails :no_such_innings(0)
}

test "deliveries that adding would refuse replace nothing" {
  var book = book_of([sixes(9), sixes(8)])
  saved = book.archive().save()
  expect book.replace_innings(each(0, 1), [bowled, dot]) fails :refused(Refused {
    delivery: 2,
    fault: :already_out(1),
  })

  expect book.archive().save() == saved
}

test "a refused replacement says why" {
  expect "{RefusedReplacement.no_such_innings(-1)}" == "the book has no innings -1"
  expect "{RefusedReplacement.refused(Refused { delivery: 2, fault: :already_out(1) })}"
    == "delivery 2: player 1 is already out"
}

test "a change of number goes through once the slip that blocked it has been replaced" {
  var book = book_of([[bowled, ball(striker: 7)], [ball(:fair(:six), striker: 7)]])
  expect book.change_number(7, 1) fails RefusedChange {
    innings: 0,
    refused: Refused { delivery: 2, fault: :already_out(1) },
  }

  book.replace_innings(0, [bowled, ball(striker: 8)])
  expect book.change_number(7, 1) == 1

  archive = book.archive()
  careers = archive.careers()
  one = try careers.whole_archive().batter(1)
  expect (one.innings, one.not_outs, one.runs) == (2, 1, 6)
  expect "{try one.average()}" == "6.00"
}
