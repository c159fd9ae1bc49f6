// Worked examples of maidens, in innings where the umpire miscounts or a bowler takes over.
import codec
import scorecard { Archive, Delivery, Play, Player, Scorebook }

import ./helpers { archive_of, ball, book_of }

fn balls(bowler: Player, count: Size, play: Play = :fair(:off_bat(0))) -> List<Delivery> {
  List.filled(count, ball(play, bowler: bowler))
}

// The score, and then each bowler's overs, maidens, runs and wickets.
fn printed(archive: Archive, number: Int, bowled: Int) -> Text {
  card = archive.innings(number)?.card_after(bowled) else panic("the card is missing")
  var text = "{card.score}"
  for line in card.bowlers {
    figures = line.figures
    text.add(", {line.player}: {figures.overs()}-{line.maidens}-{figures.runs}-{figures.wickets}")
  }

  text
}

fn ending(deliveries: [Delivery]) -> Text { printed(archive_of([deliveries]), 0, deliveries.size) }

// Bowlers 11 and 12 take turns at six overs of dots, and the first has this many balls.
fn miscounted(first: Size) -> List<Delivery> {
  balls(11, first) + [12, 11, 12, 11, 12].flat_map(bowler => balls(Player(bowler), 6))
}

test "an over of seven balls, or of five, doesn't lose the later maidens" {
  expect ending(miscounted(7)) == "0/0 (6.1), 11: 3.1-3-0-0, 12: 3.0-3-0-0"
  expect ending(miscounted(5)) == "0/0 (5.5), 11: 2.5-2-0-0, 12: 3.0-3-0-0"
}

// Those two innings, as they were saved while maidens went by the scoreboard's overs.
const saved_earlier: List<Text> = [
  "73636f7265636172640001000000000000002a81080000e0c1e0639324e9c149924a925492a492249524f160f0b149",
  "d28393249524a9244925492a49025801c850",
]

test "careers have those maidens too, even from a book that was saved without them" {
  opened = Scorebook.open(try codec.from_hex(saved_earlier.join("")))
  archive = each(archive_of([miscounted(7), miscounted(5)]), opened.archive())
  expect printed(archive, 0, 37) == "0/0 (6.1), 11: 3.1-3-0-0, 12: 3.0-3-0-0"
  expect printed(archive, 1, 35) == "0/0 (5.5), 11: 2.5-2-0-0, 12: 3.0-3-0-0"

  careers = archive.careers()
  for (first, last, maidens) in [(0, 0, (3, 3)), (1, 1, (2, 3)), (0, 1, (5, 6))] {
    span = try careers.whole_innings(first, last)
    expect ((try span.bowler(11)).maidens, (try span.bowler(12)).maidens) == maidens
  }
}

test "a maiden counts from its sixth legal ball, and a seventh doesn't spoil it" {
  archive = archive_of([balls(11, 6) + balls(11, 1, :fair(:four)) + balls(12, 6)])
  expect printed(archive, 0, 5) == "0/0 (0.5), 11: 0.5-0-0-0"
  expect printed(archive, 0, 6) == "0/0 (1.0), 11: 1.0-1-0-0"
  expect printed(archive, 0, 12) == "4/0 (2.0), 11: 1.1-1-4-0, 12: 0.5-0-0-0"
  expect printed(archive, 0, 13) == "4/0 (2.1), 11: 1.1-1-4-0, 12: 1.0-1-0-0"
}

test "an over that two bowlers share is a maiden for neither, but a dead ball shares nothing" {
  expect ending(balls(11, 3) + balls(13, 3) + balls(12, 6))
    == "0/0 (2.0), 11: 0.3-0-0-0, 13: 0.3-0-0-0, 12: 1.0-1-0-0"
  expect ending(balls(11, 1, :wide(0)) + balls(13, 6) + balls(12, 6))
    == "1/0 (2.0), 11: 0.0-0-1-0, 13: 1.0-0-0-0, 12: 1.0-1-0-0"
  expect ending(balls(11, 3) + balls(13, 1, :dead_ball) + balls(11, 3))
    == "0/0 (1.0), 11: 1.0-1-0-0"
}

test "once two bowlers are one, their overs run on, and the maiden ends at the sixth ball" {
  var book = book_of([balls(11, 5) + balls(12, 6)])
  expect printed(book.archive(), 0, 11) == "0/0 (1.5), 11: 0.5-0-0-0, 12: 1.0-1-0-0"
  expect book.change_number(12, 11) == 6
  expect printed(book.archive(), 0, 11) == "0/0 (1.5), 11: 1.5-1-0-0"
  expect printed(book.archive(), 0, 6) == "0/0 (1.0), 11: 1.0-1-0-0"
}

// If 11 and 13 were told apart, 12 would have a maiden only until they turned out to be one person.
test "a bowler who finishes an over and goes on has the same maidens, whoever began it" {
  second: Player = each(11, 13)
  begun = balls(11, 3) + balls(second, 3) + balls(second, 1, :wide(0))
  expect ending(begun + balls(12, 9)).ends_with("12: 1.3-0-0-0")
  expect ending(begun + balls(12, 12)).ends_with("12: 2.0-1-0-0")
}
