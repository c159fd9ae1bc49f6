// What the tests share for making deliveries and books, and for checking what a book holds.
import random { Rng }
import scorecard { Archive, Delivery, Outcome, Play, Player, Scorebook, Wicket }

import ./replay
import /sample/seasons { Style }

// Unless the caller says otherwise, it's a dot ball that 11 bowls to 1, with 2 at the other end.
pub fn ball(
  play: Play = :fair(:off_bat(0)),
  wicket: Wicket? = none,
  striker: Player = 1,
  non_striker: Player = 2,
  bowler: Player = 11,
) -> Delivery {
  Delivery { striker, non_striker, bowler, outcome: Outcome { play, wicket } }
}

pub fn book_of(recorded: [List<Delivery>]) -> Scorebook {
  var book = Scorebook.new()
  for deliveries in recorded { _ = book.add_innings(deliveries) }
  book
}

pub fn archive_of(recorded: [List<Delivery>]) -> Archive { book_of(recorded).archive() }

// Every innings' deliveries, asked for one at a time.
pub fn read_back(archive: Archive) -> List<List<Delivery>> {
  List.filled_by(archive.innings_count(), number => {
    innings = archive.innings(number) else panic("innings {number} is missing")
    List.filled_by(
      innings.deliveries,
      offset => innings.delivery(offset + 1) else panic("it has that many"),
    )
  })
}

// A batter's career, or none if they never batted.
pub fn innings_and_runs(archive: Archive, player: Player) -> (Int, Int)? {
  careers = archive.careers()
  own = try careers.whole_archive().batter(player)
  (own.innings, own.runs)
}

// Checks every delivery, and how every innings ends.
pub fn expect_holds(archive: Archive, recorded: [List<Delivery>]) {
  expect archive.innings_count() == recorded.size
  for number, deliveries in recorded {
    innings = archive.innings(number) else panic("innings {number} is missing")
    expect innings.deliveries == deliveries.size
    for offset, delivery in deliveries { expect innings.delivery(offset + 1) == delivery }

    card = innings.card_after(deliveries.size) else panic("the card is missing")
    expect card.batters == replay.batters(deliveries) and card.bowlers == replay.bowlers(deliveries)
    expect innings.partnerships_after(deliveries.size) == replay.partnerships(deliveries)
  }
}

// Few enough that two numbers often meet in an innings. The last never plays.
pub const crowded_numbers = 16

// A short innings whose players have those numbers.
pub fn crowded_innings(edit rng: Rng) -> List<Delivery> {
  style = Style {
    overs: [0, 1, 4, 12][rng.below(4)],
    wickets: 1 + rng.below(4),
    oddity: [0.0, 0.05, 1.0][rng.below(3)],
  }

  seasons.at_one_club(
    seasons.innings(edit rng, style),
    crowded_numbers - 1,
    rng.below(crowded_numbers),
  )
}
