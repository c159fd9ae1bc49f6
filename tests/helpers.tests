// What the tests share for making deliveries and books, and for reading them back.
import scorecard { Archive, Delivery, Outcome, Play, Player, Scorebook, Wicket }

// Unless the caller says otherwise, it's a dot ball that 11 bowls to 1, with 2 at the other end.
pub fn ball(
  play: Play = :fair(:off_bat(0)),
  wicket: Wicket? = none,
  striker: Player = 1,
  non_striker: Player = 2,
  bowler: Player = 11,
) -> Delivery {
  Delivery { striker, non_striker, bowler, outcome: Outcome { play, wicket } }
}

pub fn book_of(recorded: [List<Delivery>]) -> Scorebook {
  var book = Scorebook.new()
  for deliveries in recorded { _ = book.add_innings(deliveries) }
  book
}

pub fn archive_of(recorded: [List<Delivery>]) -> Archive { book_of(recorded).archive() }

// Every innings' deliveries, asked for one at a time.
pub fn read_back(archive: Archive) -> List<List<Delivery>> {
  List.filled_by(archive.innings_count(), number => {
    innings = archive.innings(number) else panic("innings {number} is missing")
    List.filled_by(
      innings.deliveries,
      offset => innings.delivery(offset + 1) else panic("it has that many"),
    )
  })
}
