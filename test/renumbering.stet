// Enters a player under a second number halfway through fifty seasons, and checks that changing it
// back gives the book that should have been kept.
import random
import scorecard { Delivery, Player, Scorebook }

import ./books { check_same }
import /sample/seasons { Style }

const first_number: Player = 1
const second_number: Player = 4_000_000_000

// NOTES.md promises a second or two. This allows for a slow machine that's doing other things.
const time_limit = 10s

fn main() {
  var rng = random.new(7)
  check_change(
    "fifty seasons",
    List.filled_by(20_000, _ => seasons.at_one_club(seasons.innings(edit rng), 11, 0)),
  )

  endless = Style { overs: 100_000, wickets: 1_000_000, oddity: 0.05 }
  check_change("one endless innings", [
    seasons.at_one_club(seasons.innings(edit rng), 11, 0),
    seasons.at_one_club(seasons.innings(edit rng, endless), 1_000_000, 0),
  ])
}

fn check_change(title: Str, recorded: [List<Delivery>]) {
  var proper = Scorebook.new(), book = Scorebook.new(), slips = 0
  for number, deliveries in recorded {
    _ = proper.add_innings(deliveries)
    entered =
      deliveries.map(each => if number < recorded.size / 2 { each } else { on_return(each) })
    for offset, delivery in entered { slips += Int(delivery != deliveries[offset]) }
    _ = book.add_innings(entered)
  }

  started = Clock.monotonic()
  changed = book.change_number(second_number, first_number)
  taken = Clock.monotonic() - started
  Console.print("{title}: {changed} deliveries changed in {taken}")
  if taken > time_limit { panic("that took too long") }
  if slips == 0 or changed != slips { panic("the count is wrong") }
  check_same(book, proper)
}

fn on_return(delivery: Delivery) -> Delivery {
  Delivery {
    ..delivery,
    striker: entered_as(delivery.striker),
    non_striker: entered_as(delivery.non_striker),
    bowler: entered_as(delivery.bowler),
  }
}

fn entered_as(player: Player) -> Player {
  if player == first_number { second_number } else { player }
}
