// Adds an innings as far as it went in the middle of fifty seasons, and checks that replacing it
// gives the book that should have been kept.
import random
import scorecard { Delivery, Scorebook }

import ./books { check_same }
import /sample/seasons { Style }

// NOTES.md promises a second or two. This allows for a slow machine that's doing other things.
const time_limit = 10s

fn main() {
  var rng = random.new(7)
  check_replacement("fifty seasons", List.filled_by(20_000, _ => seasons.innings(edit rng)))

  endless = Style { overs: 100_000, wickets: 1_000_000, oddity: 0.05 }
  check_replacement("endless innings", List.filled_by(2, _ => seasons.innings(edit rng, endless)))
}

fn check_replacement(title: Str, recorded: [List<Delivery>]) {
  rained_on = recorded.size / 2
  var proper = Scorebook.new(), book = Scorebook.new()
  for number, deliveries in recorded {
    _ = proper.add_innings(deliveries)
    entered = if number == rained_on { deliveries.size / 2 } else { deliveries.size }
    _ = book.add_innings(deliveries[..entered])
  }

  started = Clock.monotonic()
  book.replace_innings(rained_on, recorded[rained_on])
  taken = Clock.monotonic() - started
  Console.print("{title}: replaced in {taken}")
  if taken > time_limit { panic("that took too long") }
  check_same(book, proper)
}
