// Times changing a player's number in fifty seasons. It's apart from main.stet, which times a
// program that never asks for a change.
import random
import scorecard { Player, Scorebook }

import /sample/seasons

fn main() {
  var rng = random.new(1), many = Scorebook.new(), eleven = Scorebook.new()
  for _ in 0..20_000 {
    deliveries = seasons.innings(edit rng)
    _ = many.add_innings(deliveries)
    _ = eleven.add_innings(seasons.at_one_club(deliveries, 11, 0))
  }

  time_changes("3,000 players", edit many, 1500)
  time_changes("the same eleven", edit eleven, 0)
}

// Each change is to a number that nobody has, so none is refused.
fn time_changes(title: Str, edit book: Scorebook, player: Player) {
  Console.print(title)
  changes: List<(Player, Player)> = [(player, 5000), (5000, 5001), (5001, player)]
  for (wrong, right) in changes {
    started = Clock.monotonic()
    changed = book.change_number(wrong, right)
    Console.print("  {changed} deliveries changed in {Clock.monotonic() - started}")
  }
}
